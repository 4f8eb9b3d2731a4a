// Measures a parcel in an overhead depth image, and picks a locker compartment for it.

import ./lockers

# Notes
## Open questions about the spec
- **May a parcel be laid on its side?** We assume so. "Squarely" is read as any of the six ways in
  which the box's sides are parallel to the compartment's. There's no "this way up".
- **Is the clearance for each side, or for both together?** We leave it on each side, which is the
  safer reading. A 300 mm parcel with 5 mm of clearance needs 310 mm.
- **Which compartment is the smallest?** The one with the least volume, and of equals the first listed.
- **Which lens figures?** A pinhole's: two focal lengths and a center. The station has to remove
  distortion first, and its distances are along the camera's axis, as most depth cameras give them.
- **What if more than one thing is on the table?** Nothing is measured, since a guess could book a
  compartment for the wrong one.

## Rules that must always hold
1. No point that's accepted as the parcel's lies outside its box.
2. The box is no larger than it has to be: it stands on the smallest rectangle around the footprint,
   and each side is rounded up to the next whole millimeter and no further.
3. A driver is never sent to a compartment that doesn't hold the box with its clearance.
4. No smaller compartment would have done, and a parcel is only turned away if none holds it.
5. A parcel that's cut off by the image's edge gets no measurement.
6. The table and stray points are never measured as part of the parcel.
7. A bad image or a bad figure gets a refusal, and doesn't bring the station down.

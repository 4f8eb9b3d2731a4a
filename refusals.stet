// The reasons why an image may give no measurement.

pub type Refusal =
  // The image is empty, its sizes don't match its depths, or its unit isn't 1 to 1000 micrometers.
  | bad_image
  // A focal length isn't positive and finite, or a pixel lies over 4 focal lengths from the center.
  | bad_lens
  // No flat surface that faces the camera, to within 45 degrees, was found around the image's rim.
  | no_table
  // Something that stands above the table may go on beyond the image's edge.
  | cut_off
  // Nothing stands above the table.
  | no_parcel
  // More than one thing stands on the table.
  | several_parcels

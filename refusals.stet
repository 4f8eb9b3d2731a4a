// The reasons why an image may give no measurement.

pub type Refusal =
  // The image is empty, its sizes don't match its depths, or its unit isn't 1 to 1000 micrometers.
  // Or a station's images differ in size or unit, or there aren't 5 to 64 to learn from.
  | bad_image
  // A focal length isn't positive and finite, or a pixel lies over 4 focal lengths from the center.
  | bad_lens
  // A setting is negative or not a number, or `noise` or `floor_depth` is 0, or `noise` is
  // infinite. Or the pixel to learn from is outside the image. Or the work area isn't within the
  // image, or ends before it begins.
  | bad_settings
  // No flat surface that faces the camera, to within 45 degrees, was found around the image's rim.
  // In learning, none that shows 10,000 square millimeters is joined to the given pixel.
  | no_table
  // Something that stands above the table may go on beyond the image's edge, or is only partly in
  // the work area.
  | cut_off
  // Nothing in the work area stands above the table.
  | no_parcel
  // More than one thing in the work area stands on the table.
  | several_parcels
  // Part of the parcel may give no readings, since a blank patch beside it is too wide for a
  // shadow. Or part of it is too thin to tell from the table, or too rough to show a surface. Or
  // part of it hangs under a learned table's plane.
  | unreadable
  // Over 2% of the learned table now reads under its plane, so it or the camera has moved.
  | station_changed
  // An object touches a fixture in the image, so part of it may be hidden.
  | obstructed
  // The parcel may stand on ground that's lower than the learned table. The middle of its box is
  // over that, or over a spot next to it that was hidden in learning, or none of it is over the
  // table.
  | off_table

// Says what went wrong in a few words, for the station's operator or its log.
export fn explain(refusal: Refusal) -> Str {
  match refusal {
    :bad_image => "the image's size or unit is wrong"
    :bad_lens => "the lens figures are impossible"
    :bad_settings => "a setting is out of range"
    :no_table => "the table can't be found"
    :cut_off => "something crosses the edge of the image or the work area"
    :no_parcel => "there's nothing on the table, or nothing in the work area"
    :several_parcels => "there's more than one thing on the table"
    :unreadable => "part of the parcel can't be seen"
    :station_changed => "the table or the camera has moved since the station was learned"
    :obstructed => "something touches a fixture, or is partly hidden by one"
    :off_table => "the parcel isn't standing on the table"
  }
}

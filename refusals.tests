// An operator acts on these words, so each has to go with its own reason.
test explain {
  :bad_image       => "the image's size or unit is wrong"
  :bad_lens        => "the lens figures are impossible"
  :bad_settings    => "a setting is out of range"
  :no_table        => "the table can't be found"
  :cut_off         => "something crosses the edge of the image or the work area"
  :no_parcel       => "there's nothing on the table, or nothing in the work area"
  :several_parcels => "there's more than one thing on the table"
  :unreadable      => "part of the parcel can't be seen"
  :station_changed => "the table or the camera has moved since the station was learned"
  :obstructed      => "something touches a fixture, or is partly hidden by one"
  :off_table       => "the parcel isn't standing on the table"
}

test "no two refusals are explained alike" {
  expect Set.of(Refusal.all.map(refusal => explain(refusal))).size == Refusal.all.size
}

# Notes
## Open questions about the spec
- **May rule 11 refuse more than the patch of fixtures and glare that you described?** We say yes, since
  parcels on the bench were still measured with just that. So the patch also takes in specks, and what was
  level with the table and is no longer seen. An L with no point over the table is `off_table` too. The
  cost is that a parcel on a level shelf or a thin mat is refused if it hides that thing's outer edge.
- **Should a patch that reaches the image's edge, but no lower ground, give `off_table`?** We say no, so
  that a parcel may stand where a post was. Then rule 11 can fail if none of the bench had a learned depth.
- **Does rule 13 cover a spot within the table that was a fixture, or had no learned depth?** We say no,
  since there may be a hole. A reading at `floor_depth` there is the floor.

## Rules that must always hold
1. No point that's accepted as the parcel's lies outside its box.
2. The box is no larger than it has to be: it stands on the smallest rectangle around the footprint,
   and each side is rounded up to the next whole millimeter and no further.
3. A driver is never sent to a compartment that doesn't hold the box with its clearance.
4. No smaller compartment would have done, and a parcel is only turned away if none holds it.
5. A parcel that's cut off by the image's edge gets no measurement. With a learned station, that's so
   even if it hides the whole table.
6. The table and stray points are never measured as part of the parcel.
7. A bad image or a bad figure gets a refusal, and doesn't bring the station down.
8. A fixture is never measured as part of a parcel, and a parcel that touches one in the image gets no
   measurement.
9. A thing outside the work area is never measured, and never counts as a second parcel.
10. With no work area, the whole image is used, and every answer is as if there were no such setting.
11. A parcel that stands alone on the bench, beside a learned scale, gets no measurement.
12. No part of a flat table is learned as a fixture or as lower ground, if its readings err by a third
    of `noise` at most.
13. A reflection from under the learned table never parts a parcel in two.

Rule 8, and those from 11 on, are about a learned station. The rest hold with one and without.

## Other rules
### Decided by the owner
- A parcel may be laid on its side. "Squarely" is any of the six ways in which the box's sides are
  parallel to the compartment's.
- The clearance is for each side, so a 300 mm parcel with 5 mm of clearance needs 310 mm.
- The smallest compartment is the one with the least volume, and of equals the first listed.
- The lens is a pinhole. The station removes distortion first, and its distances are along the
  camera's axis.
- If more than one thing is in the work area, nothing is measured.
- Without a learned station, the floor may be in view only if `floor_depth` is set. Otherwise a table
  that runs out of the image is `cut_off`, and one with floor all around it is measured as part of the
  parcel. With it set, a shiny part whose reflection reads that deep is taken for the floor.
- A station that can supply empty images learns from them. Without that, the table is found in each
  image, and rule 5 can fail: a parcel that covers 98% of the rim, or all of a table with floor around
  it, is taken for the table, and so may a cut-off board of up to 7 mm be.
- A patch with no readings, within the box's outline or `max_shadow` of it, is glare or shadow, and the
  parcel is measured without it. So a black part 300 mm high on a 25 mm tray is given 25 mm.
- Two by two readings that agree are accepted, however far above the parcel they float.
- A part that's about as thin as the noise gives `unreadable` from two thirds of `noise`. A thinner
  one is taken for the table, so the box can stop short of it with no refusal.
- Rule 6 is about readings whose errors are within `noise`, since Gaussian errors have no limit.
- A reading that fits both the learned table and a fixture, as at a fixture's foot, is the table up to
  two thirds of `noise` high. So a fixture that was taken away leaves no line behind it.
- A reading from under the learned table itself is a reflection, and counts as no reading, even at
  `floor_depth` or more. So shiny tape is allowed. It does count toward `station_changed`.
- A new reading that's level with the learned table, but beside it, is something new under the plane.
  So a bag that slopes off the platter doesn't seem to end there.
- Beside the learned table, or without a station, a reflection that reads as deep as `floor_depth` is the
  floor. It can part a parcel in two, and with a work area one piece may then be measured.
- A tip that's under a pixel wide looks like stray points, so it may reach the image's edge unnoticed.
- A thing that's partly in the work area gives `cut_off`, unless no more than a speck of it is inside.
- What's outside the work area counts if it's joined to a thing inside, since rules 5 and 8 come first.
- The other findings of the two reviews of 2027-01-08, in REVIEWS.md, are accepted as limits.

### Measuring
- The smallest rectangle is the one with the least area. Of two equals, it's the shorter.
- A point is accepted if it's more than `noise` above the table, and belongs to a two-by-two square
  of such pixels whose depths agree to within `noise` and two pixels' width, or to a steep, even
  three-by-three slope. So a part that's only one pixel wide, such as a wire, isn't accepted.
- A steep slope is fringe if it levels off above and below within three steps from pixel to pixel. A step
  that's under half of the steepest doesn't count. A slope that ends at a shadow or a sharper drop, or
  that grows gentler by degrees, is real.
- A point that's beside a pixel of the table has to be over 1.5 times `noise` high to be accepted.
- A point counts toward `min_area` if it's over 1.5 times `noise` high, and so are a neighbor in its
  row and one in its column. So a sheet that's thinner than that is mostly `no_parcel`.
- Things that touch in the image are one parcel, and so are things joined by unread pixels.
- A patch with no readings that reaches the image's edge counts as the edge.
- With the floor in view, a parcel that hangs over both sides of a narrow table may give `cut_off`.
- Anything at the edge that shows more than a speck in the work area, such as a hand, gives `cut_off`,
  even if a whole parcel is in view too.
- A reading from under the table counts as no reading, unless it's the floor or the background.
- What's above the table's plane is never the floor, however deep it is. So a wall in the work area
  gives `cut_off`, even beyond `floor_depth`, unless it was learned as a fixture.
- A parcel is `unreadable` if a patch with no readings, joined to it, lies more than `max_shadow`
  outside its box. A patch within the box's outline is taken for glare, so a black part that sticks
  up from the top isn't measured. A parcel that gives no readings at all is `no_parcel`.
- A parcel is also `unreadable` if it has a rough part, such as ribs, a mesh or a long wire. That's
  stray points, joined to it, that show `min_area` in all, and are more than `noise` above its box or
  `max_shadow` outside it. Those that touch an accepted point, or lie behind the box, don't count.
- A parcel is also `unreadable` if a thin patch, joined to it, lies more than `noise` outside its box.
  That's three by three readings whose mean is over two thirds of `noise` high, and none of which is
  over 1.5 times `noise`. So a side that tapers to the table at 1 in 2, or more gently, may be refused.
- The same image and figures always give the same answer.

### The work area
- It's a rectangle of the image, whose first and last columns and rows are part of it. One that isn't
  within the image, or ends before it begins, gives `bad_settings`, after the images and before the lens.
- A thing is an object only if it shows `min_area` inside the area. Anything else is ignored, unless
  it's joined to an object.
- An object with an accepted point outside the area gives `cut_off`, even if a whole parcel is in the
  area too. A parcel may reach the area's outermost pixels, and its shadow and fringe may lie outside.
- The table, the fixtures and `station_changed` go by the whole image. So things outside the area can
  still give `no_table`, `station_changed`, or the `cut_off` that comes from the image's rim.

### Without a learned station
- The table has to face the camera to within 45 degrees, and make up a third of the image's rim. At
  least half of the image has to have readings. Otherwise there's `no_table`.
- If over 2% of the rim lies more than half of `noise` below the table's plane, the image is refused
  as `cut_off`. So it is if over 2% lies from a half to 1.5 times `noise` above it, as a mat's edge
  may. A warped image, or a `noise` that's set too low, can cause either. Neither applies if one
  plane has nearly all of the rim within a third of `noise`, so a board of two thirds may pass for a step
  in the camera's depths.

### Learning a station
- It takes 5 to 64 images of one size and step. The settings are checked first, then the images, the
  pixel and the work area, and the lens. A pixel outside the image gives `bad_settings`, but it needn't
  be in the work area.
- A pixel's learned depth is the median of its readings (of two, the deeper), if over half of the
  images have one. Otherwise it has none.
- The table is the flat surface joined to the given pixel. That's the pixels, touching by a side or a
  corner, whose learned depths are within 0.7 times `noise` of one plane, or half of it if a thin ledge
  adjoins. So a platter of up to two thirds of `noise` is one with its bench. The given pixel may be
  `noise` off the plane. The table has to show 10,000 mm² to the camera and face it to within 45 degrees,
  or there's `no_table`.
- Whatever stood more than `noise` above the plane, and shows `min_area`, is a fixture. Pieces that are
  joined by pixels with no learned depth count together.

### Measuring against a learned station
- Heights are from the learned plane, and the lens and the settings are those that it was learned with.
- A reading within `noise` of a fixture's learned depth is that fixture, and no object. A fixture may
  be taken away. One that's moved is an object like any other.
- Under the plane, a reading within `noise` of its learned depth is background, and so is one at
  `floor_depth` or more, unless it's a reflection. What was learned as level with the table gives
  reflections as the table does. Anything else there is new, and is ignored if it's apart from the parcel.
- What's new under the plane joins things as unread pixels do. So if it joins the parcel to the image's
  edge there's `cut_off`, and if to a fixture, `obstructed`.
- The first of these refusals that applies is given.
  1. `bad_image`, also if the size or the step isn't the learned one.
  2. `station_changed`, if over 2% of the table's pixels read more than `noise` under its plane, even
     at `floor_depth`.
  3. `cut_off`.
  4. `obstructed`, if an object touches a fixture, directly or through pixels with no reading.
  5. `no_parcel` or `several_parcels`.
  6. `off_table`, if the middle of the box's base falls on lower ground, whose learned depth is more than
     `noise` under the plane, or in an unseen patch that touches any. That's touching pixels that were a
     fixture or a speck, had no learned depth, or were level with the table and no longer read so.
     Also if some of the parcel is over lower ground, and none over the table or what's level with it.
  7. `unreadable`, also if what's new under the plane and joined to the parcel shows `min_area` in
     all. A fringe one pixel wide along an edge doesn't count, and nor does the foot of the box's wall.

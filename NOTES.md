# Notes
## Open questions about the spec
- **May a parcel be laid on its side?** We assume so. "Squarely" is read as any of the six ways in
  which the box's sides are parallel to the compartment's. There's no "this way up".
- **Is the clearance for each side, or for both together?** We leave it on each side, which is the
  safer reading. A 300 mm parcel with 5 mm of clearance needs 310 mm.
- **Which compartment is the smallest?** The one with the least volume, and of equals the first listed.
- **Which lens figures?** A pinhole's: two focal lengths and a center. The station has to remove
  distortion first, and its distances are along the camera's axis, as most depth cameras give them.
- **What if more than one thing is on the table?** Nothing is measured, since a guess could book a
  compartment for the wrong one.
- **May the floor be in view?** Only if the station gives `floor_depth`. One image can't tell a table
  above a floor from a large parcel on a table. Without that setting, a table that runs out of the
  image is refused as cut off, and one with floor all around it is measured as part of the parcel.
  With it, a shiny part whose reflection reads that deep is taken for the floor, so the rest of a
  cut-off parcel can be measured. The alternative is to treat the floor as unread, which would refuse
  every parcel that hangs over the table's side.
- **Could the station give the table's distance, or an image of it empty?** The spec has the library
  find the table in each image, and there rule 5 can fail. A parcel that covers 98% of the rim, or all
  of a table with floor around it, is taken for the table, and so may a cut-off board of up to 7 mm be.
  A thing on top is then measured alone. With a known table, those could be refused.
- **Is a patch with no readings glare and shadow, or a black part?** Within the box's outline, or
  `max_shadow` of it, we measure the parcel without it. So a black part 300 mm high on a 25 mm tray is
  given 25 mm. The alternative is to refuse, which would turn away parcels with shiny tape or labels.
- **How small a thing on the parcel is a stray point?** Two by two readings that agree are accepted,
  however far above the parcel they float, so the box errs large. The alternative is to drop what's
  under `min_area`, which would also drop a small knob or a spout.
- **What about a part that's about as thin as the noise?** Single readings can't tell it from the
  table. We refuse the parcel as `unreadable` where a patch of them shows it, which is from two thirds
  of `noise`. A thinner part is taken for the table, so the box can stop short of it with no refusal.
- **Can rule 6 hold against any noise?** No, since Gaussian errors have no limit. We read it as being
  about readings whose errors are within `noise`. To make the rest rare, we ask more of the outline.

## Rules that must always hold
1. No point that's accepted as the parcel's lies outside its box.
2. The box is no larger than it has to be: it stands on the smallest rectangle around the footprint,
   and each side is rounded up to the next whole millimeter and no further.
3. A driver is never sent to a compartment that doesn't hold the box with its clearance.
4. No smaller compartment would have done, and a parcel is only turned away if none holds it.
5. A parcel that's cut off by the image's edge gets no measurement.
6. The table and stray points are never measured as part of the parcel.
7. A bad image or a bad figure gets a refusal, and doesn't bring the station down.

## Other rules
- The smallest rectangle is the one with the least area. Of two equals, it's the shorter.
- The table has to face the camera to within 45 degrees, and make up a third of the image's rim. At
  least half of the image has to have readings. Otherwise there's `no_table`.
- If over 2% of the rim lies more than half of `noise` below the table's plane, the image is refused
  as `cut_off`. So it is if over 2% lies from a half to 1.5 times `noise` above it, as a mat's edge
  may. A warped image, or a `noise` that's set too low, can cause either.
- A point is accepted if it's more than `noise` above the table, and belongs to a two-by-two square
  of such pixels whose depths agree to within `noise` and two pixels' width, or to a steep, even
  three-by-three slope. So a part that's only one pixel wide, such as a wire, isn't accepted.
- A point that's beside a pixel of the table has to be over 1.5 times `noise` high to be accepted.
- A point counts toward `min_area` if it's over 1.5 times `noise` high, and so are a neighbor in its
  row and one in its column. So a sheet that's thinner than that is mostly `no_parcel`.
- Things that touch in the image are one parcel, and so are things joined by unread pixels.
- A patch with no readings that reaches the image's edge counts as the edge.
- With the floor in view, a parcel that hangs over both sides of a narrow table may give `cut_off`.
- Anything larger than a speck at the edge, such as a hand, gives `cut_off`, even if a whole parcel
  is in view too.
- A reading from under the table counts as no reading, unless it's the floor.
- What's above the table's plane is never the floor, however deep it is. So a wall that's in view
  gives `cut_off`, even beyond `floor_depth`.
- A parcel is `unreadable` if a patch with no readings, joined to it, lies more than `max_shadow`
  outside its box. A patch within the box's outline is taken for glare, so a black part that sticks
  up from the top isn't measured. A parcel that gives no readings at all is `no_parcel`.
- A parcel is also `unreadable` if it has a rough part, such as ribs, a mesh or a long wire. That's
  stray points, joined to it, that show `min_area` in all, and are more than `noise` above its box or
  `max_shadow` outside it. Those that touch an accepted point, or lie behind the box, don't count.
- A parcel is also `unreadable` if a thin patch, joined to it, lies more than `noise` outside its box.
  That's three by three readings whose mean is over two thirds of `noise` high, and none of which is
  over 1.5 times `noise`. So a side that tapers to the table at 1 in 2, or more gently, may be refused.
- The same image and figures always give the same answer.

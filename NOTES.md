# Notes
There's no open question about the spec.

## Rules that must always hold
The owner has accepted each exception that's given here, and the limits in README.md.

1. No point that's accepted as the parcel's lies outside its box.
2. The box is no larger than it has to be: it stands on the smallest rectangle around the footprint,
   and each side is rounded up to the next whole millimeter and no further.
3. A driver is never sent to a compartment that doesn't hold the box with its clearance.
4. No smaller compartment would have done, and a parcel is only turned away if none holds it.
5. A parcel that's cut off by the image's edge gets no measurement. With a learned station, that's so
   even if it hides the whole table. There are three exceptions.
   - Without a station, a parcel that covers 98% of the rim, or all of a table with floor around it, is
     taken for the table. So may a cut-off board of up to 7 mm be.
   - A tip that's under a pixel wide looks like stray points, so it may reach the edge unnoticed.
   - A reflection that's taken for the floor (see rule 12) can part a parcel in two. With a work area,
     the piece that's inside may then be measured.
6. The table and stray points are never measured as part of the parcel. This is about readings whose
   errors are within `noise`, since Gaussian errors have no limit. The exception is stray points that
   look like a surface, such as two by two that agree, however far above the parcel they float.
7. A bad image or a bad figure gets a refusal, and doesn't bring the station down.
8. With a learned station, a fixture is never measured as part of a parcel, and a parcel that touches one
   in the image gets no measurement. There are two exceptions.
   - A fixture that the parcel stands on, and hides, adds to its height.
   - A fixture that has moved is an object like any other, and so is a part that had no learned depth.
9. A thing outside the work area is never measured, and never counts as a second parcel. It can still
   cause a refusal if it's joined to a thing inside, since rules 5 and 8 come first.
10. A parcel that stands alone on the bench, beside a learned scale, gets no measurement. There are three
    exceptions.
    - A platter or a mat that's no thicker than `noise` is level with its bench, so a parcel beside it is
      measured from its top.
    - It may be measured if none of the bench had a learned depth.
    - A box that was level with the platter and touched it is learned as table, so a parcel that hides its
      place is measured.
11. No part of a flat table is learned as a fixture or as lower ground, if its readings err by a third
    of `noise` at most.
12. A reflection from under the learned table, or from under what was level with it, never parts a
    parcel in two. The exception is a spot within the table that was a fixture or a speck, or had no
    learned depth, since there may be a hole. A reading at `floor_depth` is the floor there, as it is
    beside the table.

## Other rules
These are the rules that neither SPEC.md nor README.md gives.

### What's accepted as the parcel
- A point is accepted if it's more than `noise` above the table, and belongs to a two-by-two square
  of such pixels whose depths agree to within `noise` and two pixels' width, or to a steep, even
  three-by-three slope.
- A steep slope is blur if it levels off above and below within three steps from pixel to pixel. A step
  that's under half of the steepest doesn't count. A slope that ends at a shadow or a sharper drop, or
  that grows gentler by degrees, is real.
- A point counts toward `min_area` if it's over 1.5 times `noise` high, and so are a neighbor in its
  row and one in its column.
- What's above the table's plane is never the floor, however deep it is. So a wall in the work area
  gives `cut_off`, even beyond `floor_depth`, unless it was learned as a fixture.

### When a parcel is `unreadable`
- A blind spot is two by two pixels with no readings, more than `max_shadow` outside the box. A parcel
  that gives no readings at all is `no_parcel`.
- A rough part is stray points that show `min_area` in all, and are more than `noise` above the box or
  `max_shadow` outside it. Those that touch an accepted point, or lie behind the box, don't count.
- A thin part is three by three readings, more than `noise` outside the box, whose mean is over two thirds
  of `noise` high, and none of which is over 1.5 times `noise`.
- A drooping part is what's new under a learned table's plane, if it shows `min_area` in all. A fringe one
  pixel wide along an edge doesn't count, and nor does the foot of the box's wall.

### Without a learned station
- The table has to make up a third of the image's rim, or there's `no_table`.
- There's `cut_off` if over 2% of the rim lies more than half of `noise` below the table's plane, or if
  over 2% lies from a half to 1.5 times `noise` above it. A mat's edge, a warped image or a `noise` that's
  set too low can cause that. It doesn't apply if one plane has nearly all of the rim within a third of
  `noise`.
- A reading from under the table counts as no reading, unless it's the floor.
- If the floor is in view and `floor_depth` isn't set, a table that runs out of the image is `cut_off`,
  and one with floor all around it is measured as part of the parcel. If it's set, a parcel that hangs
  over both sides of a narrow table may give `cut_off`.

### Learning a station
- Of two middle readings, a pixel's learned depth is the deeper.
- The table is the pixels joined to the given one, by sides or corners, whose learned depths are within
  0.7 times `noise` of one plane, or half of it if a thin ledge adjoins. The given pixel may be `noise`
  off the plane.
- Whatever stood more than `noise` above the plane, and shows `min_area`, is a fixture. Pieces that are
  joined by pixels with no learned depth count together.

### Measuring against a learned station
- A reading that fits both the table and a fixture, as at a fixture's foot, is the table up to two thirds
  of `noise` high. So a fixture that was taken away leaves no line behind it.
- Under the plane, a reading within `noise` of its learned depth is background, and so is one at
  `floor_depth` or more, unless it's a reflection. Anything else there is new. So is a new reading that's
  level with the table but over lower ground, so that a bag that slopes off the platter doesn't seem to
  end there.
- What's new under the plane joins things as unread pixels do. So if it joins the parcel to the image's
  edge there's `cut_off`, and if to a fixture, `obstructed`.
- For `off_table`, lower ground is what was learned more than `noise` under the plane. A hidden patch is
  touching pixels that were a fixture or a speck, had no learned depth, or were level with the table and
  no longer read so. The owner has decided that all of those count, and that an L with no point over the
  table is refused too, though rule 10 then costs some good parcels.
- The owner has also decided that a hidden patch that reaches the image's edge, but no lower ground,
  doesn't give `off_table`. So a parcel may stand where a post was.

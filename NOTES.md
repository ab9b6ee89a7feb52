# Notes

## Rules that must always hold
1. Every probe has room at its final size, even across a seam. It keeps the clearance and the mean of
   the two pitches from each other probe. It's outside each keep-out, and keeps the clearance and
   half its pitch from it.
2. Every test point gets exactly one site, or is in the report with the true reason, judged with
   every probe at its least size.
3. A site is on its test point's own pad, or on a nearby via of the same net. A via on `N/C` never has
   one, and is never in the report.
4. However many workers run, the plan is one that assigning the tiles one at a time, and then growing
   the probes, could give.
5. A probe is never above the table's size for the pad or via that it lands on, or below its least
   size, and none that's stepped down has room for the next size.
6. With `--step`, a hole's x and y are multiples of the step, each within half a step of that of its
   pad or via. A site is where its hole is drilled, so the rules above hold of the rounded positions.
7. A drill file is never half written, and never beside another run's report.
8. In a file that's accepted, each line after the header that isn't blank is read as a row of its own.
9. No plate has holes on both a `top` and a `bottom` pad.

## Other rules

### Input
- A file needs its header even if it has no rows.
- Coordinates may be up to a kilometre from the origin, and a hole may be rounded to just beyond that.
- Names are compared exactly, apart from spaces of any kind around them, and can't be blank or have
  control characters. A pad's or via's name is unique on the panel.
- Each `test` or `via` row, on any net, has to be in the pad file. A pad that isn't in the netlist
  isn't used, but its row has to be as valid as any other.
- A pad file with both sides is refused with the netlist's first `top` and first `bottom`. If it has
  several side columns, such as `side` and `Side`, each counts, so one pad can be on both sides.
- A heading is a whole number if it would be one in a row, as `+500`, `500.0` and `5e+02` would, but
  not `1.5` or `5E+02`. So is a run of digits, however long, with or without a sign or a final `.000`.
- `--down-to` takes a size only as it's printed, so `p50` is refused.

### Choosing sites
- Every `test` row is a required test point, even if its net has others. Two never share a site,
  and all count alike, so a net's second can crowd out another's only one.
- A site may have exactly the room that it needs, and a via may be at exactly the reach. Any less
  room is too little, even by half a micrometre on a diagonal.
- With `--down-to`, a place that only a smaller probe can use counts like any other.
- Tiles are laid out from the origin, and one worker takes them row by row from the lowest y and x.
- A test point's tile, a via's reach and which via is nearest go by the pad file, and not by where
  `--step` puts the holes.
- Ties between test points, or between vias, go to the one that's first in the netlist.

### Output
- The report follows the netlist's order. A hole on a via has its test point's place in that order,
  both in the drill file and in its turn to grow.
- The report gives one reason for each pad or via: too small, or else the first keep-out in the file
  that's too close, or else the nearest site that's in the way.
- `--down-to` and `--step` add their lines to the summary even if they change nothing, as with `P100`
  or a step of 1.

# Notes

## Open questions
- **Should a netlist with no rows be refused?** The ticket refuses a heading that's a whole number, to
  catch a lost line break. But the one-line netlist `net,name,role,noteA,TP1,test,ok` has no number,
  and the ticket keeps every other input as it was. So it gives `0 of 0`, an empty plate and exit 0.

## Rules that must always hold
1. No two sites are closer than the clearance, or than the mean of their probes' final pitches, even
   across a seam.
2. No site is inside a keep-out, or closer to one than the clearance or half its probe's final pitch.
3. Every test point gets exactly one site, or is in the report with the true reason, judged with
   every probe at its least size.
4. A site is on its test point's own pad, or on a nearby via of the same net. A via on `N/C` never has
   one, and is never in the report.
5. However many workers run, the plan is one that assigning the tiles one at a time, and then growing
   the probes, could give.
6. A probe is never above the table's size for the pad or via that it lands on, or below its least
   size, and none that's stepped down has room for the next size.
7. A drill file is never half written, and never beside another run's report.
8. With `--step`, a hole's x and y are multiples of the step, each within half a step of that of its
   pad or via. A site is where its hole is drilled, so the rules above hold of the rounded positions.
9. In a file that's accepted, each line after the header that isn't blank is read as a row of its own.
10. No plate has holes on both a `top` and a `bottom` pad.

## Other rules
- A site with exactly the room that it needs is allowed, and so is a via at exactly the reach. Half
  a micrometre isn't rounded either way, even on a diagonal.
- `--down-to` takes a size only as it's printed, so `p50` is refused. `--down-to P100` steps nothing
  down, but still adds the summary's second line.
- With `--down-to`, a place that only a smaller probe can use counts like any other.
- `--step` moves only holes. Keep-outs stay as they are, and a via's reach, which via is nearest and
  a test point's tile go by the pad file. It doesn't change the least `--tile`.
- `--step` may change which test points are probed, and by what size. Holes that rounding leaves
  under the pitch by any amount, even 15 µm, are too close.
- `--step 1` moves nothing, but still adds the summary's last line. A hole may be rounded to just
  over a kilometre from the origin.
- Every `test` row is a required test point, even if its net has others. Two never share a site,
  and all count alike, so a net's second can crowd out another's only one.
- A net with no test point is in the report, but doesn't change the exit code.
- A test point belongs to the tile that its pad is in, even if its site is over the seam. Tiles are
  laid out from the origin, and one worker takes them row by row from the lowest y and x.
- Ties between test points, or between vias, go to the one that's first in the netlist. Holes and
  the report follow the netlist's order too. A hole on a via has its test point's place in that
  order, and so does its turn to grow.
- The report gives one reason for each pad or via: too small, or else the first keep-out in the file
  that's too close, or else the nearest site that's in the way.
- Names are compared exactly, apart from spaces of any kind around them, and can't be blank or have
  control characters. A pad's or via's name is unique on the panel.
- A `test` or `via` row that isn't in the pad file is refused. A pad that isn't in the netlist isn't
  used, but its row has to be as valid as any other.
- A pad file with both sides is refused with the netlist's first `top` and first `bottom`. If it has
  several side columns, such as `side` and `Side`, each counts, so one pad can be on both sides.
- A heading such as `+500`, `500.0` or `5E+02` is a whole number, as it is in a row. `1.5` isn't.
- An `N/C` via is still a `via` row, so it has to be in the pad file, and its side counts.
- A file needs its header even if it has no rows. Coordinates may be up to a kilometre from the
  origin.

# Notes

## Open questions
- **What is the shop's drill format?** SPEC.md names it but doesn't give it. The program writes a
  plain format of its own (see README.md), which has to be checked against what the shop reads.
- **What is the table of probe sizes?** SPEC.md doesn't give that either. The program uses the usual
  39, 50, 75 and 100 mil probes, and takes a pad under 400 µm to be too small for any of them.
- **Does every keep-out need the clearance around it?** SPEC.md asks for a clearance from tall parts,
  and only that no site is inside a keep-out. The program takes every keep-out to be a tall part's
  outline, which is the safer reading.
- **Should the clearance depend on the probe's size?** SPEC.md has one clearance, so it's measured
  between the sites' centres whatever their size. The engineer has to choose one that suits the
  largest probe, or its holes could run into each other. With `--clearance 1270`, two P100 probes,
  which are made for a pitch of 2540, are put 1270 apart with no warning. The other choice is to
  take the larger of the clearance and the probes' pitch.
- **Should the input say which board a pad is on?** The program knows nothing of boards. If two
  boards both call a net GND, a via on one can stand in for a test point on the other, which then
  counts as probed though it isn't. A `board` column would rule that out.
- **Should a net's first probe come before another net's second?** All test points count alike, so a
  spare GND test point can crowd out a signal's only one. And a test point doesn't move to its via
  for the sake of one across a seam, as it often would within a tile. The report shows both.
- **Should files that look wrong be refused?** A keep-out file that's cut short, or is in whole
  millimetres, is taken at its word, so a hole can land under a tall part with no warning. A netlist
  with no `test` row gives an empty plate and exits with 0. The program could ask for the panel's
  outline and an end mark in each file, and refuse an empty plate.

## Rules that must always hold
1. No two sites are closer than the clearance, even across a seam.
2. No site is inside a keep-out, or closer to one than the clearance.
3. Every test point gets exactly one site, or is in the report with the true reason.
4. A site is on its test point's own pad, or on a nearby via of the same net.
5. However many workers run, the plan is one that assigning the tiles one at a time could give.
6. A site's probe size is the one that the table gives for the pad or via that it lands on.
7. A drill file is never half written, and never beside another run's report.

## Other rules
- A site at exactly the clearance is allowed, and so is a via at exactly the reach.
- Every `test` row is a required test point, even if its net has others. Two never share a site.
- A net with no test point is in the report, but doesn't change the exit code.
- A test point belongs to the tile that its pad is in, even if its site is over the seam. Tiles are
  laid out from the origin, and one worker takes them row by row from the lowest y and x.
- Ties between test points, or between vias, go to the one that's first in the netlist. Holes and
  the report follow the netlist's order too.
- The report gives one reason for each pad or via: too small, or else the first keep-out in the file
  that's too close, or else the nearest site.
- Names are compared exactly, apart from spaces of any kind around them, and can't be blank or have
  control characters. A pad's or via's name is unique on the panel.
- A `test` or `via` row that isn't in the pad file is refused. A pad that isn't in the netlist isn't
  used, but its row has to be as valid as any other.
- A quoted cell may have line breaks, but is then refused if it has as many commas as a row. That's
  what two stray quotes, such as ditto marks, make of the rows between them.
- A file needs its header even if it has no rows. Coordinates may be up to a kilometre from the
  origin.

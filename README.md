# probeplan

Chooses the probe sites for a panel's bed-of-nails fixture. It splits the panel into tiles, assigns
them in parallel and settles the conflicts at their seams. It then writes a drill file, and a report
of what was left without a probe and why.

The drill format and the table of probe sizes are stand-ins for the shop's own. See the open
questions in NOTES.md before you drill a plate.

## Running it

    stet release -o out/probeplan
    out/probeplan example/netlist.csv example/pads.csv example/keep-outs.csv \
      --clearance 2000 --out plate

That creates the folder plate/, with drill.txt and report.txt. They match the two expected files in
example/. All lengths are in whole micrometres.

| Option | Meaning |
|-|-|
| `--out FOLDER` | A new folder to save in, inside one that exists. An earlier plan is never replaced |
| `--clearance LENGTH` | The least distance from a site's centre to another's, or to a keep-out |
| `--reach LENGTH` | How far a via may be from its test point. 2500 by default |
| `--tile LENGTH` | A tile's side, at least twice the reach plus the larger of the clearance and 2540. 50000 by default |
| `--workers N` | The most tiles to work on at once. By default, and at most, one for each core |

With several workers, two runs may settle a seam differently. `--workers 1` always gives the same
plan.

It exits with 0 if every test point has a probe, 1 if the plan was saved but some have none, 2 for a
bad option or input, and 3 if the plan couldn't be saved. 101 means that one of its own checks
failed, or that it saved the plan but couldn't print the summary.

## Input

Three CSV files in UTF-8 for the whole panel, each with a header row. Other columns are ignored, but
no two may have the same heading.

Give each board's pads, vias and nets a prefix of their own. If two boards share a net's name, a via
on one could be probed in place of a test point on the other.

| File | Columns | Each row is |
|-|-|-|
| Netlist | `net,name,role` | A pad or via on a net. Its role is `test` if it needs a probe, `via` if it may stand in for a test point, or else `other` |
| Pads | `name,x,y,diameter` | The centre and diameter of a pad or via |
| Keep-outs | `name,x1,y1,x2,y2` | Two opposite corners of a tall part. Use several rows for other shapes |

## How sites are chosen

In each tile, the test points with the fewest usable places go first. Each takes its own pad if it
can, or else the nearest via of its net that has room. It doesn't search for the plan with the most
probes, so a test point in the report might have fitted if others had moved.

| Diameter of the pad or via | under 400 | 400 to 599 | 600 to 799 | 800 to 999 | 1000 or more |
|-|-|-|-|-|-|
| Probe size | none | P39 | P50 | P75 | P100 |

## Output

drill.txt has a record on each line, with tabs between its fields. A `HOLE` has its x, y, probe size,
net and test point, and the pad or via that it lands on. `END` has the number of holes.

    PROBE-PLATE  1
    UNITS        um
    CLEARANCE    2000
    HOLE         10000  10000  P100  GND  TP1  TP1
    HOLE         13000  10000  P50   CLK  TP3  V1
    HOLE         49000  30000  P75   SDA  TP5  TP5
    HOLE         52000  30000  P39   SCL  TP6  TP6
    END          4

report.txt lists each net that has no probe, or has a test point without one. For each such test
point, it says what ruled out the pad and each via within reach.

## How sure it is

The proofs start at the panel as it was loaded, and stop at the text that's handed over to be saved
as drill.txt.

**Proved,** of the drill file:
- It has one `HOLE` for each probe of the plan, in the netlist's order, and `END` counts them.
- Each hole is at the centre of the pad or via that it names, which is its test point's own pad, or
  a via of the same net within `--reach`.
- Each hole is outside every keep-out, and at least `--clearance` from it.
- Each hole has the probe size that the table gives for its pad or via, and a larger pad never gets
  a smaller probe. The table's own numbers are only tested.

**Proved,** of the plan's reasons for a test point that has no probe:
- There's one for its pad, and for each via of its net within reach.
- What's ruled out as too small really is. Otherwise, a keep-out that's blamed is the first in the
  file that's too close.

**Proved,** of the tiles:
- Each test point is in just one tile. A tile's neighbours include every tile that could want a site
  in the way of its own, and asking one for its nearby sites gives all that could be in the way.
- A tile's test points take turns that don't depend on other workers, and each gets its first usable
  place that has room. That's room among every site claimed on the whole panel, though the tile only
  looks at those nearby. It then claims just the sites that it chose.
- That proof is about one tile, and supposes that its neighbours' sites stay as they are from its
  first look until its claim. The lock that sees to that is only tested, and so is the step from
  there to the whole run.

**Checked on every run.** These checks are proved to let no breach through. If one failed, the
program would stop and save nothing.
- No two sites on the panel are closer than the clearance, and each test point has exactly one
  outcome.
- A test point goes without only if its pad, and each via that could stand in for it, is too small,
  is too close to a keep-out or has a site in the way. The site that's blamed is in the way.

**Only tested:**
- The whole plan is one that assigning the tiles one at a time could give. It's compared with a
  plain model under simulated races, where no two claimed sites may clash at any step, and with real
  threads on 10,000 test points.
- Reading the three files. The command is run on random ones, and each saved `HOLE` is checked
  against their rows. Stray quotes in a column of notes never lose a row.
- The order of preference, and that the site that's blamed is the nearest.
- The report's text, its counts for each net and the exit code, which are compared with a plain
  model's on those random files.
- Both files are saved or neither is, despite a kill, a power cut, a failing disk or a second run.

On four cores, a million test points take about 7 seconds and 1 GB. Most of that is reading, checking
and writing, which use one core.

# probeplan

Chooses the probe sites for a panel's bed-of-nails fixture. It splits the panel into tiles, assigns
them in parallel and settles the conflicts at their seams. It then writes a drill file, and a report
of what was left without a probe and why.

The drill format and the table of probe sizes are stand-ins for the shop's own. See the open
questions in NOTES.md before you drill a plate.

## Running it

    stet release -o out/probeplan
    out/probeplan example/netlist.csv example/pads.csv example/keep-outs.csv \
      --clearance 2000 --out tmp/plate

That creates the folder tmp/plate, with drill.txt and report.txt. They match the two expected files
in example/. All lengths are in whole micrometres.

| Option | Meaning |
|-|-|
| `--out FOLDER` | Where to save. It mustn't exist yet, so an earlier plan is never replaced |
| `--clearance LENGTH` | The least distance from a site's centre to another's, or to a keep-out |
| `--reach LENGTH` | How far a via may be from its test point. 2500 by default |
| `--tile LENGTH` | A tile's side, at least the clearance plus twice the reach. 50000 by default |
| `--workers N` | The most tiles to work on at once. By default, and at most, one for each core |

With several workers, two runs may settle a seam differently. `--workers 1` always gives the same
plan.

It exits with 0 if every test point has a probe, 1 if the plan was saved but some have none, 2 for a
bad option or input, and 3 if the plan couldn't be saved.

## Input

Three CSV files for the whole panel, each with a header row. Other columns are ignored.

| File | Columns | Each row is |
|-|-|-|
| Netlist | `net,name,role` | A pad or via on a net. Its role is `test` if it needs a probe, `via` if it may stand in for a test point, or else `other` |
| Pads | `name,x,y,diameter` | The centre and diameter of a pad or via |
| Keep-outs | `name,x1,y1,x2,y2` | Two opposite corners of a tall part. Use several rows for other shapes |

## How sites are chosen

In each tile, the test points with the fewest usable places go first. Each takes its own pad if it
can, or else the nearest via of its net that has room. It doesn't search for the plan with the most
probes, so a test point in the report might have fitted if others had moved.

| Diameter of the pad or via | under 400 | 400 to 599 | 600 to 799 | 800 to 999 | 1000 or more |
|-|-|-|-|-|-|
| Probe size | none | P39 | P50 | P75 | P100 |

## Output

drill.txt has a record on each line, with tabs between its fields. A `HOLE` has its x, y, probe size,
net and test point, and the pad or via that it lands on. `END` has the number of holes.

    PROBE-PLATE  1
    UNITS        um
    CLEARANCE    2000
    HOLE         10000  10000  P100  GND  TP1  TP1
    HOLE         13000  10000  P50   CLK  TP3  V1
    HOLE         49000  30000  P75   SDA  TP5  TP5
    HOLE         52000  30000  P39   SCL  TP6  TP6
    END          4

report.txt lists each net that has no probe, or has a test point without one. For each such test
point, it says what ruled out the pad and each via within reach.

## How sure it is

**Proved,** of the plan that's made from a loaded panel:
- Every site is on its test point's own pad, or on a via of the same net within reach.
- Every site is outside every keep-out, and at least the clearance from it.
- Every site has the probe size that the table gives for its pad or via, and a larger pad never gets
  a smaller probe. The table's own numbers are only tested.
- No via within reach is overlooked, and a pad or via that's ruled out as too small, or as too close
  to a keep-out, really is.
- Settling a tile gives just the sites that it would have chosen if it had known from the start of
  the neighbours' sites that it's given. Tiles that don't touch can't want sites that clash. Finding
  the neighbours' sites is only tested.

**Checked on every run,** before anything is saved:
- No two sites on the panel are closer than the clearance, and each test point has exactly one
  outcome. This check is proved to let no breach through.
- A pad or via that's reported as too close to another site does have one in its way.

**Only tested:**
- The plan is one that assigning the tiles one at a time could give. It's compared with a plain
  model under simulated races, where no two claimed sites may clash at any step, and with real
  threads on 10,000 test points.
- Reading the three files, the order of preference, and the text of the drill file and the report.
- Both files are saved or neither is, despite a kill, a power cut, a failing disk or a second run.

On four cores, a million test points take about 7 seconds and 1 GB. Most of that is reading, checking
and writing, which use one core.

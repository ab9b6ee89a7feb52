# probeplan

probeplan is for an engineer who builds a bed-of-nails fixture to test a panel of circuit boards. It
reads the panel's netlist, the positions of its pads and the outlines of its tall parts. It then
writes a drill file for the fixture's plate, and a report of what was left without a probe and why.

This page uses a few words in its own way:

- A *test point* is a pad that needs a probe.
- A *site* is the place where its probe lands, and so where the plate has a hole. It's on the test
  point's own pad, or on a nearby via of the same net.
- A *keep-out* is a rectangle around a tall part, which every site has to stay clear of.
- A *tile* is one of the squares that the program cuts the panel into, so that it can choose the
  sites of several at once. A test point belongs to the tile that its pad is in.
- A *seam* is where two tiles meet. Both may want sites there that are too close together, and then
  one of them has to give way.

All lengths are in whole micrometres.

## Running it

The folder example/ has a small panel with six test points. Its netlist.csv says what each pad is
for, and begins like this:

    net,name,role
    GND,TP1,test
    GND,TP2,test
    CLK,TP3,test
    CLK,V1,via
    RESET,TP4,test
    RESET,V2,via

Its pads.csv gives each one's centre and diameter, and begins like this:

    name,x,y,diameter
    TP1,10000,10000,1000
    TP2,20000,10000,300
    TP3,11000,10000,1000
    V1,13000,10000,600
    TP4,31000,20000,1000
    V2,29000,20000,600

Its keep-outs.csv has one tall part:

    name,x1,y1,x2,y2
    U1,30000,15000,40000,25000

From the top of the project, build the program and run it on those files:

    stet release -o out/probeplan
    out/probeplan example/netlist.csv example/pads.csv example/keep-outs.csv \
      --clearance 2000 --out plate

It prints this summary:

    Test points probed: 4 of 6

It also creates the folder plate/, which mustn't exist yet, with two files. One is drill.txt, which
is shown under [Output](#output). The other is report.txt:

    Test points probed: 4 of 6

    Net GND is probed at 1 of its 2 test points.
      TP2: its pad is too small for any probe; no via of its net is within reach

    Net RESET has no probe.
      TP4: its pad is in or too close to keep-out U1; via V2 is in or too close to keep-out U1

    Net XTAL has no probe, as it has no test point.

**The example exits with 1,** because TP2 and TP4 have no probe. The plan is still saved, and the
other four can be drilled. TP3 is one of them: its pad is too close to TP1's, so its site is on V1.

### Options

`--out` and `--clearance` are required, and the others are optional.

| Option | Meaning |
|-|-|
| `--out FOLDER` | A new folder to save in, inside one that exists. An earlier plan is never replaced |
| `--clearance LENGTH` | The least distance from a site's centre to another's, or to a keep-out |
| `--reach LENGTH` | How far a via may be from its test point. 2500 by default |
| `--tile LENGTH` | A tile's side, at least twice the reach plus the larger of the clearance and 2540. 50000 by default |
| `--down-to SIZE` | Lets a crowded probe be smaller than its pad allows, as small as `P39`, `P50`, `P75` or `P100` |
| `--step LENGTH` | Rounds each hole's x and y to a multiple of the drill's step, from 1 to 100 |
| `--workers N` | The most tiles to work on at once. By default, and at most, one for each core |

With several workers, two runs may settle a seam differently. `--workers 1` always gives the same
plan.

### Exit codes

| Code | Meaning |
|-|-|
| 0 | The plan was saved, and every test point has a probe |
| 1 | The plan was saved, but some test points have no probe |
| 2 | An option or an input file was refused, and nothing was saved |
| 3 | The plan couldn't be saved |
| 101 | One of the program's own checks failed, or it saved the plan but couldn't print the summary |

A net with no test point doesn't affect the exit code. Nor does a probe that `--down-to` left
smaller, or a hole that `--step` moved.

## Input

The program reads three CSV files in UTF-8, which cover the whole panel. Each begins with a header
row that names its columns, in any order. Other columns are ignored, except as this section says.

| File | Columns | Each row is |
|-|-|-|
| Netlist | `net,name,role` | A pad or via on a net. Its role is `test` if it needs a probe, `via` if it may stand in for a test point, or else `other` |
| Pads | `name,x,y,diameter` | The centre and diameter of a pad or via |
| Keep-outs | `name,x1,y1,x2,y2` | Two opposite corners of a tall part. Use several rows for other shapes |

Give each board's pads, vias and nets a prefix of their own. If two boards share a net's name, a via
on one could be probed in place of a test point on the other.

**An `N/C` via is never probed.** The net `N/C`, written exactly so, is copper that's joined to
nothing. A via on it never stands in for a test point, and is never in the report. An `N/C` test
point still gets its own pad if it can. Other names for unconnected copper, such as `NC` or `n/c`,
aren't noticed, and are nets like any other.

### What's refused

**No two columns may have the same heading,** though any number of headings may be left empty.

**Each row has a line of its own.** A cell or heading with a CR or LF inside it is refused, and the
message gives the line. That's what two stray quotes, such as ditto marks, make of the rows between
them. A real note of several lines is refused too.

**A heading can't be a whole number,** such as `500` or `-400`, with or without spaces around it.
That's what a lost line break makes of a row.

**A plate reaches one side of the board.** If the pad file has a `side` column, it's refused when the
pads of the netlist's `test` and `via` rows include both a `top` and a `bottom`, and the message names
one of each. Those three words match in capitals or not, and spaces around them don't count. Any
other value, such as `both` or a blank, is ignored. So is the side of a pad whose role is `other`, or
that isn't in the netlist. Other headings for a side, such as `layer`, aren't noticed.

**A keep-out is a rectangle along the axes.** A keep-out file with the heading `x3`, `y3`, `x4`, `y4` or
`rotation` is refused, whatever its rows hold, and the message names the first. These match in
capitals or not, and spaces around them don't count. Other headings for a shape, such as `angle`,
aren't noticed.

### What can't be detected

**A file that's cut short, or is in other units, can't be detected.** Valid files are taken at their
word, so a keep-out that's missing or in millimetres can leave a hole under a tall part.

**A netlist with no rows, or no `test` row, is accepted.** It gives the summary `0 of 0` and an empty
plate, and the program exits with 0. A netlist that has lost its line breaks can do the same, since
its rows needn't have a number, and so one long line can pass for a header.

## How sites are chosen

In each tile, the test points with the fewest usable places go first. Each takes its own pad if it
can, or else the nearest via of its net that has room. The program doesn't search for the plan with
the most probes, so a test point in the report might have fitted if others had moved.

A probe's size comes from this table. Its *pitch* is the distance that two such probes need between
their centres.

| Diameter of the pad or via | under 400 | 400 to 599 | 600 to 799 | 800 to 999 | 1000 or more |
|-|-|-|-|-|-|
| Probe size | none | P39 | P50 | P75 | P100 |
| Pitch | | 1000 | 1270 | 1905 | 2540 |

A probe *has room* if it keeps the clearance, is at least the mean of the two pitches from each other
probe, and is at least half its pitch from each keep-out. Nothing is rounded, so a P100 and a P75 may
be 2223 apart, but not 2222.

### Stepping down

A pad's or via's *least size* is the smaller of `--down-to` and its size in the table, or just the
table's without that option. Sites are chosen with every probe at its least size.

Once the whole panel has its sites, probes grow in three rounds: P39 to P50, P50 to P75, and P75 to
P100. Each round takes the holes of that size in the netlist's order, and raises each one if the
table allows that and it has room. One that ends below the table's size is *stepped down*.

No site moves, so a probe may be stepped down on its pad though a via had room for a larger one.
`--down-to` usually probes more test points, but can probe fewer, if a place that only a smaller
probe can use crowds out two others.

### On the drill's step

With `--step`, each hole's x and y are those of its pad or via, rounded to the nearest multiple of the
step, counted from the origin. Halfway goes to the larger number, so at a step of 10, 15 becomes 20
and -15 becomes -10.

Room is judged at the rounded positions, in choosing sites, in growing probes and in the report. So
**the plan can differ from one without `--step`.** Two P100 pads at 13 and 2553 have just enough room,
but at a step of 25 their holes would be at 25 and 2550. One then takes a via, steps down or is
reported. Rounding can also make room. Don't round a drill file by hand, since that skips these checks.

## Output

drill.txt has a record on each line, with tabs between its fields. A `HOLE` has its x, y, final probe
size, net and test point, and the pad or via that it lands on. `END` has the number of holes.
This is the example's, with its fields lined up:

    PROBE-PLATE  1
    UNITS        um
    CLEARANCE    2000
    HOLE         10000  10000  P100  GND  TP1  TP1
    HOLE         13000  10000  P50   CLK  TP3  V1
    HOLE         49000  30000  P75   SDA  TP5  TP5
    HOLE         52000  30000  P39   SCL  TP6  TP6
    END          4

report.txt lists each net that has no probe, or has a test point without one. For each such test
point, it says what ruled out the pad and each via within reach, with every probe at its least size.

With `--down-to`, the summary has a second line, on screen and in the report:

    Probes: 0 P39, 3 P50, 1 P75, 1 P100; 4 stepped down

If any are stepped down, the report ends with what stops each from being the next size. That's the
first such keep-out in the file, or else the nearest site in the way.

    Stepped down:
      TP1: P50 in place of P100; P75 is too close to the site of TP2
      TP3: P75 in place of P100; P100 is too close to keep-out U1

With `--step`, the summary ends with how many of the plate's holes aren't at the centre of their pad
or via, and the largest difference in any one x or y.

    Holes moved: 2 of 3, by at most 12 in x or y

## What's proved, and what's only tested

What's *proved* holds for every plan that the program makes, as `stet prove` shows. What's only
*tested* has been tried on chosen and random inputs, by `stet test --scripts`.

The proofs start at the panel as it was loaded, and stop at the text that's handed over to be saved
as drill.txt. Reading the files, saving them and writing the report are only tested. So are the
numbers in the table of sizes and pitches. With `--step`, all that's said of room is about the
rounded positions.

**These things are proved of the drill file:**
- It has one `HOLE` for each probe of the plan, in the netlist's order, and `END` counts them.
- Each hole names its test point's own pad, or a via of the same net within `--reach`. No hole is on
  an `N/C` via.
- Each hole is at the centre of that pad or via. With `--step`, its x and y are that centre's,
  rounded to the nearest multiple, with halfway going to the larger. That moves it by no more than a
  quarter of the diameter.
- Each hole is outside every keep-out that was loaded, and at least `--clearance` and half its final
  pitch from it.
- Each hole's probe is no larger than the table gives for its pad or via, and no smaller than its
  least size. In the table, a larger pad never gets a smaller probe.

**These things are checked on every run,** before the probes grow. The checks are proved to let no
breach through. If one failed, the program would stop and save nothing.
- No two sites on the panel are closer than the clearance or their pitches allow, even across a seam.
- Each test point has either one site, or the reasons why it has none.
- A test point goes without only if its pad, and each via that could stand in for it, is too small,
  is too close to a keep-out or has a site in the way. A site that's blamed really is in the way.

**These things are proved of growing the probes:**
- No site moves, and the probes still have room at their final sizes.
- No probe that's stepped down has room for the next size.

**These things are proved of the reasons that the report is written from:**
- A test point with no probe has a reason for its pad, and for each via of its net within reach,
  except that none is about an `N/C` via. One that's called too small really is.
- Each probe that's stepped down has a reason, and no other probe does. It's a keep-out that's too
  close for the next size, or if there's none, a site that's in that size's way.
- A keep-out that's blamed is the first in the file that's too close.

**These things are proved of each tile by itself:**
- No test point is in two tiles, or in none.
- A tile's test points go in an order that doesn't depend on other workers. Each gets its first usable
  place that has room among all the sites taken so far, anywhere on the panel. The tile then takes
  just the sites that it chose.
- That supposes that the tiles around it take no sites while it chooses. The lock that sees to that
  is only tested.

**These things are only tested:**
- The whole plan is one that assigning the tiles one at a time, and then growing the probes, could
  give. The sites are compared with a plain model under simulated races, where no two may clash at
  any step. The finished plate is compared too, with real threads on 10,000 test points.
- The three files are read as they're written. The command is run on random ones, and each saved
  `HOLE` is checked against their rows. Random files with stray quotes, short rows and lone CRs have
  to be refused, or else have every row read. So do keep-out files that have lost line breaks.
- A plate has only one side of the board. Headings that give a shape, or are numbers, are refused.
- Test points take their turns, prefer their places and grow in the order that this page gives.
- The site that's blamed is the nearest of those in the way.
- The report's text, its counts for each net and size, the line about moved holes and the exit code
  match a plain model's on those random files.
- Both files are saved or neither is, despite a kill, a power cut, a failing disk or a second run.

On four cores, a million test points take about 9 seconds and 1 GB, or 11 with `--down-to`. Most of
that is reading, checking, growing and writing, which use one core.

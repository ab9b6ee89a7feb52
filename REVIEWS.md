# Reviews

## 2027-01-07, of dd1ccee

One bug, in reading the files. None was found in choosing sites, growing, `--step` or saving.
Each example below uses `--clearance 1000`.

### Bug: two ditto marks can still hide a keep-out, with no warning

In this hand-typed keep-out file, both notes are ditto marks, and U1's row leaves off its empty last
cell.

    netlist.csv       pads.csv             keep-outs.csv
    net,name,role     name,x,y,diameter    name,x1,y1,x2,y2,note,checked
    A,TP1,test        TP1,0,0,1000         U1,9000,9000,9500,9500,"
                                           U2,-500,-500,500,500,",yes

**The right answer** is to refuse the file with exit 2, or else to report that TP1 is in keep-out U2.
SPEC.md allows no site inside a keep-out, and README.md said that stray quotes in a column of notes
never lose a row. Either slip alone is refused: the ditto marks if U1's row ends with a comma, and
the short row if the notes are words.

**The program** loses U2. It prints `Test points probed: 1 of 1`, exits with 0 and saves
`HOLE 0 0 P100 A TP1 TP1`, in the middle of the tall part.

It takes two slips at once, so it should be rare. Two other inputs lose a row as silently:
- A netlist of `net,name,role,note,checked`, `A,TP1,test,"` and `B,TP2,test,",yes`, with both pads in
  the pad file. TP2 gets no hole and isn't in the report, and the exit code is 0.
- The keep-out file above without its `checked` column, so that both rows are whole, if U1's line
  ends in a lone CR. Without the ditto marks, a lone CR is refused.

### For the owner to decide

- **`--step 25` loses test points on an ordinary 0.1 inch grid.** Ten pads of diameter 1000 at
  x = 0, 2540, 5080 and so on are all probed without it. With it only 6 are, and the exit code is 1,
  since two P100 holes would be 2525 apart. Adding `--down-to P75` probes all ten, four with a P75.
  This is NOTES.md's open question, and it isn't a rare edge. Is 15 µm under the pitch too close to
  build?
- **The plan isn't the one with the most probes.** Of pads of diameter 1000 at x = 0, 2000 and 4000,
  only the middle one is probed if it's first in the netlist, though the other two would both fit.
  The report shows it.
- **The board's side is ignored.** If the pad file has a `side` column, pads marked `top` and
  `bottom` all get holes in the one plate, and the exit code is 0.

The owner has already accepted these. They still happen, and the first four exit with 0:
- A keep-out in whole millimetres, `U1,10,10,20,20`, leaves a hole at 15000,15000, under the part.
- So does `U1,10000,10000,20000,20000` if the file has lost its last digit.
- If two boards share a net's name, a via on one is probed for a test point on the other.
- A netlist with no `test` row gives an empty plate.
- A net's second test point can crowd out another net's only one.
- `--down-to P39` can probe fewer: 1 of 3 in place of 2, in a case that was built for it.

### What was tried

- 8,000 random crowded panels, against a model written for this review. They had ties, exact
  distances, the narrowest tiles, positions a kilometre out, each `--down-to` and steps from 1 to
  100. Both files, the summary and the exit code matched, row by row for one worker and in some order
  of the tiles for four. Those small panels seldom raced, so test/real_threads.py was run too.
- About 100 odd files and options: quotes, line endings, encodings, Unicode spaces, forms of numbers,
  repeated headers, files that were swapped or cut short, and the program's own output as input.
- Links and pipes as input, an `--out` that exists or is a link, four runs at once on one folder,
  and kills, one of them during the save. Each left a whole plan or none.
- A million test points took 7 to 10 s and 0.9 GB, and 20,000 with 100,000 vias took 0.3 s. Only a
  very long `--reach` was slow: that smaller panel took 15 s and 1 GB at 50000.

## 2027-01-07, of 6adc812

A second review of the same code, which looked where the first didn't. **No new bug was found.** The
ditto marks above are still open. Each example below uses `--clearance 1000`.

### For the owner to decide

The first three follow README.md's rules, but exit with 0 and give no warning.

- **A file that's all on one line is read as a header with no rows,** if it has a last column of
  notes. This keep-out file has lost its only line break:
  `name,x1,y1,x2,y2,noteU1,-500,-400,500,400,tall`. A pad at 0,0 then gets a hole, in the middle of
  U1. Several rows are lost alike if spaces or U+2028 stand in for all the line breaks. It's refused
  if a row follows on its own line, or there's no extra column, so it should be rare. Should a
  heading that's a number be refused?
- **A keep-out's other columns are ignored, even if they give its shape.** With the header
  `name,x1,y1,x2,y2,x3,y3,x4,y4`, the square `U1,-5000,-5000,5000,-5000,5000,5000,-5000,5000` is read
  as just its bottom edge, and a pad at 0,0 gets a hole. A `rotation` column is ignored too.
- **A placeholder such as `N/C` is a net like any other.** If an export gives that name to all
  unconnected copper, an `N/C` via is probed for an `N/C` test point that it isn't joined to. A
  blank net is refused, so a user may well type one in.
- **Positions in millimetres can make a huge report.** With 5,000 test points and 20,000 vias, a
  third of them on GND, and x and y in whole millimetres, every via is within reach. It took 6 s and
  1.6 GB, and saved a report of 470 MB. The summary, `1 of 5000`, does show that something's wrong.

### What was tried

All of it was on the release build.

- Races: 200 panels of 784 narrow tiles, with most pads on a seam, each run ten times with 2 to 4
  workers, with and without `--step` and `--down-to`. No two runs gave the same plan. In all 2,000,
  the holes had their room, and a model written for this review found an order of the tiles that
  gives those sites. None hung.
- 20,000 copies of a keep-out file with notes, each with one character added, dropped or changed.
  Each was refused, or still kept all three pads out.
- Names that look like comments, formulas, missing values or drill records, or that differ only in
  case or in characters that don't show. Each was taken exactly, or refused.
- About 70 command lines: odd paths for `--out` and the inputs, `..` through a link, and options at
  their limits. An option that's given twice takes its last value.
- Umasks, one core, and limits on open files and on a file's size. Each left a whole plan or none,
  though running out of open files can leave a hidden `.partial-tree-of-` folder. With a full or
  closed standard output the plan is saved, and the exit code is 101, or 1 if some have no probe.
- Speed: 20,000 test points and 100,000 vias with 10,000 keep-outs took under 2 s, even as one tile.
  With 200,000 keep-outs they took under 1 s, but 21 to 43 s as one tile (`--tile 1000000`). 100,000
  pads at one spot, and 250,000 tiles in a row, each took under 1 s.

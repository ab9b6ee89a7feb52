// These tests run the real main on a simulated machine.
import server/scenarios {
  CommandResult, check_all_or_nothing, check_concurrent, read_file, run_command, write_file,
}
import ./drawing { Drawing }
import ./example
import ./geometry { Point }
import ./model { Hole }

const command = "netlist.csv pads.csv keep-outs.csv --out plate"

fn with_example(scene: fn()) {
  scenarios.run(
    main,
    autostart: false,
    files: [
      ("netlist.csv", example.netlist),
      ("pads.csv", example.pads),
      ("keep-outs.csv", example.keep_outs),
    ],
    scene,
  )
}

fn refused(exit_code: u8, message: Str) -> CommandResult {
  CommandResult { exit_code, stderr: "probeplan: {message}\n" }
}

test "the example, with any number of workers" with scenarios {
  workers = each("", " --workers 1", " --workers 3")
  with_example(() => {
    expect run_command("{command} --clearance 2000{workers}")
      == CommandResult { exit_code: 1, stdout: "Test points probed: 4 of 6\n" }
    expect read_file("plate/drill.txt") == example.drill_file
    expect read_file("plate/report.txt") == example.report
  })
}

test "the command in README.md works in a fresh checkout" with scenarios {
  (_, some(rest)) = example.readme.cut_text("\n    out/probeplan ") else panic("no command")
  arguments = rest.cut_text("\n\n").0.replace("\\\n", "").words().list()
  scenarios.run(
    main,
    autostart: false,
    files: [
      ("example/netlist.csv", example.netlist),
      ("example/pads.csv", example.pads),
      ("example/keep-outs.csv", example.keep_outs),
    ],
    () => {
      expect run_command(arguments.join(" "))
        == CommandResult { exit_code: 1, stdout: "Test points probed: 4 of 6\n" }
      folder = arguments.last() else panic("the command ends with its folder")
      expect read_file("{folder}/drill.txt") == example.drill_file
      expect read_file("{folder}/report.txt") == example.report
    },
  )
}

test "it exits with 0 if every test point has a probe" with scenarios {
  with_example(() => {
    write_file("netlist.csv", "net,name,role\nGND,TP1,test\nXTAL,U1.7,other\n")
    expect run_command("{command} --clearance 2000")
      == CommandResult { stdout: "Test points probed: 1 of 1\n" }
  })
}

test "--reach decides which vias will do" with scenarios {
  with_example(() => {
    expect run_command("{command} --clearance 2000 --reach 1999").stdout
      == "Test points probed: 3 of 6\n"
  })
}

test "--tile decides where the seams are" with scenarios {
  // TP3 is now just below a seam, so its tile goes first and it takes TP1's room.
  with_example(() => {
    write_file("pads.csv", example.pads.replace("TP3,11000,10000", "TP3,11000,9999"))
    _ = run_command("{command} --clearance 2000 --tile 10000 --workers 1")
    expect (read_file("plate/report.txt") else "").contains(
      "TP1: its pad is too close to the site of TP3"
    )
  })
}

test "by default, the reach is 2500 and there's a seam at 50000" with scenarios {
  // The lower tile goes first. Without the seam, A would win by being first in the netlist.
  (via_x, expected) = each((52_500, "2 of 2"), (52_501, "1 of 2"))
  with_example(() => {
    write_file("netlist.csv", "net,name,role\nA,A,test\nB,B,test\nA,V,via\n")
    write_file("pads.csv", "name,x,y,diameter\nA,50000,0,900\nB,49999,0,900\nV,{via_x},0,900\n")
    expect run_command("{command} --clearance 2000 --workers 1").stdout
      == "Test points probed: {expected}\n"
    expect (read_file("plate/drill.txt") else "").contains("HOLE\t49999\t0\tP75\tB\tB\tB\n")
  })
}

const narrow_tile =
  "--tile must be at least twice --reach plus the larger of --clearance and 2540 (see --help)"

test "a tile has to be wide enough for the clearance, and for the largest probe" with scenarios {
  (clearance, least) = each((1000, 4540), (2540, 4540), (2541, 4541))
  options = "--clearance {clearance} --reach 1000"
  with_example(() => {
    expect run_command("{command} {options} --tile {least - 1}") == refused(2, narrow_tile)
    expect run_command("{command} {options} --tile {least}").exit_code == 1
  })
}

test "bad options and bad files exit with 2, and save nothing" with scenarios {
  with_example(() => {
    expect run_command(command) == refused(2, "--clearance is needed (see --help)")
    expect run_command("{command} --clearance 2000 --tile 6999") == refused(2, narrow_tile)
    expect run_command("{command} --clearance 2000 --workers 0")
      == refused(2, "--workers must be at least 1 (see --help)")
    expect run_command("netlist.csv lost.csv keep-outs.csv --out plate --clearance 2000")
      == refused(2, "lost.csv: no such file or folder")

    write_file("netlist.csv", example.netlist + "GND,TP9,test\n")
    expect run_command("{command} --clearance 2000")
      == refused(2, "netlist.csv: TP9 isn't in the pad file, on line 11")
    write_file("keep-outs.csv", "")
    expect run_command("{command} --clearance 2000")
      == refused(2, `keep-outs.csv: the header has no column "name", on line 1`)
    write_file("pads.csv", example.pads + "TP1,0,0,900\n")
    expect run_command("{command} --clearance 2000")
      == refused(2, "pads.csv: TP1 is listed twice, on line 11")
    expect read_file("plate/drill.txt") is none
  })
}

test "ditto marks in a column of notes don't hide a keep-out" with scenarios {
  // As CSV, the two marks make one cell of all that's between them. TP1 is inside C3.
  with_example(() => {
    write_file(
      "keep-outs.csv",
      """
        name,x1,y1,x2,y2,note
        C1,70000,9000,72000,11000,electrolytic
        C2,80000,9000,82000,11000,"
        C3,9000,9000,12000,11000,"
        """,
    )
    ran = run_command("{command} --clearance 2000")
    expect read_file("plate/drill.txt") is none
    expect ran == refused(2, "keep-outs.csv: a quoted cell has a line break inside it, on line 3")
  })
}

test "an earlier plan or an input is never replaced" with scenarios {
  with_example(() => {
    _ = run_command("{command} --clearance 2000")
    expect run_command("{command} --clearance 500")
      == refused(3, "can't create plate: it already exists")
    expect read_file("plate/drill.txt") == example.drill_file

    expect run_command("netlist.csv pads.csv keep-outs.csv --out pads.csv --clearance 2000")
      == refused(3, "can't create pads.csv: it already exists")
    expect read_file("pads.csv") == example.pads
  })
}

test "whatever fails, both files are saved or neither is" with scenarios {
  with_example(() => {
    write_file("netlist.csv", "net,name,role\nGND,TP1,test\n")
    check_all_or_nothing("{command} --clearance 2000")
  })
}

test "two runs at once don't mix their files" with scenarios {
  with_example(
    () => check_concurrent("{command} --clearance 2000", "{command} --clearance 500", busy: [
      "busy",
    ])
  )
}

// Reads a drill file as the shop would, and checks its frame and each hole's net.
fn read_holes(drill_file: Str, drawn: Drawing) -> List<Hole> {
  lines = drill_file.lines()
  expect lines[..3].join("\n")
    == "PROBE-PLATE\t1\nUNITS\tum\nCLEARANCE\t{drawn.layout.spacing.clearance}"
  expect drill_file.ends_with("\nEND\t{lines.size - 4}\n")
  lines[3..lines.size - 1].map(line => {
    ["HOLE", x, y, size, net, test_point, target] =
      line.split('\t').list() else panic("not a hole: {line}")
    expect net == drawn.row_named(test_point).land.net
    Hole { test_point, target, x: whole_number(x), y: whole_number(y), size }
  })
}

fn whole_number(text: Str) -> Int { text.to_int() else panic("not a number: {text}") }

// Runs the command on a drawn panel, and passes on the holes that it saved. Their sizes, the
// report, the summary and the exit code have to be the ones that go with those sites.
fn with_holes(drawn: Drawing, workers: Int, check: fn([Hole])) {
  scenarios.run(main, autostart: false, () => {
    for (name, text) in drawn.files() { write_file(name, text) }
    ran = run_command("{command} {drawn.options()} --workers {workers}")
    holes = read_holes(read_file("plate/drill.txt") else panic("no drill file: {ran}"), drawn)
    board = drawn.panel()
    expect holes == model.in_netlist_order(holes, board)
    spacing = drawn.layout.spacing
    expect holes
      == model.grow(model.at_least_sizes(holes, board, spacing), board, spacing.clearance)
    expect read_file("plate/report.txt") == model.report(holes, board, spacing)
    expect ran == CommandResult {
      exit_code: if holes.size == board.test_points.size { 0 } else { 1 },
      stdout: model.summary(holes, board, spacing),
    }

    check(holes)
  })
}

test "each saved hole is on the pad or via that it names, and clear of parts and other holes" (
  seed: Int,
) with scenarios {
  drawn = Drawing.new(seed)
  Spacing { clearance, reach, .. } = drawn.layout.spacing
  step = drawn.layout.spacing.step else 1
  with_holes(
    drawn,
    3,
    holes => for i, hole in holes {
      (pad, target) = (drawn.row_named(hole.test_point), drawn.row_named(hole.target))
      Point { x, y } = target.land.at
      expect hole.x % step == 0 and 2 * (hole.x - x).abs() <= step
      expect hole.y % step == 0 and 2 * (hole.y - y).abs() <= step
      expect target.land.diameter >= 400
        and model.pitch_of(model.least_size_of(target.land, drawn.layout.spacing))
          <= model.pitch_of(hole.size)
          <= model.pitch_of(model.size_of(target.land))
      expect pad.role == "test"
      expect target == pad or (target.role == "via" and target.land.net == pad.land.net)
      expect not (target.role == "via" and target.land.net == "N/C")
      expect model.squared(x - pad.land.at.x, y - pad.land.at.y) <= reach * reach
      for outline in drawn.outlines {
        distance = outline.squared_distance(hole)
        expect distance >= clearance * clearance
          and 4 * distance >= model.pitch_of(hole.size).pow(2)
      }

      for other in holes[..i] {
        expect other.test_point != hole.test_point
        expect not model.clash(hole, other, clearance)
      }
    },
  )
}

test "one worker saves the model's holes" (seed: Int) with scenarios {
  drawn = Drawing.new(seed)
  board = drawn.panel()
  expected = model.plate_by_rows(board, drawn.layout)
  with_holes(drawn, 1, holes => { expect holes == expected })
}

// Writes a panel whose test points, TP1 and so on, each have a net of their own. A pad is given as
// "x,y,diameter". If there's a via, it's V1, on the last of those nets.
fn write_panel(pads: [Str], keep_outs: Str = "", via: Str? = none) {
  var netlist = "net,name,role\n", pad_file = "name,x,y,diameter\n"
  for i, pad in pads {
    netlist.add("N{i + 1},TP{i + 1},test\n")
    pad_file.add("TP{i + 1},{pad}\n")
  }

  if via is some(row) {
    netlist.add("N{pads.size},V1,via\n")
    pad_file.add("V1,{row}\n")
  }

  write_file("netlist.csv", netlist)
  write_file("pads.csv", pad_file)
  write_file("keep-outs.csv", "name,x1,y1,x2,y2\n{keep_outs}")
}

// Returns the pad or via of each saved hole, and what `describe` makes of its fields.
fn saved_holes(describe: fn([Str]) -> Text) -> Text {
  lines = (read_file("plate/drill.txt") else panic("no drill file")).lines()
  holes = lines.map(line => line.split('\t').list()).filter(fields => fields[0] == "HOLE")
  holes.map(fields => "{fields[6]} {describe(fields)}").join(", ")
}

fn saved_sizes() -> Text { saved_holes(fields => fields[3]) }

// The summary has to be on screen, and at the top of the report.
fn expect_summary(options: Str, summary: Str, exit_code: u8 = 0) {
  expect run_command("{command} --clearance 1000 {options}")
    == CommandResult { exit_code, stdout: summary }
  expect (read_file("plate/report.txt") else panic("no report")).starts_with(summary)
}

// Runs the command on these files, and expects it to save nothing and give this message.
fn expect_refusal(
  message: Str,
  netlist: Str = "net,name,role\nA,TP1,test\n",
  pads: Str = "name,x,y,diameter\nTP1,0,0,1000\nTP2,10000,0,1000\n",
  keep_outs: Str = "name,x1,y1,x2,y2\n",
) {
  scenarios.run(main, autostart: false, () => {
    write_file("netlist.csv", netlist)
    write_file("pads.csv", pads)
    write_file("keep-outs.csv", keep_outs)
    expect run_command("{command} --clearance 1000") == refused(2, message)
    expect read_file("plate/drill.txt") is none and read_file("plate/report.txt") is none
  })
}

test "ditto marks beside a short row don't hide a keep-out" with scenarios {
  expect_refusal(
    "keep-outs.csv: a quoted cell has a line break inside it, on line 2",
    keep_outs: """
      name,x1,y1,x2,y2,note,checked
      U1,9000,9000,9500,9500,"
      U2,-500,-500,500,500,",yes

      """,
  )
}

test "ditto marks don't hide a test point, beside a short row or a lone CR" with scenarios {
  expect_refusal(
    "netlist.csv: a quoted cell has a line break inside it, on line 2",
    netlist: each(
      "net,name,role,note,checked\nA,TP1,test,\"\nB,TP2,test,\",yes\n",
      "net,name,role,note\nA,TP1,test,\"\rB,TP2,test,\"\n",
    ),
  )
}

test "test points on both sides of the board don't go on one plate" with scenarios {
  expect_refusal(
    "pads.csv: TP1 is on the top side and TP2 is on the bottom, but a plate reaches only one",
    netlist: "net,name,role\nA,TP1,test\nB,TP2,test\n",
    pads: "name,x,y,diameter,Side\nTP1,0,0,1000,top\nTP2,10000,0,1000, BOTTOM\n",
  )
}

test "other values for a side, and the sides of pads that can't be probed, are ignored"
    with scenarios {
  scenarios.run(main, autostart: false, () => {
    write_file(
      "netlist.csv",
      "net,name,role\nA,TP1,test\nB,TP2,test\nB,V1,via\nC,TP3,test\nC,R1.1,other\n",
    )
    write_file(
      "pads.csv",
      """
        name,x,y,diameter,side\r
        TP1,0,0,1000,bottom\r
        TP2,10000,0,300,Bottom\r
        V1,11000,0,500,both\r
        TP3,20000,0,1000,\r
        R1.1,30000,0,600,top\r
        FID1,40000,0,1000,top\r

        """,
    )
    write_file(
      "keep-outs.csv",
      """
        name,x1,y1,x2,y2,note,rev 2
        U1,19000,-1000,21000,1000,"0.5"" tall, 1, 2, 3, 4, 5, 6",7

        """,
    )
    expect run_command("{command} --clearance 1000")
      == CommandResult { exit_code: 1, stdout: "Test points probed: 2 of 3\n" }
    expect saved_sizes() == "TP1 P100, V1 P39"
  })
}

test "a keep-out with four corners isn't read as one edge" with scenarios {
  expect_refusal(
    `keep-outs.csv: the column "x3" gives a shape that can't be read, on line 1`,
    keep_outs: "name,x1,y1,x2,y2,x3,y3,x4,y4\nU1,-5000,-5000,5000,-5000,5000,5000,-5000,5000\n",
  )
}

test "a keep-out that's rotated isn't read as if it weren't" with scenarios {
  expect_refusal(
    `keep-outs.csv: the column "Rotation" gives a shape that can't be read, on line 1`,
    keep_outs: "name,x1,y1,x2,y2, Rotation\nU1,-5000,3000,5000,4000,90\n",
  )
}

test "a lost line break doesn't turn a keep-out into headings" with scenarios {
  expect_refusal(
    `keep-outs.csv: the heading "-500" is a number, so a line break may be missing, on line 1`,
    keep_outs: "name,x1,y1,x2,y2,noteU1,-500,-400,500,400,tall",
  )
}

test "an unconnected via isn't probed in place of a test point, or reported" with scenarios {
  scenarios.run(main, autostart: false, () => {
    write_panel(["0,0,300"], via: "1000,0,500")
    write_file("netlist.csv", "net,name,role\nN/C,TP1,test\n{each("N/C", " N/C ")},V1,via\n")
    expect_summary("", "Test points probed: 0 of 1\n", exit_code: 1)
    expect saved_sizes() == ""
    expect read_file("plate/report.txt") == """
      Test points probed: 0 of 1

      Net N/C has no probe.
        TP1: its pad is too small for any probe; no via of its net is within reach

      """
  })
}

test "an N/C test point gets its own pad, and a net with a similar name keeps its vias"
    with scenarios {
  net = each("NC", "n/c", "N/C1")
  scenarios.run(main, autostart: false, () => {
    write_file(
      "netlist.csv",
      "net,name,role\nN/C,TP1,test\nN/C,V1,via\nN/C,TP2,test\n{net},TP3,test\n{net},V2,via\n",
    )
    write_file(
      "pads.csv",
      """
        name,x,y,diameter
        TP1,0,0,300
        V1,1000,0,500
        TP2,10000,0,1000
        TP3,20000,0,300
        V2,21000,0,500
        """,
    )
    write_file("keep-outs.csv", "name,x1,y1,x2,y2\n")
    expect_summary("", "Test points probed: 2 of 3\n", exit_code: 1)
    expect saved_sizes() == "TP2 P100, V2 P39"
  })
}

test "an N/C via still needs a pad, and its net is still reported" with scenarios {
  scenarios.run(main, autostart: false, () => {
    write_panel(["0,0,1000"])
    write_file("netlist.csv", "net,name,role\nN/C,V1,via\n")
    expect run_command("{command} --clearance 1000")
      == refused(2, "netlist.csv: V1 isn't in the pad file, on line 2")

    write_file("pads.csv", "name,x,y,diameter\nV1,0,0,500\n")
    expect run_command("{command} --clearance 1000").exit_code == 0
    expect read_file("plate/report.txt")
      == "Test points probed: 0 of 0\n\nNet N/C has no probe, as it has no test point.\n"
  })
}

// The example, the main options and saving. The command's other tests are in command/.
import server/scenarios {
  check_all_or_nothing, check_concurrent, read_file, run_command, write_file, CommandResult,
}
import ./command/harness {
  Files, command, example_files, expect_refusal, expect_summary, refused, saved_drill_file,
  saved_report, with_files,
}
import ./example

with scenarios

const narrow_tile =
  "--tile must be at least twice --reach plus the larger of --clearance and 2540 (see --help)"

// Drops each line's indent, and puts one space between its words.
fn squeezed(text: Str) -> Text {
  text.lines().map(line => line.words().list().join(" ")).join("\n")
}

test "the example, with any number of workers" {
  workers = each("", " --workers 1", " --workers 3")
  with_files(example_files, () => {
    expect_summary("--clearance 2000{workers}", "Test points probed: 4 of 6\n", exit_code: 1)
    expect saved_drill_file() == example.drill_file
    expect saved_report() == example.report
  })
}

test "the command in README.md works in a fresh checkout" {
  (_, some(rest)) = example.readme.cut_text("\n    out/probeplan ") else panic("no command")
  arguments = rest.cut_text("\n\n").0.replace("\\\n", "").words().list()
  with_files(example_files, prefix: "example/", () => {
    expect run_command(arguments.join(" "))
      == CommandResult { exit_code: 1, stdout: "Test points probed: 4 of 6\n" }
    folder = arguments.last() else panic("the command ends with its folder")
    expect read_file("{folder}/drill.txt") == example.drill_file
    expect read_file("{folder}/report.txt") == example.report
  })
}

test "README.md shows the example's real input and output" {
  starts = [example.netlist, example.pads].map(file => file.lines()[..7].join("\n"))
  shown =
    starts + [example.keep_outs, example.report.lines()[0], example.report, example.drill_file]
  for text in shown {
    expect squeezed(example.readme).contains("\n\n{squeezed(text)}\n\n")
  }
}

test "it exits with 0 if every test point has a probe" {
  netlist = "net,name,role\nGND,TP1,test\nXTAL,U1.7,other\n"
  with_files(Files { ..example_files, netlist }, () => {
    expect_summary("--clearance 2000", "Test points probed: 1 of 1\n")
  })
}

test "--reach decides which vias will do" {
  with_files(example_files, () => {
    expect_summary("--clearance 2000 --reach 1999", "Test points probed: 3 of 6\n", exit_code: 1)
  })
}

test "--tile decides where the seams are" {
  // TP3 is now just below a seam, so its tile goes first and it takes TP1's room.
  pads = example.pads.replace("TP3,11000,10000", "TP3,11000,9999")
  with_files(Files { ..example_files, pads }, () => {
    _ = run_command("{command} --clearance 2000 --tile 10000 --workers 1")
    expect saved_report().contains("TP1: its pad is too close to the site of TP3")
  })
}

test "by default, the reach is 2500 and there's a seam at 50000" {
  // The lower tile goes first. Without the seam, A would win by being first in the netlist.
  (via_x, probed, exit_code) = each((52_500, "2 of 2", u8(0)), (52_501, "1 of 2", 1))
  files = Files {
    ..example_files,
    netlist: "net,name,role\nA,A,test\nB,B,test\nA,V,via\n",
    pads: "name,x,y,diameter\nA,50000,0,900\nB,49999,0,900\nV,{via_x},0,900\n",
  }

  with_files(files, () => {
    expect_summary("--clearance 2000 --workers 1", "Test points probed: {probed}\n", exit_code)
    expect saved_drill_file().contains("HOLE\t49999\t0\tP75\tB\tB\tB\n")
  })
}

test "a tile has to be wide enough for the clearance, and for the largest probe" {
  (clearance, least) = each((1000, 4540), (2540, 4540), (2541, 4541))
  options = "--clearance {clearance} --reach 1000"
  with_files(example_files, () => {
    expect_refusal("{options} --tile {least - 1}", narrow_tile)
    expect run_command("{command} {options} --tile {least}").exit_code == 1
  })
}

test "bad options and bad files exit with 2, and save nothing" {
  with_files(example_files, () => {
    expect_refusal("", "--clearance is needed (see --help)")
    expect_refusal("--clearance 2000 --tile 6999", narrow_tile)
    expect_refusal("--clearance 2000 --workers 0", "--workers must be at least 1 (see --help)")
    expect run_command("netlist.csv lost.csv keep-outs.csv --out plate --clearance 2000")
      == refused(2, "lost.csv: no such file or folder")

    // Each new fault is reported ahead of the earlier ones.
    write_file("netlist.csv", example.netlist + "GND,TP9,test\n")
    expect_refusal("--clearance 2000", "netlist.csv: TP9 isn't in the pad file, on line 11")
    write_file("keep-outs.csv", "")
    expect_refusal("--clearance 2000", `keep-outs.csv: the header has no column "name", on line 1`)
    write_file("pads.csv", example.pads + "TP1,0,0,900\n")
    expect_refusal("--clearance 2000", "pads.csv: TP1 is listed twice, on line 11")
  })
}

test "an earlier plan or an input is never replaced" {
  with_files(example_files, () => {
    _ = run_command("{command} --clearance 2000")
    expect run_command("{command} --clearance 500")
      == refused(3, "can't create plate: it already exists")
    expect saved_drill_file() == example.drill_file

    expect run_command("netlist.csv pads.csv keep-outs.csv --out pads.csv --clearance 2000")
      == refused(3, "can't create pads.csv: it already exists")
    expect read_file("pads.csv") == example.pads
  })
}

test "a folder with just a drill file in it is left as it was" {
  with_files(Files { pads: "name,x,y,diameter\nTP1,10000,10000,1000\n" }, () => {
    write_file("plate/drill.txt", "an earlier plan\n")
    expect run_command("{command} --clearance 1000")
      == refused(3, "can't create plate: it already exists")
    expect saved_drill_file() == "an earlier plan\n"
    expect read_file("plate/report.txt") is none
  })
}

test "whatever fails, both files are saved or neither is" {
  with_files(Files { ..example_files, netlist: "net,name,role\nGND,TP1,test\n" }, () => {
    check_all_or_nothing("{command} --clearance 2000")
  })
}

test "two runs at once don't mix their files" {
  with_files(example_files, () => {
    check_concurrent("{command} --clearance 2000", "{command} --clearance 500", busy: ["busy"])
  })
}

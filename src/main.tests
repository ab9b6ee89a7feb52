// These tests run the real main on a simulated machine.
import server/scenarios {
  CommandResult, check_all_or_nothing, check_concurrent, read_file, run_command, write_file,
}
import ./example

const command = "netlist.csv pads.csv keep-outs.csv --out plate"

fn with_example(scene: fn()) {
  scenarios.run(
    main,
    autostart: false,
    files: [
      ("netlist.csv", example.netlist),
      ("pads.csv", example.pads),
      ("keep-outs.csv", example.keep_outs),
    ],
    scene,
  )
}

fn refused(exit_code: u8, message: Str) -> CommandResult {
  CommandResult { exit_code, stderr: "probeplan: {message}\n" }
}

test "the example, with any number of workers" with scenarios {
  workers = each("", " --workers 1", " --workers 3")
  with_example(() => {
    expect run_command("{command} --clearance 2000{workers}")
      == CommandResult { exit_code: 1, stdout: "Test points probed: 4 of 6\n" }
    expect read_file("plate/drill.txt") == example.drill_file
    expect read_file("plate/report.txt") == example.report
  })
}

test "the command in README.md works in a fresh checkout" with scenarios {
  (_, some(rest)) = example.readme.cut_text("\n    out/probeplan ") else panic("no command")
  arguments = rest.cut_text("\n\n").0.replace("\\\n", "").words().list()
  scenarios.run(
    main,
    autostart: false,
    files: [
      ("example/netlist.csv", example.netlist),
      ("example/pads.csv", example.pads),
      ("example/keep-outs.csv", example.keep_outs),
    ],
    () => {
      expect run_command(arguments.join(" "))
        == CommandResult { exit_code: 1, stdout: "Test points probed: 4 of 6\n" }
      folder = arguments.last() else panic("the command ends with its folder")
      expect read_file("{folder}/drill.txt") == example.drill_file
      expect read_file("{folder}/report.txt") == example.report
    },
  )
}

test "it exits with 0 if every test point has a probe" with scenarios {
  with_example(() => {
    write_file("netlist.csv", "net,name,role\nGND,TP1,test\nXTAL,U1.7,other\n")
    expect run_command("{command} --clearance 2000")
      == CommandResult { stdout: "Test points probed: 1 of 1\n" }
  })
}

test "--reach decides which vias will do" with scenarios {
  with_example(() => {
    expect run_command("{command} --clearance 2000 --reach 1999").stdout
      == "Test points probed: 3 of 6\n"
  })
}

test "--tile decides where the seams are" with scenarios {
  // TP3 is now just below a seam, so its tile goes first and it takes TP1's room.
  with_example(() => {
    write_file("pads.csv", example.pads.replace("TP3,11000,10000", "TP3,11000,9999"))
    _ = run_command("{command} --clearance 2000 --tile 10000 --workers 1")
    expect (read_file("plate/report.txt") else "").contains(
      "TP1: its pad is too close to the site of TP3"
    )
  })
}

test "by default, the reach is 2500 and there's a seam at 50000" with scenarios {
  // The lower tile goes first. Without the seam, A would win by being first in the netlist.
  (via_x, expected) = each((52_500, "2 of 2"), (52_501, "1 of 2"))
  with_example(() => {
    write_file("netlist.csv", "net,name,role\nA,A,test\nB,B,test\nA,V,via\n")
    write_file("pads.csv", "name,x,y,diameter\nA,50000,0,900\nB,49999,0,900\nV,{via_x},0,900\n")
    expect run_command("{command} --clearance 2000 --workers 1").stdout
      == "Test points probed: {expected}\n"
    expect (read_file("plate/drill.txt") else "").contains("HOLE\t49999\t0\tP75\tB\tB\tB\n")
  })
}

const narrow_tile =
  "--tile must be at least twice --reach plus the larger of --clearance and 2540 (see --help)"

test "a tile has to be wide enough for the clearance, and for the largest probe" with scenarios {
  (clearance, least) = each((1000, 4540), (2540, 4540), (2541, 4541))
  options = "--clearance {clearance} --reach 1000"
  with_example(() => {
    expect run_command("{command} {options} --tile {least - 1}") == refused(2, narrow_tile)
    expect run_command("{command} {options} --tile {least}").exit_code == 1
  })
}

test "bad options and bad files exit with 2, and save nothing" with scenarios {
  with_example(() => {
    expect run_command(command) == refused(2, "--clearance is needed (see --help)")
    expect run_command("{command} --clearance 2000 --tile 6999") == refused(2, narrow_tile)
    expect run_command("{command} --clearance 2000 --workers 0")
      == refused(2, "--workers must be at least 1 (see --help)")
    expect run_command("netlist.csv lost.csv keep-outs.csv --out plate --clearance 2000")
      == refused(2, "lost.csv: no such file or folder")

    write_file("netlist.csv", example.netlist + "GND,TP9,test\n")
    expect run_command("{command} --clearance 2000")
      == refused(2, "netlist.csv: TP9 isn't in the pad file, on line 11")
    write_file("keep-outs.csv", "")
    expect run_command("{command} --clearance 2000")
      == refused(2, `keep-outs.csv: the header has no column "name", on line 1`)
    write_file("pads.csv", example.pads + "TP1,0,0,900\n")
    expect run_command("{command} --clearance 2000")
      == refused(2, "pads.csv: TP1 is listed twice, on line 11")
    expect read_file("plate/drill.txt") is none
  })
}

test "an earlier plan or an input is never replaced" with scenarios {
  with_example(() => {
    _ = run_command("{command} --clearance 2000")
    expect run_command("{command} --clearance 500")
      == refused(3, "can't create plate: it already exists")
    expect read_file("plate/drill.txt") == example.drill_file

    expect run_command("netlist.csv pads.csv keep-outs.csv --out pads.csv --clearance 2000")
      == refused(3, "can't create pads.csv: it already exists")
    expect read_file("pads.csv") == example.pads
  })
}

test "whatever fails, both files are saved or neither is" with scenarios {
  with_example(() => {
    write_file("netlist.csv", "net,name,role\nGND,TP1,test\n")
    check_all_or_nothing("{command} --clearance 2000")
  })
}

test "two runs at once don't mix their files" with scenarios {
  with_example(
    () => check_concurrent("{command} --clearance 2000", "{command} --clearance 500", busy: [
      "busy",
    ])
  )
}

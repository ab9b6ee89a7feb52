// Runs the real main on a simulated machine, and reads back what it saved.
import server/scenarios { CommandResult, read_file, run_command }
import ../example
import ../main

pub const command = "netlist.csv pads.csv keep-outs.csv --out plate"

pub data Files {
  netlist: Text = "net,name,role\nA,TP1,test\n",
  pads: Text = "name,x,y,diameter\nTP1,0,0,1000\nTP2,10000,0,1000\n",
  keep_outs: Text = "name,x1,y1,x2,y2\n",
}

pub const example_files = Files {
  netlist: example.netlist,
  pads: example.pads,
  keep_outs: example.keep_outs,
}

// Returns a panel whose test points, TP1 and so on, each have a net of their own. A pad is given as
// "x,y,diameter". If there's a via, it's V1, on the last of those nets.
pub fn Files.of_pads(pads: [Str], keep_outs: Str = "", via: Str? = none) -> Files {
  var files = Files { netlist: "net,name,role\n", pads: "name,x,y,diameter\n" }
  for i, pad in pads {
    files.netlist.add("N{i + 1},TP{i + 1},test\n")
    files.pads.add("TP{i + 1},{pad}\n")
  }

  if via is some(row) {
    files.netlist.add("N{pads.size},V1,via\n")
    files.pads.add("V1,{row}\n")
  }

  files.keep_outs.add(keep_outs)
  files
}

// Runs the scene on a machine that has just these files, each with the prefix before its name.
pub fn with_files(files: Files, prefix: Str = "", scene: fn()) {
  scenarios.run(
    main.main,
    autostart: false,
    files: [
      ("{prefix}netlist.csv", files.netlist),
      ("{prefix}pads.csv", files.pads),
      ("{prefix}keep-outs.csv", files.keep_outs),
    ],
    scene,
  )
}

pub fn refused(exit_code: u8, message: Str) -> CommandResult {
  CommandResult { exit_code, stderr: "probeplan: {message}\n" }
}

// Runs the command. The summary has to be on screen, and at the top of the report.
pub fn expect_summary(options: Str, summary: Str, exit_code: u8 = 0) {
  expect run_command("{command} {options}") == CommandResult { exit_code, stdout: summary }
  expect saved_report().starts_with(summary)
}

// Runs the command, and expects it to give this message and save nothing.
pub fn expect_refusal(options: Str, message: Str) {
  expect run_command("{command} {options}") == refused(2, message)
  expect read_file("plate/drill.txt") is none and read_file("plate/report.txt") is none
}

pub fn expect_files_refused(files: Files, message: Str) {
  with_files(files, () => expect_refusal("--clearance 1000", message))
}

pub fn saved_drill_file() -> Text { read_file("plate/drill.txt") else panic("no drill file") }

pub fn saved_report() -> Text { read_file("plate/report.txt") else panic("no report") }

pub fn saved_sizes() -> Text { saved_holes(fields => fields[3]) }

pub fn saved_positions() -> Text { saved_holes(fields => "{fields[1]} {fields[2]}") }

// Returns the pad or via of each saved hole, and what `describe` makes of its fields.
fn saved_holes(describe: fn([Str]) -> Text) -> Text {
  lines = saved_drill_file().lines()
  holes = lines.map(line => line.split('\t').list()).filter(fields => fields[0] == "HOLE")
  holes.map(fields => "{fields[6]} {describe(fields)}").join(", ")
}

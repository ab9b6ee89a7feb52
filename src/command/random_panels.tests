// Runs the command on drawn files, and judges what it saves by their rows and by the model.
import server/scenarios { CommandResult, run_command }
import ../drawing { Drawing }
import ../geometry { Point }
import ../model { Hole }
import ../survey { SiteRules }
import ./harness { Files, command, saved_drill_file, saved_report, with_files }

with scenarios

// Reads a drill file as the shop would, and checks its frame and each hole's net.
fn read_holes(drill_file: Str, drawn: Drawing) -> List<Hole> {
  lines = drill_file.lines()
  expect lines[..3].join("\n")
    == "PROBE-PLATE\t1\nUNITS\tum\nCLEARANCE\t{drawn.layout.rules.clearance}"
  expect drill_file.ends_with("\nEND\t{lines.size - 4}\n")
  lines[3..lines.size - 1].map(line => {
    ["HOLE", x, y, size, net, test_point, target] =
      line.split('\t').list() else panic("not a hole: {line}")
    expect net == drawn.row_named(test_point).land.net
    Hole { test_point, target, x: whole_number(x), y: whole_number(y), size }
  })
}

fn whole_number(text: Str) -> Int { text.to_int() else panic("not a number: {text}") }

// Runs the command on a drawn panel, and passes on the holes that it saved. Their sizes, the
// report, the summary and the exit code have to be the ones that go with those sites.
fn with_holes(drawn: Drawing, workers: Int, check: fn([Hole])) {
  texts = drawn.texts()
  with_files(Files { netlist: texts[0], pads: texts[1], keep_outs: texts[2] }, () => {
    ran = run_command("{command} {drawn.options()} --workers {workers}")
    expect ran.stderr == ""
    holes = read_holes(saved_drill_file(), drawn)
    board = drawn.panel()
    expect holes == model.in_netlist_order(holes, board)
    rules = drawn.layout.rules
    expect holes == model.grow(model.at_least_sizes(holes, board, rules), board, rules.clearance)
    expect saved_report() == model.report(holes, board, rules)
    expect ran == CommandResult {
      exit_code: if holes.size == board.test_points.size { 0 } else { 1 },
      stdout: model.summary(holes, board, rules),
    }

    check(holes)
  })
}

test "each saved hole is on the pad or via that it names, and clear of parts and other holes" (
  seed: Int,
) {
  drawn = Drawing.new(seed)
  SiteRules { clearance, reach, .. } = drawn.layout.rules
  step = drawn.layout.rules.step else 1
  with_holes(
    drawn,
    3,
    holes => for i, hole in holes {
      (pad, target) = (drawn.row_named(hole.test_point), drawn.row_named(hole.target))
      Point { x, y } = target.land.at
      expect hole.x % step == 0 and 2 * (hole.x - x).abs() <= step
      expect hole.y % step == 0 and 2 * (hole.y - y).abs() <= step
      expect target.land.diameter >= 400
        and model.pitch_of(model.least_size_of(target.land, drawn.layout.rules))
          <= model.pitch_of(hole.size)
          <= model.pitch_of(model.size_of(target.land))
      expect pad.role == "test"
      expect target == pad or (target.role == "via" and target.land.net == pad.land.net)
      expect not (target.role == "via" and target.land.net == "N/C")
      expect model.squared(x - pad.land.at.x, y - pad.land.at.y) <= reach * reach
      for outline in drawn.outlines {
        distance = outline.squared_distance(hole)
        expect distance >= clearance * clearance
          and 4 * distance >= model.pitch_of(hole.size).pow(2)
      }

      for other in holes[..i] {
        expect other.test_point != hole.test_point
        expect not model.clash(hole, other, clearance)
      }
    },
  )
}

test "one worker saves the model's holes" (seed: Int) {
  drawn = Drawing.new(seed)
  board = drawn.panel()
  expected = model.plate_by_rows(board, drawn.layout)
  with_holes(drawn, 1, holes => { expect holes == expected })
}

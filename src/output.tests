import cores
import ./example
import ./input
import ./model
import ./samples { land_at }
import ./survey { SiteRules }
import ./tiles { Layout }

fn layout_with(clearance: Int) -> Layout {
  Layout { rules: SiteRules { clearance, reach: 2500 }, tile_side: 50_000 }
}

test "the example's drill file and report" {
  board = input.parse(example.netlist, example.pads, example.keep_outs)
  made = plan.make(board, layout_with(2000))
  expect drill_file(board, made) == example.drill_file
  expect report(board, made) == example.report
}

test "the report names the test point whose site is in the way" {
  board = input.parse(example.netlist, example.pads, example.keep_outs)
  expect report(board, plan.make(board, layout_with(3001))).contains(
    "\nNet CLK has no probe.\n  TP3: its pad is too close to the site of TP1; via V1 is too close to the site of TP1\n"
  )
}

test "an empty panel" {
  made = plan.make(Panel {}, layout_with(7))
  expect drill_file(Panel {}, made) == "PROBE-PLATE\t1\nUNITS\tum\nCLEARANCE\t7\nEND\t0\n"
  expect report(Panel {}, made) == "Test points probed: 0 of 0\n"
}

test "each test point is in the drill file or the report's misses, exactly once" (seed: Int) {
  (board, layout) = model.crowded_panel(seed, 16)
  made = plan.make(board, layout)
  drilled = drill_file(board, made)
  reported = report(board, made).cut_text("\nStepped down:").0
  for pad in board.test_points {
    expect drilled.count("\t{pad.net}\t{pad.name}\t") + reported.count("\n  {pad.name}: ") == 1
  }
}

test "a partly probed net's line counts the test points that have a probe" {
  test_points =
    [(0, 1000), (5000, 300), (10_000, 1000)].map(((x, diameter)) => land_at(x, 0, diameter, "GND"))
  board = Panel { nets: ["GND"], test_points }
  expect report(board, plan.make(board, layout_with(2000)))
    .contains("\nNet GND is probed at 2 of its 3 test points.\n")
}

test "one worker gives the model's report, word for word" (seed: Int) {
  (board, layout) = model.crowded_panel(seed, 16)
  cores.at_most(1)
  holes = model.plate_by_rows(board, layout)
  expect report(board, plan.make(board, layout)) == model.report(holes, board, layout.rules)
}

import ./example
import ./model
import ./survey { Spacing }
import ./tiles { Layout }

fn layout_with(clearance: Int) -> Layout {
  Layout { spacing: Spacing { clearance, reach: 2500 }, tile_side: 50_000 }
}

test "the example's drill file and report" {
  board = panel.parse(example.netlist, example.pads, example.keep_outs)
  made = plan.make(board, layout_with(2000))
  expect drill_file(board, made) == example.drill_file
  expect report(board, made) == example.report
}

test "the report names the test point whose site is in the way" {
  board = panel.parse(example.netlist, example.pads, example.keep_outs)
  expect report(board, plan.make(board, layout_with(3001))).contains(
    "\nNet CLK has no probe.\n  TP3: its pad is too close to the site of TP1; via V1 is too close to the site of TP1\n"
  )
}

test "an empty panel" {
  made = plan.make(Panel {}, layout_with(7))
  expect drill_file(Panel {}, made) == "PROBE-PLATE\t1\nUNITS\tum\nCLEARANCE\t7\nEND\t0\n"
  expect report(Panel {}, made) == "Test points probed: 0 of 0\n"
}

test "each test point is in the drill file or the report, exactly once" (seed: Int) {
  (board, layout) = model.crowded_panel(seed, 16)
  made = plan.make(board, layout)
  drilled = drill_file(board, made)
  reported = report(board, made)
  for pad in board.test_points {
    expect drilled.count("\t{pad.net}\t{pad.name}\t") + reported.count("\n  {pad.name}: ") == 1
  }
}

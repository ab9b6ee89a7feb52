import ./samples { land_at, site_at }

const rules = SiteRules { clearance: 1000, reach: 500 }

fn wall_from(x: Int) -> KeepOut {
  KeepOut { name: "wall", area: Rect.between(Point { x, y: -9000 }, Point { x: 9000, y: 9000 }) }
}

fn first_spots(panel: Panel) -> List<Spot> { Surveyor.new(panel, rules).survey([0])[0].spots }

test "the pad comes first, and then its net's vias within reach, nearest first" {
  panel = Panel {
    test_points: [land_at(0, 0)],
    vias: [
      land_at(300, 400),
      land_at(1, 0, net: "another"),
      land_at(301, 400),
      land_at(0, -500),
      land_at(9, 0),
    ],
  }

  expect first_spots(panel).map(spot => spot.target) == [:pad, :via(4), :via(0), :via(3)]
}

test "a via's probe is sized by the via, and not by the test point's pad" {
  panel = Panel { test_points: [land_at(0, 0, 399)], vias: [land_at(100, 0, 600)] }
  expect first_spots(panel).map(spot => spot.verdict)
    == [:too_small, :usable(site_at(100, 0, :p50), Ceiling { size: :p50 })]
}

test "a keep-out that's far from the pad can still rule out a via" {
  var panel = Panel { test_points: [land_at(0, 0)], vias: [land_at(500, 0)] }
  panel.keep_outs = [wall_from(1770)]
  expect first_spots(panel).all(spot => spot.verdict is :usable(_, _))

  panel.keep_outs = [wall_from(1769)]
  expect first_spots(panel)[0].verdict is :usable(_, _)
  expect first_spots(panel)[1].verdict == :kept_out(0)
}

test "a pad deep inside a keep-out is ruled out" {
  panel = Panel { test_points: [land_at(0, 0)], keep_outs: [wall_from(-9000)] }
  expect first_spots(panel) == [Spot { target: :pad, verdict: :kept_out(0) }]
}

test "the first keep-out in the file that's too close is blamed, even if another is nearer" {
  // The first of these is clear, and the third is the nearest.
  panel = Panel { test_points: [land_at(0, 0)], keep_outs: [1270, 900, 0, 800].map(wall_from) }
  expect first_spots(panel) == [Spot { target: :pad, verdict: :kept_out(1) }]
}

test "a pad that's too small is reported as that, even inside a keep-out" {
  panel = Panel { test_points: [land_at(0, 0, 399)], keep_outs: [wall_from(-9000)] }
  expect first_spots(panel) == [Spot { target: :pad, verdict: :too_small }]
}

test "a spot is judged at its least size" {
  panel = Panel {
    test_points: [land_at(0, 0)],
    vias: [land_at(-100, 0, 400), land_at(-200, 0, 399)],
    keep_outs: [wall_from(1000)],
  }

  expect first_spots(panel)[0].verdict == :kept_out(0)
  spots = Surveyor.new(panel, SiteRules { ..rules, down_to: :p75 }).survey([0])[0].spots
  expect spots[0].verdict is :usable(Site { size: :p75, .. }, _)
  expect spots[1].verdict is :usable(Site { size: :p39, .. }, _)
  expect spots[2].verdict is :too_small
}

test "a spot's ceiling is set by the table, or by the first keep-out that stops the next size" {
  (diameter, walls, expected) = each(
    (1000, [1270, 1270, 1270], Ceiling { size: :p100 }),
    (999, [1270, 953, 1269], Ceiling { size: :p75 }),
    (1000, [1270, 1269, 953], Ceiling { size: :p75, keep_out: 1 }),
    (1000, [1269, 9000, 952], Ceiling { size: :p50, keep_out: 2 }),
    (1000, [9000, 634, 500], Ceiling { size: :p39, keep_out: 1 }),
  )
  panel = Panel { test_points: [land_at(0, 0, diameter)], keep_outs: walls.map(wall_from) }
  surveyor = Surveyor.new(panel, SiteRules { clearance: 1, reach: 1, down_to: :p39 })
  expect surveyor.survey([0])[0].spots[0].verdict is :usable(_, ceiling) and ceiling == expected
}

fn spots_on_step(panel: Panel, step: Step, reach: PositiveLength = 500) -> List<Spot> {
  Surveyor.new(panel, SiteRules { ..rules, reach, step }).survey([0])[0].spots
}

test "a spot is judged where its hole would be" {
  toward = Panel { test_points: [land_at(13, 0)], keep_outs: [wall_from(1283)] }
  expect first_spots(toward)[0].verdict is :usable(_, _)
  expect spots_on_step(toward, 25)[0].verdict == :kept_out(0)

  away = Panel { test_points: [land_at(12, -13)], keep_outs: [wall_from(1270)] }
  expect first_spots(away)[0].verdict == :kept_out(0)
  expect spots_on_step(away, 25)[0].verdict
    == :usable(site_at(0, -25, :p100), Ceiling { size: :p100 })
}

test "a keep-out is found though only rounding brings it near" {
  var panel = Panel { test_points: [land_at(50, 0)], vias: [land_at(550, 0)] }
  panel.keep_outs = [wall_from(3599)]
  surveyor = Surveyor.new(panel, SiteRules { clearance: 3000, reach: 500, step: 100 })
  expect surveyor.survey([0])[0].spots[1].verdict == :kept_out(0)
}

test "a via's reach, and which is nearest, go by the pad file and not by the holes" {
  panel = Panel {
    test_points: [land_at(0, 0)],
    vias: [land_at(-461, 0), land_at(460, 0), land_at(149, 0), land_at(51, 0)],
  }

  expect spots_on_step(panel, 100, 460).map(spot => spot.target)
    == [:pad, :via(3), :via(2), :via(1)]
  expect spots_on_step(panel, 100, 148).map(spot => spot.target) == [:pad, :via(3)]
}

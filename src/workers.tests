import concurrency_check
import sim
import ./model { Hole }
import ./samples { land_at }
import ./survey { SiteRules }

fn holes_of(assignments: [Assignment], panel: Panel) -> List<Hole> {
  assignments.filter_map(assignment => {
    probe = try assignment.probe
    Hole {
      test_point: panel.test_points[assignment.survey.test_point].name,
      target: survey.land_of(panel, assignment.survey.test_point, probe.target).name,
      x: probe.least_site.at.x,
      y: probe.least_site.at.y,
      size: probe.least_site.size.label,
    }
  })
}

test "one worker gives the model's plan for the tiles in rows" (seed: Int) {
  (panel, layout) = model.crowded_panel(seed, 16)
  cores.at_most(1)
  assignments = assign(panel, layout)
  expect assignments.size == panel.test_points.size
  expect holes_of(assignments, panel) == model.assign_by_rows(panel, layout)
}

fn claimed_sites_are_apart(tile_count: Int, clearance: Int) -> Bool {
  origin = Point { x: 0, y: 0 }
  far = SiteRules { clearance: 1_000_000, reach: 1 }
  var seen = List<Hole>()
  for tile in 0..tile_count {
    for site in Claims.sites_near(tile, Rect { low: origin, high: origin }, far) {
      hole = model.hole_at(site)
      if seen.any(other => model.clash(hole, other, clearance)) { return false }
      seen.push(hole)
    }
  }

  true
}

// Gives each tile a worker of its own. No two claimed sites may clash at any step, and the model
// has to give every tile's holes for some order of the tiles.
fn race_tiles(panel: Panel, layout: Layout) {
  all_tiles = tiles.split(panel, layout)
  if all_tiles.is_empty() { return }

  surveyor = Surveyor.new(panel, layout.rules)
  with Claims = List.filled_by(all_tiles.size, _ => TileClaims {}) {
    calls = always(
      () => claimed_sites_are_apart(all_tiles.size, layout.rules.clearance),
      () => {
        simulate(only: [], () => cores.map(all_tiles, tile => {
          square = model.square_of(panel.test_points[tile.test_points[0]], layout)
          concurrency_check.call(
            square,
            concurrency_check.Timing {},
            _ => holes_of(assign_tile(surveyor, tile, all_tiles), panel),
          )
        }))
      },
    )

    history = concurrency_check.merge([calls])
    expect history.all(call => call.result is not none)
    expect concurrency_check.find_violation(List<Hole>(), history, (edit plate, call) => {
      call.result == model.assign_square(edit plate, call.request, panel, layout)
    }) is none
  }
}

test "racing workers match some order of the tiles, and never claim sites that clash" {
  (panel, layout) = model.crowded_panel(each(0..12), 6)
  race_tiles(panel, layout)
}

fn pads_at(places: [(Int, Int)]) -> Panel {
  Panel { test_points: places.map(((x, y)) => land_at(x, y)) }
}

const wide_tiles = Layout { rules: SiteRules { clearance: 10, reach: 1 }, tile_side: 10_000 }

test "four tiles race for their shared corner" {
  race_tiles(pads_at([(0, 0), (-1, 0), (0, -1), (-1, -1)]), wide_tiles)
}

test "two tiles race for a seam where only their probes' pitch is in the way" {
  panel = pads_at([(-1, 0), (2538, 0)])
  race_tiles(panel, wide_tiles)
  expect holes_of(assign(panel, wide_tiles), panel).size == 1
}

test "of two tiles that clash twice, one wins both times" {
  panel = pads_at([(-1, 0), (-1, 5000), (0, 5000), (0, 0)])
  holes = holes_of(simulate(only: [], () => assign(panel, wide_tiles)), panel)
  expect holes.size == 2 and holes[0].x == holes[1].x
}

test "two tiles that don't touch race for sites that rounding brings together" {
  // The vias are 2541 apart, and their holes 2500. The pads are too small.
  panel = Panel {
    test_points: [land_at(-1, diameter: 1), land_at(4540, diameter: 1)],
    vias: [land_at(999), land_at(3540)],
  }

  layout = Layout { rules: SiteRules { clearance: 10, reach: 1000, step: 100 }, tile_side: 4540 }
  race_tiles(panel, layout)
  expect holes_of(assign(panel, layout), panel).size == 1
}

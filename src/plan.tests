import sim
import tasks
import ./geometry { PositiveLength }
import ./model
import ./samples { land_at, probed, site_at }
import ./survey { Ceiling, SiteRules, Survey }

test "each test point has a probe, or a true reason against each of its spots" (seed: Int) {
  (panel, layout) = model.crowded_panel(seed, 16)
  plan = make(panel, layout)
  expect plan.outcomes.size == panel.test_points.size
  expect plan.probe_count == plan.outcomes.count(outcome => outcome is :probed(_))
  for test_point, outcome in plan.outcomes {
    :missed(refusals) = outcome else continue
    expect not plan.probes_every_test_point()
    expect refusals[0].target == :pad
    for refusal in refusals {
      land = survey.land_of(panel, test_point, refusal.target)
      hole = model.hole_on(land, panel.test_points[test_point], layout.rules)
      match refusal.reason {
        :too_small => expect land.diameter < 400
        :too_close_to(:keep_out(index)) =>
          expect model.is_too_close(hole, panel.keep_outs[index], plan.rules.clearance)
        :too_close_to(:site_of(other)) => expect plan.outcomes[other] is :probed(probe)
          and model.clash(hole, model.hole_at(probe.least_site()), plan.rules.clearance)
      }
    }
  }
}

test "the nearest site is the one that's blamed" {
  test_points = [0, 3000, 1501, 1500].map(x => land_at(x))
  plan = make(
    Panel { test_points },
    Layout { rules: SiteRules { clearance: 3000, reach: 1 }, tile_side: 10_000 },
  )
  expect plan.outcomes[2] == :missed([Refusal { target: :pad, reason: :too_close_to(:site_of(1)) }])
  expect plan.outcomes[3] == :missed([Refusal { target: :pad, reason: :too_close_to(:site_of(0)) }])
}

// Takes the site of each of the test point's usable spots.
fn missed(test_point: Size, usable: [Site]) -> Assignment {
  spots = usable.map(site => Spot { target: :pad, verdict: :usable(site, Ceiling { size: :p100 }) })
  Assignment { survey: Survey { test_point, spots }, probe: none }
}

// Returns the number of probes, or none if the check stops the plan.
fn count_if_passed(assignments: [Assignment], clearance: PositiveLength = 10_000) -> Int? {
  tasks.isolated(
    () => Plan.of(assignments, SiteRules { clearance, reach: 1 }).probe_count
  ) catch _ {
    none
  }
}

test "the last check stops sites that clash, and a test point that has two" {
  sim.allow_panics(2)
  expect count_if_passed([probed(0, site_at(0)), probed(1, site_at(10_000))]) == 2
  expect count_if_passed([probed(0, site_at(0)), probed(1, site_at(9000))]) is none
  expect count_if_passed([probed(0, site_at(0)), probed(0, site_at(10_000))]) is none
}

test "the last check stops probes that keep the clearance, but not their pitch" {
  sim.allow_panics(1)
  expect count_if_passed([probed(0, site_at(0)), probed(1, site_at(3000))], 1000) == 2
  expect count_if_passed([probed(0, site_at(0)), probed(1, site_at(2000))], 1000) is none
}

test "the last check stops a plan that leaves out a test point which had room" {
  sim.allow_panics(2)
  expect count_if_passed([
    missed(0, [site_at(9000), site_at(-9000)]),
    probed(1, site_at(0)),
    missed(2, []),
  ]) == 1
  expect count_if_passed([missed(0, [site_at(9000), site_at(-10_000)]), probed(1, site_at(0))])
    is none
  expect count_if_passed([missed(0, [site_at(0)])]) is none
}

test "whichever tile goes first, probes grow in the netlist's order" {
  test_points = [land_at(1000), land_at(-1300)]
  rules = SiteRules { clearance: 1000, reach: 1, down_to: :p39 }
  plan = simulate(only: [], () => make(Panel { test_points }, Layout { rules, tile_side: 10_000 }))
  expect plan.outcomes.filter_map(outcome => outcome.probe()?.final_size) == [:p100, :p75]
}

// Why the outcomes, which are made from the workers' surveys, are true of the panel itself.
part of plan

spec fn chosen_sites(assignments: [Assignment]) -> [Site?] {
  assignments.map(assignment => assignment.probe?.least_site)
}

// Whether the outcome has the assignment's probe, grown, or else a reason against each of its
// spots.
spec fn comes_from(outcome: Outcome, assignment: Assignment, plan: Plan) -> Bool {
  (test_point, clearance) = (assignment.survey.test_point, plan.rules.clearance)
  match outcome {
    :probed(grown) => assignment.probe is some(probe)
      and growth.is_grown_form_of(grown, probe, test_point, final_sites(plan.outcomes), clearance)
    :missed(refusals) => assignment.probe is none
      and refuses_each_spot(refusals, assignment.survey, least_sites(plan.outcomes), clearance)
  }
}

spec fn refuses_each_spot(
  refusals: [Refusal],
  surveyed: survey.Survey,
  sites: [Site?],
  clearance: Int,
) -> Bool {
  refusals.size == surveyed.spots.size and every i, spot in surveyed.spots {
    refusals[i].target == spot.target and match refusals[i].reason {
      :too_small => spot.verdict is :too_small
      :too_close_to(:keep_out(index)) => spot.verdict == :kept_out(index)
      :too_close_to(:site_of(other)) => spot.verdict is :usable(site, _)
        and other != surveyed.test_point
        and is_in_the_way(other, sites, site, clearance)
    }
  }
}

// Whether the plan has an outcome for each test point, and each comes from a true survey.
spec fn is_made_from(plan: Plan, assignments: [Assignment], panel: Panel) -> Bool {
  plan.outcomes.size == assignments.size
    and assignments.size == panel.test_points.size
    and every i, assignment in assignments {
      assignment.survey.test_point == i
        and workers.follows_true_survey(assignment, panel, plan.rules)
        and comes_from(plan.outcomes[i], assignment, plan)
    }
}

proof fn probes_are_true(plan: Plan, assignments: [Assignment], panel: Panel) {
  require is_made_from(plan, assignments, panel)
  claim every i, outcome in plan.outcomes {
    if outcome is :probed(probe) {
      can_land_on(probe.target, panel.test_points[i], panel, plan.rules)
        and suits(probe, land_of(panel, i, probe.target), panel, plan.rules)
        and explains_size(probe, i, land_of(panel, i, probe.target), plan, panel)
    }
  } by {
    if outcome is :probed(grown) and assignments[i].probe is some(probe) {
      ceiling_is_enough(grown, probe, i, land_of(panel, i, probe.target), plan, panel)
    }
  }
}

// Growth only looks at a probe's ceiling, which stands for the table and all of the keep-outs.
proof fn ceiling_is_enough(
  grown: GrownProbe,
  probe: draft.Probe,
  test_point: Int,
  land: Land,
  plan: Plan,
  panel: Panel,
) {
  spec clearance = plan.rules.clearance
  spec at = plan.rules.hole_for(land)

  require growth.is_grown_form_of(grown, probe, test_point, final_sites(plan.outcomes), clearance)
  require survey.is_true_verdict(
    :usable(probe.least_site, probe.ceiling),
    land,
    panel.keep_outs,
    plan.rules,
  )

  claim suits(grown, land, panel, plan.rules)
  claim explains_size(grown, test_point, land, plan, panel)

  prove every size: ProbeSize {
    if size.pitch <= probe.ceiling.size.pitch {
      survey.is_clear_of_all(Site { at, size }, panel.keep_outs, clearance)
    }
  } by {
    prove every keep_out in panel.keep_outs {
      room.stays_clear(Site { at, size }, keep_out.area, clearance)
    } by {
      room.smaller_stays_clear(
        Site { at, size },
        Site { at, size: probe.ceiling.size },
        keep_out.area,
        clearance,
      )
    }
  }
}

proof fn misses_are_true(plan: Plan, assignments: [Assignment], panel: Panel) {
  require is_made_from(plan, assignments, panel)
  claim every i, outcome in plan.outcomes {
    if outcome is :missed(refusals) {
      explains_miss(refusals, i, panel.test_points[i], plan, panel)
    }
  } by {
    if outcome is :missed(refusals) { miss_is_true(refusals, assignments[i].survey, plan, panel) }
  }

  claim every i, pad in panel.test_points {
    if plan.outcomes[i] is :missed(_) { has_no_free_land(pad, plan, panel) }
  } by {
    if plan.outcomes[i] is :missed(refusals) {
      miss_is_true(refusals, assignments[i].survey, plan, panel)
    }
  }
}

proof fn miss_is_true(refusals: [Refusal], surveyed: survey.Survey, plan: Plan, panel: Panel) {
  require survey.is_full_and_true_survey(surveyed, panel, plan.rules)
  require refuses_each_spot(refusals, surveyed, least_sites(plan.outcomes), plan.rules.clearance)
  claim explains_miss(
    refusals,
    surveyed.test_point,
    panel.test_points[surveyed.test_point],
    plan,
    panel,
  )
  claim has_no_free_land(panel.test_points[surveyed.test_point], plan, panel)
}

// Gathers the tiles' assignments into one plan. That's also a check of the whole panel, which knows
// nothing of tiles or locks, so a slip in those stops the program before it writes a wrong plan.
part proofs/plan

import ./draft
import ./geometry { PositiveLength }
import ./growth { GrownProbe }
import ./panel { Land, Panel }
import ./plate { Plate, all_have_room, has_room, is_in_the_way }
import ./probes { ProbeSize }
import ./room { Obstacle, Site }
import ./survey { SiteRules, Spot, Target, can_land_on, land_of }
import ./tiles { Layout }
import ./workers { Assignment }

// Why a pad or a via has no probe, with every probe at its least size.
pub type Reason = too_small | too_close_to(Obstacle)
pub data Refusal { target: Target, reason: Reason }

// A test point has a probe, or else a refusal for its pad and for each via that could stand in.
pub type Outcome = probed(GrownProbe) | missed(List<Refusal>)

pub fn Outcome.probe(self) -> GrownProbe? {
  if self is :probed(probe) { probe } else { none }
}

pub type Plan {
  pub readonly rules: SiteRules,
  pub readonly outcomes: List<Outcome>,  // One for each test point, in the netlist's order.
  pub readonly probe_count: Size,
}
  claim all_have_room(final_sites(@outcomes), @rules.clearance)
  claim @probe_count == @outcomes.count(outcome => outcome is :probed(_))

pub fn Plan.probes_every_test_point(self) -> Bool {
  claim result == every outcome in @outcomes { outcome is :probed(_) }

  @probe_count == @outcomes.size
}

pub fn make(panel: Panel, layout: Layout) -> Plan {
  claim result.rules == layout.rules and result.outcomes.size == panel.test_points.size
  claim every i, outcome in result.outcomes {
    if outcome is :probed(probe) {
      can_land_on(probe.target, panel.test_points[i], panel, layout.rules)
        and suits(probe, land_of(panel, i, probe.target), panel, layout.rules)
        and explains_size(probe, i, land_of(panel, i, probe.target), result, panel)
    }
  }

  claim every i, outcome in result.outcomes {
    if outcome is :missed(refusals) {
      explains_miss(refusals, i, panel.test_points[i], result, panel)
    }
  }

  // Unconnected copper is never probed for a test point, or named among its reasons.
  claim every outcome in result.outcomes {
    if outcome is :probed(probe) and probe.target is :via(index) { panel.vias[index].net != "N/C" }
  }

  claim every outcome in result.outcomes {
    if outcome is :missed(refusals) {
      every refusal in refusals {
        if refusal.target is :via(index) { panel.vias[index].net != "N/C" }
      }
    }
  }

  // No test point goes without while its pad, or a via that could stand in for it, is free.
  // This rests on the check in `reason_against`.
  claim every i, pad in panel.test_points {
    if result.outcomes[i] is :missed(_) { has_no_free_land(pad, result, panel) }
  }

  var assignments = workers.assign(panel, layout)
  if assignments.size != panel.test_points.size { panic("each test point is in one tile") }
  assignments.sort_by_int(assignment => assignment.survey.test_point)
  made = Plan.of(assignments, layout.rules)
  proof probes_are_true(made, assignments, panel)
  proof misses_are_true(made, assignments, panel)
  made
}

// Checks the assignments, finds why each miss has no probe, and then grows the probes.
fn Plan.of(assignments: [Assignment], rules: SiteRules) -> Plan {
  claim result.rules == rules and result.outcomes.size == assignments.size
  claim every i, assignment in assignments {
    assignment.survey.test_point == i and comes_from(result.outcomes[i], assignment, result)
  }

  var placed = checked_plate(assignments, rules.clearance)
  refusals = assignments.map(assignment => refusals_of(assignment, placed))
  growth.grow(edit placed, assignments)
  outcomes = List.filled_by(assignments.size, i => {
    probe = assignments[i].probe else return Outcome.missed(refusals[i])
    :probed(GrownProbe.of(i, probe, placed))
  })

  prove least_sites(outcomes) == chosen_sites(assignments) and final_sites(outcomes) == placed.sites
  Plan { rules, outcomes, probe_count: outcomes.count(outcome => outcome is :probed(_)) }
}

// Returns the plate with every probe at its least size. It panics unless each test point has one
// assignment and each probe has room.
fn checked_plate(assignments: [Assignment], clearance: PositiveLength) -> Plate {
  claim result.clearance == clearance and result.sites == chosen_sites(assignments)
  claim all_have_room(result.sites, clearance)
  claim every i, assignment in assignments { assignment.survey.test_point == i }

  var placed = Plate.of([], clearance)
  for i, assignment in assignments {
    invariant placed.clearance == clearance and placed.sites == chosen_sites(assignments[..i])
    invariant all_have_room(placed.sites, clearance)

    if assignment.survey.test_point != i { panic("each test point has one assignment") }
    if assignment.probe is some(probe) and not placed.has_room_for(probe.least_site) {
      panic("the tiles' sites leave each other room")
    }

    placed.add(assignment.probe?.least_site)
  }

  placed
}

fn refusals_of(assignment: Assignment, placed: Plate) -> List<Refusal> {
  if assignment.probe is not none { return [] }
  assignment.survey.spots.map(spot => Refusal {
    target: spot.target,
    reason: reason_against(spot, assignment.survey.test_point, placed),
  })
}

fn reason_against(spot: Spot, test_point: Size, placed: Plate) -> Reason {
  match spot.verdict {
    :too_small => :too_small
    :kept_out(index) => :too_close_to(:keep_out(index))
    :usable(site, _) => {
      other = placed.nearest_in_the_way(test_point, site)
        else panic("a usable spot is only passed over if a site is in its way")
      :too_close_to(:site_of(other))
    }
  }
}

// The rest of this file defines the terms of the claims above.

pub spec fn least_sites(outcomes: [Outcome]) -> [Site?] {
  outcomes.map(outcome => outcome.probe()?.least_site())
}

pub spec fn final_sites(outcomes: [Outcome]) -> [Site?] {
  outcomes.map(outcome => outcome.probe()?.final_site())
}

// Whether the probe is at the land's hole, is between its least size and the table's, and is clear
// of every keep-out.
pub spec fn suits(probe: GrownProbe, land: Land, panel: Panel, rules: SiteRules) -> Bool {
  probe.at == rules.hole_for(land)
    and rules.least_size(land) == probe.least_size
    and probes.size_for(land.diameter) is some(full)
    and probe.least_size.pitch <= probe.final_size.pitch <= full.pitch
    and survey.is_clear_of_all(probe.final_site(), panel.keep_outs, rules.clearance)
}

// Whether the obstacle is the first keep-out that's too close to the site that the test point
// wants, or if there's none, another test point's site that's in its way.
pub spec fn is_to_blame(
  obstacle: Obstacle,
  test_point: Int,
  wanted: Site,
  sites: [Site?],
  panel: Panel,
  clearance: Int,
) -> Bool {
  match obstacle {
    :keep_out(index) => survey.is_first_too_close(index, panel.keep_outs, wanted, clearance)
    :site_of(other) => survey.is_clear_of_all(wanted, panel.keep_outs, clearance)
      and other != test_point
      and is_in_the_way(other, sites, wanted, clearance)
  }
}

// Whether the probe has an obstacle just if it's below the table's size, and that's to blame for
// its not being the next size.
pub spec fn explains_size(
  probe: GrownProbe,
  test_point: Int,
  land: Land,
  plan: Plan,
  panel: Panel,
) -> Bool {
  is_full_size = probe.final_size == probes.size_for(land.diameter)
  obstacle = probe.stepped_down_by else return is_full_size
  size = probes.next_size(probe.final_size) else return false
  (larger, sites) = (Site { at: probe.at, size }, final_sites(plan.outcomes))
  not is_full_size and is_to_blame(obstacle, test_point, larger, sites, panel, plan.rules.clearance)
}

// Whether the reason is true of the land, with every probe at its least size.
pub spec fn explains_refusal(
  reason: Reason,
  test_point: Int,
  land: Land,
  plan: Plan,
  panel: Panel,
) -> Bool {
  size = plan.rules.least_size(land) else return reason is :too_small
  (wanted, sites) = (Site { at: plan.rules.hole_for(land), size }, least_sites(plan.outcomes))
  reason is :too_close_to(obstacle)
    and is_to_blame(obstacle, test_point, wanted, sites, panel, plan.rules.clearance)
}

// Whether there's a true reason against the pad and each via that can stand in for it, and against
// nothing else.
pub spec fn explains_miss(
  refusals: [Refusal],
  test_point: Int,
  pad: Land,
  plan: Plan,
  panel: Panel,
) -> Bool {
  refusals.size > 0
    and refusals[0].target is :pad
    and (every index, via in panel.vias {
      if survey.can_stand_in(via, pad, plan.rules) {
        any refusal in refusals { refusal.target is :via(i) and i == index }
      }
    })
    and every refusal in refusals {
      can_land_on(refusal.target, pad, panel, plan.rules)
        and explains_refusal(
          refusal.reason,
          test_point,
          if refusal.target is :via(index) { panel.vias[index] } else { pad },
          plan,
          panel,
        )
    }
}

// Whether one more probe could go on the land, with no other being moved and all at their least.
pub spec fn is_free(land: Land, plan: Plan, panel: Panel) -> Bool {
  size = plan.rules.least_size(land) else return false
  site = Site { at: plan.rules.hole_for(land), size }
  survey.is_clear_of_all(site, panel.keep_outs, plan.rules.clearance)
    and has_room(site, least_sites(plan.outcomes), plan.rules.clearance)
}

pub spec fn has_no_free_land(pad: Land, plan: Plan, panel: Panel) -> Bool {
  not is_free(pad, plan, panel) and every via in panel.vias {
    if survey.can_stand_in(via, pad, plan.rules) { not is_free(via, plan, panel) }
  }
}

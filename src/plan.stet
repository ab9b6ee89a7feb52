// Gathers the tiles' assignments into one plan. That's also a check of the whole panel, which knows
// nothing of tiles or locks, so a slip in those stops the program before it writes a wrong plan.
import ./draft { Probe }
import ./growth
import ./panel { Land, Panel }
import ./plate { Plate, all_have_room, has_room, is_in_the_way }
import ./probes { ProbeSize }
import ./room { Obstacle, Site }
import ./survey { Spacing, Spot, Target }
import ./tiles { Layout }
import ./workers { Assignment }

// Why a pad or a via has no probe, with every probe at its least size.
pub type Reason = too_small | too_close_to(Obstacle)
pub data Refusal { target: Target, reason: Reason }

// An assignment's probe has its least size, and `sites` has the size that it grew to.
pub type Plan {
  pub readonly spacing: Spacing,
  pub readonly assignments: List<Assignment>,  // One for each test point, in the netlist's order.
  pub readonly refusals: List<List<Refusal>>,  // For each test point. Empty if it has a probe.
  pub readonly sites: List<Site?>,  // For each test point. None if it has no probe.
  pub readonly obstacles: List<Obstacle?>,  // For each test point. None unless it's stepped down.
  pub readonly probe_count: Size,
}
  claim every i, assignment in @assignments { assignment.survey.test_point == i }
  claim growth.are_grown_from(@sites, @assignments) and all_have_room(@sites, @spacing.clearance)
  claim @probe_count == @assignments.count(assignment => assignment.probe is not none)
  claim @refusals.size == @assignments.size and @obstacles.size == @assignments.size
  claim every i, assignment in @assignments {
    growth.is_obstacle_to(@obstacles[i], i, @sites, assignment.probe, @spacing.clearance)
  }
  claim every i, assignment in @assignments {
    explains(@refusals[i], assignment, @assignments, @spacing.clearance)
  }

pub spec fn sites_of(assignments: [Assignment]) -> [Site?] {
  assignments.map(assignment => assignment.probe?.least_site)
}

// Whether a test point that has no probe has the true reason against each of its spots.
pub spec fn explains(
  refusals: [Refusal],
  assignment: Assignment,
  assignments: [Assignment],
  clearance: Int,
) -> Bool {
  if assignment.probe is not none { return refusals.size == 0 }
  refusals.size == assignment.survey.spots.size and every i, spot in assignment.survey.spots {
    refusals[i].target == spot.target
      and is_reason_against(refusals[i].reason, spot, assignments, clearance)
  }
}

pub spec fn is_reason_against(
  reason: Reason,
  spot: Spot,
  assignments: [Assignment],
  clearance: Int,
) -> Bool {
  match reason {
    :too_small => spot.verdict is :too_small
    :too_close_to(:keep_out(index)) => spot.verdict == :kept_out(index)
    :too_close_to(:site_of(other)) => spot.verdict is :usable(site, _)
      and is_in_the_way(other, sites_of(assignments), site, clearance)
  }
}

// Whether one more probe could go on the land, with no other being moved and all at their least.
pub spec fn is_free(land: Land, assignments: [Assignment], panel: Panel, spacing: Spacing) -> Bool {
  size = spacing.least_size(land) else return false
  site = Site { at: spacing.hole_for(land), size }
  survey.is_clear_of_all(site, panel.keep_outs, spacing.clearance)
    and has_room(site, sites_of(assignments), spacing.clearance)
}

// Whether the probe is between its least size and the table's, and is clear of every keep-out.
pub spec fn suits(site: Site, land: Land, panel: Panel, spacing: Spacing) -> Bool {
  site.at == spacing.hole_for(land)
    and spacing.least_size(land) is some(least)
    and probes.size_for(land.diameter) is some(full)
    and least.pitch <= site.size.pitch <= full.pitch
    and survey.is_clear_of_all(site, panel.keep_outs, spacing.clearance)
}

// Whether there's an obstacle just if the probe is below the table's size, and it's the first
// keep-out that's too close for the next size, or else another test point's site that's in that
// size's way.
pub spec fn explains_size(plan: Plan, index: Int, land: Land, panel: Panel) -> Bool {
  some(some(site)) = plan.sites.get(index) else return false
  some(some(obstacle)) =
    plan.obstacles.get(index) else return site.size == probes.size_for(land.diameter)
  size = probes.next_size(site.size) else return false
  larger = Site { ..site, size }
  clearance = plan.spacing.clearance
  site.size != probes.size_for(land.diameter) and match obstacle {
    :keep_out(keep_out) => survey.is_first_too_close(keep_out, panel.keep_outs, larger, clearance)
    :site_of(other) => survey.is_clear_of_all(larger, panel.keep_outs, clearance)
      and other != index
      and is_in_the_way(other, plan.sites, larger, clearance)
  }
}

pub fn make(panel: Panel, layout: Layout) -> Plan {
  claim result.spacing == layout.spacing
  claim result.assignments.size == panel.test_points.size
  claim every assignment in result.assignments {
    workers.is_sound(assignment, panel, layout.spacing)
  }

  claim every i, assignment in result.assignments {
    if assignment.probe is some(probe) {
      result.sites[i] is some(site)
        and suits(site, survey.land_of(panel, i, probe.target), panel, layout.spacing)
    }
  }

  claim every i, assignment in result.assignments {
    if assignment.probe is some(probe) {
      explains_size(result, i, survey.land_of(panel, i, probe.target), panel)
    } else {
      result.obstacles[i] is none
    }
  }

  // Unconnected copper is never probed for a test point, or named among its reasons.
  claim every assignment in result.assignments {
    if assignment.probe is some(probe) and probe.target is :via(index) {
      panel.vias[index].net != "N/C"
    }
  }

  claim every refusals in result.refusals {
    every refusal in refusals {
      if refusal.target is :via(index) { panel.vias[index].net != "N/C" }
    }
  }

  // No test point goes without while its pad, or a via that could stand in for it, is free.
  // Like the room between sites, this rests on the check in `Plan.checked`.
  claim every i, pad in panel.test_points {
    if result.assignments[i].probe is none {
      not is_free(pad, result.assignments, panel, layout.spacing) and every via in panel.vias {
        if survey.can_stand_in(via, pad, layout.spacing) {
          not is_free(via, result.assignments, panel, layout.spacing)
        }
      }
    }
  }

  var assignments = workers.assign(panel, layout)
  if assignments.size != panel.test_points.size { panic("each test point is in one tile") }
  assignments.sort_by_int(assignment => assignment.survey.test_point)
  made = Plan.checked(assignments, layout.spacing)
  prove every i, assignment in made.assignments {
    if assignment.probe is some(probe) {
      made.sites[i] is some(site)
        and suits(site, survey.land_of(panel, i, probe.target), panel, layout.spacing)
        and explains_size(made, i, survey.land_of(panel, i, probe.target), panel)
    }
  } by {
    if assignment.probe is some(probe) {
      ceiling_is_enough(made, i, probe, survey.land_of(panel, i, probe.target), panel)
    }
  }

  made
}

// Growth only looks at a probe's ceiling, which stands for the table and all of the keep-outs.
proof fn ceiling_is_enough(plan: Plan, index: Size, probe: Probe, land: Land, panel: Panel) {
  spec clearance = plan.spacing.clearance
  spec at = plan.spacing.hole_for(land)

  require index < plan.assignments.size, plan.assignments[index].probe == probe
  require survey.is_true_of(
    :usable(probe.least_site, probe.ceiling),
    land,
    panel.keep_outs,
    plan.spacing,
  )

  claim plan.sites[index] is some(site) and suits(site, land, panel, plan.spacing)
  claim explains_size(plan, index, land, panel)

  prove every size: ProbeSize {
    if size.pitch <= probe.ceiling.size.pitch {
      survey.is_clear_of_all(Site { at, size }, panel.keep_outs, clearance)
    }
  } by {
    prove every keep_out in panel.keep_outs {
      room.stays_clear(Site { at, size }, keep_out.area, clearance)
    } by {
      room.smaller_stays_clear(
        Site { at, size },
        Site { at, size: probe.ceiling.size },
        keep_out.area,
        clearance,
      )
    }
  }
}

fn Plan.checked(take assignments: List<Assignment>, spacing: Spacing) -> Plan {
  claim result.assignments == old assignments and result.spacing == spacing

  clearance = spacing.clearance
  var placed = Plate.of([], clearance)
  for i, assignment in assignments {
    invariant placed.clearance == clearance and placed.sites == sites_of(assignments[..i])
    invariant all_have_room(placed.sites, clearance)

    if assignment.survey.test_point != i { panic("each test point has one assignment") }
    if assignment.probe is some(probe) and not placed.has_room_for(probe.least_site) {
      panic("the tiles' sites leave each other room")
    }

    placed.add(assignment.probe?.least_site)
  }

  refusals = assignments.map(assignment => refusals_of(assignment, placed))
  growth.grow(edit placed, assignments)
  obstacles =
    List.filled_by(assignments.size, i => growth.obstacle_to(i, assignments[i].probe, placed))
  probe_count = assignments.count(assignment => assignment.probe is not none)
  Plan { spacing, assignments, refusals, sites: placed.sites, obstacles, probe_count }
}

pub fn Plan.is_complete(self) -> Bool {
  claim result == every assignment in @assignments { assignment.probe is not none }

  @probe_count == @assignments.size
}

fn refusals_of(assignment: Assignment, placed: Plate) -> List<Refusal> {
  if assignment.probe is not none { return [] }
  assignment.survey.spots.map(spot => Refusal {
    target: spot.target,
    reason: reason_against(spot, assignment.survey.test_point, placed),
  })
}

fn reason_against(spot: Spot, test_point: Size, placed: Plate) -> Reason {
  match spot.verdict {
    :too_small => :too_small
    :kept_out(index) => :too_close_to(:keep_out(index))
    :usable(site, _) => {
      other = placed.nearest_in_the_way(test_point, site)
        else panic("a usable spot is only passed over if a site is in its way")
      :too_close_to(:site_of(other))
    }
  }
}

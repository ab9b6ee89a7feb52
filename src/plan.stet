// Gathers the tiles' outcomes into one plan. That's also a check of the whole panel, which knows
// nothing of tiles or locks, so a slip in those stops the program before it writes a wrong plan.
import ./draft { Probe }
import ./geometry { Point, PositiveLength, are_apart, is_clear_of }
import ./grid { Grid }
import ./panel { Land, Name, Panel }
import ./probes
import ./survey { Spacing, Spot, Target }
import ./tiles { Layout }
import ./workers { Outcome }

// Why a pad or a via has no probe. `crowded_by` has the test point whose site is in the way.
pub type Reason = too_small | kept_out(Name) | crowded_by(Size)
pub data Refusal { target: Target, reason: Reason }

pub type Plan {
  pub readonly clearance: PositiveLength,
  pub readonly outcomes: List<Outcome>,        // One for each test point, in the netlist's order.
  pub readonly refusals: List<List<Refusal>>,  // For each test point. Empty if it has a probe.
  pub readonly probe_count: Size,
}
  claim every i, outcome in @outcomes { outcome.survey.test_point == i }
  claim keeps_clearance(@outcomes, @clearance)
  claim @probe_count == @outcomes.count(outcome => outcome.probe is not none)
  claim @refusals.size == @outcomes.size
  claim every i, outcome in @outcomes { explains(@refusals[i], outcome, @outcomes, @clearance) }

pub spec fn keeps_clearance(outcomes: [Outcome], clearance: Int) -> Bool {
  every i in 0..outcomes.size {
    every j in 0..i {
      if outcomes[i].probe is some(a) and outcomes[j].probe is some(b) {
        are_apart(a.site.at, b.site.at, clearance)
      }
    }
  }
}

// Whether a test point that has no probe has the true reason against each of its spots.
pub spec fn explains(
  refusals: [Refusal],
  outcome: Outcome,
  outcomes: [Outcome],
  clearance: Int,
) -> Bool {
  if outcome.probe is not none { return refusals.size == 0 }
  refusals.size == outcome.survey.spots.size and every i, spot in outcome.survey.spots {
    refusals[i].target == spot.target
      and is_reason_against(refusals[i].reason, spot, outcomes, clearance)
  }
}

pub spec fn is_reason_against(
  reason: Reason,
  spot: Spot,
  outcomes: [Outcome],
  clearance: Int,
) -> Bool {
  match reason {
    :too_small => spot.verdict is :too_small
    :kept_out(name) => spot.verdict == :kept_out(name)
    :crowded_by(other) => spot.verdict is :usable(site)
      and other < outcomes.size
      and outcomes[other].probe is some(probe)
      and not are_apart(site.at, probe.site.at, clearance)
  }
}

// Whether one more probe could go on the land, with no other being moved.
pub spec fn is_free(land: Land, outcomes: [Outcome], panel: Panel, spacing: Spacing) -> Bool {
  probes.size_for(land.diameter) is not none
    and (every keep_out in panel.keep_outs {
      is_clear_of(land.at, keep_out.area, spacing.clearance)
    })
    and every outcome in outcomes {
      if outcome.probe is some(probe) { are_apart(land.at, probe.site.at, spacing.clearance) }
    }
}

pub fn make(panel: Panel, layout: Layout) -> Plan {
  claim result.clearance == layout.spacing.clearance
  claim result.outcomes.size == panel.test_points.size
  claim every outcome in result.outcomes { workers.is_sound(outcome, panel, layout.spacing) }

  // No test point goes without while its pad, or a via that could stand in for it, is free.
  // Like the clearance between sites, this rests on the check in `Plan.checked`.
  claim every i, pad in panel.test_points {
    if result.outcomes[i].probe is none {
      not is_free(pad, result.outcomes, panel, layout.spacing) and every via in panel.vias {
        if survey.can_stand_in(via, pad, layout.spacing) {
          not is_free(via, result.outcomes, panel, layout.spacing)
        }
      }
    }
  }

  var outcomes = workers.assign(panel, layout)
  if outcomes.size != panel.test_points.size { panic("each test point is in one tile") }
  outcomes.sort_by_int(outcome => outcome.survey.test_point)
  Plan.checked(outcomes, layout.spacing.clearance)
}

fn Plan.checked(take outcomes: List<Outcome>, clearance: PositiveLength) -> Plan {
  claim result.outcomes == old outcomes and result.clearance == clearance

  var plate = Plate { sites: Grid.of([], clearance), owners: [] }
  for i, outcome in outcomes {
    invariant is_from(plate, outcomes, clearance)
    invariant every j in 0..i {
      if outcomes[j].probe is some(probe) { plate.sites.points.has(probe.site.at) }
    }

    if outcome.survey.test_point != i { panic("each test point has one outcome") }
    probe = outcome.probe else continue
    if not plate.sites.has_room_at(probe.site.at) { panic("the tiles' sites keep the clearance") }
    plate.sites.add(probe.site.at)
    plate.owners.push(i)
  }

  refusals = outcomes.map(outcome => plate.refusals(outcome))
  Plan { clearance, outcomes, refusals, probe_count: plate.owners.size }
}

pub fn Plan.is_complete(self) -> Bool {
  claim result == every outcome in @outcomes { outcome.probe is not none }

  @probe_count == @outcomes.size
}

// The chosen sites, and the test point of each.
data Plate { sites: Grid, owners: List<Size> }

spec fn is_from(plate: Plate, outcomes: [Outcome], clearance: Int) -> Bool {
  plate.sites.radius == clearance
    and plate.owners.size == plate.sites.points.size
    and every i, owner in plate.owners {
      owner < outcomes.size and outcomes[owner].probe?.site.at == plate.sites.points[i]
    }
}

fn Plate.refusals(self, outcome: Outcome) -> List<Refusal> {
  if outcome.probe is not none { return [] }
  outcome.survey.spots.map(spot => Refusal { target: spot.target, reason: @reason_against(spot) })
}

fn Plate.reason_against(self, spot: Spot) -> Reason {
  match spot.verdict {
    :too_small => :too_small
    :kept_out(name) => :kept_out(name)
    :usable(site) => :crowded_by(@owner_in_the_way(site.at))
  }
}

// Returns the test point whose site is nearest, or the first in the netlist if there's a tie.
fn Plate.owner_in_the_way(self, at: Point) -> Size {
  claim any i, point in @sites.points {
    @owners.get(i) == result and not are_apart(at, point, @sites.radius)
  }

  in_the_way =
    @sites.within_radius(at).filter(i => at.is_closer_than(@sites.radius, @sites.points[i]))
  nearest = in_the_way.min_by(i => (at.squared_distance(@sites.points[i]), i))
    else panic("a usable spot is only passed over if a site is in its way")
  @owners[nearest]
}

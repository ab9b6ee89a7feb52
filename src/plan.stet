// Gathers the tiles' outcomes into one plan. That's also a check of the whole panel, which knows
// nothing of tiles or locks, so a slip in those stops the program before it writes a wrong plan.
import ./draft { Probe }
import ./geometry { Point, PositiveLength, are_apart, is_clear_of }
import ./grid { Grid }
import ./panel { Land, Name, Panel }
import ./probes
import ./survey { Spacing, Spot, Target }
import ./tiles { Layout }
import ./workers { Outcome }

// Why a pad or a via has no probe. `crowded_by` has the test point whose site is in the way.
pub type Reason = too_small | kept_out(Name) | crowded_by(Size)
pub data Refusal { target: Target, reason: Reason }

pub type Plan {
  pub readonly clearance: PositiveLength,
  pub readonly outcomes: List<Outcome>,  // One for each test point, in the netlist's order.
  sites: Grid,
  owners: List<Size>,  // The test point of each of `sites`.
}
  claim every i, outcome in @outcomes { outcome.survey.test_point == i }
  claim keeps_clearance(@outcomes, @clearance)
  claim every outcome in @outcomes { is_excused(outcome, @outcomes, @clearance) }

pub spec fn keeps_clearance(outcomes: [Outcome], clearance: Int) -> Bool {
  every i in 0..outcomes.size {
    every j in 0..i {
      if outcomes[i].probe is some(a) and outcomes[j].probe is some(b) {
        are_apart(a.site.at, b.site.at, clearance)
      }
    }
  }
}

// Whether some test point's site is closer to `at` than the clearance.
pub spec fn is_crowded(at: Point, outcomes: [Outcome], clearance: Int) -> Bool {
  any outcome in outcomes {
    outcome.probe is some(probe) and not are_apart(at, probe.site.at, clearance)
  }
}

// Whether the test point has a probe, or else each of its usable spots has a site in the way.
pub spec fn is_excused(outcome: Outcome, outcomes: [Outcome], clearance: Int) -> Bool {
  outcome.probe is not none or every spot in outcome.survey.spots {
    if spot.verdict is :usable(site) { is_crowded(site.at, outcomes, clearance) }
  }
}

// Whether one more probe could go on the land, with no other being moved.
pub spec fn is_free(land: Land, outcomes: [Outcome], panel: Panel, spacing: Spacing) -> Bool {
  probes.size_for(land.diameter) is not none
    and (every keep_out in panel.keep_outs {
      is_clear_of(land.at, keep_out.area, spacing.clearance)
    })
    and not is_crowded(land.at, outcomes, spacing.clearance)
}

pub fn make(panel: Panel, layout: Layout) -> Plan {
  claim result.clearance == layout.spacing.clearance
  claim result.outcomes.size == panel.test_points.size
  claim every outcome in result.outcomes { workers.is_sound(outcome, panel, layout.spacing) }

  // No test point goes without while its pad, or a via that could stand in for it, is free.
  claim every i, pad in panel.test_points {
    if result.outcomes[i].probe is none {
      not is_free(pad, result.outcomes, panel, layout.spacing) and every via in panel.vias {
        if survey.can_stand_in(via, pad, layout.spacing) {
          not is_free(via, result.outcomes, panel, layout.spacing)
        }
      }
    }
  }

  var outcomes = workers.assign(panel, layout)
  if outcomes.size != panel.test_points.size { panic("each test point is in one tile") }
  outcomes.sort_by_int(outcome => outcome.survey.test_point)
  Plan.checked(outcomes, layout.spacing.clearance)
}

fn Plan.checked(take outcomes: List<Outcome>, clearance: PositiveLength) -> Plan {
  claim result.outcomes == old outcomes and result.clearance == clearance

  var sites = Grid.of([], clearance), owners = List<Size>()
  for i, outcome in outcomes {
    invariant every j in 0..i {
      if outcomes[j].probe is some(probe) { sites.points.has(probe.site.at) }
    }

    invariant every point in sites.points {
      any other in outcomes { other.probe is some(probe) and probe.site.at == point }
    }

    if outcome.survey.test_point != i { panic("each test point has one outcome") }
    probe = outcome.probe else continue
    if not sites.has_room_at(probe.site.at) { panic("the tiles' sites keep the clearance") }
    sites.add(probe.site.at)
    owners.push(i)
  }

  for outcome in outcomes {
    if outcome.probe is none
        and outcome.survey.spots.any(
          spot => spot.verdict is :usable(site) and sites.has_room_at(site.at)
        ) {
      panic("a usable spot is only passed over if a site is in its way")
    }
  }

  Plan { clearance, outcomes, sites, owners }
}

pub fn Plan.probe_count(self) -> Int { @owners.size }

pub fn Plan.is_complete(self) -> Bool { @probe_count() == @outcomes.size }

// Returns the reason against each spot of a test point that has no probe.
pub fn Plan.refusals(self, test_point: Size) -> List<Refusal> {
  require @outcomes[test_point].probe is none

  @outcomes[test_point].survey.spots.map(spot => Refusal {
    target: spot.target,
    reason: @reason_against(spot),
  })
}

fn Plan.reason_against(self, spot: Spot) -> Reason {
  match spot.verdict {
    :too_small => :too_small
    :kept_out(name) => :kept_out(name)
    :usable(site) => :crowded_by(@owner_in_the_way(site.at))
  }
}

// Returns the test point whose site is nearest, or the first in the netlist if there's a tie.
fn Plan.owner_in_the_way(self, at: Point) -> Size {
  in_the_way = @sites.within_radius(at).filter(i => at.is_closer_than(@clearance, @sites.points[i]))
  nearest = in_the_way.min_by(i => (at.squared_distance(@sites.points[i]), i))
    else panic("a usable spot is only passed over if a site is in its way")
  @owners[nearest]
}

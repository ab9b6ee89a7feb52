// Chooses the sites of one tile: first as if the tile were alone, and then allowing for the sites
// that its neighbours have claimed.
import ./geometry { PositiveLength }
import ./plate { Plate }
import ./room { Site, leave_room }
import ./survey { Ceiling, Target }

pub data Probe { target: Target, least_site: Site, ceiling: Ceiling }

// The probes that would do for one test point, with the preferred ones first.
pub type Candidates = List<Probe>

pub spec fn leaves_room_for_each(site: Site, taken: [Site], clearance: Int) -> Bool {
  every other in taken { leave_room(site, other, clearance) }
}

// Whether a probe has room among the sites of other tiles, and the earlier choices.
pub spec fn fits(probe: Probe, taken: [Site], earlier: [Probe?], clearance: Int) -> Bool {
  leaves_room_for_each(probe.least_site, taken, clearance) and every choice in earlier {
    if choice is some(other) { leave_room(probe.least_site, other.least_site, clearance) }
  }
}

// The rule for assigning a tile: each test point in turn gets its first candidate that fits, if any
// does. Only one list of choices follows it.
pub spec fn follows_rule(
  choices: [Probe?],
  wanted: [Candidates],
  taken: [Site],
  clearance: Int,
) -> Bool {
  choices.size == wanted.size and every i, choice in choices {
    choice == wanted[i].first_where(probe => fits(probe, taken, choices[..i], clearance))
  }
}

pub type Draft {
  pub readonly wanted: List<Candidates>,
  pub readonly clearance: PositiveLength,
  choices: List<Probe?>,
}
  claim follows_rule(@choices, @wanted, [], @clearance)

pub fn Draft.new(take wanted: List<Candidates>, clearance: PositiveLength) -> Draft {
  claim result.wanted == old wanted and result.clearance == clearance

  choices = choose(wanted, [], clearance)
  Draft { wanted, clearance, choices }
}

// Returns the choices that the tile would have made if it had known of `taken` from the start.
pub fn Draft.settle(self, taken: [Site]) -> List<Probe?> {
  claim follows_rule(result, @wanted, taken, @clearance)

  // Whatever the rule says, no probe is in the way of a neighbour's, or of another in this tile.
  claim every i, choice in result {
    if choice is some(probe) {
      @wanted[i].has(probe) and fits(probe, taken, result[..i], @clearance)
    }
  }

  claimed = Plate.of(taken, @clearance)
  if @choices.all(choice => choice is not some(probe) or claimed.has_room_for(probe.least_site)) {
    return @choices
  }

  // Moving just the probes that clash wouldn't do, since the room that they leave may be owed to a
  // test point that they crowded out.
  choose(@wanted, taken, @clearance)
}

fn choose(wanted: [Candidates], taken: [Site], clearance: PositiveLength) -> List<Probe?> {
  claim follows_rule(result, wanted, taken, clearance)

  var placed = Plate.of(taken, clearance), choices = List<Probe?>()
  for done, candidates in wanted {
    invariant placed.clearance == clearance
    invariant follows_rule(choices, wanted[..done], taken, clearance)
    invariant every probe: Probe {
      fits(probe, taken, choices, clearance)
        == plate.has_room(probe.least_site, placed.sites, clearance)
    }

    choice = candidates.first_where(probe => placed.has_room_for(probe.least_site))
    placed.add(choice?.least_site)
    choices.push(choice)
  }

  choices
}

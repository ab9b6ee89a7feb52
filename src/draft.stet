// Chooses the sites of one tile: first as if the tile were alone, and then allowing for the sites
// that its neighbours have claimed.
import ./geometry { Point, PositiveLength, are_apart }
import ./grid { Grid }
import ./room { Site }
import ./survey { Target }

pub data Probe { target: Target, site: Site }

// The probes that would do for one test point, with the preferred ones first.
pub type Options = List<Probe>

pub spec fn has_room(at: Point, taken: [Point], clearance: Int) -> Bool {
  every point in taken { are_apart(at, point, clearance) }
}

// Whether a probe keeps the clearance from the sites of other tiles, and from earlier choices.
pub spec fn fits(probe: Probe, taken: [Point], earlier: [Probe?], clearance: Int) -> Bool {
  has_room(probe.site.at, taken, clearance) and every choice in earlier {
    if choice is some(other) { are_apart(probe.site.at, other.site.at, clearance) }
  }
}

// The rule for assigning a tile: each test point in turn gets its first option that fits, if any
// does. Only one list of choices follows it.
pub spec fn follows_rule(
  choices: [Probe?],
  wanted: [Options],
  taken: [Point],
  clearance: Int,
) -> Bool {
  choices.size == wanted.size and every i, choice in choices {
    choice == wanted[i].first_where(probe => fits(probe, taken, choices[..i], clearance))
  }
}

pub type Draft {
  pub readonly wanted: List<Options>,
  pub readonly clearance: PositiveLength,
  choices: List<Probe?>,
}
  claim follows_rule(@choices, @wanted, [], @clearance)

pub fn Draft.new(take wanted: List<Options>, clearance: PositiveLength) -> Draft {
  claim result.wanted == old wanted and result.clearance == clearance

  choices = choose(wanted, Grid.of([], clearance))
  Draft { wanted, clearance, choices }
}

// Returns the choices that the tile would have made if it had known of `taken` from the start.
pub fn Draft.settle(self, taken: [Point]) -> List<Probe?> {
  claim follows_rule(result, @wanted, taken, @clearance)

  // Whatever the rule says, no probe is in the way of a neighbour's, or of another in this tile.
  claim every i, choice in result {
    if choice is some(probe) {
      @wanted[i].has(probe) and fits(probe, taken, result[..i], @clearance)
    }
  }

  grid = Grid.of(taken, @clearance)
  if @choices.all(choice => choice is not some(probe) or grid.has_room_at(probe.site.at)) {
    return @choices
  }

  // Moving just the probes that clash wouldn't do, since the room that they leave may be owed to a
  // test point that they crowded out.
  choose(@wanted, grid)
}

fn choose(wanted: [Options], take grid: Grid) -> List<Probe?> {
  claim follows_rule(result, wanted, (old grid).points, (old grid).radius)

  spec taken = grid.points
  var choices = List<Probe?>()
  for done, options in wanted {
    invariant grid.radius == (old grid).radius
    invariant follows_rule(choices, wanted[..done], taken, grid.radius)
    invariant every probe: Probe {
      fits(probe, taken, choices, grid.radius) == fits(probe, grid.points, [], grid.radius)
    }

    choice = options.first_where(probe => grid.has_room_at(probe.site.at))
    if choice is some(probe) { grid.add(probe.site.at) }
    choices.push(choice)
  }

  choices
}

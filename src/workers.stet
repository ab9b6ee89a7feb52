// Assigns the tiles in parallel.
//
// A worker surveys and drafts its tile without any lock. It then holds the tile and its neighbours
// while it settles the draft and claims the sites. So the whole tile takes effect at that moment,
// and the plan is that of assigning the tiles one at a time, in the order in which they settled.
part proofs/workers

import cores
import ./draft { Draft, Candidates, Probe }
import ./geometry { Point, Rect, are_apart, is_inside }
import ./panel { Land, Panel }
import ./room { Site }
import ./survey { SiteRules, Spot, Survey, Surveyor, is_in_leeway }
import ./tiles { Layout, Tile }

pub data Assignment { survey: Survey, probe: Probe? }

// Whether the survey is full and true, and the probe is on one of its usable spots.
pub spec fn follows_true_survey(assignment: Assignment, panel: Panel, rules: SiteRules) -> Bool {
  survey.is_full_and_true_survey(assignment.survey, panel, rules)
    and if assignment.probe is some(probe) {
      any spot in assignment.survey.spots {
        spot.target == probe.target and spot.verdict == :usable(probe.least_site, probe.ceiling)
      }
    }
}

// The sites that have been claimed so far. Each tile's have a lock of their own.
port Claims {
  sites_near(tile: Int, area: Rect, rules: SiteRules) -> List<Site>
  claim_sites(tile: Int, take sites: List<Site>)
}

// Whether `found` has only claimed sites, and has all that could be in the way of a test point in
// the area.
spec fn has_all_near(found: [Site], claimed: [Site], area: Rect, rules: SiteRules) -> Bool {
  (every site in found { claimed.has(site) })
    and every site in claimed { found.has(site) or is_out_of_the_way(site.at, area, rules) }
}

spec fn is_out_of_the_way(site: Point, area: Rect, rules: SiteRules) -> Bool {
  every pad: Point, own_site: Point {
    if is_inside(pad, area) and is_in_leeway(pad, own_site, rules) {
      are_apart(own_site, site, rules.widest_gap())
    }
  }
}

locked type TileClaims { sites: List<Site> = [] }

TileClaims is Claims {
  fn sites_near(self, _tile: Int, area: Rect, rules: SiteRules) -> List<Site> {
    claim has_all_near(result, @sites, area, rules)

    prove every site in @sites {
      if not area.is_near(Rect { low: site.at, high: site.at }, rules.influence()) {
        is_out_of_the_way(site.at, area, rules)
      }
    } by {
      far_is_out_of_the_way(site.at, area, rules)
    }

    @sites.filter(site => area.is_near(Rect { low: site.at, high: site.at }, rules.influence()))
  }

  fn claim_sites(edit self, _tile: Int, take sites: List<Site>) {
    claim @sites == old @sites + old sites

    @sites.append(sites)
  }
}

// Returns an assignment for each test point, tile by tile.
pub fn assign(panel: Panel, layout: Layout) -> List<Assignment> {
  claim every assignment in result { follows_true_survey(assignment, panel, layout.rules) }

  all_tiles = tiles.split(panel, layout)
  if all_tiles.is_empty() { return [] }

  surveyor = Surveyor.new(panel, layout.rules)
  with Claims = List.filled_by(all_tiles.size, _ => TileClaims {}) {
    cores.map(all_tiles, tile => assign_tile(surveyor, tile, all_tiles)).flatten()
  }
}

// Whether each tile's claimed sites are in the leeway of its test points.
spec fn are_in_reach(claimed: [List<Site>], all_tiles: [Tile], surveyor: Surveyor) -> Bool {
  claimed.size == all_tiles.size and every i, sites in claimed {
    every site in sites {
      all_tiles[i].reaches(site.at, surveyor.panel, surveyor.rules)
    }
  }
}

// Whether every read so far was answered from `claimed`, which has each tile's sites.
spec fn was_read_from(claimed: [List<Site>]) -> Bool {
  every Claims.sites_near(tile, area, rules) returned found {
    0 <= tile < claimed.size and has_all_near(found, claimed[tile], area, rules)
  }
}

// Only the claims read `_all_tiles`. They take `claimed` to be every tile's sites while the atomic
// block runs. That no worker changes the neighbourhood's meanwhile is only tested.
fn assign_tile(surveyor: Surveyor, tile: Tile, _all_tiles: [Tile]) -> List<Assignment> {
  proved require _all_tiles.get(tile.index) == tile
  proved require tile.knows_its_rivals(_all_tiles, surveyor.panel, surveyor.rules)
  claim every assignment in result {
    follows_true_survey(assignment, surveyor.panel, surveyor.rules)
  }

  // The test points' turns don't depend on what other workers do.
  claim result.map(assignment => assignment.survey) == survey_in_turn(surveyor, tile)

  // It looks only at nearby sites, but chooses as if it had seen every site on the panel.
  claim every claimed: List<List<Site>> {
    if was_read_from(claimed) and are_in_reach(claimed, _all_tiles, surveyor) {
      draft.follows_rule(
        result.map(assignment => assignment.probe),
        result.map(assignment => candidates_of(assignment.survey)),
        claimed.flatten(),
        surveyor.rules.clearance,
      )
    }
  }

  // It then claims just the sites that it chose, once, which keeps `are_in_reach` true.
  claim before Claims.sites_near(_, _, _) { Claims.claim_sites never called }
  claim Claims.claim_sites.calls.size == 1
  claim every Claims.claim_sites(index, sites) returned _ {
    index == tile.index
      and sites == result.map(assignment => assignment.probe).filter_map(probe => probe?.least_site)
      and every site in sites { tile.reaches(site.at, surveyor.panel, surveyor.rules) }
  }

  rules = surveyor.rules
  area = Rect.around(tile.test_points.map(index => surveyor.panel.test_points[index].at))

  surveys = survey_in_turn(surveyor, tile)
  tile_draft = Draft.new(surveys.map(candidates_of), rules.clearance)
  prove every surveyed in surveys {
    every spot in surveyed.spots {
      if spot.verdict is :usable(site, _) { tile.reaches(site.at, surveyor.panel, rules) }
    }
  } by {
    spot_is_in_leeway(spot, surveyor.panel.test_points[surveyed.test_point], surveyor.panel, rules)
  }

  prove every candidates in tile_draft.wanted {
    every probe in candidates { tile.reaches(probe.least_site.at, surveyor.panel, rules) }
  }

  // Claiming the sites one by one would keep them apart too. But two tiles could then each win
  // a different clash, which no order of the tiles would give.
  (probes, _taken) = atomic Claims[..tile.neighbourhood] {
    taken = sites_around(tile, area, rules)
    settled = tile_draft.settle(taken)

    // allow(slow-guard): it looks for this tile among the 25 at most that are held.
    Claims.claim_sites(tile.index, settled.filter_map(probe => probe?.least_site))
    (settled, taken)
  }

  prove every claimed: List<List<Site>> {
    if was_read_from(claimed) and are_in_reach(claimed, _all_tiles, surveyor) {
      draft.follows_rule(probes, tile_draft.wanted, claimed.flatten(), rules.clearance)
    }
  } by {
    nearby_sites_are_enough(
      probes, tile_draft.wanted, _taken, claimed, tile, _all_tiles, area, surveyor,
    )
  }

  assignments =
    List.filled_by(surveys.size, i => Assignment { survey: surveys[i], probe: probes[i] })
  prove assignments.map(assignment => assignment.probe) == probes
  prove assignments.map(assignment => candidates_of(assignment.survey)) == tile_draft.wanted
  assignments
}

// Test points with the fewest candidates go first, so that one with a via to spare gives way.
fn survey_in_turn(surveyor: Surveyor, tile: Tile) -> List<Survey> {
  claim is_permutation(result.map(surveyed => surveyed.test_point), tile.test_points)
  claim every surveyed in result {
    tile.test_points.has(surveyed.test_point)
      and survey.is_full_and_true_survey(surveyed, surveyor.panel, surveyor.rules)
  }

  var surveys = surveyor.survey(tile.test_points)
  surveys.sort_by(survey => survey.spots.count(spot => spot.verdict is :usable(_, _)))
  surveys
}

// Returns the sites that the tile's neighbours have claimed near the area.
fn sites_around(tile: Tile, area: Rect, rules: SiteRules) -> List<Site> {
  claim every claimed: List<List<Site>> {
    if was_read_from(claimed) {
      has_all_around(result, claimed, tile.neighbourhood, area, rules)
    }
  }

  tile.neighbourhood.flat_map(other => Claims.sites_near(other, area, rules))
}

fn candidates_of(survey: Survey) -> Candidates {
  claim every probe in result {
    any spot in survey.spots {
      spot.target == probe.target and spot.verdict == :usable(probe.least_site, probe.ceiling)
    }
  }

  claim every spot in survey.spots {
    if spot.verdict is :usable(site, ceiling) {
      result.has(Probe { target: spot.target, least_site: site, ceiling })
    }
  }

  survey.spots.filter_map(spot => {
    :usable(site, ceiling) = spot.verdict else return none
    Probe { target: spot.target, least_site: site, ceiling }
  })
}

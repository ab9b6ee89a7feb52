// Assigns the tiles in parallel.
//
// A worker surveys and drafts its tile without any lock. It then holds the tile and its neighbours
// while it settles the draft and claims the sites. So the whole tile takes effect at that moment,
// and the plan is that of assigning the tiles one at a time, in the order in which they settled.
part proofs/workers

import cores
import ./draft { Candidates, Draft, Probe }
import ./geometry { Point, Rect, are_apart, is_inside }
import ./panel { Land, Panel }
import ./room { Site }
import ./survey { SiteRules, Spot, Survey, Surveyor, is_in_leeway }
import ./tiles { Layout, Tile }

pub data Assignment { survey: Survey, probe: Probe? }

// Whether the survey is full and true, and the probe is on one of its usable spots.
pub spec fn follows_true_survey(assignment: Assignment, panel: Panel, rules: SiteRules) -> Bool {
  survey.is_full_and_true_survey(assignment.survey, panel, rules)
    and if assignment.probe is some(probe) {
      any spot in assignment.survey.spots {
        spot.target == probe.target and spot.verdict == :usable(probe.least_site, probe.ceiling)
      }
    }
}

// The sites that have been claimed so far. Each tile's have a lock of their own.
port Claims {
  sites_near(tile: Int, area: Rect, rules: SiteRules) -> List<Site>
  claim_sites(tile: Int, take sites: List<Site>)
}

locked type TileClaims { sites: List<Site> = [] }

TileClaims is Claims {
  fn sites_near(self, _tile: Int, area: Rect, rules: SiteRules) -> List<Site> {
    claim has_all_near(result, @sites, area, rules)

    proof far_sites_are_out_of_the_way(area, rules)
    @sites.filter(site => area.is_near(Rect { low: site.at, high: site.at }, rules.influence()))
  }

  fn claim_sites(edit self, _tile: Int, take sites: List<Site>) {
    claim @sites == old @sites + old sites

    @sites.append(sites)
  }
}

// Returns an assignment for each test point, tile by tile.
pub fn assign(panel: Panel, layout: Layout) -> List<Assignment> {
  claim every assignment in result { follows_true_survey(assignment, panel, layout.rules) }

  all_tiles = tiles.split(panel, layout)
  if all_tiles.is_empty() { return [] }

  surveyor = Surveyor.new(panel, layout.rules)
  with Claims = List.filled_by(all_tiles.size, _ => TileClaims {}) {
    cores.map(all_tiles, tile => assign_tile(surveyor, tile, all_tiles)).flatten()
  }
}

// Only the claims read `_all_tiles`.
fn assign_tile(surveyor: Surveyor, tile: Tile, _all_tiles: [Tile]) -> List<Assignment> {
  proved require is_one_of(tile, _all_tiles, surveyor)
  claim every one in result { follows_true_survey(one, surveyor.panel, surveyor.rules) }
  claim result.map(one => one.survey) == survey_in_turn(surveyor, tile)
  claim chose_as_if_it_saw_every_site(result, _all_tiles, surveyor)
  claim before Claims.sites_near(_, _, _) { Claims.claim_sites never called }
  claim Claims.claim_sites.calls.size == 1 and claimed_just_its_choices(result, tile, surveyor)

  area = Rect.around(tile.test_points.map(index => surveyor.panel.test_points[index].at))
  surveys = survey_in_turn(surveyor, tile)
  tile_draft = Draft.new(surveys.map(candidates_of), surveyor.rules.clearance)
  proof candidates_are_in_reach(tile_draft.wanted, surveys, tile, surveyor)

  // Claiming the sites one by one would keep them apart too. But two tiles could then each win
  // a different clash, which no order of the tiles would give.
  (probes, _taken) = atomic Claims[..tile.neighbourhood] {
    taken = sites_around(tile, area, surveyor.rules)
    settled = tile_draft.settle(taken)

    // allow(slow-guard): it looks for this tile among the 25 at most that are held.
    Claims.claim_sites(tile.index, settled.filter_map(probe => probe?.least_site))
    (settled, taken)
  }

  proof nearby_sites_are_enough(probes, tile_draft.wanted, _taken, tile, _all_tiles, area, surveyor)
  pair_up(surveys, probes)
}

fn pair_up(surveys: [Survey], probes: [Probe?]) -> List<Assignment> {
  proved require surveys.size == probes.size
  claim result.map(one => one.survey) == surveys and result.map(one => one.probe) == probes

  List.filled_by(surveys.size, i => Assignment { survey: surveys[i], probe: probes[i] })
}

// Test points with the fewest candidates go first, so that one with a via to spare gives way. Their
// turns don't depend on what other workers do.
fn survey_in_turn(surveyor: Surveyor, tile: Tile) -> List<Survey> {
  claim is_permutation(result.map(surveyed => surveyed.test_point), tile.test_points)
  claim every surveyed in result {
    tile.test_points.has(surveyed.test_point)
      and survey.is_full_and_true_survey(surveyed, surveyor.panel, surveyor.rules)
  }

  var surveys = surveyor.survey(tile.test_points)
  surveys.sort_by(survey => survey.spots.count(spot => spot.verdict is :usable(_, _)))
  surveys
}

// Returns the sites that the tile's neighbours have claimed near the area.
fn sites_around(tile: Tile, area: Rect, rules: SiteRules) -> List<Site> {
  claim every claimed: List<List<Site>> {
    if was_read_from(claimed) {
      has_all_around(result, claimed, tile.neighbourhood, area, rules)
    }
  }

  tile.neighbourhood.flat_map(other => Claims.sites_near(other, area, rules))
}

fn candidates_of(survey: Survey) -> Candidates {
  claim every probe in result {
    any spot in survey.spots {
      spot.target == probe.target and spot.verdict == :usable(probe.least_site, probe.ceiling)
    }
  }

  claim every spot in survey.spots {
    if spot.verdict is :usable(site, ceiling) {
      result.has(Probe { target: spot.target, least_site: site, ceiling })
    }
  }

  survey.spots.filter_map(spot => {
    :usable(site, ceiling) = spot.verdict else return none
    Probe { target: spot.target, least_site: site, ceiling }
  })
}

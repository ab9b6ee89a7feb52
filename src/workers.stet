// Assigns the tiles in parallel.
//
// A worker surveys and drafts its tile without any lock. It then holds the tile and its neighbours
// while it settles the draft and claims the sites. So the whole tile takes effect at that moment,
// and the plan is that of assigning the tiles one at a time, in the order in which they settled.
import cores
import ./draft { Draft, Options, Probe }
import ./geometry { Point, Rect, are_apart, are_within, is_inside }
import ./panel { Panel }
import ./survey { Spacing, Survey, Surveyor }
import ./tiles { Layout, Tile }

pub data Outcome { survey: Survey, probe: Probe? }

// Whether the survey is right, and the probe is on one of its usable spots.
pub spec fn is_sound(outcome: Outcome, panel: Panel, spacing: Spacing) -> Bool {
  survey.is_right(outcome.survey, panel, spacing)
    and if outcome.probe is some(probe) {
      any spot in outcome.survey.spots {
        spot.target == probe.target and spot.verdict == :usable(probe.site)
      }
    }
}

// The sites that have been claimed so far. Each tile's have a lock of their own.
port Claims {
  sites_near(tile: Int, area: Rect, spacing: Spacing) -> List<Point>
  claim_sites(tile: Int, take sites: List<Point>)
}

// Whether `found` has only claimed sites, and has all that could be in the way of a test point in
// the area.
spec fn has_all_near(found: [Point], claimed: [Point], area: Rect, spacing: Spacing) -> Bool {
  (every site in found { claimed.has(site) })
    and every site in claimed { found.has(site) or is_out_of_the_way(site, area, spacing) }
}

spec fn is_out_of_the_way(site: Point, area: Rect, spacing: Spacing) -> Bool {
  every pad: Point, own_site: Point {
    if is_inside(pad, area) and are_within(pad, own_site, spacing.reach) {
      are_apart(own_site, site, spacing.clearance)
    }
  }
}

proof fn far_is_out_of_the_way(site: Point, area: Rect, spacing: Spacing) {
  require not area.is_near(Rect { low: site, high: site }, spacing.influence())
  claim is_out_of_the_way(site, area, spacing)

  prove every pad: Point, own_site: Point {
    if is_inside(pad, area) and are_within(pad, own_site, spacing.reach) {
      are_apart(own_site, site, spacing.clearance)
    }
  } by {
    geometry.far_is_clear(
      area,
      pad,
      own_site,
      Rect { low: site, high: site },
      spacing.reach,
      spacing.clearance,
    )
  }
}

locked type TileClaims { sites: List<Point> = [] }

TileClaims is Claims {
  fn sites_near(self, _tile: Int, area: Rect, spacing: Spacing) -> List<Point> {
    claim has_all_near(result, @sites, area, spacing)

    prove every site in @sites {
      if not area.is_near(Rect { low: site, high: site }, spacing.influence()) {
        is_out_of_the_way(site, area, spacing)
      }
    } by {
      far_is_out_of_the_way(site, area, spacing)
    }

    @sites.filter(site => area.is_near(Rect { low: site, high: site }, spacing.influence()))
  }

  fn claim_sites(edit self, _tile: Int, take sites: List<Point>) {
    claim @sites == old @sites + old sites

    @sites.append(sites)
  }
}

// Returns an outcome for each test point, tile by tile.
pub fn assign(panel: Panel, layout: Layout) -> List<Outcome> {
  claim every outcome in result { is_sound(outcome, panel, layout.spacing) }

  all_tiles = tiles.split(panel, layout)
  if all_tiles.is_empty() { return [] }

  surveyor = Surveyor.new(panel, layout.spacing)
  with Claims = List.filled_by(all_tiles.size, _ => TileClaims {}) {
    cores.map(all_tiles, tile => assign_tile(surveyor, tile)).flatten()
  }
}

fn assign_tile(surveyor: Surveyor, tile: Tile) -> List<Outcome> {
  claim every outcome in result { is_sound(outcome, surveyor.panel, surveyor.spacing) }

  spacing = surveyor.spacing
  area = Rect.around(tile.test_points.map(index => surveyor.panel.test_points[index].at))

  // Test points with the fewest options go first, so that one with a via to spare gives way.
  var surveys = surveyor.survey(tile.test_points)
  surveys.sort_by(survey => survey.spots.count(spot => spot.verdict is :usable(_)))
  tile_draft = Draft.new(surveys.map(options_of), spacing.clearance)

  // Claiming the sites one by one would keep the clearance too. But two tiles could then each win
  // a different clash, which no order of the tiles would give.
  probes = atomic Claims[..tile.neighbourhood] {
    taken = tile.neighbourhood.flat_map(other => Claims.sites_near(other, area, spacing))
    settled = tile_draft.settle(taken)

    // allow(slow-guard): it looks for this tile among the nine at most that are held.
    Claims.claim_sites(tile.index, settled.filter_map(probe => probe?.site.at))
    settled
  }

  List.filled_by(surveys.size, i => Outcome { survey: surveys[i], probe: probes[i] })
}

fn options_of(survey: Survey) -> Options {
  claim every probe in result {
    any spot in survey.spots {
      spot.target == probe.target and spot.verdict == :usable(probe.site)
    }
  }

  survey.spots.filter_map(spot => {
    :usable(site) = spot.verdict else return none
    Probe { target: spot.target, site }
  })
}

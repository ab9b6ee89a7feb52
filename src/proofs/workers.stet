// Why a tile can leave out the sites that aren't near it.
part of workers

proof fn spot_is_in_leeway(spot: Spot, pad: Land, panel: Panel, rules: SiteRules) {
  require survey.is_allowed_and_true_spot(spot, pad, panel, rules)
  claim if spot.verdict is :usable(site, _) { is_in_leeway(pad.at, site.at, rules) }

  land = if spot.target is :via(index) { panel.vias[index] } else { pad }
  survey.hole_is_in_leeway(pad, land, rules)
}

proof fn far_is_out_of_the_way(site: Point, area: Rect, rules: SiteRules) {
  require not area.is_near(Rect { low: site, high: site }, rules.influence())
  claim is_out_of_the_way(site, area, rules)

  prove every pad: Point, own_site: Point {
    if is_inside(pad, area) and is_in_leeway(pad, own_site, rules) {
      are_apart(own_site, site, rules.widest_gap())
    }
  } by {
    geometry.far_is_clear(
      area,
      pad,
      own_site,
      Rect { low: site, high: site },
      rules.leeway(),
      rules.widest_gap(),
    )
  }
}

// Whether `taken` has only claimed sites, and has all of the neighbourhood's that could be in the
// way.
spec fn has_all_around(
  taken: [Site],
  claimed: [List<Site>],
  neighbourhood: [Int],
  area: Rect,
  rules: SiteRules,
) -> Bool {
  (every site in taken {
    any sites in claimed { sites.has(site) }
  })
    and every other in neighbourhood {
      0 <= other < claimed.size and every site in claimed[other] {
        taken.has(site) or is_out_of_the_way(site.at, area, rules)
      }
    }
}

// A site that wasn't taken into account is either too far from the tile's area, or belongs to a
// tile that's too far away.
proof fn nearby_sites_are_enough(
  choices: [Probe?],
  wanted: [Candidates],
  taken: [Site],
  claimed: [List<Site>],
  tile: Tile,
  all_tiles: [Tile],
  area: Rect,
  surveyor: Surveyor,
) {
  spec panel = surveyor.panel
  spec rules = surveyor.rules

  require every candidates in wanted {
    every probe in candidates { tile.reaches(probe.least_site.at, panel, rules) }
  }

  require every index in tile.test_points {
    index < panel.test_points.size and is_inside(panel.test_points[index].at, area)
  }

  require tile.knows_its_rivals(all_tiles, panel, rules)
  require are_in_reach(claimed, all_tiles, surveyor)
  require has_all_around(taken, claimed, tile.neighbourhood, area, rules)
  require draft.follows_rule(choices, wanted, taken, rules.clearance)

  claim draft.follows_rule(choices, wanted, claimed.flatten(), rules.clearance)

  prove every site: Site, other: Site {
    if are_apart(site.at, other.at, rules.widest_gap()) {
      room.leave_room(site, other, rules.clearance)
    }
  }

  prove every site: Site {
    if tile.reaches(site.at, panel, rules) {
      draft.leaves_room_for_each(site, taken, rules.clearance)
        == draft.leaves_room_for_each(site, claimed.flatten(), rules.clearance)
    }
  }
}

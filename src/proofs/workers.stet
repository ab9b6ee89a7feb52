// What a worker claims of its tile, and why it can leave out the sites that aren't near.
part of workers

spec fn is_one_of(tile: Tile, all_tiles: [Tile], surveyor: Surveyor) -> Bool {
  all_tiles.get(tile.index) == tile
    and tile.knows_its_rivals(all_tiles, surveyor.panel, surveyor.rules)
}

// Whether the tile chose as if it had seen every site on the panel, though it read only those
// nearby. This takes `claimed` to be every tile's sites while the atomic block runs. That no worker
// changes the neighbourhood's meanwhile is only tested.
spec fn chose_as_if_it_saw_every_site(
  assignments: [Assignment],
  all_tiles: [Tile],
  surveyor: Surveyor,
) -> Bool {
  every claimed: List<List<Site>> {
    if was_read_from(claimed) and are_in_reach(claimed, all_tiles, surveyor) {
      draft.follows_rule(
        assignments.map(one => one.probe),
        assignments.map(one => candidates_of(one.survey)),
        claimed.flatten(),
        surveyor.rules.clearance,
      )
    }
  }
}

// Whether the tile claimed just the sites that it chose, which keeps `are_in_reach` true.
spec fn claimed_just_its_choices(
  assignments: [Assignment],
  tile: Tile,
  surveyor: Surveyor,
) -> Bool {
  every Claims.claim_sites(index, sites) returned _ {
    index == tile.index
      and sites == assignments.map(one => one.probe).filter_map(probe => probe?.least_site)
      and every site in sites { tile.reaches(site.at, surveyor.panel, surveyor.rules) }
  }
}

// Whether each tile's claimed sites are in the leeway of its test points.
spec fn are_in_reach(claimed: [List<Site>], all_tiles: [Tile], surveyor: Surveyor) -> Bool {
  claimed.size == all_tiles.size and every i, sites in claimed {
    every site in sites {
      all_tiles[i].reaches(site.at, surveyor.panel, surveyor.rules)
    }
  }
}

// Whether every read so far was answered from `claimed`, which has each tile's sites.
spec fn was_read_from(claimed: [List<Site>]) -> Bool {
  every Claims.sites_near(tile, area, rules) returned found {
    0 <= tile < claimed.size and has_all_near(found, claimed[tile], area, rules)
  }
}

// Whether `found` has only claimed sites, and has all that could be in the way of a test point in
// the area.
spec fn has_all_near(found: [Site], claimed: [Site], area: Rect, rules: SiteRules) -> Bool {
  (every site in found { claimed.has(site) })
    and every site in claimed { found.has(site) or is_out_of_the_way(site.at, area, rules) }
}

spec fn is_out_of_the_way(site: Point, area: Rect, rules: SiteRules) -> Bool {
  every pad: Point, own_site: Point {
    if is_inside(pad, area) and is_in_leeway(pad, own_site, rules) {
      are_apart(own_site, site, rules.widest_gap())
    }
  }
}

// Whether `taken` has only claimed sites, and has all of the neighbourhood's that could be in the
// way.
spec fn has_all_around(
  taken: [Site],
  claimed: [List<Site>],
  neighbourhood: [Int],
  area: Rect,
  rules: SiteRules,
) -> Bool {
  (every site in taken {
    any sites in claimed { sites.has(site) }
  })
    and every other in neighbourhood {
      0 <= other < claimed.size and every site in claimed[other] {
        taken.has(site) or is_out_of_the_way(site.at, area, rules)
      }
    }
}

proof fn candidates_are_in_reach(
  wanted: [Candidates],
  surveys: [Survey],
  tile: Tile,
  surveyor: Surveyor,
) {
  spec panel = surveyor.panel
  spec rules = surveyor.rules

  require wanted == surveys.map(candidates_of)
  require every surveyed in surveys {
    tile.test_points.has(surveyed.test_point)
      and survey.is_full_and_true_survey(surveyed, panel, rules)
  }

  claim every candidates in wanted {
    every probe in candidates { tile.reaches(probe.least_site.at, panel, rules) }
  }

  prove every surveyed in surveys {
    every spot in surveyed.spots {
      if spot.verdict is :usable(site, _) { tile.reaches(site.at, panel, rules) }
    }
  } by {
    spot_is_in_leeway(spot, panel.test_points[surveyed.test_point], panel, rules)
  }
}

proof fn spot_is_in_leeway(spot: Spot, pad: Land, panel: Panel, rules: SiteRules) {
  require survey.is_allowed_and_true_spot(spot, pad, panel, rules)
  claim if spot.verdict is :usable(site, _) { is_in_leeway(pad.at, site.at, rules) }

  land = if spot.target is :via(index) { panel.vias[index] } else { pad }
  survey.hole_is_in_leeway(pad, land, rules)
}

proof fn far_sites_are_out_of_the_way(area: Rect, rules: SiteRules) {
  claim every site: Point {
    if not area.is_near(Rect { low: site, high: site }, rules.influence()) {
      is_out_of_the_way(site, area, rules)
    }
  } by {
    far_is_out_of_the_way(site, area, rules)
  }
}

proof fn far_is_out_of_the_way(site: Point, area: Rect, rules: SiteRules) {
  require not area.is_near(Rect { low: site, high: site }, rules.influence())
  claim is_out_of_the_way(site, area, rules)

  prove every pad: Point, own_site: Point {
    if is_inside(pad, area) and is_in_leeway(pad, own_site, rules) {
      are_apart(own_site, site, rules.widest_gap())
    }
  } by {
    geometry.far_is_clear(
      area,
      pad,
      own_site,
      Rect { low: site, high: site },
      rules.leeway(),
      rules.widest_gap(),
    )
  }
}

proof fn nearby_sites_are_enough(
  choices: [Probe?],
  wanted: [Candidates],
  taken: [Site],
  tile: Tile,
  all_tiles: [Tile],
  area: Rect,
  surveyor: Surveyor,
) {
  spec rules = surveyor.rules

  require is_one_of(tile, all_tiles, surveyor), is_around(area, tile, surveyor.panel)
  require draft.follows_rule(choices, wanted, taken, rules.clearance)
  require every candidates in wanted {
    every probe in candidates { tile.reaches(probe.least_site.at, surveyor.panel, rules) }
  }

  claim every claimed: List<List<Site>> {
    if are_in_reach(claimed, all_tiles, surveyor)
        and has_all_around(taken, claimed, tile.neighbourhood, area, rules) {
      draft.follows_rule(choices, wanted, claimed.flatten(), rules.clearance)
    }
  } by {
    unread_sites_take_no_room(taken, claimed, tile, all_tiles, area, surveyor)
  }
}

spec fn is_around(area: Rect, tile: Tile, panel: Panel) -> Bool {
  every index in tile.test_points {
    index < panel.test_points.size and is_inside(panel.test_points[index].at, area)
  }
}

// A site that wasn't taken into account is either too far from the tile's area, or belongs to a
// tile that's too far away.
proof fn unread_sites_take_no_room(
  taken: [Site],
  claimed: [List<Site>],
  tile: Tile,
  all_tiles: [Tile],
  area: Rect,
  surveyor: Surveyor,
) {
  spec rules = surveyor.rules

  require is_one_of(tile, all_tiles, surveyor), is_around(area, tile, surveyor.panel)
  require are_in_reach(claimed, all_tiles, surveyor)
  require has_all_around(taken, claimed, tile.neighbourhood, area, rules)

  claim every site: Site {
    if tile.reaches(site.at, surveyor.panel, rules) {
      draft.leaves_room_for_each(site, taken, rules.clearance)
        == draft.leaves_room_for_each(site, claimed.flatten(), rules.clearance)
    }
  }

  prove every site: Site, other: Site {
    if are_apart(site.at, other.at, rules.widest_gap()) {
      room.leave_room(site, other, rules.clearance)
    }
  }
}

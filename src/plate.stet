// Probes on a plate, and a quick way to find those that are in the way of another.
import ./geometry { PositiveLength, are_within }
import ./grid { Grid }
import ./probes { ProbeSize }
import ./room { Site, leave_room }

pub type Plate {
  pub readonly clearance: PositiveLength,
  pub readonly sites: List<Site?> = [],  // One for each test point so far. None if it has no probe.
  centres: Grid,
  owners: List<Size> = [],  // For each centre, its index in `sites`.
}
  claim @centres.radius == room.widest_gap(@clearance) and @owners.size == @centres.points.size
  claim every i, owner in @owners {
    owner < @sites.size and @sites[owner]?.at == @centres.points[i]
  }
  claim every i, site in @sites { site is none or @owners.has(i) }

// Whether there's a site at `index`, and it leaves too little room for `site`.
pub spec fn is_in_the_way(index: Int, sites: [Site?], site: Site, clearance: Int) -> Bool {
  0 <= index < sites.size and sites[index] is some(other) and not leave_room(site, other, clearance)
}

pub spec fn has_room(site: Site, sites: [Site?], clearance: Int) -> Bool {
  every i in 0..sites.size { not is_in_the_way(i, sites, site, clearance) }
}

// Whether the site would have room in place of the one at `own`.
pub spec fn has_room_in_place(own: Int, site: Site, sites: [Site?], clearance: Int) -> Bool {
  every i in 0..sites.size { i == own or not is_in_the_way(i, sites, site, clearance) }
}

// Whether no two of the sites are too close together.
pub spec fn all_have_room(sites: [Site?], clearance: Int) -> Bool {
  every i in 0..sites.size {
    every j in 0..i {
      if sites[i] is some(a) and sites[j] is some(b) { leave_room(a, b, clearance) }
    }
  }
}

pub fn Plate.of(sites: [Site], clearance: PositiveLength) -> Plate {
  claim result.clearance == clearance and result.sites == sites.map(site => some(site))

  var plate = Plate { clearance, centres: Grid.of([], room.widest_gap(clearance)) }
  for site in sites { plate.add(site) }

  plate
}

pub fn Plate.add(edit self, site: Site?) {
  claim @sites == old @sites + [site] and @clearance == old @clearance

  if site is some(added) {
    @centres.add(added.at)
    @owners.push(@sites.size)
  }

  @sites.push(site)
}

// Gives the probe at `index` another size, if that has room among the others.
pub fn Plate.resize_if_room(edit self, index: Size, size: ProbeSize) {
  proved require index < @sites.size and @sites[index] is not none
  claim @clearance == old @clearance and @sites.size == (old @sites).size
  claim every i, site in @sites { i == index or site == (old @sites)[i] }
  claim (old @sites)[index] is some(site)
    and @sites[index]
      == if has_room_in_place(index, Site { ..site, size }, old @sites, @clearance) {
        Site { ..site, size }
      } else {
        site
      }

  claim if all_have_room(old @sites, @clearance) { all_have_room(@sites, @clearance) }

  resized = Site { ..@site(index), size }
  if @in_the_way_of(resized).all(other => other == index) { @sites[index] = resized }
}

pub fn Plate.has_room_for(self, site: Site) -> Bool {
  claim result == has_room(site, @sites, @clearance)

  @in_the_way_of(site).is_empty()
}

// Returns the index of the nearest site that's in the way, or of the first if there's a tie.
// `own` is the test point that wants the site, whose present one isn't in its way.
pub fn Plate.nearest_in_the_way(self, own: Size, site: Site) -> Size? {
  claim if result is some(index) {
    index != own and is_in_the_way(index, @sites, site, @clearance)
  } else {
    has_room_in_place(own, site, @sites, @clearance)
  }

  others = @in_the_way_of(site).filter(i => i != own)
  others.min_by(i => (site.at.squared_distance(@site(i).at), i))
}

fn Plate.in_the_way_of(self, site: Site) -> List<Size> {
  claim every i in result { is_in_the_way(i, @sites, site, @clearance) }
  claim every i in 0..@sites.size {
    if is_in_the_way(i, @sites, site, @clearance) { result.has(i) }
  }

  prove every i, centre in @centres.points {
    if is_in_the_way(@owners[i], @sites, site, @clearance) {
      are_within(site.at, centre, @centres.radius)
    }
  } by {
    if @sites[@owners[i]] is some(other) { room.widest_gap_is_enough(site, other, @clearance) }
  }

  near = @centres.within_radius(site.at)
  var owners = near.map(centre => @owners[centre])
  prove every i, owner in @owners {
    if is_in_the_way(owner, @sites, site, @clearance) { near.has(i) and owners.has(owner) }
  }

  owners.retain(owner => site.crowds(@site(owner), @clearance))
  owners
}

pub fn Plate.site(self, index: Size) -> Site { @sites[index] else panic("only a probe has a site") }

// Grows the probes from their least sizes, once the whole panel has its sites.
import ./draft { Probe }
import ./plate { Plate, all_have_room, has_room_in_place, is_in_the_way }
import ./probes { ProbeSize }
import ./room { Obstacle, Site }
import ./workers { Assignment }

// Whether the site is where the probe was put, and has grown no further than its ceiling, if at
// all.
pub spec fn is_grown_from(grown: Site?, chosen: Probe?) -> Bool {
  probe = chosen else return grown is none
  grown is some(site)
    and site.at == probe.least_site.at
    and (site.size == probe.least_site.size
      or probe.least_site.size.pitch < site.size.pitch <= probe.ceiling.size.pitch)
}

pub spec fn are_grown_from(sites: [Site?], assignments: [Assignment]) -> Bool {
  sites.size == assignments.size
    and every i, assignment in assignments { is_grown_from(sites[i], assignment.probe) }
}

// Whether the probe at `index` is below its ceiling, and has room for the next size.
pub spec fn can_grow(
  index: Int,
  sites: [Site?],
  assignments: [Assignment],
  clearance: Int,
) -> Bool {
  assignments.get(index)?.probe is some(probe)
    and 0 <= index < sites.size
    and sites[index] is some(site)
    and probes.next_size(site.size) is some(size)
    and size.pitch <= probe.ceiling.size.pitch
    and has_room_in_place(index, Site { ..site, size }, sites, clearance)
}

// Whether none of the probes that are smaller than `size` can grow.
spec fn is_done_below(
  size: ProbeSize,
  sites: [Site?],
  assignments: [Assignment],
  clearance: Int,
) -> Bool {
  every i, grown in sites {
    if grown is some(site) and site.size.pitch < size.pitch {
      not can_grow(i, sites, assignments, clearance)
    }
  }
}

pub fn grow(edit placed: Plate, assignments: [Assignment]) {
  proved require are_grown_from(placed.sites, assignments),
    all_have_room(placed.sites, placed.clearance)
  claim placed.clearance == (old placed).clearance
  claim are_grown_from(placed.sites, assignments) and all_have_room(placed.sites, placed.clearance)
  claim every i in 0..assignments.size {
    not can_grow(i, placed.sites, assignments, placed.clearance)
  }

  grow_round(edit placed, assignments, :p39, :p50)
  grow_round(edit placed, assignments, :p50, :p75)
  grow_round(edit placed, assignments, :p75, :p100)
}

fn grow_round(edit placed: Plate, assignments: [Assignment], size: ProbeSize, larger: ProbeSize) {
  proved require probes.next_size(size) == larger
  proved require are_grown_from(placed.sites, assignments),
    all_have_room(placed.sites, placed.clearance)
  proved require is_done_below(size, placed.sites, assignments, placed.clearance)
  claim placed.clearance == (old placed).clearance
  claim are_grown_from(placed.sites, assignments) and all_have_room(placed.sites, placed.clearance)
  claim is_done_below(larger, placed.sites, assignments, placed.clearance)

  for test_point, assignment in assignments {
    // Probes only get larger, so one that has had its turn and is still stuck stays stuck.
    invariant every i, grown in placed.sites {
      if grown is some(site)
          and (site.size.pitch < size.pitch or (site.size == size and i < test_point)) {
        not can_grow(i, placed.sites, assignments, placed.clearance)
      }
    }

    probe = assignment.probe else continue
    if placed.sites[test_point]?.size == size and larger.pitch <= probe.ceiling.size.pitch {
      spec before = placed.sites
      placed.resize_if_room(test_point, larger)
      prove every i in 0..assignments.size {
        if i != test_point and can_grow(i, placed.sites, assignments, placed.clearance) {
          can_grow(i, before, assignments, placed.clearance)
        }
      } by {
        growing_frees_no_room(i, test_point, before, placed.sites, assignments, placed.clearance)
      }
    }
  }
}

proof fn growing_frees_no_room(
  other: Int,
  grown: Int,
  before: [Site?],
  after: [Site?],
  assignments: [Assignment],
  clearance: Int,
) {
  require before.size == after.size, 0 <= grown < before.size, other != grown
  require every i in 0..before.size { i == grown or before[i] == after[i] }
  require before[grown] is some(a)
    and after[grown] is some(b)
    and a.at == b.at
    and a.size.pitch <= b.size.pitch
  require can_grow(other, after, assignments, clearance)
  claim can_grow(other, before, assignments, clearance)
}

// Whether the obstacle is the keep-out that set the probe's ceiling, or a site that holds it below
// that.
pub spec fn is_obstacle_to(
  obstacle: Obstacle?,
  index: Int,
  sites: [Site?],
  chosen: Probe?,
  clearance: Int,
) -> Bool {
  probe = chosen else return obstacle is none
  some(some(site)) = sites.get(index) else return false
  if site.size.pitch >= probe.ceiling.size.pitch {
    return obstacle == probe.ceiling.keep_out.map(keep_out => Obstacle.keep_out(keep_out))
  }

  obstacle is some(:site_of(other))
    and other != index
    and probes.next_size(site.size) is some(size)
    and is_in_the_way(other, sites, Site { ..site, size }, clearance)
}

// Returns none if the test point has no probe, or has one of the table's size.
pub fn obstacle_to(test_point: Size, chosen: Probe?, finished: Plate) -> Obstacle? {
  claim is_obstacle_to(result, test_point, finished.sites, chosen, finished.clearance)

  probe = try chosen
  site = finished.sites[test_point] else panic("each probe has a site")
  if site.size.pitch < probe.ceiling.size.pitch and probes.next_size(site.size) is some(size) {
    other = finished.nearest_in_the_way(test_point, Site { ..site, size })
      else panic("a probe only stays below its ceiling if a site is in its way")
    return :site_of(other)
  }

  :keep_out(try probe.ceiling.keep_out)
}

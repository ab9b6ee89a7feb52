// Grows the probes from their least sizes, once the whole panel has its sites.
part proofs/growth

import ./draft { Probe }
import ./geometry { Point }
import ./plate { Plate, all_have_room, has_room_in_place, is_in_the_way }
import ./probes { ProbeSize }
import ./room { Obstacle, Site }
import ./survey { Ceiling, Target }
import ./workers { Assignment }

// A probe on the finished plate.
pub data GrownProbe {
  target: Target,
  at: Point,
  least_size: ProbeSize,
  final_size: ProbeSize,
  stepped_down_by: Obstacle?,  // What stops the next size, if it's below the table's.
}

pub fn GrownProbe.least_site(self) -> Site { Site { at: @at, size: @least_size } }

pub fn GrownProbe.final_site(self) -> Site { Site { at: @at, size: @final_size } }

// Whether the site is where the probe was put, and has grown no further than its ceiling, if at
// all.
pub spec fn is_grown_from(grown: Site?, chosen: Probe?) -> Bool {
  probe = chosen else return grown is none
  grown is some(site)
    and site.at == probe.least_site.at
    and (site.size == probe.least_site.size
      or probe.least_site.size.pitch < site.size.pitch <= probe.ceiling.size.pitch)
}

pub spec fn are_grown_from(sites: [Site?], assignments: [Assignment]) -> Bool {
  sites.size == assignments.size
    and every i, assignment in assignments { is_grown_from(sites[i], assignment.probe) }
}

// Whether the probe at `index` is below its ceiling, and has room for the next size.
pub spec fn can_grow(
  index: Int,
  sites: [Site?],
  assignments: [Assignment],
  clearance: Int,
) -> Bool {
  assignments.get(index)?.probe is some(probe)
    and 0 <= index < sites.size
    and sites[index] is some(site)
    and probes.next_size(site.size) is some(size)
    and size.pitch <= probe.ceiling.size.pitch
    and has_room_in_place(index, Site { ..site, size }, sites, clearance)
}

pub fn grow(edit placed: Plate, assignments: [Assignment]) {
  proved require are_grown_from(placed.sites, assignments),
    all_have_room(placed.sites, placed.clearance)
  claim placed.clearance == (old placed).clearance
  claim are_grown_from(placed.sites, assignments) and all_have_room(placed.sites, placed.clearance)
  claim every i in 0..assignments.size {
    not can_grow(i, placed.sites, assignments, placed.clearance)
  }

  grow_round(edit placed, assignments, :p39, :p50)
  grow_round(edit placed, assignments, :p50, :p75)
  grow_round(edit placed, assignments, :p75, :p100)
}

fn grow_round(edit placed: Plate, assignments: [Assignment], size: ProbeSize, larger: ProbeSize) {
  proved require probes.next_size(size) == larger
  proved require are_grown_from(placed.sites, assignments),
    all_have_room(placed.sites, placed.clearance)
  proved require is_done_below(size, placed.sites, assignments, placed.clearance)
  claim placed.clearance == (old placed).clearance
  claim are_grown_from(placed.sites, assignments) and all_have_room(placed.sites, placed.clearance)
  claim is_done_below(larger, placed.sites, assignments, placed.clearance)

  for test_point, assignment in assignments {
    // Probes only get larger, so one that has had its turn and is still stuck stays stuck.
    invariant every i, grown in placed.sites {
      if grown is some(site)
          and (site.size.pitch < size.pitch or (site.size == size and i < test_point)) {
        not can_grow(i, placed.sites, assignments, placed.clearance)
      }
    }

    probe = assignment.probe else continue
    if placed.sites[test_point]?.size == size and larger.pitch <= probe.ceiling.size.pitch {
      spec before = placed.sites
      placed.resize_if_room(test_point, larger)
      proof growing_frees_no_room(test_point, before, placed.sites, assignments, placed.clearance)
    }
  }
}

// Whether `grown` is what became of the probe at `index`. Its obstacle has to be the keep-out that
// set its ceiling, or a site that holds it below that.
pub spec fn is_grown_form_of(
  grown: GrownProbe,
  probe: Probe,
  index: Int,
  sites: [Site?],
  clearance: Int,
) -> Bool {
  grown.target == probe.target
    and grown.least_site() == probe.least_site
    and is_grown_from(grown.final_site(), probe)
    and if grown.final_size.pitch >= probe.ceiling.size.pitch {
      grown.stepped_down_by == probe.ceiling.keep_out.map(keep_out => Obstacle.keep_out(keep_out))
    } else {
      grown.stepped_down_by is some(:site_of(other))
        and other != index
        and probes.next_size(grown.final_size) is some(size)
        and is_in_the_way(other, sites, Site { at: grown.at, size }, clearance)
    }
}

// Returns what became of the test point's probe.
pub fn GrownProbe.of(test_point: Size, probe: Probe, finished: Plate) -> GrownProbe {
  proved require test_point < finished.sites.size
    and is_grown_from(finished.sites[test_point], probe)
  claim finished.sites[test_point] == result.final_site()
  claim is_grown_form_of(result, probe, test_point, finished.sites, finished.clearance)

  site = finished.site(test_point)
  GrownProbe {
    target: probe.target,
    at: site.at,
    least_size: probe.least_site.size,
    final_size: site.size,
    stepped_down_by: obstacle_to(test_point, site, probe.ceiling, finished),
  }
}

// Returns none if the site has the table's size.
fn obstacle_to(test_point: Size, site: Site, ceiling: Ceiling, finished: Plate) -> Obstacle? {
  if site.size.pitch < ceiling.size.pitch and probes.next_size(site.size) is some(size) {
    other = finished.nearest_in_the_way(test_point, Site { ..site, size })
      else panic("a probe only stays below its ceiling if a site is in its way")
    return :site_of(other)
  }

  :keep_out(try ceiling.keep_out)
}

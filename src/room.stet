// How much room a probe needs, from other probes and from keep-outs.
part proofs/room

import ./geometry {
  Point, PositiveLength, Rect, are_apart, are_apart_by_half, is_clear_by_half, is_clear_of,
}
import ./probes { ProbeSize }

pub data Site { at: Point, size: ProbeSize }

// What leaves a probe too little room: a keep-out, or the site of another test point. Each is an
// index in the panel.
pub type Obstacle = keep_out(Size) | site_of(Size)

// Whether the sites keep the clearance, and the mean of their probes' pitches.
pub spec fn leave_room(a: Site, b: Site, clearance: Int) -> Bool {
  are_apart(a.at, b.at, clearance) and are_apart_by_half(a.at, b.at, a.size.pitch + b.size.pitch)
}

// Whether the site keeps the clearance from the area, and half its probe's pitch.
pub spec fn stays_clear(site: Site, area: Rect, clearance: Int) -> Bool {
  is_clear_of(site.at, area, clearance) and is_clear_by_half(site.at, area, site.size.pitch)
}

pub fn Site.crowds(self, other: Site, clearance: PositiveLength) -> Bool {
  claim result == not leave_room(self, other, clearance)

  @at.is_closer_than(clearance, other.at)
    or @at.is_closer_than_half(@size.pitch + other.size.pitch, other.at)
}

pub fn Site.is_too_close_to(self, area: Rect, clearance: PositiveLength) -> Bool {
  claim result == not stays_clear(self, area, clearance)

  area.is_closer_than(clearance, @at) or area.is_closer_than_half(@size.pitch, @at)
}

// Returns a distance that's room enough for probes of any size.
pub fn widest_gap(clearance: PositiveLength) -> PositiveLength {
  max(clearance, probes.largest_pitch)
}

// Why a probe that can't grow in its turn never can.
part of growth

// Whether none of the probes that are smaller than `size` can grow.
spec fn is_done_below(
  size: ProbeSize,
  sites: [Site?],
  assignments: [Assignment],
  clearance: Int,
) -> Bool {
  every i, grown in sites {
    if grown is some(site) and site.size.pitch < size.pitch {
      not can_grow(i, sites, assignments, clearance)
    }
  }
}

proof fn growing_frees_no_room(
  grown: Int,
  before: [Site?],
  after: [Site?],
  assignments: [Assignment],
  clearance: Int,
) {
  require before.size == after.size, 0 <= grown < before.size
  require every i in 0..before.size { i == grown or before[i] == after[i] }
  require before[grown] is some(a)
    and after[grown] is some(b)
    and a.at == b.at
    and a.size.pitch <= b.size.pitch
  claim every other in 0..assignments.size {
    if other != grown and can_grow(other, after, assignments, clearance) {
      can_grow(other, before, assignments, clearance)
    }
  }
}

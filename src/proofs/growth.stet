// Why a probe that can't grow in its turn never can.
part of growth

proof fn growing_frees_no_room(
  other: Int,
  grown: Int,
  before: [Site?],
  after: [Site?],
  assignments: [Assignment],
  clearance: Int,
) {
  require before.size == after.size, 0 <= grown < before.size, other != grown
  require every i in 0..before.size { i == grown or before[i] == after[i] }
  require before[grown] is some(a)
    and after[grown] is some(b)
    and a.at == b.at
    and a.size.pitch <= b.size.pitch
  require can_grow(other, after, assignments, clearance)
  claim can_grow(other, before, assignments, clearance)
}

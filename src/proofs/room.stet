// Facts about a probe's room, for the proofs of other modules.
part of room

pub proof fn widest_gap_is_enough(a: Site, b: Site, clearance: PositiveLength) {
  claim if are_apart(a.at, b.at, widest_gap(clearance)) { leave_room(a, b, clearance) }
}

pub proof fn smaller_stays_clear(smaller: Site, larger: Site, area: Rect, clearance: Int) {
  require smaller.at == larger.at, smaller.size.pitch <= larger.size.pitch
  claim if stays_clear(larger, area, clearance) { stays_clear(smaller, area, clearance) }
}

// Facts about distances and cells, for the proofs of other modules.
part of geometry

pub proof fn near_points_have_near_cells(a: Point, b: Point, side: PositiveLength, rings: Size) {
  require are_within_on_each_axis(a, b, rings * side)
  claim are_within_rings(a.cell(side), b.cell(side), rings)
}

pub proof fn within_on_each_axis(a: Point, b: Point, distance: Length) {
  require are_within(a, b, distance)
  claim are_within_on_each_axis(a, b, distance)
}

pub proof fn apart_on_one_axis(a: Point, b: Point, distance: Length) {
  require not (-distance < a.x - b.x < distance and -distance < a.y - b.y < distance)
  claim are_apart(a, b, distance)
}

// What isn't near an area is clear of everything within the leeway of it.
pub proof fn far_is_clear(
  area: Rect,
  start: Point,
  moved: Point,
  far: Rect,
  leeway: Int,
  clearance: Length,
) {
  require is_inside(start, area), are_within_on_each_axis(start, moved, leeway)
  require 0 <= leeway <= 2_000_000_000, not area.is_near(far, leeway + clearance)
  claim is_clear_of(moved, far, clearance)

  prove every other: Point {
    if is_inside(other, far) { are_apart(moved, other, clearance) }
  } by {
    apart_on_one_axis(moved, other, clearance)
  }
}

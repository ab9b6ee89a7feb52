// Points and rectangles on a panel. Everything is in whole micrometres, and distances are compared
// by their squares, so a distance is never rounded.
part proofs/geometry

// A kilometre each way is about the most for which a squared distance fits in an Int.
pub type Coordinate = Int where -1_000_000_000 <= it <= 1_000_000_000
pub type Length = Int where 0 <= it <= 1_000_000_000
pub type PositiveLength = Int where 1 <= it <= 1_000_000_000

// How far a drill moves at a time.
pub type Step = Int where 1 <= it <= 100

// Rounding to a step can take a coordinate up to half a step out of its range.
type Position = Int where -1_000_000_050 <= it <= 1_000_000_050

pub data Point { x: Position, y: Position }

// A point as a file gives it.
pub type GivenPoint = Point
  where -1_000_000_000 <= it.x <= 1_000_000_000, -1_000_000_000 <= it.y <= 1_000_000_000

// A rectangle includes its edges.
pub data Rect { low: Point, high: Point } where low.x <= high.x, low.y <= high.y

pub spec fn are_apart(a: Point, b: Point, distance: Int) -> Bool {
  (a.x - b.x) * (a.x - b.x) + (a.y - b.y) * (a.y - b.y) >= distance * distance
}

// Whether the points are at least half of `span` apart, which needn't be a whole number.
pub spec fn are_apart_by_half(a: Point, b: Point, span: Int) -> Bool {
  4 * ((a.x - b.x) * (a.x - b.x) + (a.y - b.y) * (a.y - b.y)) >= span * span
}

pub spec fn are_within(a: Point, b: Point, distance: Int) -> Bool {
  (a.x - b.x) * (a.x - b.x) + (a.y - b.y) * (a.y - b.y) <= distance * distance
}

pub spec fn are_within_on_each_axis(a: Point, b: Point, distance: Int) -> Bool {
  -distance <= a.x - b.x <= distance and -distance <= a.y - b.y <= distance
}

pub spec fn is_inside(point: Point, rect: Rect) -> Bool {
  rect.low.x <= point.x <= rect.high.x and rect.low.y <= point.y <= rect.high.y
}

// Whether the point is at least `distance` from every point of the rectangle.
pub spec fn is_clear_of(point: Point, rect: Rect, distance: Int) -> Bool {
  every other: Point {
    if is_inside(other, rect) { are_apart(point, other, distance) }
  }
}

pub spec fn is_clear_by_half(point: Point, rect: Rect, span: Int) -> Bool {
  every other: Point {
    if is_inside(other, rect) { are_apart_by_half(point, other, span) }
  }
}

pub fn Point.squared_distance(self, other: Point) -> Int {
  dx = @x - other.x
  dy = @y - other.y
  dx * dx + dy * dy
}

pub fn Point.is_closer_than(self, distance: Length, other: Point) -> Bool {
  claim result == not are_apart(self, other, distance)

  @squared_distance(other) < distance * distance
}

pub fn Point.is_closer_than_half(self, span: Length, other: Point) -> Bool {
  claim result == not are_apart_by_half(self, other, span)

  // Four times the squared distance could overflow. It's whole, so this comparison is as exact.
  @squared_distance(other) < (span * span).ceil_div(4)
}

// Whether `rounded` is the multiple of the step that's nearest to `exact`, or the larger of two.
pub spec fn is_nearest_multiple(rounded: Int, exact: Int, step: Step) -> Bool {
  rounded % step == 0 and -step < 2 * (rounded - exact) <= step
}

pub fn on_step(point: GivenPoint, step: Step) -> Point {
  claim is_nearest_multiple(result.x, point.x, step)
    and is_nearest_multiple(result.y, point.y, step)

  Point { x: nearest_multiple(point.x, step), y: nearest_multiple(point.y, step) }
}

fn nearest_multiple(exact: Coordinate, step: Step) -> Position {
  claim is_nearest_multiple(result, exact, step)

  (exact + step / 2).floor_div(step) * step
}

// Returns the rectangle that has these opposite corners.
pub fn Rect.between(a: Point, b: Point) -> Rect {
  claim every point: Point {
    is_inside(point, result)
      == ((a.x <= point.x <= b.x or b.x <= point.x <= a.x)
        and (a.y <= point.y <= b.y or b.y <= point.y <= a.y))
  }

  Rect {
    low: Point { x: min(a.x, b.x), y: min(a.y, b.y) },
    high: Point { x: max(a.x, b.x), y: max(a.y, b.y) },
  }
}

pub fn Rect.is_closer_than(self, distance: Length, point: Point) -> Bool {
  claim result == not is_clear_of(point, self, distance)

  point.is_closer_than(distance, @nearest_to(point))
}

pub fn Rect.is_closer_than_half(self, span: Length, point: Point) -> Bool {
  claim result == not is_clear_by_half(point, self, span)

  point.is_closer_than_half(span, @nearest_to(point))
}

fn Rect.nearest_to(self, point: Point) -> Point {
  Point { x: point.x.clamp(@low.x, @high.x), y: point.y.clamp(@low.y, @high.y) }
}

// Returns the smallest rectangle that holds all the points.
pub fn Rect.around(points: [Point]) -> Rect {
  require not points.is_empty()
  claim every point in points { is_inside(point, result) }

  var low = points[0], high = points[0]
  for point in points {
    low = Point { x: min(low.x, point.x), y: min(low.y, point.y) }
    high = Point { x: max(high.x, point.x), y: max(high.y, point.y) }
  }

  Rect { low, high }
}

// Returns whether the gap between the rectangles is less than `margin` on both axes. That's a quick
// way to rule out what's far away, and may be true of corners that are a little farther apart.
pub fn Rect.is_near(self, other: Rect, margin: Int) -> Bool {
  other.low.x - @high.x < margin
    and @low.x - other.high.x < margin
    and other.low.y - @high.y < margin
    and @low.y - other.high.y < margin
}

// A square of a grid that has a corner at the origin. It includes its low edges.
pub data Cell { column: Int, row: Int }

pub fn Point.cell(self, side: PositiveLength) -> Cell {
  Cell { column: @x.floor_div(side), row: @y.floor_div(side) }
}

// Whether the cells are at most this many columns apart, and this many rows.
pub spec fn are_within_rings(a: Cell, b: Cell, rings: Int) -> Bool {
  -rings <= a.column - b.column <= rings and -rings <= a.row - b.row <= rings
}

// Returns this cell and the rings of cells around it, row by row.
pub fn Cell.neighbourhood(self, rings: Size) -> List<Cell> {
  claim every other: Cell { result.has(other) == are_within_rings(self, other, rings) }

  var cells = List<Cell>()
  for row in @row - rings..@row + rings + 1 {
    for column in @column - rings..@column + rings + 1 {
      invariant every other: Cell {
        cells.has(other)
          == (are_within_rings(self, other, rings)
            and (other.row < row or (other.row == row and other.column < column)))
      }

      cells.push(Cell { column, row })
    }
  }

  cells
}

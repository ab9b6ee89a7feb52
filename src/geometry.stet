// Points and rectangles on a panel. Everything is in whole micrometres, and distances are compared
// by their squares, so nothing is ever rounded.

// A kilometre each way is about the most for which a squared distance fits in an Int.
pub type Coordinate = Int where -1_000_000_000 <= it <= 1_000_000_000
pub type Length = Int where 0 <= it <= 1_000_000_000
pub type PositiveLength = Int where 1 <= it <= 1_000_000_000

pub data Point { x: Coordinate, y: Coordinate }

// A rectangle includes its edges.
pub data Rect { low: Point, high: Point } where low.x <= high.x, low.y <= high.y

pub spec fn are_apart(a: Point, b: Point, distance: Int) -> Bool {
  (a.x - b.x) * (a.x - b.x) + (a.y - b.y) * (a.y - b.y) >= distance * distance
}

pub spec fn are_within(a: Point, b: Point, distance: Int) -> Bool {
  (a.x - b.x) * (a.x - b.x) + (a.y - b.y) * (a.y - b.y) <= distance * distance
}

pub spec fn is_inside(point: Point, rect: Rect) -> Bool {
  rect.low.x <= point.x <= rect.high.x and rect.low.y <= point.y <= rect.high.y
}

// Whether the point is at least `distance` from every point of the rectangle.
pub spec fn is_clear_of(point: Point, rect: Rect, distance: Int) -> Bool {
  every other: Point {
    if is_inside(other, rect) { are_apart(point, other, distance) }
  }
}

pub fn Point.squared_distance(self, other: Point) -> Int {
  dx = @x - other.x
  dy = @y - other.y
  dx * dx + dy * dy
}

pub fn Point.is_closer_than(self, distance: Length, other: Point) -> Bool {
  claim result == not are_apart(self, other, distance)

  @squared_distance(other) < distance * distance
}

// Returns the rectangle that has these opposite corners.
pub fn Rect.between(a: Point, b: Point) -> Rect {
  Rect {
    low: Point { x: min(a.x, b.x), y: min(a.y, b.y) },
    high: Point { x: max(a.x, b.x), y: max(a.y, b.y) },
  }
}

pub fn Rect.is_closer_than(self, distance: Length, point: Point) -> Bool {
  claim result == not is_clear_of(point, self, distance)

  nearest = Point { x: point.x.clamp(@low.x, @high.x), y: point.y.clamp(@low.y, @high.y) }
  prove is_inside(nearest, self)
  point.is_closer_than(distance, nearest)
}

// A square of a grid that has a corner at the origin. It includes its low edges.
pub data Cell { column: Int, row: Int }

pub fn Point.cell(self, side: PositiveLength) -> Cell {
  Cell { column: @x.floor_div(side), row: @y.floor_div(side) }
}

pub spec fn are_touching(a: Cell, b: Cell) -> Bool {
  -1 <= a.column - b.column <= 1 and -1 <= a.row - b.row <= 1
}

// Returns this cell and the eight around it.
pub fn Cell.neighbourhood(self) -> [Cell; 9] {
  claim every other: Cell { result.has(other) == are_touching(self, other) }

  [
    Cell { column: @column - 1, row: @row - 1 },
    Cell { column: @column, row: @row - 1 },
    Cell { column: @column + 1, row: @row - 1 },
    Cell { column: @column - 1, row: @row },
    self,
    Cell { column: @column + 1, row: @row },
    Cell { column: @column - 1, row: @row + 1 },
    Cell { column: @column, row: @row + 1 },
    Cell { column: @column + 1, row: @row + 1 },
  ]
}

pub proof fn near_points_have_touching_cells(a: Point, b: Point, side: PositiveLength) {
  require -side <= a.x - b.x <= side, -side <= a.y - b.y <= side
  claim are_touching(a.cell(side), b.cell(side))
}

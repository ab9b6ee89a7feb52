// A list of points that can quickly find those near a given one.
import ./geometry { Cell, Point, PositiveLength, are_within, are_within_rings }

pub type Grid {
  pub readonly radius: PositiveLength,
  pub readonly points: List<Point> = [],
  cells: Map<Cell, List<Size>> = Map(),  // The indexes of the points in each cell of side `radius`.
}
  claim every i, point in @points {
    @cells.get(point.cell(@radius)) is some(held) and held.has(i)
  }
  claim every _, held in @cells {
    every i in held { i < @points.size }
  }

pub fn Grid.of(points: [Point], radius: PositiveLength) -> Grid {
  claim result.points == points and result.radius == radius

  var grid = Grid { radius }
  for point in points { grid.add(point) }

  grid
}

pub fn Grid.add(edit self, point: Point) {
  claim @points == old @points + [point] and @radius == old @radius

  @cells.get_or_insert(point.cell(@radius), []).push(@points.size)
  @points.push(point)
}

// Returns the indexes of the points that are at most the radius from `centre`.
pub fn Grid.within_radius(self, centre: Point) -> List<Size> {
  claim every i in result { i < @points.size and are_within(centre, @points[i], @radius) }
  claim every i, point in @points {
    if are_within(centre, point, @radius) { result.has(i) }
  }

  prove every point in @points {
    if are_within(centre, point, @radius) {
      are_within_rings(centre.cell(@radius), point.cell(@radius), 1)
    }
  } by {
    geometry.near_points_have_near_cells(centre, point, @radius, 1)
  }

  cells = with_one_ring(centre.cell(@radius))
  var found = List<Size>()
  for done, cell in cells {
    invariant every i, point in @points {
      if cells[..done].has(point.cell(@radius)) and are_within(centre, point, @radius) {
        found.has(i)
      }
    }

    held = @cells.get(cell) else continue
    found.append(held.filter(i => centre.squared_distance(@points[i]) <= @radius * @radius))
  }

  found
}

// This is `cell.neighbourhood(1)` as an array, for speed. The grid is searched for every probe, and
// making a list each time adds about 7% to the instructions of a whole run.
fn with_one_ring(cell: Cell) -> [Cell; 9] {
  claim every other: Cell { result.has(other) == are_within_rings(cell, other, 1) }

  Cell { column, row } = cell
  [
    Cell { column: column - 1, row: row - 1 },
    Cell { column, row: row - 1 },
    Cell { column: column + 1, row: row - 1 },
    Cell { column: column - 1, row },
    cell,
    Cell { column: column + 1, row },
    Cell { column: column - 1, row: row + 1 },
    Cell { column, row: row + 1 },
    Cell { column: column + 1, row: row + 1 },
  ]
}

// A list of points that can quickly find those near a given one.
import ./geometry { Cell, Point, PositiveLength, are_touching, are_within }

pub type Grid {
  pub readonly radius: PositiveLength,
  pub readonly points: List<Point> = [],
  cells: Map<Cell, List<Size>> = Map(),  // The indexes of the points in each cell of side `radius`.
}
  claim every i, point in @points {
    @cells.get(point.cell(@radius)) is some(held) and held.has(i)
  }
  claim every _, held in @cells {
    every i in held { i < @points.size }
  }

pub fn Grid.of(points: [Point], radius: PositiveLength) -> Grid {
  claim result.points == points and result.radius == radius

  var grid = Grid { radius }
  for point in points { grid.add(point) }

  grid
}

pub fn Grid.add(edit self, point: Point) {
  claim @points == old @points + [point] and @radius == old @radius

  @cells.get_or_insert(point.cell(@radius), []).push(@points.size)
  @points.push(point)
}

// Returns the indexes of the points that are at most the radius from `centre`.
pub fn Grid.within_radius(self, centre: Point) -> List<Size> {
  claim every i in result { i < @points.size and are_within(centre, @points[i], @radius) }
  claim every i, point in @points {
    if are_within(centre, point, @radius) { result.has(i) }
  }

  prove every point in @points {
    if are_within(centre, point, @radius) {
      are_touching(centre.cell(@radius), point.cell(@radius))
    }
  } by {
    geometry.near_points_have_touching_cells(centre, point, @radius)
  }

  cells = centre.cell(@radius).neighbourhood()
  var found = List<Size>()
  for done, cell in cells {
    invariant every i, point in @points {
      if cells[..done].has(point.cell(@radius)) and are_within(centre, point, @radius) {
        found.has(i)
      }
    }

    held = @cells.get(cell) else continue
    found.append(held.filter(i => centre.squared_distance(@points[i]) <= @radius * @radius))
  }

  found
}

type Small = Int where -12 <= it <= 12
type Radius = Int where 1 <= it <= 10

test "a grid finds what a search of every point finds" (
  pairs: List<(Small, Small)>,
  x: Small,
  y: Small,
  radius: Radius,
) {
  grid = Grid.of(pairs.map(pair => Point { x: pair.0, y: pair.1 }), radius)
  squares = pairs.map(pair => (pair.0 - x) * (pair.0 - x) + (pair.1 - y) * (pair.1 - y))
  var expected = List<Size>()
  for i, square in squares {
    if square <= radius * radius { expected.push(i) }
  }

  expect grid.within_radius(Point { x, y }).sorted() == expected
}

test "a point at exactly the radius is within it" {
  grid = Grid.of([Point { x: -3, y: 4 }], 5)
  expect grid.within_radius(Point { x: 0, y: 0 }) == [0]
}

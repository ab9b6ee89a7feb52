import ./geometry { Step }
import ./samples { land_at, mm }

// Takes positions in millimetres, and makes tiles of 10.
fn split_pads(pads: [(Int, Int)], step: Step? = none, reach: PositiveLength = 3000) -> List<Tile> {
  test_points = pads.map(((x, y)) => land_at(x * mm, y * mm))
  split(
    Panel { test_points },
    Layout { rules: SiteRules { clearance: 4000, reach, step }, tile_side: 10_000 },
  )
}

test "tiles come row by row, and know the tiles that they touch" {
  expect split_pads([(10, 10), (9, 9), (30, 0), (0, 0), (-1, 0)]) == [
    Tile { index: 0, test_points: [4], neighbourhood: [0, 1] },
    Tile { index: 1, test_points: [1, 3], neighbourhood: [0, 1, 3] },
    Tile { index: 2, test_points: [2], neighbourhood: [2] },
    Tile { index: 3, test_points: [0], neighbourhood: [1, 3] },
  ]
}

test "a step widens the neighbourhood only if the tiles are too narrow to allow for it" {
  pads = [(0, 0), (10, 0), (20, 20), (30, 0)]
  expect split_pads(pads, 100, 2950)[0].neighbourhood == [0, 1]
  expect split_pads(pads, 100, 2951)[0].neighbourhood == [0, 1, 3]
  expect split_pads(pads, 1)[0].neighbourhood == [0, 1]
}

test "a panel with no test points has no tiles" { expect split_pads([]).is_empty() }

type Small = Int where -25 <= it <= 25

test "each test point is in one tile, and those a side apart are neighbours" (
  pads: List<(Small, Small)>,
) {
  tiles = split_pads(pads.map(((x, y)) => (Int(x), Int(y))))
  for i, pad in pads {
    [home] = tiles.filter(tile => tile.test_points.has(i)) else panic("not in just one tile")
    for j, other in pads {
      if (pad.0 - other.0).abs() <= 10 and (pad.1 - other.1).abs() <= 10 {
        expect home.neighbourhood.any(index => tiles[index].test_points.has(j))
      }
    }
  }
}

// Splits a panel into square tiles. A test point belongs to the tile that its pad is in, though its
// site may be on a via just over the seam.
part proofs/tiles

import ./geometry { Cell, Point, PositiveLength, are_apart, are_within_rings }
import ./panel { Panel }
import ./survey { SiteRules, is_in_leeway }

// With tiles this wide, only tiles that touch can want pads or vias that clash.
pub data Layout { rules: SiteRules, tile_side: PositiveLength }
  where tile_side >= rules.widest_gap() + 2 * rules.reach

// How many tiles away a site that clashes can come from. If tiles are about as narrow as they may
// be, rounding to a step can bring together the holes of two that have another between them.
fn Layout.rings(self) -> Size {
  if @tile_side >= @rules.widest_gap() + 2 * @rules.leeway() { 1 } else { 2 }
}

pub data Tile {
  index: Size,
  test_points: List<Size>,  // In the netlist's order.
  // The indexes of this tile and of those in the rings around it, corners included.
  neighbourhood: List<Int>,
}

// Whether the point is in the leeway of one of the tile's test points, as all of its sites are.
pub spec fn Tile.reaches(self, site: Point, panel: Panel, rules: SiteRules) -> Bool {
  any index in @test_points {
    index < panel.test_points.size and is_in_leeway(panel.test_points[index].at, site, rules)
  }
}

// Whether the tile's neighbourhood has every tile that could want a site in the way of one of its
// own.
pub spec fn Tile.knows_its_rivals(self, tiles: [Tile], panel: Panel, rules: SiteRules) -> Bool {
  every index, other in tiles {
    @neighbourhood.has(index) or every site: Point, other_site: Point {
      if @reaches(site, panel, rules) and other.reaches(other_site, panel, rules) {
        are_apart(site, other_site, rules.widest_gap())
      }
    }
  }
}

// Returns the tiles that have test points, row by row from the lowest y and x.
pub fn split(panel: Panel, layout: Layout) -> List<Tile> {
  claim every i, tile in result { tile.index == i and tile.neighbourhood.has(i) }
  claim every tile in result { tile.knows_its_rivals(result, panel, layout.rules) }

  // No test point is left out, or is in two tiles.
  claim every index in 0..panel.test_points.size {
    any tile in result { tile.test_points.has(index) }
  }

  claim every i, tile in result {
    every j in 0..i {
      every index in tile.test_points { not result[j].test_points.has(index) }
    }
  }

  side = layout.tile_side
  members = group_by_cell(panel, side)
  cells = members.keys().sorted_by(cell => (cell.row, cell.column))
  indexes = index_by_cell(cells)
  tiles = List.filled_by(cells.size, index => Tile {
    index,
    test_points: members[cells[index]],
    neighbourhood: tiles_around(cells[index], layout, indexes),
  })

  proof neighbours_are_enough(tiles, cells, panel, layout)
  tiles
}

// Returns the indexes of the tiles in the cell's neighbourhood. A cell with no test point has none.
fn tiles_around(cell: Cell, layout: Layout, indexes: Map<Cell, Int>) -> List<Int> {
  claim every other: Cell {
    if are_neighbours(cell, other, layout) and indexes.get(other) is some(index) {
      result.has(index)
    }
  }

  cell.neighbourhood(layout.rings()).filter_map(other => indexes.get(other))
}

fn group_by_cell(panel: Panel, side: PositiveLength) -> Map<Cell, List<Size>> {
  claim every index, pad in panel.test_points {
    result.get(pad.at.cell(side)) is some(held) and held.has(index)
  }

  claim every cell, held in result {
    every index in held {
      index < panel.test_points.size and panel.test_points[index].at.cell(side) == cell
    }
  }

  var members = Map<Cell, List<Size>>()
  for index, pad in panel.test_points { members.get_or_insert(pad.at.cell(side), []).push(index) }

  members
}

fn index_by_cell(cells: [Cell]) -> Map<Cell, Int> {
  proved require cells.all_distinct(cell => cell)
  claim every index, cell in cells { result.get(cell) == index }

  var indexes = Map<Cell, Int>()
  for index, cell in cells { indexes[cell] = index }

  indexes
}

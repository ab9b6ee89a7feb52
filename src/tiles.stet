// Splits a panel into square tiles. A test point belongs to the tile that its pad is in, though its
// site may be on a via just over the seam.
import ./geometry { Cell, Point, PositiveLength, are_apart, are_touching, are_within }
import ./panel { Panel }
import ./survey { Spacing }

// With tiles this wide, only tiles that touch can want sites that clash.
pub data Layout { spacing: Spacing, tile_side: PositiveLength }
  where tile_side >= spacing.clearance + 2 * spacing.reach

pub proof fn only_neighbours_clash(
  layout: Layout,
  pad: Point,
  site: Point,
  other_pad: Point,
  other_site: Point,
) {
  require are_within(pad, site, layout.spacing.reach),
    are_within(other_pad, other_site, layout.spacing.reach)
  require not are_touching(pad.cell(layout.tile_side), other_pad.cell(layout.tile_side))
  claim are_apart(site, other_site, layout.spacing.clearance)

  geometry.within_on_each_axis(pad, site, layout.spacing.reach)
  geometry.within_on_each_axis(other_pad, other_site, layout.spacing.reach)
  side = layout.tile_side
  if -side <= pad.x - other_pad.x <= side and -side <= pad.y - other_pad.y <= side {
    geometry.near_points_have_touching_cells(pad, other_pad, side)
  }

  geometry.apart_on_one_axis(site, other_site, layout.spacing.clearance)
}

pub data Tile {
  index: Size,
  test_points: List<Size>,  // In the netlist's order.
  // The indexes of this tile and of those that touch it, even at a corner.
  neighbourhood: List<Int>,
}

// Returns the tiles that have test points, row by row from the lowest y and x.
pub fn split(panel: Panel, side: PositiveLength) -> List<Tile> {
  var members = Map<Cell, List<Size>>()
  for index, pad in panel.test_points { members.get_or_insert(pad.at.cell(side), []).push(index) }

  cells = members.keys().sorted_by(cell => (cell.row, cell.column))
  var indexes = Map<Cell, Int>()
  for index, cell in cells { indexes[cell] = index }

  List.filled_by(cells.size, index => Tile {
    index,
    test_points: members[cells[index]],
    neighbourhood: cells[index].neighbourhood().filter_map(cell => indexes.get(cell)),
  })
}

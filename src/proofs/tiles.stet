// Why a tile's neighbourhood has every tile that could clash with it.
part of tiles

spec fn are_neighbours(a: Cell, b: Cell, layout: Layout) -> Bool {
  are_within_rings(a, b, layout.rings())
}

proof fn only_neighbours_clash(
  layout: Layout,
  pad: Point,
  site: Point,
  other_pad: Point,
  other_site: Point,
) {
  require is_in_leeway(pad, site, layout.rules), is_in_leeway(other_pad, other_site, layout.rules)
  require not are_neighbours(pad.cell(layout.tile_side), other_pad.cell(layout.tile_side), layout)
  claim are_apart(site, other_site, layout.rules.widest_gap())

  side = layout.tile_side
  if geometry.are_within_on_each_axis(pad, other_pad, layout.rings() * side) {
    geometry.near_points_have_near_cells(pad, other_pad, side, layout.rings())
  }

  geometry.apart_on_one_axis(site, other_site, layout.rules.widest_gap())
}

spec fn are_in_their_cells(
  tiles: [Tile],
  cells: [Cell],
  panel: Panel,
  side: PositiveLength,
) -> Bool {
  cells.size == tiles.size and every i, tile in tiles {
    every index in tile.test_points {
      index < panel.test_points.size and panel.test_points[index].at.cell(side) == cells[i]
    }
  }
}

spec fn list_their_neighbours(tiles: [Tile], cells: [Cell], layout: Layout) -> Bool {
  cells.size == tiles.size and every i, tile in tiles {
    every j in 0..tiles.size {
      if are_neighbours(cells[i], cells[j], layout) { tile.neighbourhood.has(j) }
    }
  }
}

proof fn neighbours_are_enough(tiles: [Tile], cells: [Cell], panel: Panel, layout: Layout) {
  require are_in_their_cells(tiles, cells, panel, layout.tile_side)
  require list_their_neighbours(tiles, cells, layout)
  claim every tile in tiles { tile.knows_its_rivals(tiles, panel, layout.rules) }

  prove every pad: Point, site: Point, other_pad: Point, other_site: Point {
    if is_in_leeway(pad, site, layout.rules)
        and is_in_leeway(other_pad, other_site, layout.rules)
        and not are_neighbours(
          pad.cell(layout.tile_side),
          other_pad.cell(layout.tile_side),
          layout,
        ) {
      are_apart(site, other_site, layout.rules.widest_gap())
    }
  } by {
    only_neighbours_clash(layout, pad, site, other_pad, other_site)
  }
}

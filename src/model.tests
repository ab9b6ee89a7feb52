// A slow, plain version of the assignment, written from the spec's words, and small crowded panels
// to try it on. It shares only its records with the real code.
import random
import ./geometry { Point, Rect }
import ./panel { KeepOut, Land, Panel }
import ./survey { Spacing }
import ./tiles { Layout }

pub data Hole { test_point: Text, target: Text, x: Int, y: Int, size: Text }

// A tile's column and row.
pub type Square = (Int, Int)

pub fn square_of(pad: Land, layout: Layout) -> Square {
  (pad.at.x.floor_div(layout.tile_side), pad.at.y.floor_div(layout.tile_side))
}

pub fn squared(dx: Int, dy: Int) -> Int { dx * dx + dy * dy }

fn size_of(land: Land) -> Text {
  if land.diameter >= 1000 { return "P100" }
  if land.diameter >= 800 { return "P75" }
  if land.diameter >= 600 { "P50" } else { "P39" }
}

pub fn is_too_close(land: Land, keep_out: KeepOut, clearance: Int) -> Bool {
  dx = max(0, max(keep_out.area.low.x - land.at.x, land.at.x - keep_out.area.high.x))
  dy = max(0, max(keep_out.area.low.y - land.at.y, land.at.y - keep_out.area.high.y))
  squared(dx, dy) < clearance * clearance
}

fn is_usable(land: Land, panel: Panel, clearance: Int) -> Bool {
  land.diameter >= 400
    and not panel.keep_outs.any(keep_out => is_too_close(land, keep_out, clearance))
}

fn usable_lands(pad: Land, panel: Panel, spacing: Spacing) -> List<Land> {
  var lands = panel.vias.filter(
    via => via.net == pad.net
      and squared(via.at.x - pad.at.x, via.at.y - pad.at.y) <= spacing.reach * spacing.reach
  )
  lands.sort_by(via => squared(via.at.x - pad.at.x, via.at.y - pad.at.y))
  lands.insert(0, pad)
  lands.filter(land => is_usable(land, panel, spacing.clearance))
}

// Assigns one tile, given every hole so far on the whole panel, and returns the tile's holes.
pub fn assign_square(
  edit plate: List<Hole>,
  square: Square,
  panel: Panel,
  layout: Layout,
) -> List<Hole> {
  clearance = layout.spacing.clearance
  start = plate.size
  var pads = panel.test_points.filter(pad => square_of(pad, layout) == square)
  pads.sort_by(pad => usable_lands(pad, panel, layout.spacing).size)
  for pad in pads {
    for land in usable_lands(pad, panel, layout.spacing) {
      if plate.all(
        hole => squared(hole.x - land.at.x, hole.y - land.at.y) >= clearance * clearance
      ) {
        plate.push(Hole {
          test_point: pad.name,
          target: land.name,
          x: land.at.x,
          y: land.at.y,
          size: size_of(land),
        })

        break
      }
    }
  }

  copy plate[start..]
}

// Returns the holes that come of assigning the tiles row by row.
pub fn assign_by_rows(panel: Panel, layout: Layout) -> List<Hole> {
  var plate = List<Hole>()
  squares = Set.of(panel.test_points.map(pad => square_of(pad, layout))).keys()
  for square in squares.sorted_by(square => (square.1, square.0)) {
    _ = assign_square(edit plate, square, panel, layout)
  }

  plate
}

// Returns a panel that reaches `extent` each way from the origin, where four tiles meet.
pub fn crowded_panel(seed: Int, extent: Int) -> (Panel, Layout) {
  var rng = random.new(seed)
  spacing = Spacing { clearance: 1 + rng.below(5), reach: 1 + rng.below(5) }
  tile_side = spacing.clearance + 2 * spacing.reach + rng.below(2)
  var panel = Panel { nets: ["A", "B"] }
  for i in 0..rng.below(4 * extent) {
    panel.test_points.push(random_land(edit rng, "TP{i}", extent))
  }

  for i in 0..rng.below(8 * extent) { panel.vias.push(random_land(edit rng, "V{i}", extent)) }
  for i in 0..rng.below(3) {
    low = random_point(edit rng, extent + 5)
    high = Point { x: low.x + rng.below(4), y: low.y + rng.below(4) }
    panel.keep_outs.push(KeepOut { name: "U{i}", area: Rect { low, high } })
  }

  (panel, Layout { spacing, tile_side })
}

fn random_point(edit rng: random.Rng, extent: Int) -> Point {
  Point { x: rng.below(2 * extent) - extent, y: rng.below(2 * extent) - extent }
}

fn random_land(edit rng: random.Rng, name: Str, extent: Int) -> Land {
  net = if rng.below(2) == 0 { "A" } else { "B" }
  Land {
    name,
    net,
    at: random_point(edit rng, extent),
    diameter: 399 + 200 * rng.below(4) + rng.below(2),
  }
}

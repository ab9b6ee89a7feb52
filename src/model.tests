// A slow, plain version of the assignment and the report, written from the spec's words, and small
// crowded panels to try it on. It shares only its records with the real code.
import random
import ./geometry { Point, Rect }
import ./panel { KeepOut, Land, Panel }
import ./survey { Spacing }
import ./tiles { Layout }

pub data Hole { test_point: Text, target: Text, x: Int, y: Int, size: Text }

// A tile's column and row.
pub type Square = (Int, Int)

pub fn square_of(pad: Land, layout: Layout) -> Square {
  (pad.at.x.floor_div(layout.tile_side), pad.at.y.floor_div(layout.tile_side))
}

pub fn squared(dx: Int, dy: Int) -> Int { dx * dx + dy * dy }

pub fn size_of(land: Land) -> Text {
  if land.diameter >= 1000 { return "P100" }
  if land.diameter >= 800 { return "P75" }
  if land.diameter >= 600 { "P50" } else { "P39" }
}

pub fn is_too_close(land: Land, keep_out: KeepOut, clearance: Int) -> Bool {
  dx = max(0, max(keep_out.area.low.x - land.at.x, land.at.x - keep_out.area.high.x))
  dy = max(0, max(keep_out.area.low.y - land.at.y, land.at.y - keep_out.area.high.y))
  squared(dx, dy) < clearance * clearance
}

fn is_usable(land: Land, panel: Panel, clearance: Int) -> Bool {
  land.diameter >= 400
    and not panel.keep_outs.any(keep_out => is_too_close(land, keep_out, clearance))
}

// Returns the pad, and then the vias that may stand in for it, nearest first.
fn lands_for(pad: Land, panel: Panel, spacing: Spacing) -> List<Land> {
  var lands = panel.vias.filter(
    via => via.net == pad.net
      and squared(via.at.x - pad.at.x, via.at.y - pad.at.y) <= spacing.reach * spacing.reach
  )
  lands.sort_by(via => squared(via.at.x - pad.at.x, via.at.y - pad.at.y))
  lands.insert(0, pad)
  lands
}

fn usable_lands(pad: Land, panel: Panel, spacing: Spacing) -> List<Land> {
  lands_for(pad, panel, spacing).filter(land => is_usable(land, panel, spacing.clearance))
}

// Assigns one tile, given every hole so far on the whole panel, and returns the tile's holes.
pub fn assign_square(
  edit plate: List<Hole>,
  square: Square,
  panel: Panel,
  layout: Layout,
) -> List<Hole> {
  clearance = layout.spacing.clearance
  start = plate.size
  var pads = panel.test_points.filter(pad => square_of(pad, layout) == square)
  pads.sort_by(pad => usable_lands(pad, panel, layout.spacing).size)
  for pad in pads {
    for land in usable_lands(pad, panel, layout.spacing) {
      if plate.all(
        hole => squared(hole.x - land.at.x, hole.y - land.at.y) >= clearance * clearance
      ) {
        plate.push(Hole {
          test_point: pad.name,
          target: land.name,
          x: land.at.x,
          y: land.at.y,
          size: size_of(land),
        })

        break
      }
    }
  }

  copy plate[start..]
}

// Returns the holes that come of assigning the tiles row by row.
pub fn assign_by_rows(panel: Panel, layout: Layout) -> List<Hole> {
  var plate = List<Hole>()
  squares = Set.of(panel.test_points.map(pad => square_of(pad, layout))).keys()
  for square in squares.sorted_by(square => (square.1, square.0)) {
    _ = assign_square(edit plate, square, panel, layout)
  }

  plate
}

// Returns the report that goes with these holes, which are in the netlist's order.
pub fn report(holes: [Hole], panel: Panel, spacing: Spacing) -> Text {
  var text = "Test points probed: {holes.size} of {panel.test_points.size}\n"
  for net in panel.nets {
    pads = panel.test_points.filter(pad => pad.net == net)
    probed = holes.count(hole => pads.any(pad => pad.name == hole.test_point))
    if pads.size == 0 {
      text.add("\nNet {net} has no probe, as it has no test point.\n")
    } else if probed == 0 {
      text.add("\nNet {net} has no probe.\n")
    } else if probed < pads.size {
      text.add("\nNet {net} is probed at {probed} of its {pads.size} test points.\n")
    }

    for pad in pads {
      if holes.any(hole => hole.test_point == pad.name) { continue }
      lands = lands_for(pad, panel, spacing)
      text.add("  {pad.name}: its pad {fault_of(pad, holes, panel, spacing.clearance)}")
      for via in lands[1..] {
        text.add("; via {via.name} {fault_of(via, holes, panel, spacing.clearance)}")
      }

      text.add(if lands.size == 1 { "; no via of its net is within reach\n" } else { "\n" })
    }
  }

  text
}

fn fault_of(land: Land, holes: [Hole], panel: Panel, clearance: Int) -> Text {
  if land.diameter < 400 { return "is too small for any probe" }
  for keep_out in panel.keep_outs {
    if is_too_close(land, keep_out, clearance) {
      return "is in or too close to keep-out {keep_out.name}"
    }
  }

  var fault = "could have been probed", least = clearance * clearance
  for hole in holes {
    distance = squared(hole.x - land.at.x, hole.y - land.at.y)
    if distance < least {
      (fault, least) = ("is too close to the site of {hole.test_point}", distance)
    }
  }

  fault
}

// Returns the holes in the order of their test points.
pub fn in_netlist_order(holes: [Hole], panel: Panel) -> List<Hole> {
  panel.test_points.flat_map(pad => holes.filter(hole => hole.test_point == pad.name))
}

// Returns a length of `low` to `high` steps, give or take a micrometre. A step is a quarter of the
// largest pitch, so many distances are just enough, and many just too little.
pub fn random_length(edit rng: random.Rng, low: Int, high: Int) -> Int {
  635 * rng.between(low, high) + [0, 0, 0, 0, -1, 1][rng.below(6)]
}

// Returns a layout whose tiles are about as small as they may be.
pub fn random_layout(edit rng: random.Rng, most_reach: Int) -> Layout {
  clearance = max(1, random_length(edit rng, 0, 5))
  reach = random_length(edit rng, 1, most_reach)
  tile_side = max(clearance, 2540) + 2 * reach + rng.below(2)
  Layout { spacing: Spacing { clearance, reach }, tile_side }
}

// Returns a panel that reaches `extent` steps each way from the origin, where four tiles meet.
pub fn crowded_panel(seed: Int, extent: Int) -> (Panel, Layout) {
  var rng = random.new(seed)
  layout = random_layout(edit rng, 5)
  var panel = Panel { nets: ["A", "B"] }
  for i in 0..rng.below(4 * extent) {
    panel.test_points.push(random_land(edit rng, "TP{i}", extent))
  }

  for i in 0..rng.below(8 * extent) { panel.vias.push(random_land(edit rng, "V{i}", extent)) }
  for i in 0..rng.below(3) {
    low = random_point(edit rng, extent + 5)
    high = Point { x: low.x + 635 * rng.below(4), y: low.y + 635 * rng.below(4) }
    panel.keep_outs.push(KeepOut { name: "U{i}", area: Rect { low, high } })
  }

  (panel, layout)
}

pub fn random_point(edit rng: random.Rng, extent: Int) -> Point {
  Point { x: random_length(edit rng, -extent, extent), y: random_length(edit rng, -extent, extent) }
}

fn random_land(edit rng: random.Rng, name: Str, extent: Int) -> Land {
  net = if rng.below(2) == 0 { "A" } else { "B" }
  Land {
    name,
    net,
    at: random_point(edit rng, extent),
    diameter: 399 + 200 * rng.below(4) + rng.below(2),
  }
}

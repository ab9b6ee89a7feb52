// A slow, plain version of the assignment and the report, written from the spec's words, and small
// crowded panels to try it on. It shares only its records with the real code.
import random
import ./geometry { Point, Rect, Step }
import ./panel { KeepOut, Land, Panel }
import ./probes { ProbeSize }
import ./room { Site }
import ./survey { SiteRules }
import ./tiles { Layout }

pub data Hole { test_point: Text, target: Text, x: Int, y: Int, size: Text }

// A tile's column and row.
pub type Square = (Int, Int)

pub fn square_of(pad: Land, layout: Layout) -> Square {
  (pad.at.x.floor_div(layout.tile_side), pad.at.y.floor_div(layout.tile_side))
}

pub fn squared(dx: Int, dy: Int) -> Int { dx * dx + dy * dy }

pub fn size_of(land: Land) -> Text {
  if land.diameter >= 1000 { return "P100" }
  if land.diameter >= 800 { return "P75" }
  if land.diameter >= 600 { "P50" } else { "P39" }
}

pub fn pitch_of(size: Str) -> Int {
  match size {
    "P39" => 1000
    "P50" => 1270
    "P75" => 1905
    "P100" => 2540
    else => panic("not a size: {size}")
  }
}

pub fn least_size_of(land: Land, rules: SiteRules) -> Text {
  down_to = rules.down_to?.label else return size_of(land)
  if pitch_of(down_to) < pitch_of(size_of(land)) { down_to } else { size_of(land) }
}

// Looks outward for a multiple of the step, trying the larger number first.
fn rounded(exact: Int, rules: SiteRules) -> Int {
  step = rules.step else return exact
  var distance = 0
  loop {
    if (exact + distance) % step == 0 { return exact + distance }
    if (exact - distance) % step == 0 { return exact - distance }
    distance += 1
  }
}

pub fn hole_on(land: Land, pad: Land, rules: SiteRules) -> Hole {
  (x, y) = (rounded(land.at.x, rules), rounded(land.at.y, rules))
  Hole { test_point: pad.name, target: land.name, x, y, size: least_size_of(land, rules) }
}

pub fn hole_at(site: Site) -> Hole {
  Hole { test_point: "", target: "", x: site.at.x, y: site.at.y, size: site.size.label }
}

pub fn clash(a: Hole, b: Hole, clearance: Int) -> Bool {
  pitches = pitch_of(a.size) + pitch_of(b.size)
  squared(2 * (a.x - b.x), 2 * (a.y - b.y)) < max(2 * clearance, pitches).pow(2)
}

pub fn is_too_close(hole: Hole, keep_out: KeepOut, clearance: Int) -> Bool {
  dx = max(0, max(keep_out.area.low.x - hole.x, hole.x - keep_out.area.high.x))
  dy = max(0, max(keep_out.area.low.y - hole.y, hole.y - keep_out.area.high.y))
  squared(2 * dx, 2 * dy) < max(2 * clearance, pitch_of(hole.size)).pow(2)
}

fn first_too_close(hole: Hole, panel: Panel, clearance: Int) -> Text? {
  panel.keep_outs.first_where(keep_out => is_too_close(hole, keep_out, clearance))?.name
}

// Returns the test point of the nearest other hole that clashes, or of the first if there's a tie.
fn nearest_clash(hole: Hole, holes: [Hole], clearance: Int) -> Text? {
  others =
    holes.filter(other => other.test_point != hole.test_point and clash(hole, other, clearance))
  others.sorted_by(other => squared(other.x - hole.x, other.y - hole.y)).first()?.test_point
}

// Returns the pad, and then the vias that may stand in for it, nearest first.
fn lands_for(pad: Land, panel: Panel, rules: SiteRules) -> List<Land> {
  var lands = panel.vias.filter(
    via => via.net == pad.net
      and via.net != "N/C"
      and squared(via.at.x - pad.at.x, via.at.y - pad.at.y) <= rules.reach * rules.reach
  )
  lands.sort_by(via => squared(via.at.x - pad.at.x, via.at.y - pad.at.y))
  lands.insert(0, pad)
  lands
}

fn usable_lands(pad: Land, panel: Panel, rules: SiteRules) -> List<Land> {
  lands_for(pad, panel, rules).filter(
    land => land.diameter >= 400
      and first_too_close(hole_on(land, pad, rules), panel, rules.clearance) is none
  )
}

// Assigns one tile, given every hole so far on the whole panel, and returns the tile's holes.
pub fn assign_square(
  edit plate: List<Hole>,
  square: Square,
  panel: Panel,
  layout: Layout,
) -> List<Hole> {
  clearance = layout.rules.clearance
  start = plate.size
  var pads = panel.test_points.filter(pad => square_of(pad, layout) == square)
  pads.sort_by(pad => usable_lands(pad, panel, layout.rules).size)
  for pad in pads {
    for land in usable_lands(pad, panel, layout.rules) {
      hole = hole_on(land, pad, layout.rules)
      if not plate.any(other => clash(hole, other, clearance)) {
        plate.push(hole)
        break
      }
    }
  }

  copy plate[start..]
}

// Returns the holes that come of assigning the tiles row by row.
pub fn assign_by_rows(panel: Panel, layout: Layout) -> List<Hole> {
  var plate = List<Hole>()
  squares = Set.of(panel.test_points.map(pad => square_of(pad, layout))).keys()
  for square in squares.sorted_by(square => (square.1, square.0)) {
    _ = assign_square(edit plate, square, panel, layout)
  }

  plate
}

fn land_of(hole: Hole, panel: Panel) -> Land {
  (panel.test_points + panel.vias).first_where(land => land.name == hole.target)
    else panic("no {hole.target}")
}

// Returns the holes after the three rounds. They have to be in the netlist's order.
pub fn grow(take holes: List<Hole>, panel: Panel, clearance: Int) -> List<Hole> {
  for (from, to) in [("P39", "P50"), ("P50", "P75"), ("P75", "P100")] {
    for i in 0..holes.size {
      raised = Hole { ..holes[i], size: to }
      if holes[i].size == from
          and pitch_of(to) <= pitch_of(size_of(land_of(raised, panel)))
          and first_too_close(raised, panel, clearance) is none
          and nearest_clash(raised, holes, clearance) is none {
        holes[i] = raised
      }
    }
  }

  holes
}

pub fn at_least_sizes(holes: [Hole], panel: Panel, rules: SiteRules) -> List<Hole> {
  holes.map(hole => Hole { ..hole, size: least_size_of(land_of(hole, panel), rules) })
}

// Returns the finished plate that one worker gives.
pub fn plate_by_rows(panel: Panel, layout: Layout) -> List<Hole> {
  grow(in_netlist_order(assign_by_rows(panel, layout), panel), panel, layout.rules.clearance)
}

fn stepped_down(holes: [Hole], panel: Panel) -> List<Hole> {
  holes.filter(hole => hole.size != size_of(land_of(hole, panel)))
}

pub fn summary(holes: [Hole], panel: Panel, rules: SiteRules) -> Text {
  var text = "Test points probed: {holes.size} of {panel.test_points.size}\n"
  if rules.down_to is not none {
    n = ["P39", "P50", "P75", "P100"].map(size => holes.count(hole => hole.size == size))
    text.add("Probes: {n[0]} P39, {n[1]} P50, {n[2]} P75, {n[3]} P100; ")
    text.add("{stepped_down(holes, panel).size} stepped down\n")
  }

  if rules.step is not none {
    shifts = holes.map(hole => {
      Point { x, y } = land_of(hole, panel).at
      [(hole.x - x).abs(), (hole.y - y).abs()]
    })

    text.add("Holes moved: {shifts.count(shift => shift != [0, 0])} of {holes.size}, ")
    text.add("by at most {shifts.filter_map(shift => shift.max()).max() else 0} in x or y\n")
  }

  text
}

// Returns the report that goes with these finished holes, which are in the netlist's order.
pub fn report(holes: [Hole], panel: Panel, rules: SiteRules) -> Text {
  least = at_least_sizes(holes, panel, rules)
  var text = summary(holes, panel, rules)
  for net in panel.nets {
    pads = panel.test_points.filter(pad => pad.net == net)
    probed = holes.count(hole => pads.any(pad => pad.name == hole.test_point))
    if pads.size == 0 {
      text.add("\nNet {net} has no probe, as it has no test point.\n")
    } else if probed == 0 {
      text.add("\nNet {net} has no probe.\n")
    } else if probed < pads.size {
      text.add("\nNet {net} is probed at {probed} of its {pads.size} test points.\n")
    }

    for pad in pads {
      if holes.any(hole => hole.test_point == pad.name) { continue }
      lands = lands_for(pad, panel, rules)
      text.add("  {pad.name}: its pad {fault_of(pad, pad, least, panel, rules)}")
      for via in lands[1..] {
        text.add("; via {via.name} {fault_of(via, pad, least, panel, rules)}")
      }

      text.add(if lands.size == 1 { "; no via of its net is within reach\n" } else { "\n" })
    }
  }

  for i, hole in stepped_down(holes, panel) {
    if i == 0 { text.add("\nStepped down:\n") }
    text.add("  {hole.test_point}: {hole.size} in place of {size_of(land_of(hole, panel))}; ")
    size = if hole.size == "P39" { "P50" } else if hole.size == "P50" { "P75" } else { "P100" }
    raised = Hole { ..hole, size }
    if first_too_close(raised, panel, rules.clearance) is some(name) {
      text.add("{size} is too close to keep-out {name}\n")
    } else {
      name = nearest_clash(raised, holes, rules.clearance) else panic("{hole} could have grown")
      text.add("{size} is too close to the site of {name}\n")
    }
  }

  text
}

fn fault_of(land: Land, pad: Land, holes: [Hole], panel: Panel, rules: SiteRules) -> Text {
  if land.diameter < 400 { return "is too small for any probe" }
  hole = hole_on(land, pad, rules)
  if first_too_close(hole, panel, rules.clearance) is some(name) {
    return "is in or too close to keep-out {name}"
  }

  name = nearest_clash(hole, holes, rules.clearance) else return "could have been probed"
  "is too close to the site of {name}"
}

// Returns the holes in the order of their test points.
pub fn in_netlist_order(holes: [Hole], panel: Panel) -> List<Hole> {
  panel.test_points.flat_map(pad => holes.filter(hole => hole.test_point == pad.name))
}

// Returns a length of `low` to `high` steps, give or take a micrometre. A step is a quarter of the
// largest pitch, so many distances are just enough, and many just too little.
pub fn random_length(edit rng: random.Rng, low: Int, high: Int) -> Int {
  635 * rng.between(low, high) + [0, 0, 0, 0, -1, 1][rng.below(6)]
}

// Returns a layout whose tiles are about as small as they may be.
pub fn random_layout(edit rng: random.Rng, most_reach: Int) -> Layout {
  clearance = max(1, random_length(edit rng, 0, 5))
  reach = random_length(edit rng, 1, most_reach)
  tile_side = max(clearance, 2540) + 2 * reach + rng.below(2)
  down_to = ProbeSize.all.get(rng.below(6))
  step: Step? = if rng.below(2) == 0 { rng.between(1, 100) } else { none }
  Layout { rules: SiteRules { clearance, reach, down_to, step }, tile_side }
}

// Returns a panel that reaches `extent` steps each way from the origin, where four tiles meet.
pub fn crowded_panel(seed: Int, extent: Int) -> (Panel, Layout) {
  var rng = random.new(seed)
  layout = random_layout(edit rng, 5)
  var panel = Panel { nets: ["A", "B"] }
  for i in 0..rng.below(4 * extent) {
    panel.test_points.push(random_land(edit rng, "TP{i}", extent))
  }

  for i in 0..rng.below(8 * extent) { panel.vias.push(random_land(edit rng, "V{i}", extent)) }
  for i in 0..rng.below(3) {
    low = random_point(edit rng, extent + 5)
    high = Point { x: low.x + 635 * rng.below(4), y: low.y + 635 * rng.below(4) }
    panel.keep_outs.push(KeepOut { name: "U{i}", area: Rect { low, high } })
  }

  (panel, layout)
}

pub fn random_point(edit rng: random.Rng, extent: Int) -> Point {
  Point { x: random_length(edit rng, -extent, extent), y: random_length(edit rng, -extent, extent) }
}

fn random_land(edit rng: random.Rng, name: Str, extent: Int) -> Land {
  net = if rng.below(2) == 0 { "A" } else { "B" }
  Land {
    name,
    net,
    at: random_point(edit rng, extent),
    diameter: 399 + 200 * rng.below(4) + rng.below(2),
  }
}

// Small random panels, drawn as the rows of the three input files. A test can then judge what the
// command saves by those rows, and not by what the real code made of them.
import random
import ./geometry { Point, Rect }
import ./model { Hole }
import ./panel { KeepOut, Land, Panel }
import ./tiles { Layout }

// A row of the netlist, together with its row of the pad file.
pub data Row { role: Text, land: Land }

// The corners may be any two opposite ones, in either order.
pub data Outline { name: Text, x1: Int, y1: Int, x2: Int, y2: Int }

pub data Drawing { rows: List<Row>, outlines: List<Outline>, layout: Layout }

pub fn Drawing.new(seed: Int) -> Drawing {
  var rng = random.new(seed)
  layout = model.random_layout(edit rng, 7)
  rows = List.filled_by(rng.below(120), i => Row {
    role: ["test", "test", "via", "via", "via", "other"][rng.below(6)],
    land: Land {
      name: "P{i}",
      net: ["GND", "GND", "GND", "VCC", "VCC", "N/C", "N/C", "N{rng.below(9)}"][rng.below(8)],
      at: model.random_point(edit rng, 14),
      diameter: 399 + 200 * rng.below(4) + rng.below(2),
    },
  })

  outlines = List.filled_by(rng.below(7), _ => {
    Point { x: x1, y: y1 } = model.random_point(edit rng, 18)
    (x2, y2) =
      (x1 + model.random_length(edit rng, -6, 6), y1 + model.random_length(edit rng, -6, 6))
    Outline { name: "U{rng.below(5)}", x1, y1, x2, y2 }
  })

  Drawing { rows, outlines, layout }
}

// Returns the netlist, the pad file and the keep-out file. The pads aren't in the netlist's order.
pub fn Drawing.texts(self) -> List<Text> {
  netlist = @rows.map(row => "{row.land.net},{row.land.name},{row.role}\n")
  lands = @rows.map(row => row.land).sorted_by(land => land.at.x)
  pads = lands.map(land => "{land.name},{land.at.x},{land.at.y},{land.diameter}\n")
  keep_outs = @outlines.map(part => "{part.name},{part.x1},{part.y1},{part.x2},{part.y2}\n")
  [
    "net,name,role\n{netlist.join("")}",
    "name,x,y,diameter\nUNUSED,0,0,1000\n{pads.join("")}",
    "name,x1,y1,x2,y2\n{keep_outs.join("")}",
  ]
}

pub fn Drawing.options(self) -> Text {
  rules = @layout.rules
  down_to = rules.down_to.map(size => " --down-to {size.label}") else ""
  step = rules.step.map(length => " --step {length}") else ""
  "--clearance {rules.clearance} --reach {rules.reach} --tile {@layout.tile_side}{down_to}{step}"
}

pub fn Drawing.row_named(self, name: Str) -> Row {
  @rows.first_where(row => row.land.name == name) else panic("the netlist has no {name}")
}

// Returns the squared distance to the outline's nearest point, by trying all of its x and its y.
pub fn Outline.squared_distance(self, hole: Hole) -> Int {
  model.squared(least_gap(hole.x, @x1, @x2), least_gap(hole.y, @y1, @y2))
}

fn least_gap(from: Int, one_end: Int, other_end: Int) -> Int {
  var least = Int.max_value()
  for to in min(one_end, other_end)..=max(one_end, other_end) {
    least = min(least, (to - from).abs())
  }

  least
}

// Returns the panel that the files describe, for the model.
pub fn Drawing.panel(self) -> Panel {
  Panel {
    nets: Set.of(@rows.map(row => row.land.net)).keys(),
    test_points: @rows.filter(row => row.role == "test").map(row => row.land),
    vias: @rows.filter(row => row.role == "via").map(row => row.land),
    keep_outs: @outlines.map(part => KeepOut {
      name: part.name,
      area: Rect {
        low: Point { x: min(part.x1, part.x2), y: min(part.y1, part.y2) },
        high: Point { x: max(part.x1, part.x2), y: max(part.y1, part.y2) },
      },
    }),
  }
}

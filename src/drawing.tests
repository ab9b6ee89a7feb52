// Small random panels, drawn as the rows of the three input files. A test can then judge what the
// command saves by those rows, and not by what the real code made of them.
import random
import ./geometry { Point, Rect }
import ./model { Hole }
import ./panel { KeepOut, Land, Panel }
import ./survey { Spacing }
import ./tiles { Layout }

// A row of the netlist, together with its row of the pad file.
pub data Row { role: Text, land: Land }

// The corners may be any two opposite ones, in either order.
pub data Outline { name: Text, x1: Int, y1: Int, x2: Int, y2: Int }

pub data Drawing { rows: List<Row>, outlines: List<Outline>, layout: Layout }

pub fn Drawing.new(seed: Int) -> Drawing {
  var rng = random.new(seed)
  spacing = Spacing { clearance: rng.between(1, 5), reach: rng.between(1, 7) }
  tile_side = spacing.clearance + 2 * spacing.reach + rng.below(2)
  rows = List.filled_by(rng.below(120), i => Row {
    role: ["test", "test", "via", "via", "via", "other"][rng.below(6)],
    land: Land {
      name: "P{i}",
      net: ["GND", "GND", "GND", "VCC", "VCC", "N{rng.below(9)}"][rng.below(6)],
      at: Point { x: rng.between(-14, 14), y: rng.between(-14, 14) },
      diameter: 399 + 200 * rng.below(4) + rng.below(2),
    },
  })

  outlines = List.filled_by(rng.below(7), _ => {
    (x1, y1) = (rng.between(-18, 18), rng.between(-18, 18))
    (x2, y2) = (x1 + rng.between(-6, 6), y1 + rng.between(-6, 6))
    Outline { name: "U{rng.below(5)}", x1, y1, x2, y2 }
  })

  Drawing { rows, outlines, layout: Layout { spacing, tile_side } }
}

// Returns each file's name and text. The pad file isn't in the netlist's order.
pub fn Drawing.files(self) -> List<(Text, Text)> {
  netlist = @rows.map(row => "{row.land.net},{row.land.name},{row.role}\n")
  lands = @rows.map(row => row.land).sorted_by(land => land.at.x)
  pads = lands.map(land => "{land.name},{land.at.x},{land.at.y},{land.diameter}\n")
  keep_outs = @outlines.map(part => "{part.name},{part.x1},{part.y1},{part.x2},{part.y2}\n")
  [
    ("netlist.csv", "net,name,role\n{netlist.join("")}"),
    ("pads.csv", "name,x,y,diameter\nUNUSED,0,0,1000\n{pads.join("")}"),
    ("keep-outs.csv", "name,x1,y1,x2,y2\n{keep_outs.join("")}"),
  ]
}

pub fn Drawing.options(self) -> Text {
  spacing = @layout.spacing
  "--clearance {spacing.clearance} --reach {spacing.reach} --tile {@layout.tile_side}"
}

pub fn Drawing.row_named(self, name: Str) -> Row {
  @rows.first_where(row => row.land.name == name) else panic("the netlist has no {name}")
}

// Returns the squared distance to the outline's nearest point, by trying them all.
pub fn Outline.squared_distance(self, hole: Hole) -> Int {
  var least = Int.max_value()
  for x in min(@x1, @x2)..=max(@x1, @x2) {
    for y in min(@y1, @y2)..=max(@y1, @y2) {
      least = min(least, model.squared(x - hole.x, y - hole.y))
    }
  }

  least
}

// Returns the panel that the files describe, for the model.
pub fn Drawing.panel(self) -> Panel {
  Panel {
    nets: Set.of(@rows.map(row => row.land.net)).keys(),
    test_points: @rows.filter(row => row.role == "test").map(row => row.land),
    vias: @rows.filter(row => row.role == "via").map(row => row.land),
    keep_outs: @outlines.map(part => KeepOut {
      name: part.name,
      area: Rect {
        low: Point { x: min(part.x1, part.x2), y: min(part.y1, part.y2) },
        high: Point { x: max(part.x1, part.x2), y: max(part.y1, part.y2) },
      },
    }),
  }
}

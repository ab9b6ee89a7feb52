// What the engineer loads, and how it's read from three CSV files.
import csv
import unicode
import ./geometry { Coordinate, GivenPoint, Point, PositiveLength, Rect }

// A tab or a line break in a name could forge a field or a line of the output.
pub type Name = Text
  where not it.is_blank(), "can't be blank",
    it.chars.all(c => not c.is_unsafe_to_print()), "can't have control characters"

// Copper that a probe could land on: a test point's pad, or a via.
pub data Land { name: Name, net: Name, at: GivenPoint, diameter: PositiveLength }

// The outline of a tall part.
pub data KeepOut { name: Name, area: Rect }

// Each list is in the order of its file.
pub data Panel {
  nets: List<Name> = [],
  test_points: List<Land> = [],
  vias: List<Land> = [],
  keep_outs: List<KeepOut> = [],
}

pub type Source = netlist | pads | keep_outs
pub data InvalidInput { source: Source, message: Text }

type Role = test | via | other

data NetlistRow { net: Name, name: Name, role: Role }
data PadRow { name: Name, x: Coordinate, y: Coordinate, diameter: PositiveLength }
data KeepOutRow { name: Name, x1: Coordinate, y1: Coordinate, x2: Coordinate, y2: Coordinate }

NetlistRow is csv.Csv
PadRow is csv.Csv
KeepOutRow is csv.Csv

pub fn parse(netlist: Str, pads: Str, keep_outs: Str) -> Panel {
  pads_by_name = parse_pads(pads)
  var panel = Panel { keep_outs: parse_keep_outs(keep_outs) }
  var nets = Set<Name>(), names = Set<Name>()
  each_row<NetlistRow>(:netlist, netlist, (line, written) => {
    row = NetlistRow { ..written, net: unicode.trim(written.net), name: unicode.trim(written.name) }
    if not names.add(row.name) { reject(:netlist, line, "{row.name} is listed twice") }
    if nets.add(row.net) { panel.nets.push(row.net) }
    match row.role {
      :test => panel.test_points.push(locate(row, line, pads_by_name))
      :via => panel.vias.push(locate(row, line, pads_by_name))
      :other => {}
    }
  })

  panel
}

fn locate(row: NetlistRow, line: Int, pads: Map<Name, PadRow>) -> Land {
  pad = pads.get(row.name) else reject(:netlist, line, "{row.name} isn't in the pad file")
  Land { name: row.name, net: row.net, at: Point { x: pad.x, y: pad.y }, diameter: pad.diameter }
}

fn parse_pads(text: Str) -> Map<Name, PadRow> {
  var pads = Map<Name, PadRow>()
  each_row<PadRow>(:pads, text, (line, row) => {
    name: Name = unicode.trim(row.name)
    if pads.has(name) { reject(:pads, line, "{name} is listed twice") }
    pads[name] = row
  })

  pads
}

// Names may repeat here, so that a part of any shape can be covered by several rectangles.
fn parse_keep_outs(text: Str) -> List<KeepOut> {
  var keep_outs = List<KeepOut>()
  each_row<KeepOutRow>(:keep_outs, text, (_, row) => {
    area = Rect.between(Point { x: row.x1, y: row.y1 }, Point { x: row.x2, y: row.y2 })
    keep_outs.push(KeepOut { name: unicode.trim(row.name), area })
  })

  keep_outs
}

// Calls `handle` with each row and its line number.
fn each_row<Row: csv.Csv + Owned>(
  source: Source,
  text: Str,
  handle: fn(Int, Row) fails InvalidInput,
) {
  var reader = csv.named_reader(text, ',') catch e { fail InvalidInput { source, message: "{e}" } }
  reject_line_breaks(source, reader.line, reader.names)  // Before trimming, which could drop one.
  reader.rename_columns(name => unicode.trim(name)) catch e {
    fail InvalidInput { source, message: "{e}" }
  }

  // Without this, an empty file or a lone row with no header would pass for a file of no rows.
  for column in csv.column_names<Row>() {
    if not reader.names.has(column) { reject(source, 1, "the header has no column \"{column}\"") }
  }

  while reader.next() catch e { fail InvalidInput { source, message: "{e}" } } {
    reject_line_breaks(source, reader.line, reader.row)
    row = reader.decode<Row>(csv.RecordOptions { trim_cells: true }) catch e {
      fail InvalidInput { source, message: "{e}" }
    }

    handle(reader.line, row)
  }
}

// Two stray quotes, such as ditto marks, make one cell of all that's between them, and the result
// is valid CSV. It can't be told from a note of several lines, so those are refused too.
fn reject_line_breaks(source: Source, line: Int, cells: [Text]) {
  if cells.any(cell => cell.has('\n') or cell.has('\r')) {
    reject(source, line, "a quoted cell has a line break inside it")
  }
}

fn reject(source: Source, line: Int, problem: Str) -> never {
  fail InvalidInput { source, message: "{problem}, on line {line}" }
}

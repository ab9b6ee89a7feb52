// What the engineer loads, and how it's read from three CSV files.
import csv
import unicode
import ./geometry { Coordinate, GivenPoint, Point, PositiveLength, Rect }

// A tab or a line break in a name could forge a field or a line of the output.
pub type Name = Text
  where not it.is_blank(), "can't be blank",
    it.chars.all(c => not c.is_unsafe_to_print()), "can't have control characters"

// Copper that a probe could land on: a test point's pad, or a via.
pub data Land { name: Name, net: Name, at: GivenPoint, diameter: PositiveLength }

// The outline of a tall part.
pub data KeepOut { name: Name, area: Rect }

// Each list is in the order of its file.
pub data Panel {
  nets: List<Name> = [],
  test_points: List<Land> = [],
  vias: List<Land> = [],
  keep_outs: List<KeepOut> = [],
}

pub type Source = netlist | pads | keep_outs
pub data InvalidInput { source: Source, message: Text }

type Role = test | via | other

data NetlistRow { net: Name, name: Name, role: Role }
data PadRow { name: Name, x: Coordinate, y: Coordinate, diameter: PositiveLength }
data KeepOutRow { name: Name, x1: Coordinate, y1: Coordinate, x2: Coordinate, y2: Coordinate }

NetlistRow is csv.Csv
PadRow is csv.Csv
KeepOutRow is csv.Csv

// What the pad file says of a pad or via. It may be marked as on neither side of the board.
data Pad { at: GivenPoint, diameter: PositiveLength, is_top: Bool, is_bottom: Bool }

pub fn parse(netlist: Str, pads: Str, keep_outs: Str) -> Panel {
  pads_by_name = parse_pads(pads)
  var panel = Panel { keep_outs: parse_keep_outs(keep_outs) }
  var nets = Set<Name>(), names = Set<Name>()
  var first_top: Name? = none, first_bottom: Name? = none
  each_row<NetlistRow>(:netlist, netlist, (reader, row) => {
    net: Name = unicode.trim(row.net)
    name: Name = unicode.trim(row.name)
    if not names.add(name) { reject(:netlist, reader.line, "{name} is listed twice") }
    if nets.add(net) { panel.nets.push(net) }
    edit lands = match row.role {
      :test => panel.test_points
      :via => panel.vias
      :other => return
    }

    pad = pads_by_name.get(name) else reject(:netlist, reader.line, "{name} isn't in the pad file")
    if pad.is_top and first_top is none { first_top = name }
    if pad.is_bottom and first_bottom is none { first_bottom = name }
    lands.push(Land { name, net, at: pad.at, diameter: pad.diameter })
  })

  if first_top is some(top) and first_bottom is some(bottom) {
    message = "{top} is on the top side and {bottom} is on the bottom, but a plate reaches only one"
    fail InvalidInput { source: :pads, message }
  }

  panel
}

fn parse_pads(text: Str) -> Map<Name, Pad> {
  var pads = Map<Name, Pad>()
  each_row<PadRow>(:pads, text, (reader, row) => {
    name: Name = unicode.trim(row.name)
    if pads.has(name) { reject(:pads, reader.line, "{name} is listed twice") }
    pads[name] = Pad {
      at: Point { x: row.x, y: row.y },
      diameter: row.diameter,
      is_top: is_on_side(reader, "top"),
      is_bottom: is_on_side(reader, "bottom"),
    }
  })

  pads
}

// Whether the reader's row has this side. A file may have both `side` and `Side`, and each counts.
fn is_on_side(reader: csv.Reader, side: Str) -> Bool {
  for column, heading in reader.names {
    if heading.equals_no_case_ascii("side")
        and unicode.trim(reader.row[column]).equals_no_case_ascii(side) {
      return true
    }
  }

  false
}

// Names may repeat here, so that a part of any shape can be covered by several rectangles.
fn parse_keep_outs(text: Str) -> List<KeepOut> {
  var keep_outs = List<KeepOut>()
  each_row<KeepOutRow>(:keep_outs, text, (_, row) => {
    area = Rect.between(Point { x: row.x1, y: row.y1 }, Point { x: row.x2, y: row.y2 })
    keep_outs.push(KeepOut { name: unicode.trim(row.name), area })
  })

  keep_outs
}

// Calls `handle` with each row, and with the reader for its line number and its other cells.
fn each_row<Row: csv.Csv + Owned>(
  source: Source,
  text: Str,
  handle: fn(csv.Reader, Row) fails InvalidInput,
) {
  var reader = read_header(source, text, csv.column_names<Row>())
  while reader.next() catch e { fail InvalidInput { source, message: "{e}" } } {
    reject_line_breaks(source, reader.line, reader.row)
    row = reader.decode<Row>(csv.RecordOptions { trim_cells: true }) catch e {
      fail InvalidInput { source, message: "{e}" }
    }

    handle(reader, row)
  }
}

// Returns a reader that's ready for the first row, with the spaces dropped from its headings.
fn read_header(source: Source, text: Str, columns: [Text]) -> csv.Reader {
  var reader = csv.named_reader(text, ',') catch e { fail InvalidInput { source, message: "{e}" } }
  reject_line_breaks(source, reader.line, reader.names)  // Before trimming, which could drop one.
  reader.rename_columns(name => unicode.trim(name)) catch e {
    fail InvalidInput { source, message: "{e}" }
  }

  if source is :keep_outs { reject_other_shapes(reader) }

  // Without this, an empty file or a lone row with no header would pass for a file of no rows.
  for column in columns {
    if not reader.names.has(column) {
      reject(source, reader.line, "the header has no column \"{column}\"")
    }
  }

  // A file with a column of notes can lose its line breaks, and still be a valid header.
  if reader.names.first_where(heading => is_whole_number(heading)) is some(number) {
    problem = "the heading \"{number}\" is a number, so a line break may be missing"
    reject(source, reader.line, problem)
  }

  reader
}

data NumberRow { value: Int }
NumberRow is csv.Csv

// Asks the CSV reader, since a row's number may be written in many ways, such as 500.0 or 5E+02.
fn is_whole_number(heading: Text) -> Bool {
  // It would turn down one that overflows, and 5.000, which may mean 5 or 5000.
  digits = (heading.strip_prefix("-") else heading.trim_prefix("+")).trim_suffix(".000")
  if not digits.is_empty() and digits.bytes.all(byte => byte.is_digit()) { return true }

  var file = "value\n"
  csv.add_exact_row(edit file, [heading], ',')
  rows = csv.decode<NumberRow>(file, ',') catch _ { return false }
  not rows.is_empty()
}

// To ignore one of these columns would leave some of a tall part outside its keep-out.
fn reject_other_shapes(reader: csv.Reader) {
  for heading in reader.names {
    if heading.lower_ascii() is "x3" | "y3" | "x4" | "y4" | "rotation" {
      reject(:keep_outs, reader.line, "the column \"{heading}\" gives a shape that can't be read")
    }
  }
}

// Two stray quotes, such as ditto marks, make one cell of all that's between them, and the result
// is valid CSV. It can't be told from a note of several lines, so those are refused too.
fn reject_line_breaks(source: Source, line: Int, cells: [Text]) {
  if cells.any(cell => cell.has('\n') or cell.has('\r')) {
    reject(source, line, "a quoted cell has a line break inside it")
  }
}

fn reject(source: Source, line: Int, problem: Str) -> never {
  fail InvalidInput { source, message: "{problem}, on line {line}" }
}

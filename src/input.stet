// Makes a panel from its netlist, pad file and keep-out file.
import csv
import unicode
import ./geometry { Coordinate, GivenPoint, Point, PositiveLength, Rect }
import ./panel { KeepOut, Land, Name, Panel }
import ./sheet { BadLine, each_row, reject }

pub type Source = netlist | pads | keep_outs
pub data InvalidInput { source: Source, message: Text }

type Role = test | via | other

data NetlistRow { net: Name, name: Name, role: Role }
data PadRow { name: Name, x: Coordinate, y: Coordinate, diameter: PositiveLength }
data KeepOutRow { name: Name, x1: Coordinate, y1: Coordinate, x2: Coordinate, y2: Coordinate }

NetlistRow is csv.Csv
PadRow is csv.Csv
KeepOutRow is csv.Csv

// What the pad file says of a pad or via. It may be marked as on neither side of the board.
data Pad { at: GivenPoint, diameter: PositiveLength, is_top: Bool, is_bottom: Bool }

pub fn parse(netlist: Str, pads: Str, keep_outs: Str) -> Panel {
  pads_by_name = blame(:pads, () => parse_pads(pads))
  var panel = Panel { keep_outs: blame(:keep_outs, () => parse_keep_outs(keep_outs)) }
  var nets = Set<Name>(), names = Set<Name>()
  var first_top: Name? = none, first_bottom: Name? = none
  blame(:netlist, () => each_row<NetlistRow>(sheet.open(netlist), (reader, row) => {
    net: Name = unicode.trim(row.net)
    name: Name = unicode.trim(row.name)
    if not names.add(name) { reject(reader, "{name} is listed twice") }
    if nets.add(net) { panel.nets.push(net) }
    edit lands = match row.role {
      :test => panel.test_points
      :via => panel.vias
      :other => return
    }

    pad = pads_by_name.get(name) else reject(reader, "{name} isn't in the pad file")
    if pad.is_top and first_top is none { first_top = name }
    if pad.is_bottom and first_bottom is none { first_bottom = name }
    lands.push(Land { name, net, at: pad.at, diameter: pad.diameter })
  }))

  if first_top is some(top) and first_bottom is some(bottom) {
    message = "{top} is on the top side and {bottom} is on the bottom, but a plate reaches only one"
    fail InvalidInput { source: :pads, message }
  }

  panel
}

// Runs `parse_file`, and says that any fault which it finds is in this file.
fn blame<T>(
  source: Source,
  parse_file: fn() -> T fails BadLine | csv.ParseError | csv.RecordError,
) -> T {
  parse_file() catch e {
    message = match e {
      BadLine(bad) => "{bad.problem}, on line {bad.line}"
      else => "{e}"
    }

    fail InvalidInput { source, message }
  }
}

fn parse_pads(text: Str) -> Map<Name, Pad> {
  var pads = Map<Name, Pad>()
  each_row<PadRow>(sheet.open(text), (reader, row) => {
    name: Name = unicode.trim(row.name)
    if pads.has(name) { reject(reader, "{name} is listed twice") }
    pads[name] = Pad {
      at: Point { x: row.x, y: row.y },
      diameter: row.diameter,
      is_top: is_on_side(reader, "top"),
      is_bottom: is_on_side(reader, "bottom"),
    }
  })

  pads
}

// Whether the reader's row has this side. A file may have both `side` and `Side`, and each counts.
fn is_on_side(reader: csv.Reader, side: Str) -> Bool {
  for column, heading in reader.names {
    if heading.equals_no_case_ascii("side")
        and unicode.trim(reader.row[column]).equals_no_case_ascii(side) {
      return true
    }
  }

  false
}

// Names may repeat here, so that a part of any shape can be covered by several rectangles.
fn parse_keep_outs(text: Str) -> List<KeepOut> {
  reader = sheet.open(text)
  reject_other_shapes(reader)

  var keep_outs = List<KeepOut>()
  each_row<KeepOutRow>(reader, (_, row) => {
    area = Rect.between(Point { x: row.x1, y: row.y1 }, Point { x: row.x2, y: row.y2 })
    keep_outs.push(KeepOut { name: unicode.trim(row.name), area })
  })

  keep_outs
}

// To ignore one of these columns would leave some of a tall part outside its keep-out.
fn reject_other_shapes(reader: csv.Reader) {
  for heading in reader.names {
    if heading.lower_ascii() is "x3" | "y3" | "x4" | "y4" | "rotation" {
      reject(reader, "the column \"{heading}\" gives a shape that can't be read")
    }
  }
}

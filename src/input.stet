// Makes a panel from its netlist, pad file and keep-out file.
import csv
import unicode
import ./geometry { Coordinate, GivenPoint, Point, PositiveLength, Rect }
import ./panel { KeepOut, Land, Name, Panel }
import ./sheet { BadLine, each_row, reject }
import ./sides { Sides, SidesInUse }

pub type Source = netlist | pads | keep_outs
pub data InvalidInput { source: Source, message: Text }

type Role = test | via | other

data NetlistRow { net: Name, name: Name, role: Role }
data PadRow { name: Name, x: Coordinate, y: Coordinate, diameter: PositiveLength }
data KeepOutRow { name: Name, x1: Coordinate, y1: Coordinate, x2: Coordinate, y2: Coordinate }

NetlistRow is csv.Csv
PadRow is csv.Csv
KeepOutRow is csv.Csv

// What the pad file says of a pad or via.
data Pad { at: GivenPoint, diameter: PositiveLength, sides: Sides }

// Only the first fault is reported, so the order of these steps decides the message.
pub fn parse(netlist_text: Str, pad_text: Str, keep_out_text: Str) -> Panel {
  pads = blame(:pads, () => parse_pads(pad_text))
  keep_outs = blame(:keep_outs, () => parse_keep_outs(keep_out_text))
  Netlist { nets, test_points, vias, sides } =
    blame(:netlist, () => parse_netlist(netlist_text, pads))
  if sides.problem() is some(message) { fail InvalidInput { source: :pads, message } }

  Panel { nets, test_points, vias, keep_outs }
}

// Runs `parse_file`, and says that any fault which it finds is in this file.
fn blame<T>(
  source: Source,
  parse_file: fn() -> T fails BadLine | csv.ParseError | csv.RecordError,
) -> T {
  parse_file() catch e {
    message = match e {
      BadLine(bad) => "{bad.problem}, on line {bad.line}"
      else => "{e}"
    }

    fail InvalidInput { source, message }
  }
}

fn parse_pads(text: Str) -> Map<Name, Pad> {
  var pads = Map<Name, Pad>()
  each_row<PadRow>(sheet.open(text), (reader, row) => {
    name: Name = unicode.trim(row.name)
    if pads.has(name) { reject(reader, "{name} is listed twice") }
    pads[name] = Pad {
      at: Point { x: row.x, y: row.y },
      diameter: row.diameter,
      sides: Sides.of_row(reader),
    }
  })

  pads
}

// Names may repeat here, so that a part of any shape can be covered by several rectangles.
fn parse_keep_outs(text: Str) -> List<KeepOut> {
  reader = sheet.open(text)
  reject_other_shapes(reader)

  var keep_outs = List<KeepOut>()
  each_row<KeepOutRow>(reader, (_, row) => {
    area = Rect.between(Point { x: row.x1, y: row.y1 }, Point { x: row.x2, y: row.y2 })
    keep_outs.push(KeepOut { name: unicode.trim(row.name), area })
  })

  keep_outs
}

// To ignore one of these columns would leave some of a tall part outside its keep-out.
fn reject_other_shapes(reader: csv.Reader) {
  for heading in reader.names {
    if heading.lower_ascii() is "x3" | "y3" | "x4" | "y4" | "rotation" {
      reject(reader, "the column \"{heading}\" gives a shape that can't be read")
    }
  }
}

// The netlist, with each `test` and `via` row joined to its row of the pad file.
data Netlist {
  nets: List<Name> = [],
  test_points: List<Land> = [],
  vias: List<Land> = [],
  sides: SidesInUse = SidesInUse {},
}

fn parse_netlist(text: Str, pads: Map<Name, Pad>) -> Netlist {
  var netlist = Netlist {}, nets = Set<Name>(), names = Set<Name>()
  each_row<NetlistRow>(sheet.open(text), (reader, row) => {
    net: Name = unicode.trim(row.net)
    name: Name = unicode.trim(row.name)
    if not names.add(name) { reject(reader, "{name} is listed twice") }
    if nets.add(net) { netlist.nets.push(net) }
    edit lands = match row.role {
      :test => netlist.test_points
      :via => netlist.vias
      :other => return
    }

    pad = pads.get(name) else reject(reader, "{name} isn't in the pad file")
    netlist.sides.add(name, pad.sides)
    lands.push(Land { name, net, at: pad.at, diameter: pad.diameter })
  })

  netlist
}

// A plate reaches one side of the board, so the pads and vias that it could probe can't be on both.
import csv
import unicode
import ./panel { Name }

// The pad file may put a pad or via on neither side of the board, or on both.
pub data Sides { is_top: Bool = false, is_bottom: Bool = false }

// Reads the current row of the pad file. That may have both `side` and `Side`, and each counts.
pub fn Sides.of_row(reader: csv.Reader) -> Sides {
  var sides = Sides {}
  for column, heading in reader.names {
    if not heading.equals_no_case_ascii("side") { continue }
    side = unicode.trim(reader.row[column])
    if side.equals_no_case_ascii("top") { sides.is_top = true }
    if side.equals_no_case_ascii("bottom") { sides.is_bottom = true }
  }

  sides
}

// The sides that a plate would have to reach, each with the first pad or via that was found there.
pub data SidesInUse { top: Name? = none, bottom: Name? = none }

pub fn SidesInUse.add(edit self, name: Name, sides: Sides) {
  if sides.is_top and @top is none { @top = name }
  if sides.is_bottom and @bottom is none { @bottom = name }
}

// Returns why no plate can reach them, or none if one can.
pub fn SidesInUse.problem(self) -> Text? {
  "{try @top} is on the top side and {try @bottom} is on the bottom, but a plate reaches only one"
}

import random
import ./drawing { Drawing }

const netlist = "net,name,role\nGND,TP1,test\nGND,V1,via\nCLK,U1.3,other\n"
const pads = "name,x,y,diameter\nV1,-5,6,600\nTP1,1,2,1000\nUNUSED,0,0,1\n"
const keep_outs = "name,x1,y1,x2,y2\nU1,30,10,20,40\n"

const sample = Panel {
  nets: ["GND", "CLK"],
  test_points: [Land { name: "TP1", net: "GND", at: Point { x: 1, y: 2 }, diameter: 1000 }],
  vias: [Land { name: "V1", net: "GND", at: Point { x: -5, y: 6 }, diameter: 600 }],
  keep_outs: [
    KeepOut {
      name: "U1",
      area: Rect { low: Point { x: 20, y: 10 }, high: Point { x: 30, y: 40 } },
    },
  ],
}

fn problem(
  netlist_text: Str = netlist,
  pad_text: Str = pads,
  keep_out_text: Str = keep_outs,
) -> Text {
  _ = parse(netlist_text, pad_text, keep_out_text) catch e { return "{e.source}: {e.message}" }
  "accepted"
}

test "the three files are joined by name" { expect parse(netlist, pads, keep_outs) == sample }

test "any position and diameter is read as it's written" (
  at: GivenPoint,
  diameter: PositiveLength,
  corner: GivenPoint,
  opposite: GivenPoint,
) {
  area = Rect.between(corner, opposite)
  loaded = parse(
    "net,name,role\nGND,TP1,test\n",
    "name,x,y,diameter\nTP1,{at.x},{at.y},{diameter}\n",
    "name,x1,y1,x2,y2\nU1,{area.low.x},{area.low.y},{area.high.x},{area.high.y}\n",
  )
  expect loaded.test_points == [Land { name: "TP1", net: "GND", at, diameter }]
  expect loaded.keep_outs == [KeepOut { name: "U1", area }]
}

test "a position that's over a kilometre out is refused, though a hole's may be" {
  expect problem(keep_out_text: keep_outs + "U2,0,-1000000001,0,0\n")
    == "keep_outs: y1: must be -1000000000 to 1000000000, on line 3"
  expect problem(pad_text: pads + "TP2,1000000001,0,600\n")
    == "pads: x: must be -1000000000 to 1000000000, on line 5"
}

test "columns are found by name, in a file as a spreadsheet saves it" {
  saved = "\u{feff}y, x, side, name, diameter\r\n6, -5, top, V1, 600\r\n\r\n2,1,top,\"TP1\",1000"
  expect parse(netlist, saved, keep_outs) == sample
}

test "files that disagree, or repeat a name, are refused" {
  expect problem(netlist + "GND,TP2,test\n") == "netlist: TP2 isn't in the pad file, on line 5"
  expect problem(netlist + "GND,V2,via\n") == "netlist: V2 isn't in the pad file, on line 5"
  expect problem(netlist + "CLK,V1,via\n") == "netlist: V1 is listed twice, on line 5"
  expect problem(netlist + "CLK,TP1,other\n") == "netlist: TP1 is listed twice, on line 5"
  expect problem(pad_text: pads + "V1,0,0,600\n") == "pads: V1 is listed twice, on line 5"
  expect problem(keep_out_text: keep_outs + "U1,0,0,5,5\n") == "accepted"
}

test "names are compared exactly, apart from spaces around them" {
  expect parse(netlist.replace("GND,V1", " GND , V1 "), pads, keep_outs) == sample
  expect parse(netlist.replace("GND,V1", "gnd,V1"), pads, keep_outs).nets == ["GND", "gnd", "CLK"]
  expect problem(netlist + "GND,unused,test\n")
    == "netlist: unused isn't in the pad file, on line 5"
  expect problem(netlist + "GND,TP2,test\n", pads + "tp2,0,0,600\n")
    == "netlist: TP2 isn't in the pad file, on line 5"
}

test "any kind of space around a name is dropped" {
  space = each("\u{a0}", "\u{202f}", "\u{3000}", " \u{a0} ")
  expect parse(netlist.replace("GND,V1", "GND{space},V1"), pads, keep_outs) == sample
  expect parse(netlist.replace("V1", "{space}V1"), pads, keep_outs) == sample
  expect parse(netlist, pads.replace("TP1", "TP1{space}"), keep_outs) == sample
  expect parse(netlist, pads.replace("diameter", "diameter{space}"), keep_outs) == sample
  expect parse(netlist, pads, keep_outs.replace("U1", "{space}U1")) == sample
  expect problem(netlist + "CLK,TP1{space},other\n") == "netlist: TP1 is listed twice, on line 5"
  expect problem(pad_text: pads + "V1{space},0,0,600\n") == "pads: V1 is listed twice, on line 5"
}

test "a keep-out file needs its header, even if it has no rows" {
  missing = `keep_outs: the header has no column "name", on line 1`
  expect problem(keep_out_text: "") == missing
  expect problem(keep_out_text: "U1,30,10,20,40\n") == missing
  expect problem(keep_out_text: "name,x1,y1,x2,y2\n") == "accepted"
}

test "a bad cell is refused, with its line" {
  (row, expected) = each(
    ("A,1.5,0,600", "x: must be a whole number"),
    ("A,1000000001,0,600", "x: must be -1000000000 to 1000000000"),
    ("A,0,0,0", "diameter: must be 1 to 1000000000"),
    ("A,0,0", "a row has a different number of cells than the header"),
    (" ,0,0,600", "name: can't be blank"),
    ("A\tB,0,0,600", "name: can't have control characters"),
    ("\"A\nB\",0,0,600", "a quoted cell has a line break inside it"),
  )
  expect problem(pad_text: pads + row) == "pads: {expected}, on line 5"
}

test "a misspelled role is refused, so that no test point is overlooked" {
  expect problem(netlist + "GND,UNUSED,tset\n")
    == "netlist: role: must be one of the allowed values (test, via, other), on line 5"
}

test "a stray quote at the end of the header doesn't hide the first row" {
  expect problem(keep_out_text: "name,x1,y1,x2,y2,\"\nU1,30,10,20,40,\"\n")
    == "keep_outs: a quoted cell has a line break inside it, on line 1"
}

// Returns the file with one more column, at `column` or else last. `cell_for` gets a line's index,
// which is 0 for the header, and its cells.
fn with_column(file: Str, column: Size, cell_for: fn(Int, [Text]) -> Text) -> Text {
  var text = ""
  for index, line in file.lines() {
    var cells: List<Text> = line.split(',').map(cell => "{cell}")
    cells.insert(min(column, cells.size), cell_for(index, cells))
    text.add("{cells.join(",")}\n")
  }

  text
}

// Reads a drawn panel's files, each with a column of notes put in somewhere. `note` gets a line's
// index. Returns none if the files are refused.
fn parse_with_notes(drawn: Drawing, column: Size, note: fn(Int) -> Text) -> Panel? {
  texts = drawn.texts().map(text => with_column(text, column, (index, _) => note(index)))
  parse(texts[0], texts[1], texts[2]) catch _ { none }
}

test "wherever stray quotes are typed in notes, every row is read or the files are refused" (
  seed: Int,
) {
  drawn = Drawing.new(seed)
  var rng = random.new(seed +% 1)
  var strays = Map<Int, Text>()
  for _ in 0..rng.between(1, 4) { strays[rng.below(8)] = [`"`, `"tall`, `0.5"`][rng.below(3)] }

  loaded = parse_with_notes(drawn, rng.below(6), index => strays.get(index) else "")
  expect loaded is none or loaded == drawn.panel()
}

test "notes as a spreadsheet saves them change nothing" (seed: Int) {
  drawn = Drawing.new(seed)
  notes = ["note", `"0.5"" tall"`, `"1, 2, 3, 4, 5, 6, 7"`, `"tall, see page 2, top"`, `""""`]
  expect parse_with_notes(drawn, each(0..6), index => notes[index % notes.size]) == drawn.panel()
}

// Returns the file as a careless typist might have it. It has up to three columns of notes, some
// with stray quotes. A row may leave off its last notes, and a line may end in any way.
fn typed_by_hand(plain: Str, edit rng: random.Rng) -> Text {
  (before, after) = (rng.below(2), rng.below(3))
  var text = ""
  for line in plain.lines() {
    notes = List.filled_by(before + after, _ => ["", "", "", `"`, `"`, `"a`, `1"`][rng.below(7)])
    kept = if rng.below(3) == 0 { rng.between(0, after) } else { after }
    for note in notes[..before] { text.add("{note},") }
    text.add(line)
    for note in notes[before..before + kept] { text.add(",{note}") }
    text.add(["\n", "\n", "\r\n", "\n\n", "\r"][rng.below(5)])
  }

  text
}

test "however a file is typed, each line is read as a row of its own or it's refused" (seed: Int) {
  whole = Drawing.new(seed)
  drawn = Drawing {
    ..whole,
    rows: whole.rows.first_items(2),
    outlines: whole.outlines.first_items(2),
  }

  var rng = random.new(seed +% 1)
  plain = drawn.texts()
  for _ in 0..300 {
    var texts = copy plain
    typed = rng.below(3)
    texts[typed] = typed_by_hand(texts[typed], edit rng)
    loaded = parse(texts[0], texts[1], texts[2]) catch _ { continue }
    expect loaded == drawn.panel()
  }
}

test "a cell or heading is refused, with its line, just if it has a CR or LF inside it" {
  inside = each("\n", "\r", "\r\n", "\t", "\u{2028}")
  note = each("\"{inside}a\"", "\"a{inside}b\"", "\"a{inside}\"")
  (heading, cell, line) = each((note, "", 2), ("note", note, 4))
  (source, found) = each(
    ("netlist", problem("\nnet,name,role,{heading}\n\nGND,TP1,test,{cell}\n")),
    ("pads", problem(pad_text: "\n{heading},name,x,y,diameter\n,V1,0,0,1\n{cell},TP1,0,0,1")),
    ("keep_outs", problem(keep_out_text: "\nname,{heading},x1,y1,x2,y2\n\nU1,{cell},0,0,0,0\n")),
  )
  expect found
    == if inside.has('\n') or inside.has('\r') {
      "{source}: a quoted cell has a line break inside it, on line {line}"
    } else {
      "accepted"
    }
}

// Returns the word with any of its letters in capitals, and perhaps with spaces around it.
fn respelled(word: Str, edit rng: random.Rng) -> Text {
  spaces = ["", "", " ", "\t", "\u{a0} "]
  var text: Text = spaces[rng.below(5)]
  for at in 0..word.size {
    letter = word[at..at + 1]
    text.add(if rng.below(2) == 0 { letter.upper_ascii() } else { letter })
  }

  text + spaces[rng.below(5)]
}

test "a pad file is refused just if the pads that could be probed are on both sides" (seed: Int) {
  var rng = random.new(seed +% 1)
  whole = Drawing.new(seed)
  drawn = Drawing { ..whole, rows: whole.rows.first_items(rng.below(8)) }
  var texts = drawn.texts()
  var sides = Set<(Text, Text)>()

  // Two headings that differ only in capitals both give sides.
  for heading in rng.sample(["side", " Side", "SIDE\u{a0}", "sides", "layer"], rng.between(1, 3)) {
    texts[1] = with_column(texts[1], rng.between(1, 6), (index, cells) => {
      if index == 0 { return heading }
      side = ["top", "top", "bottom", "bottom", "both", "", "bot", "top side"][rng.below(8)]
      if heading is not "sides" | "layer" { _ = sides.add((cells[0], side)) }
      respelled(side, edit rng)
    })
  }

  names = drawn.rows.filter(row => row.role != "other").map(row => row.land.name)
  if names.first_where(name => sides.has((name, "top"))) is some(top)
      and names.first_where(name => sides.has((name, "bottom"))) is some(bottom) {
    expect problem(texts[0], texts[1], texts[2])
      == "pads: {top} is on the top side and {bottom} is on the bottom, but a plate reaches only one"
  } else {
    expect parse(texts[0], texts[1], texts[2]) == drawn.panel()
  }
}

test "a keep-out file is refused just if a heading gives more of a shape, and the first is named" (
  seed: Int,
) {
  var rng = random.new(seed +% 1)
  drawn = Drawing.new(seed)
  shapes = ["x3", "y3", "x4", "y4", "rotation"]
  var texts = drawn.texts()
  var shape_headings = List<Text>()

  // The other two files get the same columns, which mean nothing there.
  for word in rng.sample(shapes[..] + ["x5", "z3", "x33", "x 3", "angle"], rng.between(1, 3)) {
    heading = respelled(word, edit rng)
    if shapes.has(word) { shape_headings.push(heading) }
    (column, cell) = (rng.below(8), ["", "0", "90", "tall"][rng.below(4)])
    for edit text in texts {
      text = with_column(text, column, (index, _) => if index == 0 { heading } else { cell })
    }
  }

  if texts[2].lines()[0].split(',').first_where(heading => shape_headings.has(heading))
      is some(first) {
    expect problem(texts[0], texts[1], texts[2])
      == "keep_outs: the column \"{unicode.trim(first)}\" gives a shape that can't be read, on line 1"
  } else {
    expect parse(texts[0], texts[1], texts[2]) == drawn.panel()
  }
}

test "a heading for a shape is named, whatever the rows hold and whichever columns are missing" {
  expect problem(
    keep_out_text: each("name,x1,y1,x2,y2,y4\n", "name,x1,y1,x2,y2,y4\nU1,\"\n", "name,y4,x3\n")
  ) == `keep_outs: the column "y4" gives a shape that can't be read, on line 1`
}

test "whichever line breaks are lost, each keep-out is read or the file is refused" (seed: Int) {
  var rng = random.new(seed +% 1)
  whole = Drawing.new(seed)
  drawn = Drawing { ..whole, rows: [], outlines: whole.outlines.first_items(rng.between(1, 3)) }
  texts = drawn.texts()
  for column in 0..=5 {
    lines = with_column(texts[2], column, (index, _) => "note {index}").lines()
    damaged = lines.map(line => line + ["", "", " ", ",", "\u{2028}", "\n"][rng.below(6)]).join("")
    loaded = parse(texts[0], texts[1], damaged) catch _ { continue }
    expect loaded == drawn.panel()
  }
}

// Returns what's said of the sample's files, if this one has one more heading.
fn problem_with_heading(source: Source, heading: Str) -> Text {
  var texts: List<Text> = [netlist, pads, keep_outs]
  edit text = texts[Int(source)]
  text = with_column(text, 9, (index, _) => if index == 0 { heading } else { "7" })
  problem(texts[0], texts[1], texts[2])
}

fn number_refusal(source: Source, heading: Str) -> Text {
  "{source}: the heading \"{heading}\" is a number, so a line break may be missing, on line 1"
}

test "a short heading is refused just if it would be read as a whole number in a row" {
  var headings: List<Text> = [""]
  for _ in 0..4 {
    headings =
      headings.flat_map(start => ["0", "7", "-", "+", ".", " ", "e"].map(next => start + next))
  }

  source = each(Source.all)
  for heading in headings {
    is_number = problem(pad_text: pads + "TP2,{heading},0,600\n") == "accepted"
    expect problem_with_heading(source, heading)
      == if is_number { number_refusal(source, heading.trim()) } else { "accepted" }
  }
}

test "a heading is a whole number however long it is, and whatever spaces are around it" {
  number =
    each("500", "-400", "-400.000", "1000000001", "99999999999999999999999999999999999999999")
  source = each(Source.all)
  expect problem_with_heading(source, "\u{a0}{number}\t") == number_refusal(source, number)
}

test "an exponent makes a whole number only as 5e+02, in a row or as a heading" {
  expect problem(pad_text: pads + "TP2,5e+02,0,600\n") == "accepted"
  expect problem_with_heading(:pads, "5e+02") == number_refusal(:pads, "5e+02")

  expect problem(pad_text: pads + "TP2,5E+02,0,600\n")
    == "pads: x: must be a whole number, on line 5"
  expect problem_with_heading(:pads, "5E+02") == "accepted"
}

test "two columns can't have the same heading, unless it's empty" {
  expect problem(keep_out_text: "name,x1,y1,x2,y2,{each("note,note", "note, note", " , ")}\n")
    == "keep_outs: two columns have the same name, on line 1"
  expect problem(keep_out_text: "name,x1,y1,x2,y2,,\n") == "accepted"
}

test "a header with several faults is refused for the one that's checked first" {
  (header, expected) = each(
    ("500,x3,a, a,\"b\n\"", "a quoted cell has a line break inside it"),
    ("500,x3,a, a", "two columns have the same name"),
    ("500,x3", `the column "x3" gives a shape that can't be read`),
    ("500", `the header has no column "name"`),
  )
  expect problem(keep_out_text: header) == "keep_outs: {expected}, on line 1"
}

// Reads a CSV file's rows as records, and refuses a file in which a row could go unread.
//
// Only a file's first fault is reported, so the order of the checks decides the message. A header
// is checked by `open`, then by the caller if it has checks of its own, and then by `each_row`.
import csv
import unicode

// A fault that the CSV library doesn't look for.
pub data BadLine { problem: Text, line: Int }

// Returns a reader that's ready for the first row, with the spaces dropped from its headings.
pub fn open(text: Str) -> csv.Reader {
  var reader = csv.named_reader(text, ',')
  reject_line_breaks(reader, reader.names)  // Before trimming, which could drop one.
  reader.rename_columns(name => unicode.trim(name))
  reader
}

// Calls `handle` with each row, and with the reader for its line number and its other cells.
pub fn each_row<Row: csv.Csv + Owned>(
  take reader: csv.Reader,
  handle: fn(csv.Reader, Row) fails BadLine,
) {
  reject_missing_columns(reader, csv.column_names<Row>())
  reject_numeric_headings(reader)
  while reader.next() {
    reject_line_breaks(reader, reader.row)
    handle(reader, reader.decode<Row>(csv.RecordOptions { trim_cells: true }))
  }
}

// Refuses the file, for a problem on the line that was read last.
pub fn reject(reader: csv.Reader, problem: Str) -> never {
  fail BadLine { problem, line: reader.line }
}

// Two stray quotes, such as ditto marks, make one cell of all that's between them, and the result
// is valid CSV. It can't be told from a note of several lines, so those are refused too.
fn reject_line_breaks(reader: csv.Reader, cells: [Text]) {
  if cells.any(cell => cell.has('\n') or cell.has('\r')) {
    reject(reader, "a quoted cell has a line break inside it")
  }
}

// Without this, an empty file or a lone row with no header would pass for a file of no rows.
fn reject_missing_columns(reader: csv.Reader, columns: [Text]) {
  if columns.first_where(column => not reader.names.has(column)) is some(missing) {
    reject(reader, "the header has no column \"{missing}\"")
  }
}

// A file with a column of notes can lose its line breaks, and still be a valid header.
fn reject_numeric_headings(reader: csv.Reader) {
  if reader.names.first_where(heading => is_whole_number(heading)) is some(number) {
    reject(reader, "the heading \"{number}\" is a number, so a line break may be missing")
  }
}

fn is_whole_number(heading: Text) -> Bool {
  is_number_in_a_row(heading) or is_run_of_digits(heading)
}

data NumberRow { value: Int }
NumberRow is csv.Csv

// Asks the CSV library, which takes several forms, such as 500.0 and 5e+02, though not 5E+02.
fn is_number_in_a_row(cell: Text) -> Bool {
  var file = "value\n"
  csv.add_exact_row(edit file, [cell], ',')
  rows = csv.decode<NumberRow>(file, ',') catch _ { return false }
  not rows.is_empty()
}

// Some countries write 5000 as 5.000, so a number with this ending is whole either way.
const decimals_or_thousands = ".000"

// Finds the whole numbers that the CSV library turns down: those too large for an Int, and those
// whose ending could be decimals or thousands.
fn is_run_of_digits(cell: Text) -> Bool {
  unsigned = cell.strip_prefix("-") else cell.trim_prefix("+")
  digits = unsigned.trim_suffix(decimals_or_thousands)
  not digits.is_empty() and digits.bytes.all(byte => byte.is_digit())
}

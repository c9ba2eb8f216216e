// Reads the CSV files that a spreadsheet or a ticket system exports.
import csv
import unicode

// A mistake in an input file. `line` is none if it's about the file as a whole.
pub data Problem { line: Int?, message: Text }

// Calls `visit` with each row's line number, and its trimmed cells in the order of `columns`.
// Other columns are ignored, and so are rows that have nothing in them.
pub fn each_row(contents: [u8], columns: [Str], visit: fn(Int, [Str]) fails Problem) {
  text = contents.utf8() else fail Problem { line: none, message: "the file isn't UTF-8" }
  strict = csv.repair(text, ',', csv.Leniency { trim_around_quotes: true })

  // A `csv.named_reader` would refuse a line of spaces, and a repeat among the ignored columns.
  var reader = csv.reader(strict, ',')
  var names = List<Text>()
  if next_filled_row(edit reader) {
    names = reader.row.map(name => unicode.trim(name).lower_ascii())
  }

  var positions = List<Int>()
  for column in columns { positions.push(find_column(names, column, reader.line)) }

  while next_filled_row(edit reader) {
    if reader.row.size != names.size { fail malformed(reader.line, :wrong_cell_count) }
    var cells = List<Str>()
    for position in positions { cells.push(unicode.trim(reader.row[position])) }
    visit(reader.line, cells)
  }
}

// Moves to the next row that has something in it, or returns false if there's none.
fn next_filled_row(edit reader: csv.Reader) -> Bool {
  while reader.next() catch e { fail malformed(e.line, e.kind) } {
    if reader.row.any(cell => not unicode.trim(cell).is_empty()) { return true }
  }

  false
}

fn find_column(names: [Text], column: Str, header_line: Int) -> Int {
  if names.count(name => name == column) > 1 { fail malformed(header_line, :duplicate_column) }
  names.find_where(name => name == column)
    else fail Problem { line: none, message: "the header has no column named \"{column}\"" }
}

fn malformed(line: Int, kind: csv.ErrorKind) -> Problem {
  Problem { line, message: "{kind.message()}" }
}

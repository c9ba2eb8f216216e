// Reads the CSV files that a spreadsheet or a ticket system exports.
import csv
import unicode

// A mistake in an input file. `line` is none if it's about the file as a whole.
pub data Problem { line: Int?, message: Text }

// Calls `visit` with each row's line number, and its trimmed cells in the order of `columns`.
// Other columns are ignored, and so are rows that have nothing in them.
pub fn each_row(contents: [u8], columns: [Str], visit: fn(Int, [Str]) fails Problem) {
  text = contents.utf8() else fail Problem { line: none, message: "the file isn't UTF-8" }
  var reader = open(text)
  var positions = List<Int>()
  for column in columns {
    position = reader.names.find_where(name => name == column)
      else fail Problem { line: none, message: "the header has no column named \"{column}\"" }
    positions.push(position)
  }

  while reader.next() catch e { fail malformed(e) } {
    if reader.row.all(cell => unicode.trim(cell).is_empty()) { continue }
    var cells = List<Str>()
    for position in positions { cells.push(unicode.trim(reader.row[position])) }
    visit(reader.line, cells)
  }
}

fn open(text: Str) -> csv.Reader {
  var reader = csv.named_reader(text, ',') catch e { fail malformed(e) }
  reader.rename_columns(name => unicode.trim(name).lower_ascii()) catch e { fail malformed(e) }
  reader
}

fn malformed(error: csv.ParseError) -> Problem {
  Problem { line: error.line, message: "{error.kind.message()}" }
}

fn rows(text: Str) -> Text {
  var seen = List<Text>()
  each_row(
    text,
    ["ticket", "stage"],
    (line, cells) => seen.push("{line}: {cells.join("|")}"),
  ) catch problem {
    return "refused at {problem.line else 0}: {problem.message}"
  }

  seen.join("; ")
}

test "other columns are ignored, even if they share a name" {
  others = each("Label,Label", "Label, label", ",")
  expect rows("ticket,stage,{others}\n1,a,x,y\n") == "2: 1|a"
}

test "a column that's read can't be there twice" {
  expect rows("ticket,stage,{each("stage", " Ticket")}\n1,a,b\n")
    == "refused at 1: {csv.ErrorKind.duplicate_column.message()}"
}

test "a row with nothing in it is skipped, wherever it is and however many cells it has" {
  blank = each("", "   ", "\t", "\u{a0}", ",", " , , ", "\"\"")
  expect rows("{blank}\nticket,stage\n{blank}\n1,a\n{blank}\r\n2,b\n{blank}") == "4: 1|a; 6: 2|b"
}

test "any other row needs a cell for each column" {
  expect rows("ticket,stage,note\n{each("1", "1,a", "1,a,x,", ",,,x")}\n")
    == "refused at 2: {csv.ErrorKind.wrong_cell_count.message()}"
}

test "spaces around a quoted cell are dropped" {
  expect rows("ticket, stage\n1, \"on hold, legal\"\n\"2\" ,\t\"a\" \r\n")
    == "2: 1|on hold, legal; 3: 2|a"
  expect rows("{each("", "\u{feff}")}{each("", " ")}\"ticket\", \"stage\"\n1,a") == "2: 1|a"
}

test "a misplaced quote is refused, on its own line" {
  cell = each("27\" screen", " \"a\" b", " \"a\" \"b\"", " \"a")
  expect rows("ticket,stage\n1, \"two\nlines\" \n2,{cell}\n3,c\n").starts_with("refused at 4: ")
}

test "any quoted cell is read as it was written" (cell: Text, is_padded: Bool) {
  pad = if is_padded { " " } else { "" }
  quoted = "{pad}\"{cell.replace("\"", "\"\"")}\"{pad}"
  expect rows("stage,ticket,note\n{quoted},1,{quoted}\n") == "2: 1|{unicode.trim(cell)}"
}

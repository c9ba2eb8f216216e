pub fn sample_stages() -> process.Process {
  process.read(
    "stage,kind,cost\nlegal,work,1\ntriage,work,1\nsolved,ending,0\nabandoned,ending,0\n"
  )
}

fn read_rows(rows: Str) -> List<History> { read("ticket,stage\n{rows}", sample_stages().stages) }

fn refusal(rows: Str) -> Text {
  _ = read_rows(rows) catch problem { return "{problem.line else 0}: {problem.message}" }
  "accepted"
}

test "the rows of different tickets may be mixed" {
  expect read_rows("a,legal\nb,triage\na,triage\nb,triage\na,solved\n") == [[0, 1, 2], [1, 1]]
}

test "a ticket can't go on after an ending" {
  next = each("triage", "solved", "abandoned")
  expect refusal("a,solved\nb,triage\na,{next}")
    == "4: ticket \"a\" goes on after \"solved\", but an ending is never left"
}

test "each other mistake in a histories file is named" {
  expect refusal("a,Triage") == "2: stage \"Triage\" isn't in the stages file"
  expect refusal("a,") == "2: stage \"\" isn't in the stages file"
  expect refusal(",triage") == "2: the ticket is blank"
  expect refusal("") == "0: there are no tickets"
}

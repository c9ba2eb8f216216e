fn read_rows(rows: Str) -> Records {
  stages = "stage,kind,cost\nlegal,work,1\ntriage,work,1\nsolved,ending,0\nabandoned,ending,0\n"
  read("ticket,stage\n{rows}", process.read(stages))
}

fn refusal(rows: Str) -> Text {
  _ = read_rows(rows) catch problem { return "{problem.line else 0}: {problem.message}" }
  "accepted"
}

test "the rows of different tickets may be mixed" {
  records = read_rows("a,legal\nb,triage\na,triage\nb,triage\na,solved\n")
  expect records.histories == [[0, 1, 2], [1, 1]]
}

test "a work stage that nobody visited is set aside, and an ending is kept" {
  records = read_rows("a,triage\na,solved\n")
  expect records.process.stages.map(stage => stage.name) == ["triage", "solved", "abandoned"]
  expect records.unvisited == ["legal"]
  expect records.unreached == ["abandoned"]
  expect records.histories == [[0, 1]]
}

test "a stage with no onward route is cut off, and its tickets are still counted" {
  records = read_rows("a,triage\na,legal\nb,legal\nc,triage\nc,solved\n")
  expect records.process.stages.map(stage => stage.name) == ["triage", "solved", "abandoned"]
  expect records.histories == [[0], [0, 1]]
  expect records.no_onward_route == [Tally { name: "legal", tickets: 2 }]
  expect records.unvisited.is_empty()
  expect (records.ticket_count, records.finished()) == (3, 1)
}

test "each unfinished ticket is queued at its last row, in the stages' order" {
  records = read_rows("a,triage\nb,legal\nc,triage\nd,legal\nb,triage\nc,solved\ne,abandoned\n")
  expect records.unfinished
    == [Tally { name: "legal", tickets: 1 }, Tally { name: "triage", tickets: 2 }]
  expect read_rows("a,triage\na,solved\n").unfinished.is_empty()
}

test "a ticket whose history is cut short is still queued where it really is" {
  records = read_rows("a,triage\na,legal\nb,legal\nc,triage\nc,solved\n")
  expect records.unfinished == [Tally { name: "legal", tickets: 2 }]
}

test "some ticket has to have an onward route" {
  expect refusal(each("a,triage", "a,triage\na,legal\nb,legal"))
    == "0: no ticket has an onward route"
  expect refusal(each("a,triage\na,triage", "a,triage\nb,solved")) == "accepted"
}

test "a ticket can't go on after an ending" {
  next = each("triage", "solved", "abandoned")
  expect refusal("a,solved\nb,triage\na,{next}")
    == "4: ticket \"a\" goes on after \"solved\", but an ending is never left"
}

test "each other mistake in a histories file is named" {
  expect refusal("a,Triage") == "2: stage \"Triage\" isn't in the stages file"
  expect refusal("a,") == "2: stage \"\" isn't in the stages file"
  expect refusal(",triage") == "2: the ticket is blank"
  expect refusal("") == "0: there are no tickets"
}

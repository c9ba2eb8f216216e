fn read_rows(rows: Str) -> Records {
  Records.read("ticket,stage\n{rows}", histories.sample_stages())
}

test "with no stage to leave out, the histories are kept as they are" {
  records = read_rows("a,legal\nb,triage\na,triage\nb,triage\na,solved\n")
  expect records.histories == [[0, 1, 2], [1, 1]]
}

test "a work stage that nobody visited is set aside, and an ending is kept" {
  records = read_rows("a,triage\na,solved\n")
  expect records.process.stages.map(stage => stage.name) == ["triage", "solved", "abandoned"]
  expect records.unvisited == ["legal"]
  expect records.unreached == ["abandoned"]
  expect records.histories == [[0, 1]]
}

test "a stage with no onward route is cut off, and its tickets are still counted" {
  records = read_rows("a,triage\na,legal\nb,legal\nc,triage\nc,solved\n")
  expect records.process.stages.map(stage => stage.name) == ["triage", "solved", "abandoned"]
  expect records.histories == [[0], [0, 1]]
  expect records.no_onward_route == [Tally { name: "legal", tickets: 2 }]
  expect records.unvisited.is_empty()
  expect (records.ticket_count, records.finished()) == (3, 1)
}

test "each unfinished ticket is queued at its last row, in the stages' order" {
  records = read_rows("a,triage\nb,legal\nc,triage\nd,legal\nb,triage\nc,solved\ne,abandoned\n")
  expect records.unfinished
    == [Tally { name: "legal", tickets: 1 }, Tally { name: "triage", tickets: 2 }]
  expect read_rows("a,triage\na,solved\n").unfinished.is_empty()
}

test "a ticket whose history is cut short is still queued where it really is" {
  records = read_rows("a,triage\na,legal\nb,legal\nc,triage\nc,solved\n")
  expect records.unfinished == [Tally { name: "legal", tickets: 2 }]
}

test "some ticket has to have an onward route" {
  expect read_rows(each("a,triage", "a,triage\na,legal\nb,legal")) fails Problem {
    line: none,
    message: "no ticket has an onward route",
  }

  expect read_rows(each("a,triage\na,triage", "a,triage\nb,solved")) succeeds
}

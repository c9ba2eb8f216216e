const header = "stage,kind,cost\n"

fn summary(text: Str) -> Text {
  process = read(text)
  process.stages
    .map(stage => "{stage.name} {stage.kind} {stage.cost}/{process.cost_scale}")
    .join("; ")
}

fn refusal(contents: [u8]) -> Text {
  _ = read(contents) catch problem { return "{problem.line else 0}: {problem.message}" }
  "accepted"
}

test "stages keep their order, and costs share one scale" {
  expect summary(header + "triage,work,5\nrepair,work,0.125\nsolved,ending,.5\n")
    == "triage work 5000/1000; repair work 125/1000; solved ending 500/1000"
}

test "a cost can have any number of digits" {
  expect summary(header + "a,work,99999999999999999999.1") == "a work 999999999999999999991/10"
}

test "a spreadsheet's export is read" {
  expect summary("\u{feff}Cost, Note, Stage ,KIND\r\n 2 ,x,\"on hold, legal\", Work\r\n,,,\r\n")
    == "on hold, legal work 2/1"
}

test "a cost is never guessed" {
  cost = each("", ".", "-1", "+1", "1e3", "$5", "1.2.3", "1 000")
  expect refusal(header + "a,work,{cost}")
    == "2: the cost must be a number such as 0 or 12.50, not \"{cost}\""
}

test "each mistake in a stages file is named" {
  expect refusal(header + "a,work,1\n\na,ending,1") == "4: stage \"a\" is listed twice"
  expect refusal(header + " ,work,1") == "2: the stage is blank"
  expect refusal(header + "a,,1") == "2: the kind must be work or ending, not \"\""
  expect refusal(header) == "0: no stages are listed"
  expect refusal("stage,cost\na,1") == "0: the header has no column named \"kind\""
  expect refusal("") == "0: the header has no column named \"stage\""
  expect refusal([0xff]) == "0: the file isn't UTF-8"
  expect refusal(header + "\"a,work,1") == "2: a quote isn't closed"
  expect refusal(header + "a,work,1,50").starts_with("2: ")
}

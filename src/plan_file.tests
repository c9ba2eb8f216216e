import ./samples { plans_header, records_of }

// The moves are a -> b, b -> a and b -> Y. Stage c has no onward route, and no ticket got to d or
// Z.
fn read_plans(contents: Str) -> List<Plan> {
  records = records_of("ababY abc")
  read(contents, records, records.to_chain())
}

fn summary(contents: Str) -> Text {
  var parts = List<Text>()
  for plan in read_plans(contents) {
    parts.push("{plan.name}/{plan.scale}:")
    for from, cuts in plan.cuts {
      for to, cut in cuts { parts.push("{from}>{to}-{cut.share}>{cut.instead else -1}") }
    }

    for stage, cost in plan.costs { parts.push("{stage}={cost}") }
  }

  parts.join(" ")
}

fn refusal(rows: Str) -> Text {
  _ = read_plans(plans_header + rows) catch problem {
    return "{problem.line else 0}: {problem.message}"
  }

  "accepted"
}

test "rows with the same plan are one plan, wherever they stand" {
  expect summary(plans_header + "q,b,a,12.5%,Z,\np,b,a,100%,,\nq,Z,,,,0.25\nQ,a,,,,0\np,b,,,,7\n")
    == "q/100: 1>0-1250>3 3=25 p/1: 1>0-100>-1 1=7 Q/1: 0=0"
}

test "a plans file is read like the others" {
  expect summary(
    "\u{feff}Cost,instead,note,CUT,next,stage,plan\r\n,,,,,,\r\n , Y ,x, .5% ,a,b,\"p, q\""
  ) == "p, q/10: 1>0-5>2"
  expect read_plans("plan,stage,cost\np,a,1") fails Problem { line: none, .. }
  expect refusal(",,,,,\n") == "0: there are no plans"
}

test "a row is a cost or a cut, and nothing between" {
  cells = [each("", "a"), each("", "5%"), each("", "Y"), each("", "1")].join(",")
  expect refusal("p,b,{cells}")
    == if cells is ",,,1" | "a,5%,," | "a,5%,Y," {
      "accepted"
    } else {
      "2: a row needs either a cost alone, or next, cut and perhaps instead"
    }
}

test "a row needs a plan and a stage" {
  expect refusal(",a,,,,1") == "2: the plan is blank"
  expect refusal("p,,,,,1") == "2: the stage is blank"
}

test "a share is above 0% and at most 100%" {
  tiny = "{"0".repeat(40)}1"
  expect refusal("p,b,a,{each("100%", "100.000%", "7.%", "0.{tiny}%")},,") == "accepted"

  share = each("50", "0.5", "%", ".%", "0%", "0.00%", "101%", "100.{tiny}%", "-5%", "5 %", "5%%")
  expect refusal("p,b,a,{share},,")
    == "2: the cut must be above 0% and at most 100%, such as 12.5%, not \"{share}\""
}

test "a cost is written as in the stages file" {
  cost = each("-1", "5%", "$5")
  expect refusal("p,a,,,,{cost}")
    == "2: the cost must be a number such as 0 or 12.50, not \"{cost}\""
}

test "a stage has to be in the report, in whichever column it's named" {
  row = each("p,?,,,,1", "p,?,a,5%,,", "p,b,?,5%,,", "p,b,a,5%,?,")
  expect refusal(row.replace("?", "A")) == "2: stage \"A\" isn't in the stages file"
  expect refusal(row.replace("?", "c"))
    == "2: stage \"c\" is left out of the report, since it has no onward route"
  expect refusal(row.replace("?", "d"))
    == "2: stage \"d\" is left out of the report, since no ticket visited it"
}

test "only an observed move can be cut, and not in favor of itself" {
  expect refusal("p,b,a,5%,Z,\np,b,Z,5%,,") == "3: \"b\" -> \"Z\" isn't an observed move"
  expect refusal("p,Y,Y,5%,a,") == "2: \"Y\" -> \"Y\" isn't an observed move"
  expect refusal("p,b,a,5%,a,") == "2: instead can't be the same as next"
}

test "a plan can't repeat a move or a cost, though another plan can" {
  expect refusal("p,b,a,5%,,\nq,b,a,5%,,\np,b,a,6%,Y,")
    == "4: this plan already cuts \"b\" -> \"a\""
  expect refusal("p,a,,,,1\nq,a,,,,1\np,a,,,,1") == "4: this plan already sets the cost of \"a\""
}

test "a cut with no instead needs a move that its plan doesn't cut" {
  reason = "instead can't be blank, since this plan cuts every move out of \"b\""
  expect refusal("p,b,a,5%,,\np,b,Y,5%,Z,") == "2: {reason}"
  expect refusal("p,b,Y,5%,Z,\np,b,a,5%,,") == "3: {reason}"
  expect refusal("p,b,Y,5%,Z,\nq,b,a,5%,,\nq,b,Y,5%,,\np,b,a,5%,,") == "3: {reason}"
  expect refusal("p,b,a,5%,,\nq,b,Y,5%,,") == "accepted"
  expect refusal("p,b,a,5%,Y,\np,b,Y,5%,a,") == "accepted"
}

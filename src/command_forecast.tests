// What the command prints with no options.
import server/scenarios { CommandResult }
import ./desks { Desk, expect_excerpt, expected }

// Stages that are left out

const with_legal = "triage 5, repair 40, review 12.50, legal 300, [solved 0], [abandoned 0]"

test "one open ticket at a new stage doesn't spoil the forecast" with scenarios {
  report = Desk(with_legal, [
    "triage repair review solved",
    "triage repair review repair review solved",
    "triage abandoned",
    "triage repair review legal",
  ]).output()
  expect_excerpt(report, """
    Tickets: 4 (3 finished, 1 unfinished)
    No onward route seen, so left out: legal (1 ticket)
    ...
    For a new ticket
    ...
      expected cost       64.06  1025/16
    """)
  expect report == expected("open_at_a_new_stage.txt")
}

test "a stage that leads only to stages with no onward route is left out too" with scenarios {
  report = Desk("triage 5, counsel 500, audit 9, legal 300, [solved 1]", [
    "triage solved",
    "triage triage solved",
    "triage legal counsel",
    "legal",
    "triage legal",
    "triage",
  ]).output()
  expect_excerpt(report, "No onward route seen, so left out: counsel (1 ticket), legal (3 tickets)")
  expect report == expected("two_stages_left_out.txt")
}

test "a stage that one ticket got past is kept, though another waits there" with scenarios {
  report = Desk(with_legal, ["triage legal solved", "triage legal", "triage abandoned"]).output()
  expect_excerpt(report, """
    Observed moves
      triage -> legal       66.67%  2 of 3
      triage -> abandoned   33.33%  1 of 3
      legal -> solved      100.00%  1 of 1
    """)
  expect report == expected("one_ticket_got_past.txt")
}

test "there's no report if no ticket has an onward route" with scenarios {
  expect Desk(with_legal, ["triage repair", "triage"]).run("stages.csv tickets.csv")
    == CommandResult { exit_code: 1, stderr: "endup: tickets.csv: no ticket has an onward route\n" }
}

// Traps

test "a move from a stage to itself is a loop, and may be a trap" with scenarios {
  desk = Desk(with_legal, ["triage solved", "triage repair review review", "triage legal"])
  report = desk.output()
  expect_excerpt(report, "Trap at review: a loop with no way out, made of review")
  expect report == expected("trap_of_one_stage.txt")
}

test "a loop whose only exit is left out is a trap" with scenarios {
  report = Desk(with_legal, ["triage solved", "triage repair review repair review legal"]).output()
  expect_excerpt(report, """
    No onward route seen, so left out: legal (1 ticket)
    ...
    Trap at repair: a loop with no way out, made of repair, review
    """)
  expect report == expected("only_exit_left_out.txt")
}

// Rework

test "a detour is rework if its stage is listed above the one that sends work to it"
    with scenarios {
  report = Desk("triage 5, fix 40, review 10, [solved 0], [abandoned 0]", [
    "triage review solved",
    "triage review fix review solved",
    "triage review fix abandoned",
  ]).output()
  expect_excerpt(report, "Best step to remove: review -> fix, saving 30.00 per new ticket")
  expect report == expected("detour.txt")
}

test "of two removals that tie, the first is advised and the other is named" with scenarios {
  routes: List<Text> = ["repair repair review solved", "repair review review solved"]
  report = Desk("repair 30, review 30, [solved 0]", routes).output()
  expect_excerpt(report, """
    Best step to remove: repair -> repair, saving 15.00 per new ticket
    Tied with: review -> review
    """)
  expect report == expected("tied_removals.txt")
}

test "a removal that keeps new tickets out of a trap beats a larger saving" with scenarios {
  report = Desk("triage 5, repair 30, review 40, waiting 2, [solved 0]", [
    "repair triage repair review review solved",
    "repair review solved",
    "repair triage waiting waiting",
  ]).output()
  expect_excerpt(report, """
      repair -> triage  -6.67  -20/3, and no new ticket would be trapped
      review -> review  13.33  40/3

    Best step to remove: repair -> triage, which makes the expected cost finite
    """)
  expect report == expected("removal_avoids_a_trap.txt")
}

test "a removal that would cost more isn't advised" with scenarios {
  report = Desk("repair 10, review 5, [solved 0], [refunded 200]", [
    "repair solved",
    "repair review repair solved",
    "repair review refunded",
  ]).output()
  expect_excerpt(report, """
      review -> repair  -29.17  -175/6

    No rework step can be removed at a saving.
    """)
  expect report == expected("removal_costs_more.txt")
}

// The warnings in the opening lines

// Of 100 tickets, one is reopened and one is abandoned. `closing` ends the 99 that get solved.
fn with_one_reopened(closing: Str) -> Desk {
  var routes = List<Text>.filled(98, "repair review solved {closing}")
  routes.push("repair review solved repair review solved {closing}")
  routes.push("repair abandoned")
  Desk("repair 30, review 10, solved 0, [closed 0], [abandoned 0]", routes)
}

test "an ending that no history has a row for is named" with scenarios {
  report = with_one_reopened(closing: "").output()
  expect_excerpt(report, """
    Tickets: 100 (1 finished, 99 unfinished)
    Never reached, so forecast at 0%: closed
    """)
  expect report == expected("never_closed.txt")
}

test "reopened tickets are forecast rightly once those that are done are closed" with scenarios {
  report = with_one_reopened(closing: "closed").output()
  expect_excerpt(report, """
    For a new ticket
      ends in closed     99.00%  99/100
      ends in abandoned   1.00%  1/100
    ...
      expected cost       40.30  403/10
    """)
  expect report == expected("reopened_and_closed.txt")
}

test "histories that are missing their beginnings show as other starts" with scenarios {
  report = Desk("repair 30, review 10, [solved 0], [abandoned 0]", [
    "repair review solved",
    "repair review solved",
    "review solved",
    "solved",
  ]).output()
  expect_excerpt(report, """
    New tickets start where these did: repair (2 tickets), review (1 ticket), solved (1 ticket)
    """)
  expect report == expected("missing_beginnings.txt")
}

test "the opening lines keep their order, and leave out a start that isn't used" with scenarios {
  stages = "[duplicate 1], repair 30, review 10, legal 50, counsel 80, [solved 0], [abandoned 0]"
  report = Desk(stages, [
    "review solved",
    "legal",
    "repair review solved",
    "repair legal",
    "repair review repair review solved",
  ]).output()
  expect_excerpt(report, """
    Tickets: 5 (3 finished, 2 unfinished)
    Never visited, so left out: counsel
    No onward route seen, so left out: legal (2 tickets)
    Never reached, so forecast at 0%: duplicate, abandoned
    New tickets start where these did: repair (3 tickets), review (1 ticket)
    """)
  expect report == expected("every_opening_line.txt")
}

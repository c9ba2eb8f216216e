// What the command prints with --backlog.
import server/scenarios { CommandResult }
import ./desks { Desk, expect_excerpt, expected }

const repair_and_review = "repair 30, review 10, [solved 0], [abandoned 0]"

// Expects the report in the file `today` without the option, and `section` after it with the
// option. The histories come from standard input.
fn expect_backlog(desk: Desk, today: Str, section: Str) {
  expect desk.output("stages.csv", input: desk.tickets) == expected(today)
  expect desk.output("--backlog stages.csv", input: desk.tickets) == "{expected(today)}\n{section}"
}

fn three_open() -> Desk {
  Desk(repair_and_review, [
    "repair review solved",
    "repair review repair review solved",
    "repair abandoned",
    "repair review repair",
    "repair",
    "repair review",
  ])
}

const three_open_backlog = """
  For the unfinished tickets
    now at repair               2
    now at review               1
    will end in solved       2.29  16/7
    will end in abandoned    0.71  5/7
    still to spend         104.29  730/7

  """

test "the backlog follows the report" with scenarios {
  expect_backlog(three_open(), "three_open.txt", three_open_backlog)
}

test "the backlog follows the plans, and is still about today's process" with scenarios {
  desk = three_open().with_plans("checklist,review,repair,50%,solved,\nchecklist,repair,,,,32")
  above = "{expected("three_open.txt")}\n{expected("three_open_plan.txt")}"
  expect desk.output("--plans plans.csv stages.csv tickets.csv") == above
  expect desk.output("--plans plans.csv --backlog stages.csv tickets.csv")
    == "{above}\n{three_open_backlog}"
}

test "the backlog pays for its endings, and lists one that no ticket reaches" with scenarios {
  stages = "triage 2.50, legal 300, repair 40, [refunded 25], [solved 1.25], [spam 7]"
  mixed_rows = """
    ticket,stage
    T1,triage
    T2,triage
    T3,triage
    T4,triage
    T5,repair
    T6,solved
    T7,triage
    T1,repair
    T2,repair
    T3,repair
    T5,solved
    T7,repair
    T2,triage
    T3,solved
    T7,triage
    T2,refunded
    """
  desk = Desk { ..Desk(stages, []), tickets: copy mixed_rows.bytes }
  report = desk.output("stages.csv tickets.csv --backlog")
  expect_excerpt(report, """
    For the unfinished tickets
      now at triage              2
      now at repair              1
      will end in refunded    0.83  5/6
      will end in solved      2.17  13/6
      will end in spam        0.00  0
      still to spend        162.29  3895/24
    """)
  expect report == expected("backlog_with_dear_endings.txt")
}

test "with no unfinished ticket, the backlog is one line" with scenarios {
  desk = Desk(repair_and_review, ["repair review solved", "repair review repair abandoned"])
  expect_backlog(desk, "none_open.txt", "No tickets are unfinished.\n")
}

test "the backlog pays for a stage's repeats, but not for the visit that it's on" with scenarios {
  desk = Desk("chase 4, [paid 1]", ["chase chase paid", "chase chase chase"])
  expect_backlog(
    desk,
    "open_at_a_repeated_stage.txt",
    """
      For the unfinished tickets
        now at chase          1
        will end in paid   1.00  1
        still to spend    13.00  13

      """,
  )
}

test "a backlog may have nothing left to spend" with scenarios {
  desk = Desk("repair 30, [solved 0]", ["repair solved", "repair", "repair"])
  expect_backlog(
    desk,
    "open_at_the_last_stage.txt",
    """
      For the unfinished tickets
        now at repair          2
        will end in solved  2.00  2
        still to spend      0.00  0

      """,
  )
}

test "a ticket with no onward route leaves the backlog's cost unknown" with scenarios {
  desk = Desk("repair 30, review 10, legal 50, [solved 0]", [
    "repair review solved",
    "repair review legal",
    "repair",
  ])
  report = desk.output("--backlog stages.csv", input: desk.tickets)
  expect_excerpt(report, """
      no forecast                     1  no onward route seen
      still to spend          not known
      to spend on the others      10.00  10
    """)
  expect report == expected("backlog_not_known.txt")
}

test "each trap has a row, and the cost is not finite even if part isn't known" with scenarios {
  desk = Desk("triage 5, repair 30, waiting 2, chase 3, legal 50, [solved 1]", [
    "triage repair solved",
    "triage repair solved",
    "triage waiting waiting",
    "triage chase chase",
    "triage legal",
    "triage",
    "triage repair",
  ])
  report = desk.output("--backlog stages.csv", input: desk.tickets)
  expect_excerpt(report, """
      will be trapped at waiting                  1.20  6/5
      will be trapped at chase                    1.20  6/5
      no forecast                                    1  no onward route seen
      still to spend                        not finite
      to spend on the others outside traps       19.60  98/5
    """)
  expect report == expected("backlog_with_traps.txt")
}

test "a mistake in the histories is still refused with --backlog" with scenarios {
  desk = Desk(repair_and_review, ["repair solved", "repair parked"])
  expect desk.run("--backlog stages.csv tickets.csv") == CommandResult {
    exit_code: 1,
    stderr: "endup: tickets.csv:5: stage \"parked\" isn't in the stages file\n",
  }
}

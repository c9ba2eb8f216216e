// What the command prints with --plans.
import server/scenarios { CommandResult }
import ./desks { Desk, expect_excerpt, expected }

fn price(desk: Desk, rows: Str) -> Text { desk.with_plans(rows).added_by("--plans plans.csv") }

fn each_reworked_once() -> Desk {
  Desk("repair 40, review 10, [solved 0], [abandoned 0]", [
    "repair review repair review solved",
    "repair review repair review abandoned",
  ])
}

// Cuts and costs

test "a plan's rows may stand apart, and the larger saving is best" with scenarios {
  priced = price(each_reworked_once(), """
    checklist,review,repair,50%,solved,
    no rework,review,repair,100%,,
    checklist,repair,,,,44
    """)
  expect_excerpt(priced, """
    Plan checklist
      review -> repair     25.00%  1/4
    ...
      cost of repair        44.00  44
    ...
    Saving per new ticket, by plan
      checklist  28.00  28
      no rework  50.00  50

    Best plan: no rework, saving 50.00 per new ticket
    """)
  expect priced == expected("plan_rows_apart.txt")
}

test "a plan's cuts each take a share of today's chance" with scenarios {
  desk = Desk("triage 4, repair 40, [solved 0], [refunded 20], [abandoned 0]", [
    "triage repair triage repair solved",
    "triage repair triage solved",
    "triage abandoned",
    "triage repair solved",
    "triage repair solved",
    "triage solved",
  ])
  priced = price(desk, """
    sort,abandoned,,,,2.50
    sort,triage,repair,20%,,
    sort,repair,triage,12.5%,refunded,
    sort,triage,abandoned,50%,repair,
    """)
  expect_excerpt(priced, """
    Plan sort
      triage -> repair     56.25%  9/16
      triage -> solved     37.50%  3/8
      triage -> abandoned   6.25%  1/16
      repair -> triage     35.00%  7/20
      repair -> solved     60.00%  3/5
      repair -> refunded    5.00%  1/20
    """)
  expect priced == expected("plan_with_several_cuts.txt")
}

test "a tiny change is never rounded to nothing, or to a certainty" with scenarios {
  desk = Desk("repair 30, review 10, [solved 0], [abandoned 0]", ["repair review solved"])
    .with_plans("slip,repair,review,0.001%,abandoned,\ndearer,review,,,,10.001")
  report = desk.output("--plans plans.csv stages.csv", input: desk.tickets)
  expect_excerpt(report, """
      repair -> review     >99.99%  99999/100000
      repair -> abandoned   <0.01%  1/100000
    ...
      slip     <0.01  1/10000
      dearer  >-0.01  -1/1000
    """)
  expect report == expected("plans_with_tiny_changes.txt")
}

// Traps

test "a plan can make a trap, cost more or change nothing" with scenarios {
  priced = price(each_reworked_once(), """
    never close,review,solved,100%,,
    never close,review,abandoned,100%,review,
    dearer,review,,,,12.50
    same,solved,,,,0
    """)
  expect_excerpt(priced, """
    Trap at repair: a loop with no way out, made of repair, review
    ...
    Saving per new ticket, by plan
      never close   none  tickets would have no way out
      dearer       -5.00  -5
      same          0.00  0

    No plan gives a saving.
    """)
  expect priced == expected("plans_with_no_saving.txt")
}

test "a plan can open a trap, and tie with another" with scenarios {
  desk = Desk("triage 8, waiting 30, [solved 0]", [
    "triage solved",
    "triage solved",
    "triage solved",
    "triage waiting waiting",
  ])
  priced = price(desk, """
    cheap,triage,,,,1
    park,triage,solved,50%,,
    chase,waiting,waiting,50%,solved,
    remind,waiting,waiting,50%,solved,
    """)
  expect_excerpt(priced, """
    Best plan: chase, which makes the expected cost finite
    Tied with: remind
    """)
  expect priced == expected("plan_opens_a_trap.txt")
}

test "a new trap rules a plan out, even if it can't be reached" with scenarios {
  desk = Desk("triage 4, repair 40, [solved 0]", ["triage repair solved", "triage solved"])
  priced = price(desk, """
    drop,triage,repair,100%,,
    drop,repair,solved,100%,repair,
    half,triage,repair,50%,,
    """)
  expect_excerpt(priced, """
    For a new ticket, with plan drop
      ends in solved     100.00%  1
      trapped at repair    0.00%  0
    ...
      drop   none  tickets would have no way out
    """)
  expect priced == expected("plan_with_an_unreached_trap.txt")
}

// The endings that the best plan changes

test "a best plan that gives up on tickets says so" with scenarios {
  desk = Desk("repair 30, review 10, [solved 0], [abandoned 0]", [
    "repair review repair review solved",
    "repair review abandoned",
  ])
  priced = price(desk, "quit,repair,review,100%,abandoned,")
  expect_excerpt(priced, """
    Best plan: quit, saving 30.00 per new ticket

    Plan quit changes where new tickets end
      ends in solved       0.00%  was 50.00%
      ends in abandoned  100.00%  was 50.00%
    """)
  expect priced == expected("plan_gives_up.txt")
}

test "a best plan that changes no ending has no section, even if its tie does" with scenarios {
  desk = Desk("repair 30, review 10, legal 50, [solved 0], [abandoned 0]", [
    "repair review solved",
    "repair abandoned",
    "legal",
  ])
  priced = price(desk, """
    cheap,repair,,,,25
    quit,repair,review,100%,abandoned,
    """)
  expect priced.ends_with("\nBest plan: cheap, saving 5.00 per new ticket\nTied with: quit\n")
  expect priced == expected("plan_changes_no_ending.txt")
}

test "the endings that the best plan changes come after its ties, and before the backlog"
    with scenarios {
  desk = Desk("repair 30, review 10, [solved 0], [abandoned 0], [duplicate 0]", [
    "repair review solved",
    "repair review solved",
    "repair abandoned",
    "repair duplicate",
    "repair review",
  ])
    .with_plans("""
      trim,review,,,,9
      drop,repair,review,50%,abandoned,
      cheap,repair,,,,27
      """)
  added = desk.added_by("--backlog --plans plans.csv")
  expect_excerpt(added, """
    Tied with: cheap

    Plan drop changes where new tickets end
      ends in solved     30.00%  was 60.00%
      ends in abandoned  50.00%  was 20.00%

    For the unfinished tickets
    """)
  expect added == expected("plans_tied_and_backlog.txt")
}

// Mistakes in a plans file

fn expect_mistake(desk: Desk, rows: Str, message: Str) {
  expect desk.with_plans(rows).run("--plans plans.csv stages.csv tickets.csv")
    == CommandResult { exit_code: 1, stderr: "endup: plans.csv:{message}\n" }
}

test "a plan can't send tickets to a stage that's left out" with scenarios {
  desk = Desk("repair 40, review 10, legal 300, [solved 0], [abandoned 0]", [
    "repair review repair review solved",
    "repair review repair review abandoned",
    "repair review legal",
  ])
  message = "3: stage \"legal\" is left out of the report, since it has no onward route"
  expect_mistake(desk, "refer,repair,,,,35\nrefer,review,repair,50%,legal,", message)
}

test "a cut needs somewhere to send its share" with scenarios {
  rows = "skip,review,repair,50%,,\nskip,repair,review,25%,,"
  message = "3: instead can't be blank, since this plan cuts every move out of \"repair\""
  expect_mistake(each_reworked_once(), rows, message)
}

test "a share needs its percent sign" with scenarios {
  message = "2: the cut must be above 0% and at most 100%, such as 12.5%, not \"0.5\""
  expect_mistake(each_reworked_once(), "half,review,repair,0.5,,", message)
}

// These tests run the real main on a simulated machine.
import server/scenarios { CommandResult, run_command, start_command }

const stages: [u8] = embed "../example/stages.csv"
const tickets: [u8] = embed "../example/tickets.csv"
const plans: [u8] = embed "../example/plans.csv"
const plans_report: Str = embed "../example/plans.txt"
const backlog_report: Str = embed "../example/backlog.txt"
const example_report: Str = embed "../example/report.txt"

fn with_tool(scene: fn()) {
  scenarios.run(main, autostart: false, () => {
    scenarios.write_file("stages.csv", stages)
    scenarios.write_file("tickets.csv", tickets)
    scenarios.write_file("plans.csv", plans)
    scene()
  })
}

test "the example, from a file or from standard input" with scenarios {
  with_tool(() => {
    expect run_command("stages.csv tickets.csv") == CommandResult { stdout: example_report }
    expect run_command("stages.csv", input: tickets) == CommandResult { stdout: example_report }
  })
}

test "a mistake in an input is located, and nothing is printed" with scenarios {
  with_tool(() => {
    expect run_command("tickets.csv stages.csv") == CommandResult {
      exit_code: 1,
      stderr: "endup: tickets.csv: the header has no column named \"kind\"\n",
    }

    expect run_command("stages.csv", input: "ticket,stage\n1,triage\n1,legal\n") == CommandResult {
      exit_code: 1,
      stderr: "endup: standard input:3: stage \"legal\" isn't in the stages file\n",
    }
  })
}

test "a wrong command line or a missing file exits with 2" with scenarios {
  with_tool(() => {
    expect run_command("stages.csv x")
      == CommandResult { exit_code: 2, stderr: "endup: \"x\": no such file or folder\n" }
    expect run_command("").exit_code == 2
    expect run_command("--help").stdout.contains("usage")
  })
}

test "a reader that goes away ends the tool with 141" with scenarios {
  with_tool(() => {
    command = start_command("stages.csv tickets.csv")
    command.close_output()
    expect command.wait_for_exit(1m) == 141
  })
}

test "a damaged file gives a report or a mistake" (is_in_stages: Bool, position: u16, new_byte: u8?)
    with scenarios {
  var damaged = if is_in_stages { copy stages } else { copy tickets }
  index = Int(position) % damaged.size
  if new_byte is some(byte) { damaged[index] = byte } else { damaged.truncate(index) }
  with_tool(() => {
    scenarios.write_file(if is_in_stages { "stages.csv" } else { "tickets.csv" }, damaged)
    result = run_command("stages.csv tickets.csv")
    expect result.exit_code == if result.stdout.is_empty() { 1 } else { 0 }
  })
}

test "the example's plans follow today's report" with scenarios {
  with_tool(() => {
    expected = CommandResult { stdout: "{example_report}\n{plans_report}" }
    expect run_command("--plans plans.csv stages.csv tickets.csv") == expected
    expect run_command("stages.csv --plans plans.csv", input: tickets) == expected
  })
}

test "the example's backlog follows today's report" with scenarios {
  with_tool(() => {
    expect run_command("--backlog stages.csv tickets.csv")
      == CommandResult { stdout: "{example_report}\n{backlog_report}" }
  })
}

test "an empty plans file exits with 1, and a missing one with 2" with scenarios {
  with_tool(() => {
    scenarios.write_file("plans.csv", "plan,stage,next,cut,instead,cost\n")
    expect run_command("--plans plans.csv stages.csv tickets.csv")
      == CommandResult { exit_code: 1, stderr: "endup: plans.csv: there are no plans\n" }
    expect run_command("--plans x stages.csv tickets.csv")
      == CommandResult { exit_code: 2, stderr: "endup: \"x\": no such file or folder\n" }
  })
}

test "a damaged plans file gives a report or a mistake" (position: u16, new_byte: u8?)
    with scenarios {
  var damaged = copy plans
  index = Int(position) % damaged.size
  if new_byte is some(byte) { damaged[index] = byte } else { damaged.truncate(index) }
  with_tool(() => {
    scenarios.write_file("plans.csv", damaged)
    result = run_command("--plans plans.csv stages.csv tickets.csv")
    expect result.exit_code == if result.stdout.is_empty() { 1 } else { 0 }
  })
}

// Each of `routes` is one ticket's stages, with spaces between them.
fn with_desk(stages_file: Str, routes: [Str], scene: fn()) {
  var rows = "ticket,stage\n"
  for ticket, route in routes {
    for stage in route.words() { rows += "T{ticket + 1},{stage}\n" }
  }

  with_tool(() => {
    scenarios.write_file("stages.csv", stages_file)
    scenarios.write_file("tickets.csv", rows)
    scene()
  })
}

// Expects `today` without the option, and `added` after it with the option.
fn expect_backlog(stages_file: Str, routes: [Str], today: Str, added: Str) {
  with_desk(stages_file, routes, () => {
    input = scenarios.read_file("tickets.csv") else panic("it was just written")
    expect run_command("stages.csv", input: input) == CommandResult { stdout: today }
    expect run_command("--backlog stages.csv", input: input)
      == CommandResult { stdout: "{today}\n{added}" }
  })
}

const busy_desk = """
  stage,kind,cost
  repair,work,30
  review,work,10
  solved,ending,0
  abandoned,ending,0
  """

const three_open: [Str; 6] = [
  "repair review solved",
  "repair review repair review solved",
  "repair abandoned",
  "repair review repair",
  "repair",
  "repair review",
]

const three_open_report = """
  Tickets: 6 (3 finished, 3 unfinished)

  Observed moves
    repair -> review     83.33%  5 of 6
    repair -> abandoned  16.67%  1 of 6
    review -> repair     50.00%  2 of 4
    review -> solved     50.00%  2 of 4

  From repair
    ends in solved     71.43%  5/7
    ends in abandoned  28.57%  2/7
    visits to repair     1.71  12/7
    visits to review     1.43  10/7
    expected cost       65.71  460/7

  From review
    ends in solved     85.71%  6/7
    ends in abandoned  14.29%  1/7
    visits to repair     0.86  6/7
    visits to review     1.71  12/7
    expected cost       42.86  300/7

  For a new ticket
    ends in solved     71.43%  5/7
    ends in abandoned  28.57%  2/7
    visits to repair     1.71  12/7
    visits to review     1.43  10/7
    expected cost       65.71  460/7

  Saving per new ticket, if one rework step is removed
    review -> repair  27.38  575/21

  Best step to remove: review -> repair, saving 27.38 per new ticket

  For a new ticket, without review -> repair
    ends in solved     83.33%  5/6
    ends in abandoned  16.67%  1/6
    expected cost       38.33  115/3

  """

const three_open_backlog = """
  For the unfinished tickets
    now at repair               2
    now at review               1
    will end in solved       2.29  16/7
    will end in abandoned    0.71  5/7
    still to spend         104.29  730/7

  """

test "the backlog follows the report" with scenarios {
  expect_backlog(busy_desk, three_open, three_open_report, three_open_backlog)
}

test "the backlog follows the plans, and is still about today's process" with scenarios {
  plans_file = """
    plan,stage,next,cut,instead,cost
    checklist,review,repair,50%,solved,
    checklist,repair,,,,32
    """
  priced = """
    Plan checklist
      review -> repair  25.00%  1/4
      review -> solved  75.00%  3/4
      cost of repair     32.00  32

    For a new ticket, with plan checklist
      ends in solved     78.95%  15/19
      ends in abandoned  21.05%  4/19
      visits to repair     1.26  24/19
      visits to review     1.05  20/19
      expected cost       50.95  968/19

    Saving per new ticket, by plan
      checklist  14.77  1964/133

    Best plan: checklist, saving 14.77 per new ticket

    Plan checklist changes where new tickets end
      ends in solved     78.95%  was 71.43%
      ends in abandoned  21.05%  was 28.57%

    """
  with_desk(busy_desk, three_open, () => {
    scenarios.write_file("plans.csv", plans_file)
    above = "{three_open_report}\n{priced}"
    expect run_command("--plans plans.csv stages.csv tickets.csv")
      == CommandResult { stdout: above }
    expect run_command("--plans plans.csv --backlog stages.csv tickets.csv")
      == CommandResult { stdout: "{above}\n{three_open_backlog}" }
  })
}

test "the backlog pays for its endings, and lists one that no ticket reaches" with scenarios {
  listed = """
    stage,kind,cost
    triage,work,2.50
    legal,work,300
    repair,work,40
    refunded,ending,25
    solved,ending,1.25
    spam,ending,7
    """
  rows = """
    ticket,stage
    T1,triage
    T2,triage
    T3,triage
    T4,triage
    T5,repair
    T6,solved
    T7,triage
    T1,repair
    T2,repair
    T3,repair
    T5,solved
    T7,repair
    T2,triage
    T3,solved
    T7,triage
    T2,refunded
    """
  stdout = """
    Tickets: 7 (4 finished, 3 unfinished)
    Never visited, so left out: legal
    Never reached, so forecast at 0%: spam
    New tickets start where these did: triage (5 tickets), repair (1 ticket), solved (1 ticket)

    Observed moves
      triage -> repair    80.00%  4 of 5
      triage -> refunded  20.00%  1 of 5
      repair -> triage    50.00%  2 of 4
      repair -> solved    50.00%  2 of 4

    From triage
      ends in refunded  33.33%  1/3
      ends in solved    66.67%  2/3
      ends in spam       0.00%  0
      visits to triage    1.67  5/3
      visits to repair    1.33  4/3
      expected cost      66.67  200/3

    From repair
      ends in refunded  16.67%  1/6
      ends in solved    83.33%  5/6
      ends in spam       0.00%  0
      visits to triage    0.83  5/6
      visits to repair    1.67  5/3
      expected cost      73.96  1775/24

    For a new ticket
      ends in refunded  26.19%  11/42
      ends in solved    73.81%  31/42
      ends in spam       0.00%  0
      visits to triage    1.31  55/42
      visits to repair    1.19  25/21
      expected cost      58.36  9805/168

    Saving per new ticket, if one rework step is removed
      repair -> triage  23.36  3925/168

    Best step to remove: repair -> triage, saving 23.36 per new ticket

    For a new ticket, without repair -> triage
      ends in refunded  14.29%  1/7
      ends in solved    85.71%  6/7
      ends in spam       0.00%  0
      expected cost      35.00  35

    For the unfinished tickets
      now at triage              2
      now at repair              1
      will end in refunded    0.83  5/6
      will end in solved      2.17  13/6
      will end in spam        0.00  0
      still to spend        162.29  3895/24

    """
  with_tool(() => {
    scenarios.write_file("stages.csv", listed)
    scenarios.write_file("tickets.csv", rows)
    expect run_command("stages.csv tickets.csv --backlog") == CommandResult { stdout }
  })
}

test "with no unfinished ticket, the backlog is one line" with scenarios {
  routes = ["repair review solved", "repair review repair abandoned"]
  today = """
    Tickets: 2 (2 finished, 0 unfinished)

    Observed moves
      repair -> review     66.67%  2 of 3
      repair -> abandoned  33.33%  1 of 3
      review -> repair     50.00%  1 of 2
      review -> solved     50.00%  1 of 2

    From repair
      ends in solved     50.00%  1/2
      ends in abandoned  50.00%  1/2
      visits to repair     1.50  3/2
      visits to review     1.00  1
      expected cost       55.00  55

    From review
      ends in solved     75.00%  3/4
      ends in abandoned  25.00%  1/4
      visits to repair     0.75  3/4
      visits to review     1.50  3/2
      expected cost       37.50  75/2

    For a new ticket
      ends in solved     50.00%  1/2
      ends in abandoned  50.00%  1/2
      visits to repair     1.50  3/2
      visits to review     1.00  1
      expected cost       55.00  55

    Saving per new ticket, if one rework step is removed
      review -> repair  18.33  55/3

    Best step to remove: review -> repair, saving 18.33 per new ticket

    For a new ticket, without review -> repair
      ends in solved     66.67%  2/3
      ends in abandoned  33.33%  1/3
      expected cost       36.67  110/3

    """
  expect_backlog(busy_desk, routes, today, "No tickets are unfinished.\n")
}

test "the backlog pays for a stage's repeats, but not for the visit that it's on" with scenarios {
  listed = """
    stage,kind,cost
    chase,work,4
    paid,ending,1
    """
  routes = ["chase chase paid", "chase chase chase"]
  today = """
    Tickets: 2 (1 finished, 1 unfinished)

    Observed moves
      chase -> chase  75.00%  3 of 4
      chase -> paid   25.00%  1 of 4

    From chase
      ends in paid     100.00%  1
      visits to chase     4.00  4
      expected cost      17.00  17

    For a new ticket
      ends in paid     100.00%  1
      visits to chase     4.00  4
      expected cost      17.00  17

    Saving per new ticket, if one rework step is removed
      chase -> chase  12.00  12

    Best step to remove: chase -> chase, saving 12.00 per new ticket

    For a new ticket, without chase -> chase
      ends in paid   100.00%  1
      expected cost     5.00  5

    """
  added = """
    For the unfinished tickets
      now at chase          1
      will end in paid   1.00  1
      still to spend    13.00  13

    """
  expect_backlog(listed, routes, today, added)
}

test "a backlog may have nothing left to spend" with scenarios {
  listed = """
    stage,kind,cost
    repair,work,30
    solved,ending,0
    """
  routes = ["repair solved", "repair", "repair"]
  today = """
    Tickets: 3 (1 finished, 2 unfinished)

    Observed moves
      repair -> solved  100.00%  1 of 1

    From repair
      ends in solved    100.00%  1
      visits to repair     1.00  1
      expected cost       30.00  30

    For a new ticket
      ends in solved    100.00%  1
      visits to repair     1.00  1
      expected cost       30.00  30

    There are no rework steps.

    """
  added = """
    For the unfinished tickets
      now at repair          2
      will end in solved  2.00  2
      still to spend      0.00  0

    """
  expect_backlog(listed, routes, today, added)
}

test "a mistake in the histories is still refused with --backlog" with scenarios {
  with_desk(busy_desk, ["repair solved", "repair parked"], () => {
    expect run_command("--backlog stages.csv tickets.csv") == CommandResult {
      exit_code: 1,
      stderr: "endup: tickets.csv:5: stage \"parked\" isn't in the stages file\n",
    }
  })
}

test "a second plans file is refused, even if it's the same" with scenarios {
  with_desk(busy_desk, ["repair review solved"], () => {
    scenarios.write_file("big.csv", "plan,stage,next,cut,instead,cost\nbig,repair,,,,1\n")
    scenarios.write_file("small.csv", "plan,stage,next,cut,instead,cost\nsmall,repair,,,,29\n")
    refusal = CommandResult {
      exit_code: 2,
      stderr: "endup: --plans was given twice (see --help)\n",
    }

    expect run_command("--plans big.csv --plans small.csv stages.csv tickets.csv") == refusal
    expect run_command("--plans big.csv stages.csv tickets.csv --plans=big.csv") == refusal
  })
}

test "a second --backlog loses nothing, and is allowed" with scenarios {
  with_tool(() => {
    expect run_command("--backlog --backlog stages.csv tickets.csv")
      == CommandResult { stdout: "{example_report}\n{backlog_report}" }
  })
}

// These tests run the real main on a simulated machine.
import server/scenarios { CommandResult, run_command, start_command }

const stages: [u8] = embed "../example/stages.csv"
const tickets: [u8] = embed "../example/tickets.csv"
const plans: [u8] = embed "../example/plans.csv"
const plans_report: Str = embed "../example/plans.txt"
const backlog_report: Str = embed "../example/backlog.txt"
const example_report: Str = embed "../example/report.txt"

fn with_tool(scene: fn()) {
  scenarios.run(main, autostart: false, () => {
    scenarios.write_file("stages.csv", stages)
    scenarios.write_file("tickets.csv", tickets)
    scenarios.write_file("plans.csv", plans)
    scene()
  })
}

test "the example, from a file or from standard input" with scenarios {
  with_tool(() => {
    expect run_command("stages.csv tickets.csv") == CommandResult { stdout: example_report }
    expect run_command("stages.csv", input: tickets) == CommandResult { stdout: example_report }
  })
}

test "a mistake in an input is located, and nothing is printed" with scenarios {
  with_tool(() => {
    expect run_command("tickets.csv stages.csv") == CommandResult {
      exit_code: 1,
      stderr: "endup: tickets.csv: the header has no column named \"kind\"\n",
    }

    expect run_command("stages.csv", input: "ticket,stage\n1,triage\n1,legal\n") == CommandResult {
      exit_code: 1,
      stderr: "endup: standard input:3: stage \"legal\" isn't in the stages file\n",
    }
  })
}

test "a wrong command line or a missing file exits with 2" with scenarios {
  with_tool(() => {
    expect run_command("stages.csv x")
      == CommandResult { exit_code: 2, stderr: "endup: \"x\": no such file or folder\n" }
    expect run_command("").exit_code == 2
    expect run_command("--help").stdout.contains("usage")
  })
}

test "a reader that goes away ends the tool with 141" with scenarios {
  with_tool(() => {
    command = start_command("stages.csv tickets.csv")
    command.close_output()
    expect command.wait_for_exit(1m) == 141
  })
}

test "a damaged file gives a report or a mistake" (is_in_stages: Bool, position: u16, new_byte: u8?)
    with scenarios {
  var damaged = if is_in_stages { copy stages } else { copy tickets }
  index = Int(position) % damaged.size
  if new_byte is some(byte) { damaged[index] = byte } else { damaged.truncate(index) }
  with_tool(() => {
    scenarios.write_file(if is_in_stages { "stages.csv" } else { "tickets.csv" }, damaged)
    result = run_command("stages.csv tickets.csv")
    expect result.exit_code == if result.stdout.is_empty() { 1 } else { 0 }
  })
}

test "the example's plans follow today's report" with scenarios {
  with_tool(() => {
    expected = CommandResult { stdout: "{example_report}\n{plans_report}" }
    expect run_command("--plans plans.csv stages.csv tickets.csv") == expected
    expect run_command("stages.csv --plans plans.csv", input: tickets) == expected
  })
}

test "the example's backlog follows today's report" with scenarios {
  with_tool(() => {
    expect run_command("--backlog stages.csv tickets.csv")
      == CommandResult { stdout: "{example_report}\n{backlog_report}" }
  })
}

test "an empty plans file exits with 1, and a missing one with 2" with scenarios {
  with_tool(() => {
    scenarios.write_file("plans.csv", "plan,stage,next,cut,instead,cost\n")
    expect run_command("--plans plans.csv stages.csv tickets.csv")
      == CommandResult { exit_code: 1, stderr: "endup: plans.csv: there are no plans\n" }
    expect run_command("--plans x stages.csv tickets.csv")
      == CommandResult { exit_code: 2, stderr: "endup: \"x\": no such file or folder\n" }
  })
}

test "a damaged plans file gives a report or a mistake" (position: u16, new_byte: u8?)
    with scenarios {
  var damaged = copy plans
  index = Int(position) % damaged.size
  if new_byte is some(byte) { damaged[index] = byte } else { damaged.truncate(index) }
  with_tool(() => {
    scenarios.write_file("plans.csv", damaged)
    result = run_command("--plans plans.csv stages.csv tickets.csv")
    expect result.exit_code == if result.stdout.is_empty() { 1 } else { 0 }
  })
}

// Each of `routes` is one ticket's stages, with spaces between them.
fn with_desk(stages_file: Str, routes: [Str], scene: fn()) {
  var rows = "ticket,stage\n"
  for ticket, route in routes {
    for stage in route.words() { rows += "T{ticket + 1},{stage}\n" }
  }

  with_tool(() => {
    scenarios.write_file("stages.csv", stages_file)
    scenarios.write_file("tickets.csv", rows)
    scene()
  })
}

const busy_desk = """
  stage,kind,cost
  repair,work,30
  review,work,10
  solved,ending,0
  abandoned,ending,0
  """

test "a second plans file is refused, even if it's the same" with scenarios {
  with_desk(busy_desk, ["repair review solved"], () => {
    scenarios.write_file("big.csv", "plan,stage,next,cut,instead,cost\nbig,repair,,,,1\n")
    scenarios.write_file("small.csv", "plan,stage,next,cut,instead,cost\nsmall,repair,,,,29\n")
    refusal = CommandResult {
      exit_code: 2,
      stderr: "endup: --plans was given twice (see --help)\n",
    }

    expect run_command("--plans big.csv --plans small.csv stages.csv tickets.csv") == refusal
    expect run_command("--plans big.csv stages.csv tickets.csv --plans=big.csv") == refusal
  })
}

test "a second --backlog loses nothing, and is allowed" with scenarios {
  with_tool(() => {
    expect run_command("--backlog --backlog stages.csv tickets.csv")
      == CommandResult { stdout: "{example_report}\n{backlog_report}" }
  })
}

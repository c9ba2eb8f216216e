// The example, the command line and reading the files. What the command prints for other inputs is
// tested in command_forecast.tests, command_plans.tests and command_backlog.tests.
import server/scenarios { CommandResult, run_command, start_command }
import ./desks { Desk }
import ./samples { plans_header }

const stages: [u8] = embed "../example/stages.csv"
const tickets: [u8] = embed "../example/tickets.csv"
const plans: [u8] = embed "../example/plans.csv"
const example_report: Str = embed "../example/report.txt"
const plans_report: Str = embed "../example/plans.txt"
const backlog_report: Str = embed "../example/backlog.txt"

fn example() -> Desk { Desk { stages, tickets, plans } }

// The example

test "the example, from a file or from standard input" with scenarios {
  expect example().output("stages.csv tickets.csv") == example_report
  expect example().output("stages.csv", input: tickets) == example_report
}

test "the example's plans follow today's report" with scenarios {
  expected = "{example_report}\n{plans_report}"
  expect example().output("--plans plans.csv stages.csv tickets.csv") == expected
  expect example().output("stages.csv --plans plans.csv", input: tickets) == expected
}

test "the example's backlog follows today's report" with scenarios {
  expect example().output("--backlog stages.csv tickets.csv")
    == "{example_report}\n{backlog_report}"
}

// The command line and the streams

test "a wrong command line or a missing file exits with 2" with scenarios {
  expect example().run("stages.csv x")
    == CommandResult { exit_code: 2, stderr: "endup: \"x\": no such file or folder\n" }
  expect example().run("").exit_code == 2
  expect example().run("--help").stdout.contains("usage")
}

test "a second plans file is refused, even if it's the same" with scenarios {
  desk = Desk("repair 30, review 10, [solved 0], [abandoned 0]", ["repair review solved"])
  desk.with_files(() => {
    scenarios.write_file("big.csv", "{plans_header}big,repair,,,,1\n")
    scenarios.write_file("small.csv", "{plans_header}small,repair,,,,29\n")
    refusal = CommandResult {
      exit_code: 2,
      stderr: "endup: --plans was given twice (see --help)\n",
    }

    expect run_command("--plans big.csv --plans small.csv stages.csv tickets.csv") == refusal
    expect run_command("--plans big.csv stages.csv tickets.csv --plans=big.csv") == refusal
  })
}

test "a second --backlog loses nothing, and is allowed" with scenarios {
  expect example().output("--backlog --backlog stages.csv tickets.csv")
    == "{example_report}\n{backlog_report}"
}

test "a reader that goes away ends the tool with 141" with scenarios {
  example().with_files(() => {
    command = start_command("stages.csv tickets.csv")
    command.close_output()
    expect command.wait_for_exit(1m) == 141
  })
}

// Reading the files

test "a spreadsheet's export is read, whatever its columns' order, case and quoting"
    with scenarios {
  stage_rows = [
    "\u{feff}Cost,Note,Stage,KIND",
    ` 12.50 ,"a ""quick"" fix",repair,Work`,
    ",,,",
    `0.125,, "on hold, parts" ,WORK`,
    ".5,,solved,Ending",
    "",
  ]
  ticket_rows = [
    "When,Stage,Ticket",
    "Mon,repair,A-1",
    "Mon,repair,a-1",
    "",
    `Tue,"on hold, parts",A-1`,
    "Tue,solved,a-1",
    "Wed, repair ,A-1",
    "Thu,solved,A-1",
  ]
  desk = Desk {
    stages: stage_rows.join("\r\n").into_bytes(),
    tickets: ticket_rows.join("\r\n").into_bytes(),
    plans: [],
  }

  expect desk.output() == desks.expected("spreadsheet_export.txt")
}

test "a ticket that goes on after an ending is refused at that row" with scenarios {
  rows = "ticket,stage\nT1,repair\nT1,solved\nT2,repair\nT1,repair\n"
  desk = Desk { ..Desk("repair 30, [solved 0]", []), tickets: rows.bytes }
  message = "ticket \"T1\" goes on after \"solved\", but an ending is never left"
  expect desk.run("stages.csv tickets.csv")
    == CommandResult { exit_code: 1, stderr: "endup: tickets.csv:5: {message}\n" }
}

test "a mistake in an input is located, and nothing is printed" with scenarios {
  expect example().run("tickets.csv stages.csv") == CommandResult {
    exit_code: 1,
    stderr: "endup: tickets.csv: the header has no column named \"kind\"\n",
  }

  expect example().run("stages.csv", input: "ticket,stage\n1,triage\n1,legal\n") == CommandResult {
    exit_code: 1,
    stderr: "endup: standard input:3: stage \"legal\" isn't in the stages file\n",
  }
}

test "an empty plans file exits with 1, and a missing one with 2" with scenarios {
  desk = Desk { ..example(), plans: plans_header.bytes }
  expect desk.run("--plans plans.csv stages.csv tickets.csv")
    == CommandResult { exit_code: 1, stderr: "endup: plans.csv: there are no plans\n" }
  expect desk.run("--plans x stages.csv tickets.csv")
    == CommandResult { exit_code: 2, stderr: "endup: \"x\": no such file or folder\n" }
}

// With no new byte, the file is cut short.
test "a damaged file gives a report or a mistake" (position: u16, new_byte: u8?) with scenarios {
  files = [
    ("stages.csv", stages, "stages.csv tickets.csv"),
    ("tickets.csv", tickets, "stages.csv tickets.csv"),
    ("plans.csv", plans, "--plans plans.csv stages.csv tickets.csv"),
  ]
  example().with_files(() => {
    for (name, contents, arguments) in files {
      var damaged = copy contents
      index = Int(position) % damaged.size
      if new_byte is some(byte) { damaged[index] = byte } else { damaged.truncate(index) }
      scenarios.write_file(name, damaged)
      result = run_command(arguments)
      expect result.exit_code == if result.stdout.is_empty() { 1 } else { 0 }
      scenarios.write_file(name, contents)
    }
  })
}

// These tests run the real main on a simulated machine.
import server/scenarios { CommandResult, run_command, start_command }

const stages: [u8] = embed "../example/stages.csv"
const tickets: [u8] = embed "../example/tickets.csv"
const example_report: Str = embed "../example/report.txt"

fn with_tool(scene: fn()) {
  scenarios.run(main, autostart: false, () => {
    scenarios.write_file("stages.csv", stages)
    scenarios.write_file("tickets.csv", tickets)
    scene()
  })
}

test "the example, from a file or from standard input" with scenarios {
  with_tool(() => {
    expect run_command("stages.csv tickets.csv") == CommandResult { stdout: example_report }
    expect run_command("stages.csv", input: tickets) == CommandResult { stdout: example_report }
  })
}

test "a mistake in an input is located, and nothing is printed" with scenarios {
  with_tool(() => {
    expect run_command("tickets.csv stages.csv") == CommandResult {
      exit_code: 1,
      stderr: "endup: tickets.csv: the header has no column named \"kind\"\n",
    }

    expect run_command("stages.csv", input: "ticket,stage\n1,triage\n1,legal\n") == CommandResult {
      exit_code: 1,
      stderr: "endup: standard input:3: stage \"legal\" isn't in the stages file\n",
    }
  })
}

test "a wrong command line or a missing file exits with 2" with scenarios {
  with_tool(() => {
    expect run_command("stages.csv x")
      == CommandResult { exit_code: 2, stderr: "endup: \"x\": no such file or folder\n" }
    expect run_command("").exit_code == 2
    expect run_command("--help").stdout.contains("usage")
  })
}

test "a reader that goes away ends the tool with 141" with scenarios {
  with_tool(() => {
    command = start_command("stages.csv tickets.csv")
    command.close_output()
    expect command.wait_for_exit(1m) == 141
  })
}

test "a damaged file gives a report or a mistake" (is_in_stages: Bool, position: u16, new_byte: u8?)
    with scenarios {
  var damaged = if is_in_stages { copy stages } else { copy tickets }
  index = Int(position) % damaged.size
  if new_byte is some(byte) { damaged[index] = byte } else { damaged.truncate(index) }
  with_tool(() => {
    scenarios.write_file(if is_in_stages { "stages.csv" } else { "tickets.csv" }, damaged)
    result = run_command("stages.csv tickets.csv")
    expect result.exit_code == if result.stdout.is_empty() { 1 } else { 0 }
  })
}

// Runs the real main on a simulated machine, for the tests of the command.
//
// Where an output is long, a test shows just the lines that it's about. It then compares the whole
// output with a file in test/expected.
import server/scenarios { CommandResult, run_command }
import ./main
import ./samples { plans_header }

// The contents of stages.csv, tickets.csv and plans.csv.
pub data Desk { stages: List<u8>, tickets: List<u8>, plans: List<u8> }

// `stages` has each stage's name and cost, with the endings in brackets, as in
// "repair 30, [solved 0]". Each of `routes` is one ticket's stages, with spaces between them.
pub fn Desk.new(stages: Str, routes: List<Text>) -> Desk {
  var stages_file = "stage,kind,cost\n", tickets_file = "ticket,stage\n"
  for stage in stages.split_text(", ") {
    kind = if stage.starts_with("[") { "ending" } else { "work" }
    stages_file += stage.trim_prefix("[").trim_suffix("]").replace(" ", ",{kind},") + "\n"
  }

  for ticket, route in routes {
    for stage in route.words() { tickets_file += "T{ticket + 1},{stage}\n" }
  }

  Desk { stages: stages_file.into_bytes(), tickets: tickets_file.into_bytes(), plans: [] }
}

pub fn Desk.with_plans(self, rows: Str) -> Desk {
  Desk { ..self, plans: concat([plans_header, rows, "\n"]) }
}

pub fn Desk.with_files(self, scene: fn()) {
  scenarios.run(main.main, autostart: false, () => {
    scenarios.write_file("stages.csv", @stages)
    scenarios.write_file("tickets.csv", @tickets)
    scenarios.write_file("plans.csv", @plans)
    scene()
  })
}

pub fn Desk.run(self, arguments: Str, input: [u8] = []) -> CommandResult {
  var result = CommandResult {}
  @with_files(() => { result = run_command(arguments, input: input) })
  result
}

// Returns what's printed by a command that has to succeed.
pub fn Desk.output(self, arguments: Str = "stages.csv tickets.csv", input: [u8] = []) -> Text {
  result = @run(arguments, input)
  expect (result.exit_code, result.stderr) == (0, "")
  result.stdout
}

// Returns what the options add to today's report, which has to come first and be unchanged.
pub fn Desk.added_by(self, options: Str) -> Text {
  today = "{@output()}\n"
  whole = @output("{options} stages.csv tickets.csv")
  expect whole.starts_with(today)
  whole[today.size..]
}

const expected_files = embed "../test/expected/"

pub fn expected(name: Str) -> Text {
  (_, contents) = expected_files.first_where(file => file.0 == name) else panic("no file {name}")
  contents.utf8() else panic("{name} isn't UTF-8")
}

// Expects the excerpt's lines, in order. A line of "..." stands for any that are left out.
pub fn expect_excerpt(output: Str, excerpt: Str) {
  var rest = "\n{output}"
  for lines in excerpt.split_text("\n...\n") {
    expect rest.contains("\n{lines}\n")
    rest = "\n{rest.cut_text("\n{lines}\n").1 else panic("it's there")}"
  }
}

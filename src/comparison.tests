// Compares the whole report with the model's, and its parts with each other, on many inputs.
import random
import ./generators {
  Listed, Tickets, model_stages, random_stages, random_visits, read_records, with_random_plans,
  words_of, write_plans,
}
import ./model
import ./report { report, report_on }
import ./samples

// The lettered stages, against the model

// Returns what the model prints for the sample stages.
fn model_report(words: Str) -> Text {
  var visits = List<model.Visit>()
  for ticket, history in samples.histories_of(words) {
    for stage in history { visits.push(model.Visit { ticket, stage }) }
  }

  model.report(samples.lettered_model_stages(), visits)
}

test "the whole report matches the model" (tickets: Tickets) {
  words = words_of(tickets)
  expect report(words) == model_report(words)
}

test "loops beside traps match the model" {
  words = each(
    "abaY abY acc",
    "abaY abcc aaY",
    "abcbcaZ abdede bY",
    "edcbabcdeY cZ",
    "aeabcbY ad Z",
    "babcbY caca",
  )
  expect report(words) == model_report(words)
}

test "traps that lie behind a step back match the model" {
  // Every ticket starts at c, so one removal, or either of two, may cut off the trap at e.
  words = [
    "cZ cbaee",
    each("", "cbacY"),
    each("", "cbcdY"),
    each("", "cacZ"),
    each("", "cbe"),
    each("", "cccY"),
    each("", "cbabZ"),
  ].join(" ")
  expect report(words) == model_report(words)
}

// Any stages and plans, against the model

// Writes the files, and compares what the program makes of them with the model's report, with
// and without the backlog.
fn expect_model_report(listed: [Listed], visits: [model.Visit], changes: [model.Change] = []) {
  plans_file = write_plans(changes)
  expected = model.report(model_stages(listed), visits, changes)
  records = read_records(listed, visits) catch problem {
    expect problem.message == expected
    return
  }

  expect report_on(records, plans_file) == expected
  expect report_on(records, plans_file, with_backlog: true)
    == "{expected}\n{model.backlog(model_stages(listed), visits)}"
}

test "any stages, with mixed rows, match the model" (seed: u32) {
  var rng = random.new(seed)
  for size in 1..=7 {
    listed = random_stages(edit rng, size)
    expect_model_report(listed, random_visits(edit rng, listed))
  }
}

test "any plans, with mixed rows, match the model" (seed: u32) {
  set_time_limit(120s)

  with_random_plans(seed, (listed, visits, changes) => expect_model_report(listed, visits, changes))
}

test "every set of moves among three work stages and an ending matches the model" {
  set_time_limit(120s)

  // The ending comes first, two stages cost the same, and one is free.
  listed = [
    Listed { is_ending: true, cost: :half },
    Listed { is_ending: false, cost: :one },
    Listed { is_ending: false, cost: :free },
    Listed { is_ending: false, cost: :one },
  ]
  for moves in 1..4096 {
    var visits = List<model.Visit>()
    for ticket in 0..12 {
      if ((moves >> ticket) & 1) == 0 { continue }
      visits.push(model.Visit { ticket, stage: 1 + ticket / 4 })
      visits.push(model.Visit { ticket, stage: ticket % 4 })
    }

    expect_model_report(listed, visits)
  }
}

// The warnings, against the figures

// Returns the items on the line that begins with `label`, or none of them if there's no such line.
fn listed_after(text: Str, label: Str) -> List<Text> {
  rest = text.cut_text("\n{label}: ").1 else return []
  rest.cut('\n').0.split_text(", ").map(item => "{item}")
}

// Returns the last word of each ending's row under `heading`, which in a forecast is its exact
// chance.
fn endings_under(text: Str, heading: Str) -> Map<Text, Text> {
  var endings = Map<Text, Text>()
  rest = text.cut_text("\n{heading}\n").1 else return endings
  for row in rest.cut_text("\n\n").0.lines() {
    words = row.words().list()
    if words is ["ends", "in", name, ..] { endings[name] = words[words.size - 1] }
  }

  endings
}

test "just the endings that are forecast at 0% are said to be never reached" (tickets: Tickets) {
  text = report(words_of(tickets))
  chances = endings_under(text, "For a new ticket")
  expect listed_after(text, "Never reached, so forecast at 0%")
    == chances.keys().filter(ending => chances.get(ending) == "0")
}

test "no plan is called best without just the endings whose chances it changes" (seed: u32) {
  set_time_limit(120s)

  with_random_plans(seed, (listed, visits, changes) => {
    records = read_records(listed, visits) catch problem {
      expect problem.message == "no ticket has an onward route"
      return
    }

    text = report_on(records, write_plans(changes))
    best = listed_after(text, "Best plan").first() else return
    before = endings_under(text, "For a new ticket")
    after = endings_under(text, "For a new ticket, with plan {best}")
    expect endings_under(text, "Plan {best} changes where new tickets end").keys()
      == before.keys().filter(ending => after.get(ending) != before.get(ending))
  })
}

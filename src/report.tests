import random
import ./model
import ./plan_file
import ./process
import ./samples { plans_header, records_of }

fn report_on(records: Records, plans_file: Str? = none, with_backlog: Bool = false) -> Text {
  today = records.to_chain()
  plans = if plans_file is some(text) { plan_file.read(text, records, today) } else { List<Plan>() }
  write(records, today, plans, with_backlog)
}

// Returns the report, or the reason that there's none.
fn report(words: Str) -> Text {
  report_on(records_of(words)) catch problem { problem.message }
}

test "unfinished tickets are counted, and traps are named" {
  expect report("aY abcb ad").starts_with("""
    Tickets: 3 (1 finished, 2 unfinished)
    Never visited, so left out: e
    No onward route seen, so left out: d (1 ticket)
    Never reached, so forecast at 0%: Z

    Observed moves
      a -> b   50.00%  1 of 2
      a -> Y   50.00%  1 of 2
      b -> c  100.00%  1 of 1
      c -> b  100.00%  1 of 1

    Trap at b: a loop with no way out, made of b, c

    From a
    """)
}

test "stages with no onward route are named in order, each with its tickets" {
  expect report("aY adc {"d ".repeat(1200)}")
    .contains("\nNo onward route seen, so left out: c (1 ticket), d (1201 tickets)\nNever reached")
}

test "a stage's name can't control the terminal" {
  var records = records_of("aba b c")
  records.process.stages[0].name = "\u{1b}[2J"
  records.no_onward_route[0].name = "\u{1b}[2J"
  records.unreached[0] = "\u{1b}[2J"
  expect not report_on(records).contains("\u{1b}")
}

test "a trap has a chance of its own, and no finite visits or cost" {
  expect report("abY acdc").contains("""
    From a
      ends in Y                50.00%  1/2
      ends in Z                 0.00%  0
      trapped at c             50.00%  1/2
      visits to a                1.00  1
      visits to b                0.50  1/2
      visits to c          not finite
      visits to d          not finite
      expected cost        not finite
      spent outside traps        2.00  2

    From b
      ends in Y      100.00%  1
      ends in Z        0.00%  0
      trapped at c     0.00%  0
      visits to b       1.00  1
      expected cost     2.00  2

    From c
      ends in Y           0.00%  0
      ends in Z           0.00%  0
      trapped at c      100.00%  1
      visits to c    not finite
      visits to d    not finite
      expected cost  not finite

    From d
    """)
}

test "the best removal is named, with its ties and what it would change" {
  expect report("aaaY bbZ aY").ends_with("""
    Saving per new ticket, if one rework step is removed
      a -> a  0.67  2/3
      b -> b  0.67  2/3

    Best step to remove: a -> a, saving 0.67 per new ticket
    Tied with: b -> b

    For a new ticket, without a -> a
      ends in Y      66.67%  2/3
      ends in Z      33.33%  1/3
      expected cost    5.33  16/3

    """)
}

test "no removal is advised unless it saves something" {
  expect report("abY").ends_with("\nThere are no rework steps.\n")
  expect report("aba").ends_with("\nThere are no rework steps outside traps.\n")
  expect report("aY abaY abZ")
    .ends_with("  b -> a  -1.00  -1\n\nNo rework step can be removed at a saving.\n")
  expect report("abaY abcc").ends_with("""
    Saving per new ticket outside traps, if one rework step is removed
      b -> a  none  more tickets would be trapped

    No rework step can be removed at a saving.

    """)
}

test "a removal that makes the cost finite beats any finite saving" {
  // Only the tickets that are sent back from b to a can get into the trap at e.
  expect report("babcccZ baee").ends_with("""
    Saving per new ticket outside traps, if one rework step is removed
      b -> a  -7.50  -15/2, and no new ticket would be trapped
      c -> c   3.00  3

    Best step to remove: b -> a, which makes the expected cost finite

    For a new ticket, without b -> a
      ends in Y        0.00%  0
      ends in Z      100.00%  1
      trapped at e     0.00%  0
      expected cost    21.00  21

    """)
  expect report("babZ baee").contains("Best step to remove: b -> a,")
}

test "the stages' order decides which half of a detour is the step back" {
  // Rejected work is mended at a, above c, or at e, below it. One ticket is abandoned there.
  expect report("cY cacY caZ").contains("Best step to remove: c -> a,")
  expect report("cY cecY").contains("Best step to remove: c -> e,")
  expect report("cY cecY ceZ").contains("Best step to remove: e -> c,")
}

test "an unfinished ticket's rows look like rework if they're repeated or reversed" {
  expect report("abY ab").ends_with("\nThere are no rework steps.\n")
  expect report(each("abY abab", "abY ba")).contains("Best step to remove: b -> a,")
}

// Returns what the backlog adds to the report, which is otherwise the same.
fn backlog_section(words: Str) -> Text {
  whole = report_on(records_of(words), with_backlog: true)
  whole.strip_prefix("{report(words)}\n") else panic("the report above the backlog changed")
}

test "a backlog that can be trapped has no finite cost" {
  expect backlog_section("abY acdc a") == """
    For the unfinished tickets
      now at a                         1
      now at c                         1
      will end in Y                 0.50  1/2
      will end in Z                 0.00  0
      will be trapped at c          1.50  3/2
      still to spend          not finite
      to spend outside traps        1.00  1

    """
  expect backlog_section("abY acdc").ends_with("  still to spend        not finite\n")
}

test "a ticket with no onward route is counted where it is, and leaves the cost unknown" {
  expect backlog_section("acZ ab b c a") == """
    For the unfinished tickets
      now at a                        1
      now at b                        2
      now at c                        1
      will end in Y                0.00  0
      will end in Z                2.00  2
      no forecast                     2  no onward route seen
      still to spend          not known
      to spend on the others      23.00  23

    """
}

test "a backlog with no forecast at all isn't said to cost nothing" {
  expect backlog_section("aZ abc") == """
    For the unfinished tickets
      now at c                1
      will end in Y        0.00  0
      will end in Z        0.00  0
      no forecast             1  no onward route seen
      still to spend  not known

    """
}

test "a trap makes the backlog's cost not finite, whatever else isn't known" {
  // The loop at c is a trap, since its only exit is left out. No ticket is in it now.
  expect backlog_section("aZ accd a").ends_with("""
      will be trapped at c                        0.50  1/2
      no forecast                                    1  no onward route seen
      still to spend                        not finite
      to spend on the others outside traps        5.00  5

    """)
}

test "a trap that no unfinished ticket can reach doesn't make the cost infinite" {
  expect backlog_section("aZ ccd a").ends_with("""
      will be trapped at c         0.00  0
      no forecast                     1  no onward route seen
      still to spend          not known
      to spend on the others      10.00  10

    """)
}

test "a queue's name can't control the terminal" {
  var records = records_of("aY b")
  records.unfinished[0].name = "\u{1b}[2J"
  expect report_on(records, with_backlog: true).contains("now at \u{fffd}[2J")
}

// Returns what the model prints for the sample stages.
fn model_report(words: Str) -> Text {
  var visits = List<model.Visit>()
  for ticket, history in samples.histories_of(words) {
    for stage in history { visits.push(model.Visit { ticket, stage }) }
  }

  model.report(samples.lettered_model_stages(), visits)
}

test "a plan's name can't control the terminal" {
  name = "p\u{1b}\t\nq"
  rows = "\"{name}\",a,,,,0\n\"{name}2\",a,,,,0"
  text = report_on(records_of("aY"), plans_header + rows)
  expect text.count("p\u{fffd}\u{fffd}\u{fffd}q") == 8
  expect report_on(records_of("aZ"), plans_header + "\"{name}\",a,Z,100%,Y,")
    .contains("\nPlan p\u{fffd}\u{fffd}\u{fffd}q changes where")
}

test "an ending's chance is shown to change, however slightly" {
  rows = "p,a,b,0.{"0".repeat(30)}1%,Y,"
  expect report_on(records_of("abZ aY"), plans_header + rows).ends_with("""
    Best plan: p, saving <0.01 per new ticket

    Plan p changes where new tickets end
      ends in Y  50.00%  was 50.00%
      ends in Z  50.00%  was 50.00%

    """)
}

type Work = a | b | c | d | e
type Close = unfinished | solved | abandoned
type Route = List<Work> where 1 <= it.size <= 6
type Tickets = List<(Route, Close)> where 1 <= it.size <= 10

fn words_of(tickets: Tickets) -> Text {
  tickets
    .map(((route, close)) => {
      ending = match close {
        :unfinished => ""
        :solved => "Y"
        :abandoned => "Z"
      }

      route.map(stage => stage.name).join("") + ending
    })
    .join(" ")
}

test "the whole report matches the model" (tickets: Tickets) {
  words = words_of(tickets)
  expect report(words) == model_report(words)
}

// Returns the items on the line that begins with `label`, or none of them if there's no such line.
fn listed_after(text: Str, label: Str) -> List<Text> {
  rest = text.cut_text("\n{label}: ").1 else return []
  rest.cut('\n').0.split_text(", ").map(item => "{item}")
}

// Returns the last word of each ending's row under `heading`, which in a forecast is its exact
// chance.
fn endings_under(text: Str, heading: Str) -> Map<Text, Text> {
  var endings = Map<Text, Text>()
  rest = text.cut_text("\n{heading}\n").1 else return endings
  for row in rest.cut_text("\n\n").0.lines() {
    words = row.words().list()
    if words is ["ends", "in", name, ..] { endings[name] = words[words.size - 1] }
  }

  endings
}

test "just the endings that are forecast at 0% are said to be never reached" (tickets: Tickets) {
  text = report(words_of(tickets))
  chances = endings_under(text, "For a new ticket")
  expect listed_after(text, "Never reached, so forecast at 0%")
    == chances.keys().filter(ending => chances.get(ending) == "0")
}

test "loops beside traps match the model" {
  words = each(
    "abaY abY acc",
    "abaY abcc aaY",
    "abcbcaZ abdede bY",
    "edcbabcdeY cZ",
    "aeabcbY ad Z",
    "babcbY caca",
  )
  expect report(words) == model_report(words)
}

test "traps that lie behind a step back match the model" {
  // Every ticket starts at c, so one removal, or either of two, may cut off the trap at e.
  words = [
    "cZ cbaee",
    each("", "cbacY"),
    each("", "cbcdY"),
    each("", "cacZ"),
    each("", "cbe"),
    each("", "cccY"),
    each("", "cbabZ"),
  ].join(" ")
  expect report(words) == model_report(words)
}

table Cost   | written: Str | thousandths: Int {
  free       | "0"          | 0
  free_cents | "0.00"       | 0
  one        | "1"          | 1000
  seven      | "7."         | 7000
  half       | ".5"         | 500
  eighth     | "0.125"      | 125
  tiny       | "0.001"      | 1
  with_cents | "12.50"      | 12_500
}

data Listed { is_ending: Bool, cost: Cost }

fn model_stages(listed: [Listed]) -> List<model.Stage> {
  List.filled_by(listed.size, at => model.Stage {
    name: "s{at}",
    is_ending: listed[at].is_ending,
    cost_in_thousandths: listed[at].cost.thousandths,
  })
}

fn plan_row(change: model.Change) -> Text {
  cells = match change.action {
    :cost(thousandths) => ",,,{(F64(thousandths) / 1000.0)}"
    :cut(cut) => {
      instead = if cut.instead is some(to) { "s{to}" } else { "" }
      "s{cut.next},{F64(cut.eighths) * 12.5}%,{instead},"
    }
  }

  "{change.plan},s{change.stage},{cells}\n"
}

fn read_records(listed: [Listed], visits: [model.Visit]) -> Records {
  var stages_file = "stage,kind,cost\n"
  for at, Listed { is_ending, cost } in listed {
    stages_file += "s{at},{if is_ending { "ending" } else { "work" }},{cost.written}\n"
  }

  rows = visits.map(visit => "{visit.ticket},s{visit.stage}\n").join("")
  Records.read("ticket,stage\n{rows}", process.read(stages_file))
}

fn write_plans(changes: [model.Change]) -> Text? {
  if changes.is_empty() { return none }
  plans_header + changes.map(change => plan_row(change)).join("")
}

// Writes the files, and compares what the program makes of them with the model's report, with
// and without the backlog.
fn expect_model_report(listed: [Listed], visits: [model.Visit], changes: [model.Change] = []) {
  plans_file = write_plans(changes)
  expected = model.report(model_stages(listed), visits, changes)
  records = read_records(listed, visits) catch problem {
    expect problem.message == expected
    return
  }

  expect report_on(records, plans_file) == expected
  expect report_on(records, plans_file, with_backlog: true)
    == "{expected}\n{model.backlog(model_stages(listed), visits)}"
}

// Three tickets are open at a time, so their rows are mixed. Each stage has only a few moves, so
// that traps and separate loops are common.
fn random_visits(edit rng: random.Rng, listed: [Listed]) -> List<model.Visit> {
  next_stages = listed.map(_ => List.filled_by(1 + rng.below(4), _ => rng.below(listed.size)))
  var visits = List<model.Visit>(), open = List<model.Visit?>.filled(3, none)
  for row in 0..=rng.below(40) {
    slot = rng.below(3)
    visit = if open[slot] is some(last) and not listed[last.stage].is_ending and rng.below(8) > 0 {
      choices = next_stages[last.stage]
      model.Visit { ticket: last.ticket, stage: choices[rng.below(choices.size)] }
    } else {
      model.Visit { ticket: row, stage: rng.below(listed.size) }
    }

    open[slot] = visit
    visits.push(visit)
  }

  visits
}

test "any stages, with mixed rows, match the model" (seed: u32) {
  var rng = random.new(seed)
  for size in 1..=7 {
    listed = List.filled_by(size, _ => {
      Listed { is_ending: rng.below(4) == 0, cost: Cost.all[rng.below(Cost.all.size)] }
    })

    expect_model_report(listed, random_visits(edit rng, listed))
  }
}

// Half of the cuts take the whole move, so that plans often make traps and avoid them.
fn random_plan(edit rng: random.Rng, plan: Str, moves: Map<Int, List<Int>>) -> List<model.Change> {
  var stages = moves.keys(), changes = List<model.Change>()
  rng.shuffle(edit stages)
  for stage in stages.first_items(3) {
    if rng.below(3) == 0 {
      cost = Cost.all[rng.below(Cost.all.size)]
      changes.push(model.Change { plan, stage, action: :cost(cost.thousandths) })
    }

    observed = moves.get(stage) else panic("it's a key")
    var targets = List<Int>()
    for next in observed {
      if rng.below(2) == 0 { targets.push(next) }
    }

    for next in targets {
      is_blank = targets.size < observed.size and rng.below(2) == 0
      others = stages.filter(other => other != next)
      if others.is_empty() { continue }
      instead = if is_blank { none } else { some(others[rng.below(others.size)]) }
      eighths = if rng.below(2) == 0 { 8 } else { 1 + rng.below(7) }
      changes.push(model.Change { plan, stage, action: :cut(model.Cut { next, eighths, instead }) })
    }
  }

  changes
}

// Draws stages, histories and four plans, once for each number of stages up to six.
fn with_random_plans(seed: u32, check: fn([Listed], [model.Visit], [model.Change])) {
  var rng = random.new(seed)
  for size in 1..=6 {
    listed = List.filled_by(size, _ => {
      Listed { is_ending: rng.below(4) == 0, cost: Cost.all[rng.below(Cost.all.size)] }
    })

    visits = random_visits(edit rng, listed)
    moves = model.reported_moves(model_stages(listed), visits)
    var changes = List<model.Change>()
    for plan in ["p", "q", "r", "s"] { changes.extend(random_plan(edit rng, plan, moves)) }
    rng.shuffle(edit changes)
    check(listed, visits, changes)
  }
}

test "any plans, with mixed rows, match the model" (seed: u32) {
  set_time_limit(120s)

  with_random_plans(seed, (listed, visits, changes) => expect_model_report(listed, visits, changes))
}

test "no plan is called best without just the endings whose chances it changes" (seed: u32) {
  set_time_limit(120s)

  with_random_plans(seed, (listed, visits, changes) => {
    records = read_records(listed, visits) catch problem {
      expect problem.message == "no ticket has an onward route"
      return
    }

    text = report_on(records, write_plans(changes))
    best = listed_after(text, "Best plan").first() else return
    before = endings_under(text, "For a new ticket")
    after = endings_under(text, "For a new ticket, with plan {best}")
    expect endings_under(text, "Plan {best} changes where new tickets end").keys()
      == before.keys().filter(ending => after.get(ending) != before.get(ending))
  })
}

test "every set of moves among three work stages and an ending matches the model" {
  set_time_limit(120s)

  // The ending comes first, two stages cost the same, and one is free.
  listed = [
    Listed { is_ending: true, cost: :half },
    Listed { is_ending: false, cost: :one },
    Listed { is_ending: false, cost: :free },
    Listed { is_ending: false, cost: :one },
  ]
  for moves in 1..4096 {
    var visits = List<model.Visit>()
    for ticket in 0..12 {
      if ((moves >> ticket) & 1) == 0 { continue }
      visits.push(model.Visit { ticket, stage: 1 + ticket / 4 })
      visits.push(model.Visit { ticket, stage: ticket % 4 })
    }

    expect_model_report(listed, visits)
  }
}

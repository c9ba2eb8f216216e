// Words the results for a person. A number is shown rounded and then exactly, because an exact
// fraction can be too long to take in.
import printf
import unicode
import ./appraisal { Appraisal, Shift }
import ./backlog { Backlog }
import ./chain { Chain }
import ./forecast { Forecast, Solution }
import ./fraction { Fraction }
import ./histories { Tally }
import ./outcomes { Outcomes }
import ./plan { Plan }
import ./records { Records }
import ./rework { Step }
import ./savings { Best, Verdict }

type Row = List<Text>

const not_finite = "not finite"

// `chain` is the one that `records` describe.
pub fn write(records: Records, chain: Chain, plans: [Plan], with_backlog: Bool) -> Text {
  solution = forecast.solve(chain)
  var sections: List<Text> = [
    describe_opening(records, chain),
    describe_moves(chain),
    describe_traps(chain, solution.outcomes),
  ]
  for stage in 0..chain.size() {
    if chain.is_ending(stage) { continue }
    rows = forecast_rows(solution, solution.from_stage(stage))
    sections.push(section("From {chain.name(stage)}", rows))
  }

  sections.push(section("For a new ticket", forecast_rows(solution, solution.for_new_ticket())))
  sections.extend(describe_rework(solution))
  if not plans.is_empty() { sections.extend(describe_plans(solution, plans)) }
  if with_backlog {
    sections.push(describe_backlog(solution, records.unfinished))
  }

  sections.filter(text => not text.is_empty()).join("\n")
}

fn describe_opening(records: Records, chain: Chain) -> Text {
  total = records.ticket_count
  finished = records.finished()
  without_a_route = records.no_onward_route.map(stage => with_tickets(stage.name, stage.tickets))
  var text = line("Tickets: {total} ({finished} finished, {total - finished} unfinished)")
  text += list_line("Never visited, so left out", records.unvisited)
  text += list_line("No onward route seen, so left out", without_a_route)
  text += list_line("Never reached, so forecast at 0%", records.unreached)

  // A history that's missing its beginning can't be told from a new ticket, except by where it
  // starts.
  var starts = List<Text>()
  for stage, tickets in chain.starts {
    if tickets > 0 { starts.push(with_tickets(chain.name(stage), tickets)) }
  }

  if starts.size > 1 {
    text += list_line("New tickets start where these did", starts)
  }

  text
}

fn with_tickets(name: Str, tickets: Size) -> Text {
  "{name} ({tickets} {if tickets == 1 { "ticket" } else { "tickets" }})"
}

fn describe_moves(chain: Chain) -> Text {
  var rows = List<Row>()
  for from, moves in chain.moves {
    for to, count in moves.by_stage.value {
      if count.is_zero() { continue }
      rows.push([
        move_name(chain, from, to),
        moves.chance(to).percent(),
        "{count} of {moves.total}",
      ])
    }
  }

  section("Observed moves", rows)
}

fn describe_traps(chain: Chain, outcomes: Outcomes) -> Text {
  var text = ""
  for at, outcome in outcomes.all {
    :trap(first) = outcome else continue
    members = outcomes.members(at).map(stage => "{chain.name(stage)}").join(", ")
    text += line("Trap at {chain.name(first)}: a loop with no way out, made of {members}")
  }

  text
}

fn forecast_rows(solution: Solution, expected: Forecast) -> List<Row> {
  chance_rows(solution, expected) + visit_rows(solution, expected) + cost_rows(expected)
}

fn chance_rows(solution: Solution, expected: Forecast) -> List<Row> {
  outcome_rows(solution, "ends in", "trapped at", expected.chances, chance_row)
}

// Returns a row for each ending, and then one for each trap. `figures` has one for each outcome.
fn outcome_rows(
  solution: Solution,
  ending_label: Str,
  trap_label: Str,
  figures: [Fraction],
  row: fn(Str, Fraction) -> Row,
) -> List<Row> {
  chain = solution.chain
  var endings = List<Row>(), traps = List<Row>()
  for at, outcome in solution.outcomes.all {
    match outcome {
      :ending(stage) => endings.push(row("{ending_label} {chain.name(stage)}", figures[at]))
      :trap(first) => traps.push(row("{trap_label} {chain.name(first)}", figures[at]))
    }
  }

  endings + traps
}

// Leaves out the stages that can't be reached, and the endings, whose visits equal their chances.
fn visit_rows(solution: Solution, expected: Forecast) -> List<Row> {
  var rows = List<Row>()
  for stage, visits in expected.visits {
    label = "visits to {solution.chain.name(stage)}"
    if solution.outcomes.of_stage[stage] is some(at) {
      is_reached = expected.chances[at].sign() > 0
      if solution.outcomes.is_trapped(stage) and is_reached { rows.push([label, not_finite]) }
    } else if visits.sign() > 0 {
      rows.push(amount_row(label, visits))
    }
  }

  rows
}

fn cost_rows(expected: Forecast) -> List<Row> {
  if expected.cost() is some(cost) { return [amount_row("expected cost", cost)] }

  // A ticket that starts in a trap spends nothing outside it, and a 0 there would mislead.
  var rows: List<Row> = [["expected cost", not_finite]]
  if expected.spent_outside_traps.sign() > 0 {
    rows.push(amount_row("spent outside traps", expected.spent_outside_traps))
  }

  rows
}

fn scope_of_savings(today: Solution) -> Text {
  if today.outcomes.all.any(outcome => outcome is :trap(_)) { " outside traps" } else { "" }
}

fn describe_rework(solution: Solution) -> List<Text> {
  scope = scope_of_savings(solution)
  steps = rework.find_steps(solution)
  if steps.is_empty() { return [line("There are no rework steps{scope}.")] }

  rows = steps.map(step => verdict_row(step_name(solution, step), step.removal))
  listing = section("Saving per new ticket{scope}, if one rework step is removed", rows)
  advice = rework.advise(solution, steps)
    else return [listing, line("No rework step can be removed at a saving.")]

  rows_after = chance_rows(solution, advice.after) + cost_rows(advice.after)
  [
    listing,
    describe_best("Best step to remove", advice.best, scope, at => step_name(solution, steps[at])),
    section("For a new ticket, without {step_name(solution, steps[advice.best.at])}", rows_after),
  ]
}

fn step_name(solution: Solution, step: Step) -> Text {
  move_name(solution.chain, step.from, step.to)
}

// What the report needs of an appraisal. Keeping each plan's solved process would fill the memory.
data PricedPlan { name: Text, sections: List<Text>, verdict: Verdict, shifts: List<Shift> }

fn price_plan(today: Solution, plan: Plan) -> PricedPlan {
  Appraisal { changed, after, verdict, shifts } = appraisal.appraise(plan, today)
  sections: List<Text> = [
    section("Plan {plan.name}", change_rows(plan, today.chain, changed.chain)),
    describe_traps(changed.chain, changed.outcomes),
    section("For a new ticket, with plan {plan.name}", forecast_rows(changed, after)),
  ]
  PricedPlan { name: plan.name, sections, verdict, shifts }
}

fn describe_plans(today: Solution, plans: [Plan]) -> List<Text> {
  scope = scope_of_savings(today)
  priced = plans.map(plan => price_plan(today, plan))
  var sections = priced.flat_map(plan => plan.sections)
  rows = priced.map(plan => verdict_row(plan.name, plan.verdict))
  sections.push(section("Saving per new ticket{scope}, by plan", rows))
  best = savings.find_best(priced.map(plan => plan.verdict))
    else return sections + [line("No plan gives a saving.")]

  sections.push(describe_best("Best plan", best, scope, at => priced[at].name))
  sections.push(describe_shifts(today.chain, priced[best.at]))
  sections
}

// Words the winner and its ties. `name` gives the name of the change at a position.
fn describe_best(title: Str, best: Best, scope: Str, name: fn(Size) -> Text) -> Text {
  gain = if best.saving.makes_cost_finite {
    "which makes the expected cost finite"
  } else {
    "saving {best.saving.outside_traps.rounded()} per new ticket{scope}"
  }

  var text = line("{title}: {name(best.at)}, {gain}")
  for tie in best.ties { text += line("Tied with: {name(tie)}") }
  text
}

fn describe_shifts(chain: Chain, plan: PricedPlan) -> Text {
  rows: List<Row> = plan.shifts.map(shift => {
    ["ends in {chain.name(shift.ending)}", shift.after.percent(), "was {shift.before.percent()}"]
  })

  section("Plan {plan.name} changes where new tickets end", rows)
}

fn change_rows(plan: Plan, today: Chain, changed: Chain) -> List<Row> {
  var rows = List<Row>()
  for from in plan.cuts.keys().sorted() {
    moves = changed.moves[from]
    for to in 0..today.size() {
      if today.moves[from].has(to) or moves.has(to) {
        rows.push(chance_row(move_name(today, from, to), moves.chance(to)))
      }
    }
  }

  for stage in plan.costs.keys().sorted() {
    cost = Fraction(changed.process.stages[stage].cost, changed.process.cost_scale)
    rows.push(amount_row("cost of {today.name(stage)}", cost))
  }

  rows
}

fn describe_backlog(today: Solution, queues: [Tally]) -> Text {
  if queues.is_empty() { return line("No tickets are unfinished.") }

  expected = Backlog(today, queues)
  var rows: List<Row> = queues.map(queue => ["now at {queue.name}", "{queue.tickets}"])
  rows += outcome_rows(today, "will end in", "will be trapped at", expected.tickets, amount_row)
  if expected.no_forecast > 0 {
    rows.push(["no forecast", "{expected.no_forecast}", "no onward route seen"])
  }

  section("For the unfinished tickets", rows + budget_rows(expected))
}

// The total is for all the tickets, so the part of it that can be priced never stands in for it.
fn budget_rows(expected: Backlog) -> List<Row> {
  amount = expected.to_spend_outside_traps
  (total, part) = match (expected.can_be_trapped, expected.no_forecast > 0) {
    (false, false) => return [amount_row("still to spend", amount)]
    (false, true) => ("not known", "to spend on the others")
    (true, false) => (not_finite, "to spend outside traps")
    (true, true) => (not_finite, "to spend on the others outside traps")
  }

  var rows: List<Row> = [["still to spend", total]]
  if amount.sign() > 0 { rows.push(amount_row(part, amount)) }
  rows
}

fn verdict_row(name: Str, verdict: Verdict) -> Row {
  match verdict {
    :saves(saving) => {
      note = if saving.makes_cost_finite { ", and no new ticket would be trapped" } else { "" }
      [name, saving.outside_traps.rounded(), saving.outside_traps.exact() + note]
    }
    :traps_more => [name, "none", "more tickets would be trapped"]
    :leaves_no_way_out => [name, "none", "tickets would have no way out"]
  }
}

fn chance_row(label: Str, chance: Fraction) -> Row { [label, chance.percent(), chance.exact()] }

fn amount_row(label: Str, amount: Fraction) -> Row { [label, amount.rounded(), amount.exact()] }

fn move_name(chain: Chain, from: Size, to: Size) -> Text {
  "{chain.name(from)} -> {chain.name(to)}"
}

// A stage's name comes from a file, so it mustn't be able to control the terminal.
fn line(text: Str) -> Text { "{printf.replace_control_chars(text)}\n" }

// Returns the items on one line after a label, or nothing if there are none.
fn list_line(label: Str, items: [Text]) -> Text {
  if items.is_empty() { "" } else { line("{label}: {items.join(", ")}") }
}

// Returns a heading above an indented table, or nothing if there are no rows.
fn section(heading: Str, rows: [Row]) -> Text {
  if rows.is_empty() { return "" }
  var text = line(heading)
  for row in unicode.format_table(rows, [:left, :right]).lines() { text += "  {row}\n" }
  text
}

// A slow and plain version of the whole report. It shares no code with the program: it works
// backward from the outcomes by Cramer's rule, solves each removal afresh, and renumbers nothing.

pub data Stage { name: Text, is_ending: Bool, cost_in_thousandths: Int }

// A row of the histories file. `stage` is a position in the stages file.
pub data Visit { ticket: Int, stage: Int }

// Rows of the plans file. A share is counted in eighths.
pub data Change { plan: Text, stage: Int, action: Action }
pub type Action = cost(thousandths: Int) | cut(Cut)
pub data Cut { next: Int, eighths: Int, instead: Int? }

type Model { stages: List<Stage>, counts: List<List<Int>>, starts: List<Int> }

// It's in lowest terms, and `bottom` is positive.
type Ratio { top: i128, bottom: i128 }

fn Ratio.new(top: i128, bottom: i128) -> Ratio {
  var common = bottom, rest = max(top, -top)
  while rest != 0 { (common, rest) = (rest, common % rest) }
  Ratio { top: top / common, bottom: bottom / common }
}

fn Ratio.minus(self, other: Ratio) -> Ratio {
  Ratio(@top * other.bottom - other.top * @bottom, @bottom * other.bottom)
}

fn Ratio.plus(self, other: Ratio) -> Ratio { @minus(Ratio(-other.top, other.bottom)) }

fn Ratio.times(self, top: Int, bottom: Int) -> Ratio { Ratio(@top * top, @bottom * bottom) }

fn Ratio.exact(self) -> Text {
  if @bottom == 1 { "{@top}" } else { "{@top}/{@bottom}" }
}

fn Ratio.rounded(self) -> Text {
  hundredths = (200 * max(@top, -@top) + @bottom) / (2 * @bottom)
  if hundredths == 0 and @top > 0 { return "<0.01" }
  if hundredths == 0 and @top < 0 { return ">-0.01" }
  "{if @top < 0 { "-" } else { "" }}{hundredths / 100}.{hundredths / 10 % 10}{hundredths % 10}"
}

fn Ratio.percent(self) -> Text {
  if 99_995 * @bottom <= 100_000 * @top and @top < @bottom { return ">99.99%" }
  "{Ratio(100 * @top, @bottom).rounded()}%"
}

fn Model.all(self) -> List<Int> { List.filled_by(@stages.size, stage => stage) }

fn Model.name(self, stage: Int) -> Text { @stages[stage].name }

fn Model.names(self, stages: [Int]) -> Text { stages.map(stage => @name(stage)).join(", ") }

fn Model.is_ending(self, stage: Int) -> Bool { @stages[stage].is_ending }

// Follows observed moves from `start`, but not on from a stage numbered below `lowest`.
fn Model.reached(self, start: Int, lowest: Int = 0) -> List<Int> {
  var seen: List<Int> = [start], next = 0
  while seen.get(next) is some(from) {
    next += 1
    for to, count in @counts[from] {
      if from >= lowest and count > 0 { seen.push_unique(to) }
    }
  }

  seen.sorted()
}

fn Model.is_visited(self, stage: Int) -> Bool {
  @starts[stage] > 0 or @counts.any(row => row[stage] > 0)
}

fn Model.is_on_a_loop(self, stage: Int) -> Bool {
  @all().any(next => @counts[stage][next] > 0 and @reached(next).has(stage))
}

fn Model.has_no_onward_route(self, stage: Int) -> Bool {
  @is_visited(stage) and not @reached(stage).any(other => @is_ending(other) or @is_on_a_loop(other))
}

fn Model.is_trapped(self, stage: Int) -> Bool {
  not @is_ending(stage) and @reached(stage).all(other => @reached(other).has(stage))
}

// Returns the first stage of each trap.
fn Model.traps(self) -> List<Int> {
  @all().filter(stage => @is_visited(stage) and @is_trapped(stage) and @reached(stage)[0] == stage)
}

fn determinant(rows: [List<Int>], columns: [Int]) -> Int {
  if rows.is_empty() { return 1 }
  var total = 0
  for at, column in columns {
    if rows[0][column] == 0 { continue }
    term = rows[0][column] * determinant(rows[1..], columns.filter(other => other != column))
    total += if at % 2 == 0 { term } else { -term }
  }

  total
}

// The expected total of a reward for each visit, up to the first visit to an ending or a trap.
fn Model.expected(self, starts: [Int], reward: fn(Int) -> Int) -> Ratio {
  var rows = List<List<Int>>()
  for from in @all() {
    stops = @is_ending(from) or @is_trapped(from)
    var row = @counts[from].map(count => if stops { 0 } else { -count })
    total = if stops { 1 } else { @counts[from].sum() }
    row[from] += total
    row.push(total * reward(from))
    rows.push(row)
  }

  var top = 0
  for start, count in starts {
    if count == 0 { continue }
    top += count * determinant(rows, @all().map(at => if at == start { rows.size } else { at }))
  }

  Ratio(top, starts.sum() * determinant(rows, @all()))
}

fn Model.trap_chance(self, starts: [Int]) -> Ratio {
  @expected(starts, stage => if @is_trapped(stage) { 1 } else { 0 })
}

// The chance of coming to an ending, or to the trap that a stage is in.
fn Model.chance(self, starts: [Int], stage: Int) -> Ratio {
  @expected(starts, other => if @reached(stage).has(other) { 1 } else { 0 })
}

fn Model.spent(self, starts: [Int]) -> Ratio {
  thousandths = @expected(starts, stage => if @is_trapped(stage) {
    0
  } else {
    @stages[stage].cost_in_thousandths
  })

  Ratio(thousandths.top, thousandths.bottom * 1000)
}

fn table_text(heading: Str, rows: [(Text, Text, Text)]) -> Text {
  label_width = rows.map(row => row.0.size).max() else return ""
  figure_width = rows.map(row => row.1.size).max() else return ""
  var text = "{heading}\n"
  for (label, figure, detail) in rows {
    line = "  {label.pad_end(label_width)}  {figure.pad_start(figure_width)}  {detail}"
    text += "{line.trim_end()}\n"
  }

  text
}

fn Model.forecast(self, heading: Str, starts: [Int], with_visits: Bool = true) -> Text {
  var rows = List<(Text, Text, Text)>()
  for stage in @all().filter(at => @is_ending(at)) + @traps() {
    chance = @chance(starts, stage)
    verb = if @is_ending(stage) { "ends in" } else { "trapped at" }
    rows.push(("{verb} {@name(stage)}", chance.percent(), chance.exact()))
  }

  for stage in @all() {
    is_reached = @all().any(start => starts[start] > 0 and @reached(start).has(stage))
    if not with_visits or not is_reached or @is_ending(stage) { continue }
    if @is_trapped(stage) {
      rows.push(("visits to {@name(stage)}", "not finite", ""))
    } else {
      visits = @expected(starts, other => if other == stage { 1 } else { 0 })
      rows.push(("visits to {@name(stage)}", visits.rounded(), visits.exact()))
    }
  }

  spent = @spent(starts)
  if @trap_chance(starts).top == 0 {
    rows.push(("expected cost", spent.rounded(), spent.exact()))
  } else {
    rows.push(("expected cost", "not finite", ""))
    if spent.top > 0 {
      rows.push(("spent outside traps", spent.rounded(), spent.exact()))
    }
  }

  table_text(heading, rows)
}

fn Model.is_rework(self, from: Int, to: Int) -> Bool {
  @counts[from][to] > 0
    and not @is_trapped(from)
    and @reached(to, lowest: from + 1).all(stage => @reached(stage).has(from))
}

// A removal or a plan that traps no more tickets, and the model that it leaves.
type Candidate { name: Text, changed: Model }

fn Model.judge(
  self,
  name: Str,
  changed: Model,
  edit candidates: List<Candidate>,
) -> (Text, Text, Text) {
  if @all().any(stage => changed.is_trapped(stage) and not @is_trapped(stage)) {
    return (name, "none", "tickets would have no way out")
  }

  if changed.trap_chance(@starts).minus(@trap_chance(@starts)).top > 0 {
    return (name, "none", "more tickets would be trapped")
  }

  candidates.push(Candidate { name, changed })
  saving = @spent(@starts).minus(changed.spent(@starts))
  is_cure = changed.is_finite() and not @is_finite()
  note = if is_cure { ", and no new ticket would be trapped" } else { "" }
  (name, saving.rounded(), saving.exact() + note)
}

fn Model.scope(self) -> Text {
  if @traps().is_empty() { "" } else { " outside traps" }
}

fn Model.rework(self) -> List<Text> {
  var rows = List<(Text, Text, Text)>(), candidates = List<Candidate>()
  for from in @all() {
    for to in @all().filter(stage => @is_rework(from, stage)) {
      step = "{@name(from)} -> {@name(to)}"
      var without = copy self
      without.counts[from][to] = 0
      rows.push(@judge(step, without, edit candidates))
    }
  }

  scope = @scope()
  if rows.is_empty() { return ["There are no rework steps{scope}.\n"] }
  [table_text("Saving per new ticket{scope}, if one rework step is removed", rows)]
    + @advice(candidates)
}

fn Model.is_finite(self) -> Bool { @trap_chance(@starts).top == 0 }

fn Model.is_cheaper_than(self, other: Model) -> Bool {
  if @is_finite() != other.is_finite() { return @is_finite() }
  @spent(@starts).minus(other.spent(@starts)).top < 0
}

// Returns the first of the cheapest candidates, and the words that name it and its ties.
fn Model.choose(self, candidates: [Candidate]) -> (Candidate, Text)? {
  cheapest = candidates.filter(one => {
    one.changed.is_cheaper_than(self)
      and not candidates.any(other => other.changed.is_cheaper_than(one.changed))
  })

  best = try cheapest.first()
  gain = if best.changed.is_finite() and not @is_finite() {
    "which makes the expected cost finite"
  } else {
    "saving {@spent(@starts).minus(best.changed.spent(@starts)).rounded()} per new ticket{@scope()}"
  }

  ties = cheapest[1..].map(tie => "Tied with: {tie.name}\n").join("")
  (best, "{best.name}, {gain}\n{ties}")
}

fn Model.advice(self, candidates: [Candidate]) -> List<Text> {
  (best, words) = @choose(candidates) else return ["No rework step can be removed at a saving.\n"]
  [
    "Best step to remove: {words}",
    best.changed.forecast("For a new ticket, without {best.name}", @starts, with_visits: false),
  ]
}

// Returns the chance of each move out of a stage, after making the cuts one by one.
fn Model.chances_after(self, from: Int, cuts: [Cut]) -> List<Ratio> {
  counts = @counts[from]
  uncut = @all().filter(to => counts[to] > 0 and not cuts.any(cut => cut.next == to))
  var chances = counts.map(count => Ratio(count, counts.sum()))
  for cut in cuts {
    taken = Ratio(counts[cut.next], counts.sum()).times(cut.eighths, 8)
    chances[cut.next] = chances[cut.next].minus(taken)
    if cut.instead is some(to) {
      chances[to] = chances[to].plus(taken)
    } else {
      for to in uncut {
        chances[to] = chances[to].plus(taken.times(counts[to], uncut.sum(other => counts[other])))
      }
    }
  }

  chances
}

// Returns the least counts that give these chances.
fn counts_for(chances: [Ratio]) -> List<Int> {
  var total: i128 = 1
  for chance in chances { total *= Ratio(total, chance.bottom).bottom }
  counts = chances.map(chance => Int(chance.top * total / chance.bottom))
  expect counts.sum() == total
  counts
}

// Returns the model that a plan's rows leave, and the lines that list its changes.
fn Model.under(self, plan: [Change]) -> (Model, List<(Text, Text, Text)>) {
  var changed = copy self, moves = List<(Text, Text, Text)>(), costs = List<(Text, Text, Text)>()
  for stage in @all() {
    var cuts = List<Cut>()
    for change in plan.filter(row => row.stage == stage) {
      match change.action {
        :cut(cut) => cuts.push(cut)
        :cost(thousandths) => {
          changed.stages[stage].cost_in_thousandths = thousandths
          cost = Ratio(thousandths, 1000)
          costs.push(("cost of {@name(stage)}", cost.rounded(), cost.exact()))
        }
      }
    }

    if cuts.is_empty() { continue }
    chances = @chances_after(stage, cuts)
    changed.counts[stage] = counts_for(chances)
    for to, chance in chances {
      if @counts[stage][to] == 0 and not cuts.any(cut => cut.instead == to) { continue }
      moves.push(("{@name(stage)} -> {@name(to)}", chance.percent(), chance.exact()))
    }
  }

  (changed, moves + costs)
}

fn Model.plans(self, changes: [Change]) -> List<Text> {
  if changes.is_empty() { return [] }
  var sections = List<Text>(), rows = List<(Text, Text, Text)>(), candidates = List<Candidate>()
  for name, plan in changes.group_by(change => change.plan) {
    (changed, lines) = @under(plan)
    sections.push(table_text("Plan {name}", lines))
    sections.push(changed.traps().map(first => changed.trap_line(first)).join(""))
    sections.push(changed.forecast("For a new ticket, with plan {name}", @starts))
    rows.push(@judge(name, changed, edit candidates))
  }

  sections.push(table_text("Saving per new ticket{@scope()}, by plan", rows))
  (best, words) = @choose(candidates) else return sections + ["No plan gives a saving.\n"]
  sections + ["Best plan: {words}", @changed_endings(best)]
}

fn Model.changed_endings(self, plan: Candidate) -> Text {
  var rows = List<(Text, Text, Text)>()
  for stage in @all().filter(at => @is_ending(at)) {
    was = @chance(@starts, stage)
    now = plan.changed.chance(@starts, stage)
    if now != was {
      rows.push(("ends in {@name(stage)}", now.percent(), "was {was.percent()}"))
    }
  }

  table_text("Plan {plan.name} changes where new tickets end", rows)
}

fn Model.observed_moves(self) -> Text {
  var rows = List<(Text, Text, Text)>()
  for from, counts in @counts {
    for to, count in counts {
      if count == 0 { continue }
      chance = Ratio(count, counts.sum())
      rows.push(("{@name(from)} -> {@name(to)}", chance.percent(), "{count} of {counts.sum()}"))
    }
  }

  table_text("Observed moves", rows)
}

fn Model.trap_line(self, first: Int) -> Text {
  expect @is_on_a_loop(first)
  "Trap at {@name(first)}: a loop with no way out, made of {@names(@reached(first))}\n"
}

fn Model.new(stages: [Stage], visits: [Visit]) -> Model {
  zeros = List.filled(stages.size, 0)
  var model = Model { stages, counts: List.filled(stages.size, zeros), starts: zeros }
  for at, visit in visits {
    if visits[..at].last_where(earlier => earlier.ticket == visit.ticket) is some(previous) {
      model.counts[previous.stage][visit.stage] += 1
    } else {
      model.starts[visit.stage] += 1
    }
  }

  model
}

fn Model.with_tickets(self, stage: Int, tickets: Int) -> Text {
  "{@name(stage)} ({tickets} ticket{if tickets > 1 { "s" } else { "" }})"
}

fn Model.opening(self, visits: [Visit]) -> Text {
  tickets = @starts.sum()
  finished = visits.count(visit => @is_ending(visit.stage))
  var text = "Tickets: {tickets} ({finished} finished, {tickets - finished} unfinished)\n"
  unvisited = @all().filter(stage => not @is_ending(stage) and not @is_visited(stage))
  if not unvisited.is_empty() { text += "Never visited, so left out: {@names(unvisited)}\n" }

  var left_out = List<Text>()
  for stage in @all().filter(at => @has_no_onward_route(at)) {
    visitors = Set.of(visits.filter(visit => visit.stage == stage).map(visit => visit.ticket)).size
    left_out.push(@with_tickets(stage, visitors))
  }

  if not left_out.is_empty() {
    text += "No onward route seen, so left out: {left_out.join(", ")}\n"
  }

  unreached = @all().filter(stage => @is_ending(stage) and not @is_visited(stage))
  if not unreached.is_empty() {
    text += "Never reached, so forecast at 0%: {@names(unreached)}\n"
  }

  starts = @all()
    .filter(stage => @starts[stage] > 0 and not @has_no_onward_route(stage))
    .map(stage => @with_tickets(stage, @starts[stage]))
  if starts.size > 1 {
    text += "New tickets start where these did: {starts.join(", ")}\n"
  }

  text
}

fn Model.cut_off(self, visits: [Visit]) -> Model {
  Model(@stages, visits.filter(visit => not @has_no_onward_route(visit.stage)))
}

// Returns each stage that's in the report, with the targets of its observed moves.
pub fn reported_moves(stages: [Stage], visits: [Visit]) -> Map<Int, List<Int>> {
  model = Model(stages, visits).cut_off(visits)
  reported = model.all().filter(stage => model.is_ending(stage) or model.is_visited(stage))
  Map.of(reported, from => (from, model.all().filter(to => model.counts[from][to] > 0)))
}

// Returns the report, or the reason that there's none.
pub fn report(stages: [Stage], visits: [Visit], changes: [Change] = []) -> Text {
  whole = Model(stages, visits)
  model = whole.cut_off(visits)
  if model.starts.sum() == 0 { return "no ticket has an onward route" }

  traps = model.traps().map(first => model.trap_line(first)).join("")
  var sections: List<Text> = [whole.opening(visits), model.observed_moves(), traps]
  for from in model.all().filter(stage => not model.is_ending(stage) and model.is_visited(stage)) {
    starts = model.all().map(stage => if stage == from { 1 } else { 0 })
    sections.push(model.forecast("From {model.name(from)}", starts))
  }

  sections.push(model.forecast("For a new ticket", model.starts))
  (sections + model.rework() + model.plans(changes)).filter(text => text != "").join("\n")
}

// Adds up what's ahead of the tickets that are `at` these stages, one at a time. Each makes a move,
// and then has all of the next stage's forecast to come.
fn Model.ahead(self, at: [Int], figure: fn([Int]) -> Ratio) -> Ratio {
  var total = Ratio(0, 1)
  for stage in at { total = total.plus(figure(@counts[stage])) }
  total
}

// Returns the section that --backlog adds.
pub fn backlog(stages: [Stage], visits: [Visit]) -> Text {
  last_stages = Map.of(visits, visit => (visit.ticket, visit.stage)).values()
  open = last_stages.filter(stage => not stages[stage].is_ending)
  if open.is_empty() { return "No tickets are unfinished.\n" }

  whole = Model(stages, visits)
  model = whole.cut_off(visits)
  going_on = open.filter(stage => not whole.has_no_onward_route(stage))
  var rows = List<(Text, Text, Text)>()
  for stage in model.all().filter(at => open.has(at)) {
    rows.push(("now at {model.name(stage)}", "{open.count(at => at == stage)}", ""))
  }

  var accounted_for = Ratio(open.size - going_on.size, 1)
  for stage in model.all().filter(at => model.is_ending(at)) + model.traps() {
    tickets = model.ahead(going_on, next => model.chance(next, stage))
    verb = if model.is_ending(stage) { "will end in" } else { "will be trapped at" }
    rows.push(("{verb} {model.name(stage)}", tickets.rounded(), tickets.exact()))
    accounted_for = accounted_for.plus(tickets)
  }

  expect accounted_for == Ratio(open.size, 1)
  is_known = going_on.size == open.size
  if not is_known {
    rows.push(("no forecast", "{open.size - going_on.size}", "no onward route seen"))
  }

  is_finite = not going_on.any(stage => model.reached(stage).any(at => model.is_trapped(at)))
  (label, total) = match (is_known, is_finite) {
    (true, true) => ("still to spend", "")
    (true, false) => ("to spend outside traps", "not finite")
    (false, true) => ("to spend on the others", "not known")
    (false, false) => ("to spend on the others outside traps", "not finite")
  }

  cost = model.ahead(going_on, next => model.spent(next))
  if total != "" { rows.push(("still to spend", total, "")) }
  if total == "" or cost.top > 0 { rows.push((label, cost.rounded(), cost.exact())) }
  table_text("For the unfinished tickets", rows)
}

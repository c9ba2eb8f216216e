// A slow and plain version of the whole report, for the sample stages. It shares no code with the
// program: it works backward from the outcomes by Cramer's rule, and solves each removal afresh.

const letters = "abcdeYZ"
const costs = [1, 2, 3, 4, 5, 0, 10]
const all = [0, 1, 2, 3, 4, 5, 6]

type Model { counts: [[Int; 7]; 7], starts: [Int; 7] }
type Ratio { top: Int, bottom: Int }

fn Ratio.minus(self, other: Ratio) -> Ratio {
  Ratio { top: @top * other.bottom - other.top * @bottom, bottom: @bottom * other.bottom }
}

fn Ratio.exact(self) -> Text {
  common = @top.abs().gcd(@bottom)
  if common == @bottom { "{@top / common}" } else { "{@top / common}/{@bottom / common}" }
}

fn name(stage: Int) -> Str { letters[stage..stage + 1] }

fn is_ending(stage: Int) -> Bool { stage >= 5 }

// Follows observed moves from `start`, but not on from a stage numbered below `lowest`.
fn Model.reaches(self, start: Int, goal: Int, lowest: Int = 0) -> Bool {
  var seen: List<Int> = [start], next = 0
  while seen.get(next) is some(from) {
    next += 1
    for to in all {
      if from >= lowest and @counts[from][to] > 0 { seen.push_unique(to) }
    }
  }

  seen.has(goal)
}

fn Model.is_visited(self, stage: Int) -> Bool {
  @starts[stage] > 0 or all.any(from => @counts[from][stage] > 0)
}

fn Model.is_trapped(self, stage: Int) -> Bool {
  not is_ending(stage) and all.all(other => not @reaches(stage, other) or @reaches(other, stage))
}

fn determinant(rows: [List<Int>], columns: [Int]) -> Int {
  if rows.is_empty() { return 1 }
  var total = 0
  for at, column in columns {
    if rows[0][column] == 0 { continue }
    term = rows[0][column] * determinant(rows[1..], columns.filter(other => other != column))
    total += if at % 2 == 0 { term } else { -term }
  }

  total
}

// The expected total of a reward for each visit, up to the first visit to an ending or a trap.
fn Model.expected(self, starts: [Int], reward: fn(Int) -> Int) -> Ratio {
  var rows = List<List<Int>>()
  for from in all {
    stops = is_ending(from) or @is_trapped(from)
    var row = all.map(to => if stops { 0 } else { -@counts[from][to] })
    total = if stops { 1 } else { @counts[from].sum() }
    row[from] += total
    row.push(total * reward(from))
    rows.push(row)
  }

  var top = 0
  for start, count in starts {
    if count > 0 {
      top += count * determinant(rows, all.map(at => if at == start { 7 } else { at }))
    }
  }

  Ratio { top, bottom: starts.sum() * determinant(rows, all) }
}

fn Model.trap_chance(self, starts: [Int]) -> Ratio {
  @expected(starts, stage => if @is_trapped(stage) { 1 } else { 0 })
}

fn Model.spent(self, starts: [Int]) -> Ratio {
  @expected(starts, stage => if @is_trapped(stage) { 0 } else { costs[stage] })
}

fn Model.forecast(self, heading: Str, starts: [Int], with_visits: Bool) -> List<Text> {
  var lines = List<Text>()
  for stage in all {
    is_first_of_trap = @is_visited(stage)
      and @is_trapped(stage)
      and all.all(other => other >= stage or not @reaches(stage, other))
    if is_ending(stage) or is_first_of_trap {
      chance = @expected(starts, other => if @reaches(stage, other) { 1 } else { 0 })
      verb = if is_ending(stage) { "ends in" } else { "trapped at" }
      lines.push("{verb} {name(stage)} = {chance.exact()}")
    }

    is_reached = all.any(start => starts[start] > 0 and @reaches(start, stage))
    if with_visits and is_reached and not is_ending(stage) {
      visits = @expected(starts, other => if other == stage { 1 } else { 0 }).exact()
      lines.push(
        "visits to {name(stage)} = {if @is_trapped(stage) { "not finite" } else { visits }}"
      )
    }
  }

  spent = @spent(starts)
  if @trap_chance(starts).top == 0 {
    lines.push("expected cost = {spent.exact()}")
  } else {
    lines.push("expected cost = not finite")
    if spent.top > 0 { lines.push("spent outside traps = {spent.exact()}") }
  }

  lines.map(line => "{heading}: {line}")
}

fn Model.is_rework(self, from: Int, to: Int) -> Bool {
  @counts[from][to] > 0
    and not @is_trapped(from)
    and all.all(stage => @reaches(stage, from) or not @reaches(to, stage, lowest: from + 1))
}

fn Model.rework(self) -> List<Text> {
  var lines = List<Text>(), best_lines = List<Text>(), best = Ratio { top: 0, bottom: 1 }
  for from in all {
    for to in all {
      if not @is_rework(from, to) { continue }
      step = "{name(from)} -> {name(to)}"
      var without = self
      without.counts[from][to] = 0
      if without.is_trapped(from) {
        lines.push("Saving: {step} = tickets would have no way out")
      } else if without.trap_chance(@starts).minus(@trap_chance(@starts)).top > 0 {
        lines.push("Saving: {step} = more tickets would be trapped")
      } else {
        saving = @spent(@starts).minus(without.spent(@starts))
        lines.push("Saving: {step} = {saving.exact()}")
        if i128(saving.top) * best.bottom > i128(best.top) * saving.bottom {
          best = saving
          best_lines = without.forecast("For a new ticket, without {step}", @starts, false)
        }
      }
    }
  }

  lines + best_lines
}

// Returns each figure as "heading: label = exact value", sorted. Each word is a ticket's history.
pub fn figures(words: Str) -> List<Text> {
  var model = Model { counts: [[0; 7]; 7], starts: [0; 7] }
  for word in words.words() {
    stages = word.bytes.map(letter => letters.find(letter) else panic("not a sample stage"))
    model.starts[stages[0]] += 1
    for at in 1..stages.size { model.counts[stages[at - 1]][stages[at]] += 1 }
  }

  var lines = model.forecast("For a new ticket", model.starts, true) + model.rework()
  for from in all {
    if is_ending(from) or not model.is_visited(from) { continue }
    lines += model.forecast(
      "From {name(from)}",
      all.map(at => if at == from { 1 } else { 0 }),
      true,
    )
    for to, count in model.counts[from] {
      if count == 0 { continue }
      lines.push(
        "Observed moves: {name(from)} -> {name(to)} = {count} of {model.counts[from].sum()}"
      )
    }
  }

  lines.sorted()
}

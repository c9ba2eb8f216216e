// Generated stages, histories and plans, and how they're written for the program and for the model.
import random
import ./model
import ./process
import ./records { Records }
import ./samples { plans_header }

// Tickets over the lettered stages

pub type Work = a | b | c | d | e
pub type Close = unfinished | solved | abandoned
pub type Route = List<Work> where 1 <= it.size <= 6
pub type Tickets = List<(Route, Close)> where 1 <= it.size <= 10

pub fn words_of(tickets: Tickets) -> Text {
  tickets
    .map(((route, close)) => {
      ending = match close {
        :unfinished => ""
        :solved => "Y"
        :abandoned => "Z"
      }

      route.map(stage => stage.name).join("") + ending
    })
    .join(" ")
}

// Any stages and plans

pub table Cost | written: Str | thousandths: Int {
  free         | "0"          | 0
  free_cents   | "0.00"       | 0
  one          | "1"          | 1000
  seven        | "7."         | 7000
  half         | ".5"         | 500
  eighth       | "0.125"      | 125
  tiny         | "0.001"      | 1
  with_cents   | "12.50"      | 12_500
}

pub data Listed { is_ending: Bool, cost: Cost }

fn random_cost(edit rng: random.Rng) -> Cost { Cost.all[rng.below(Cost.all.size)] }

pub fn random_stages(edit rng: random.Rng, size: Size) -> List<Listed> {
  List.filled_by(size, _ => Listed { is_ending: rng.below(4) == 0, cost: random_cost(edit rng) })
}

// Three tickets are open at a time, so their rows are mixed. Each stage has only a few moves, so
// that traps and separate loops are common.
pub fn random_visits(edit rng: random.Rng, listed: [Listed]) -> List<model.Visit> {
  next_stages = listed.map(_ => List.filled_by(1 + rng.below(4), _ => rng.below(listed.size)))
  var visits = List<model.Visit>(), open = List<model.Visit?>.filled(3, none)
  for row in 0..=rng.below(40) {
    slot = rng.below(3)
    visit = if open[slot] is some(last) and not listed[last.stage].is_ending and rng.below(8) > 0 {
      choices = next_stages[last.stage]
      model.Visit { ticket: last.ticket, stage: choices[rng.below(choices.size)] }
    } else {
      model.Visit { ticket: row, stage: rng.below(listed.size) }
    }

    open[slot] = visit
    visits.push(visit)
  }

  visits
}

// Half of the cuts take the whole move, so that plans often make traps and avoid them.
fn random_plan(edit rng: random.Rng, plan: Str, moves: Map<Int, List<Int>>) -> List<model.Change> {
  var stages = moves.keys(), changes = List<model.Change>()
  rng.shuffle(edit stages)
  for stage in stages.first_items(3) {
    if rng.below(3) == 0 {
      cost = random_cost(edit rng)
      changes.push(model.Change { plan, stage, action: :cost(cost.thousandths) })
    }

    observed = moves.get(stage) else panic("it's a key")
    var targets = List<Int>()
    for next in observed {
      if rng.below(2) == 0 { targets.push(next) }
    }

    for next in targets {
      is_blank = targets.size < observed.size and rng.below(2) == 0
      others = stages.filter(other => other != next)
      if others.is_empty() { continue }
      instead = if is_blank { none } else { some(others[rng.below(others.size)]) }
      eighths = if rng.below(2) == 0 { 8 } else { 1 + rng.below(7) }
      changes.push(model.Change { plan, stage, action: :cut(model.Cut { next, eighths, instead }) })
    }
  }

  changes
}

// Draws stages, histories and four plans, once for each number of stages up to six.
pub fn with_random_plans(seed: u32, check: fn([Listed], [model.Visit], [model.Change])) {
  var rng = random.new(seed)
  for size in 1..=6 {
    listed = random_stages(edit rng, size)
    visits = random_visits(edit rng, listed)
    moves = model.reported_moves(model_stages(listed), visits)
    var changes = List<model.Change>()
    for plan in ["p", "q", "r", "s"] { changes.extend(random_plan(edit rng, plan, moves)) }
    rng.shuffle(edit changes)
    check(listed, visits, changes)
  }
}

// Writing them down

pub fn model_stages(listed: [Listed]) -> List<model.Stage> {
  List.filled_by(listed.size, at => model.Stage {
    name: "s{at}",
    is_ending: listed[at].is_ending,
    cost_in_thousandths: listed[at].cost.thousandths,
  })
}

pub fn read_records(listed: [Listed], visits: [model.Visit]) -> Records {
  var stages_file = "stage,kind,cost\n"
  for at, Listed { is_ending, cost } in listed {
    stages_file += "s{at},{if is_ending { "ending" } else { "work" }},{cost.written}\n"
  }

  rows = visits.map(visit => "{visit.ticket},s{visit.stage}\n").join("")
  Records.read("ticket,stage\n{rows}", process.read(stages_file))
}

pub fn write_plans(changes: [model.Change]) -> Text? {
  if changes.is_empty() { return none }
  plans_header + changes.map(change => plan_row(change)).join("")
}

fn plan_row(change: model.Change) -> Text {
  cells = match change.action {
    :cost(thousandths) => ",,,{(F64(thousandths) / 1000.0)}"
    :cut(cut) => {
      instead = if cut.instead is some(to) { "s{to}" } else { "" }
      "s{cut.next},{F64(cut.eighths) * 12.5}%,{instead},"
    }
  }

  "{change.plan},s{change.stage},{cells}\n"
}

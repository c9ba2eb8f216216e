// Reads a plans file, and checks each of its rows against today's process.
import ./chain { Chain }
import ./plan { Cut, Plan }
import ./process { Amount }
import ./records { Records }
import ./sheet { Problem }

const columns: [Str; 6] = ["plan", "stage", "next", "cut", "instead", "cost"]

// A plan as it's written, before its numbers are brought to one scale.
type Draft {
  cuts: Map<Size, Map<Size, WrittenCut>> = Map(),
  costs: Map<Size, Amount> = Map(),
  places: Size = 0,  // the most that any of its numbers has
}

type WrittenCut { line: Int, share: Amount, instead: Size? }

// Returns the plans in order of first appearance. `today` is the chain that `records` describe.
pub fn read(contents: [u8], records: Records, today: Chain) -> List<Plan> {
  var drafts = Map<Text, Draft>()
  sheet.each_row(contents, columns, (line, cells) => {
    [name, stage, next, cut, instead, cost] = cells else panic("each column has a cell")
    if name.is_empty() { fail Problem { line, message: "the plan is blank" } }
    edit draft = drafts.get_or_insert(name, Draft {})
    from = find_stage(records, line, stage)
    if cost != "" and next == "" and cut == "" and instead == "" {
      draft.add_cost(today, line, from, process.read_cost(line, cost))
    } else if cost == "" and next != "" and cut != "" {
      to = find_stage(records, line, next)
      other = if instead == "" { none } else { some(find_stage(records, line, instead)) }
      draft.add_cut(today, from, to, WrittenCut {
        line,
        share: read_share(line, cut),
        instead: other,
      })
    } else {
      fail Problem {
        line,
        message: "a row needs either a cost alone, or next, cut and perhaps instead",
      }
    }
  })

  if drafts.is_empty() { fail Problem { line: none, message: "there are no plans" } }

  stranded = drafts.values().flat_map(draft => draft.stranded_cuts(today))
  if stranded.min_by(problem => problem.line else 0) is some(first) { fail first }

  drafts.map((name, draft) => draft.finish(name))
}

fn find_stage(records: Records, line: Int, name: Str) -> Size {
  if name.is_empty() { fail Problem { line, message: "the stage is blank" } }
  if records.process.stages.find_where(stage => stage.name == name) is some(at) { return at }

  reason = if records.unvisited.any(unvisited => unvisited == name) {
    "is left out of the report, since no ticket visited it"
  } else if records.no_onward_route.any(stage => stage.name == name) {
    "is left out of the report, since it has no onward route"
  } else {
    "isn't in the stages file"
  }

  fail Problem { line, message: "stage \"{name}\" {reason}" }
}

fn parse_share(text: Str) -> Amount? {
  share = try process.parse_amount(try text.strip_suffix("%"))
  whole = process.power_of_ten(share.places).mul_int(100)
  if share.digits.is_zero() or share.scaled(share.places).compare(whole) > 0 { none } else { share }
}

fn read_share(line: Int, text: Str) -> Amount {
  parse_share(text) else fail Problem {
    line,
    message: "the cut must be above 0% and at most 100%, such as 12.5%, not \"{text}\"",
  }
}

fn Draft.add_cost(edit self, today: Chain, line: Int, stage: Size, cost: Amount) {
  if @costs.has(stage) {
    fail Problem { line, message: "this plan already sets the cost of \"{today.name(stage)}\"" }
  }

  @places = max(@places, cost.places)
  @costs[stage] = cost
}

fn Draft.add_cut(edit self, today: Chain, from: Size, to: Size, cut: WrittenCut) {
  line = cut.line
  move = "\"{today.name(from)}\" -> \"{today.name(to)}\""
  if not today.moves[from].has(to) {
    fail Problem { line, message: "{move} isn't an observed move" }
  }

  if cut.instead == to {
    fail Problem { line, message: "instead can't be the same as next" }
  }

  @places = max(@places, cut.share.places)
  edit cuts = @cuts.get_or_insert(from, Map())
  if cuts.has(to) {
    fail Problem { line, message: "this plan already cuts {move}" }
  }

  cuts[to] = cut
}

// Returns a problem for each cut whose share has nowhere to go.
fn Draft.stranded_cuts(self, today: Chain) -> List<Problem> {
  var problems = List<Problem>()
  for from, cuts in @cuts {
    if cuts.size < today.moves[from].by_stage.count(weight => not weight.is_zero()) { continue }
    message =
      "instead can't be blank, since this plan cuts every move out of \"{today.name(from)}\""
    for _, cut in cuts {
      if cut.instead is none { problems.push(Problem { line: cut.line, message }) }
    }
  }

  problems
}

fn Draft.finish(self, name: Str) -> Plan {
  var plan = Plan { name, cuts: Map(), costs: Map(), scale: process.power_of_ten(@places) }
  for stage, cost in @costs { plan.costs[stage] = cost.scaled(@places) }
  for from, written in @cuts {
    edit cuts = plan.cuts.get_or_insert(from, Map())
    for to, cut in written {
      cuts[to] = Cut { share: cut.share.scaled(@places), instead: cut.instead }
    }
  }

  plan
}

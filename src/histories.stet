// Past tickets, and the stages that each of them visited.
import ./process { Stage }
import ./sheet { Problem }

// The stages that one ticket visited, in order.
pub type History = List<Size> where it.size > 0

// A stage's name, and a number of tickets.
pub data Tally { name: Text, tickets: Size }

// Reads a histories file, which has the columns ticket and stage, and a row for each visit.
pub fn read(contents: [u8], stages: [Stage]) -> List<History> {
  var tickets = Tickets(stages)
  sheet.each_row(contents, ["ticket", "stage"], (line, cells) => {
    tickets.add_row(line, cells[0], cells[1])
  })

  if tickets.by_id.is_empty() { fail Problem { line: none, message: "there are no tickets" } }
  tickets.by_id.values()
}

data Row { ticket: Text, stage: Size }

// The rows that have been read so far, grouped by ticket.
type Tickets {
  stages: List<Stage>,
  positions: Map<Text, Size>,
  by_id: Map<Text, History> = Map(),
  rows: ProofOnly<List<Row>> = proof_only([]),
}
  claim every name, at in @positions { at < @stages.size and @stages[at].name == name }
  claim every stage in @stages { @positions.has(stage.name) }

  // A ticket's history is its own rows, in their order, however they were mixed with others.
  claim every ticket: Text {
    match @by_id.get(ticket) {
      some(history) => history == stages_of(@rows, ticket)
      none => stages_of(@rows, ticket).is_empty()
    }
  }

spec fn stages_of(rows: [Row], ticket: Str) -> [Size] {
  rows.filter(row => row.ticket == ticket).map(row => row.stage)
}

fn Tickets.new(stages: [Stage]) -> Tickets {
  claim result.stages == stages and result.rows.is_empty()

  var positions = Map<Text, Size>()
  for position, stage in stages { positions[stage.name] = position }
  Tickets { stages, positions }
}

spec fn Tickets.has_ended(self, ticket: Str) -> Bool {
  @by_id.get(ticket) is some(history)
    and @stages.get(history[history.size - 1]) is some(latest)
    and latest.kind is :ending
}

fn Tickets.add_row(edit self, line: Int, ticket: Str, name: Str) {
  claim @stages == old @stages
  claim succeeds
    == (ticket != ""
      and @stages.any(stage => stage.name == name)
      and not (old self).has_ended(ticket))
  claim if succeeds {
    @rows.last() is some(row)
      and @rows == old @rows + [row]
      and row.ticket == ticket
      and @stages[row.stage].name == name
  }

  if ticket.is_empty() { fail Problem { line, message: "the ticket is blank" } }
  stage = @positions.get(name)
    else fail Problem { line, message: "stage \"{name}\" isn't in the stages file" }

  if edit @by_id.get(ticket) is some(history) {
    latest = @stages[history[history.size - 1]]
    if latest.kind is :ending { fail Problem { line, message: reopened(ticket, latest) } }
    history.push(stage)
  } else {
    @by_id[ticket] = [stage]
  }

  @rows = proof_only(@rows + [Row { ticket, stage }])
}

fn reopened(ticket: Str, ending: Stage) -> Text {
  "ticket \"{ticket}\" goes on after \"{ending.name}\", but an ending is never left"
}

pub spec fn was_visited(histories: [History], stage: Int) -> Bool {
  any history in histories {
    any visit in history { visit == stage }
  }
}

pub spec fn was_left(histories: [History], stage: Int) -> Bool {
  any history in histories {
    any step in 1..history.size { history[step - 1] == stage }
  }
}

pub fn count_visits(stage_count: Size, histories: [History]) -> List<Size> {
  claim result.size == stage_count
  claim every stage, count in result { (count > 0) == was_visited(histories, stage) }

  var visits = List<Size>.filled(stage_count, 0)
  for history in histories {
    for stage in history { visits[stage] += 1 }
  }

  visits
}

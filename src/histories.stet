// Past tickets, and the stages that each of them visited.
part histories_lemmas

import ./chain { Chain, was_seen }
import ./onward { has_onward_route, is_on_a_loop }
import ./outcomes { is_in_trap }
import ./process { Process, Stage }
import ./queues { are_the_queues, count_unfinished, find_queues }
import ./renumbering { without_unvisited }
import ./routes
import ./sheet { Problem }

// The stages that one ticket visited, in order.
pub type History = List<Size> where it.size > 0

// `process` and `histories` leave out the work stages that no ticket visited, and those with no
// onward route, since nothing is known about what follows them.
pub data Records {
  process: Process,
  histories: List<History>,
  ticket_count: Size,            // including the tickets that start at a stage that's left out
  unvisited: List<Text>,         // the work stages that are in no history
  no_onward_route: List<Tally>,  // each with the tickets that visited it
  unreached: List<Text>,         // the endings that are in no history
  unfinished: List<Tally>,       // by the stage of their last row, even if that's left out
}

// A stage's name, and a number of tickets.
pub data Tally { name: Text, tickets: Size }

// Returns how many tickets have reached an ending.
pub fn Records.finished(self) -> Int { @ticket_count - @unfinished.sum(queue => queue.tickets) }

// Reads a histories file, which has the columns ticket and stage, and a row for each visit.
pub fn read(contents: [u8], listed: Process) -> Records {
  var tickets = Tickets(listed.stages)
  sheet.each_row(contents, ["ticket", "stage"], (line, cells) => {
    tickets.add_row(line, cells[0], cells[1])
  })

  if tickets.by_id.is_empty() { fail Problem { line: none, message: "there are no tickets" } }

  records = Records(listed, tickets.by_id.values())
  if records.histories.is_empty() {
    fail Problem { line: none, message: "no ticket has an onward route" }
  }

  records
}

// Returns those among the first `count` stages.
spec fn names_without_a_route(chain: Chain, histories: [History], count: Int) -> [Text] {
  last = chain.process.stages.get(count - 1) else return []
  earlier = names_without_a_route(chain, histories, count - 1)
  if was_visited(histories, count - 1) and not has_onward_route(chain, count - 1) {
    earlier + [last.name]
  } else {
    earlier
  }
}

// Returns those among the first `count` stages.
spec fn names_never_reached(stages: [Stage], histories: [History], count: Int) -> [Text] {
  last = stages.get(count - 1) else return []
  earlier = names_never_reached(stages, histories, count - 1)
  if last.kind is :ending and not was_visited(histories, count - 1) {
    earlier + [last.name]
  } else {
    earlier
  }
}

fn Records.new(listed: Process, take histories: List<History>) -> Records {
  // Just the visited stages with no onward route are named as such, in the stages' order.
  claim if Chain.observe(listed, old histories) returns whole {
    result.no_onward_route.map(stage => stage.name)
      == names_without_a_route(whole, old histories, listed.stages.size)
  }

  // Just the endings that are in none of the whole histories are named as never reached, in order.
  claim result.unreached == names_never_reached(listed.stages, old histories, listed.stages.size)

  // Where an unfinished history stops is never by itself a trap.
  claim if Chain.observe(result.process, result.histories) returns kept {
    every stage in 0..kept.size() {
      if is_in_trap(kept, stage) { is_on_a_loop(kept, stage) }
    }
  }

  // The queues are those of the whole histories. They hold each unfinished ticket, and no other.
  claim are_the_queues(result.unfinished, listed.stages, old histories, listed.stages.size)
  claim result.ticket_count == (old histories).size
  claim result.unfinished.sum(queue => queue.tickets)
    == count_unfinished(listed.stages, old histories, listed.stages.size)

  ticket_count = histories.size
  unfinished = find_queues(listed.stages, histories)  // A cut history may stop at an earlier stage.
  has_route = onward.find_routes(listed, histories)

  // A stage with no onward route is on no loop, so each visit to it is by another ticket.
  visits = count_visits(listed.stages.size, histories)
  var unvisited = List<Text>(), no_onward_route = List<Tally>(), unreached = List<Text>()
  for position, stage in listed.stages {
    if stage.kind is :ending and visits[position] == 0 { unreached.push(stage.name) }
    if has_route[position] { continue }
    if visits[position] == 0 {
      unvisited.push(stage.name)
    } else {
      no_onward_route.push(Tally { name: stage.name, tickets: visits[position] })
    }
  }

  cut = onward.cut_off(histories, has_route)
  prove every stage, listing in listed.stages {
    if listing.kind is :work and was_visited(cut, stage) { was_left(cut, stage) }
  } by {
    prove every next in 0..has_route.size {
      if has_route[next] and was_seen(old histories, stage, next) { was_seen(cut, stage, next) }
    } by {
      chain.a_move_that_is_seen_counts(old histories, stage, next)
      chain.a_move_that_is_seen_counts(cut, stage, next)
    }
  }

  (process, kept) = without_unvisited(listed, cut)
  proof a_trap_is_a_loop(process, kept)
  Records {
    process,
    histories: kept,
    ticket_count,
    unvisited,
    no_onward_route,
    unreached,
    unfinished,
  }
}

data Row { ticket: Text, stage: Size }

// The rows that have been read so far, grouped by ticket.
type Tickets {
  stages: List<Stage>,
  positions: Map<Text, Size>,
  by_id: Map<Text, History> = Map(),
  rows: ProofOnly<List<Row>> = proof_only([]),
}
  claim every name, at in @positions { at < @stages.size and @stages[at].name == name }
  claim every stage in @stages { @positions.has(stage.name) }

  // A ticket's history is its own rows, in their order, however they were mixed with others.
  claim every ticket: Text {
    match @by_id.get(ticket) {
      some(history) => history == stages_of(@rows, ticket)
      none => stages_of(@rows, ticket).is_empty()
    }
  }

spec fn stages_of(rows: [Row], ticket: Str) -> [Size] {
  rows.filter(row => row.ticket == ticket).map(row => row.stage)
}

fn Tickets.new(stages: [Stage]) -> Tickets {
  claim result.stages == stages and result.rows.is_empty()

  var positions = Map<Text, Size>()
  for position, stage in stages { positions[stage.name] = position }
  Tickets { stages, positions }
}

spec fn Tickets.has_ended(self, ticket: Str) -> Bool {
  @by_id.get(ticket) is some(history)
    and @stages.get(history[history.size - 1]) is some(latest)
    and latest.kind is :ending
}

fn Tickets.add_row(edit self, line: Int, ticket: Str, name: Str) {
  claim @stages == old @stages
  claim succeeds
    == (ticket != ""
      and @stages.any(stage => stage.name == name)
      and not (old self).has_ended(ticket))
  claim if succeeds {
    @rows.last() is some(row)
      and @rows == old @rows + [row]
      and row.ticket == ticket
      and @stages[row.stage].name == name
  }

  if ticket.is_empty() { fail Problem { line, message: "the ticket is blank" } }
  stage = @positions.get(name)
    else fail Problem { line, message: "stage \"{name}\" isn't in the stages file" }

  if edit @by_id.get(ticket) is some(history) {
    latest = @stages[history[history.size - 1]]
    if latest.kind is :ending { fail Problem { line, message: reopened(ticket, latest) } }
    history.push(stage)
  } else {
    @by_id[ticket] = [stage]
  }

  @rows = proof_only(@rows + [Row { ticket, stage }])
}

fn reopened(ticket: Str, ending: Stage) -> Text {
  "ticket \"{ticket}\" goes on after \"{ending.name}\", but an ending is never left"
}

pub spec fn was_visited(histories: [History], stage: Int) -> Bool {
  any history in histories {
    any visit in history { visit == stage }
  }
}

pub spec fn was_left(histories: [History], stage: Int) -> Bool {
  any history in histories {
    any step in 1..history.size { history[step - 1] == stage }
  }
}

pub fn count_visits(stage_count: Size, histories: [History]) -> List<Size> {
  claim result.size == stage_count
  claim every stage, count in result { (count > 0) == was_visited(histories, stage) }

  var visits = List<Size>.filled(stage_count, 0)
  for history in histories {
    for stage in history { visits[stage] += 1 }
  }

  visits
}

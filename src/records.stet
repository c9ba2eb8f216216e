// What a forecast is made from: the histories without the stages that nothing is known about, and
// what the owner has to be told about those and the unfinished tickets.
part records_lemmas

import ./chain { Chain, was_seen }
import ./histories { History, Tally, count_visits, was_left, was_visited }
import ./onward { has_onward_route, is_on_a_loop }
import ./outcomes { is_in_trap }
import ./process { Kind, Process, Stage }
import ./queues { are_the_queues, count_unfinished, find_queues }
import ./renumbering { without_unvisited }
import ./routes
import ./sheet { Problem }

// `process` and `histories` leave out the work stages that no ticket visited, and those with no
// onward route, since nothing is known about what follows them. The other lists are in the
// stages' order.
pub data Records {
  process: Process,
  histories: List<History>,
  ticket_count: Size,            // including the tickets that start at a stage that's left out
  unvisited: List<Text>,         // the work stages that are in no history
  no_onward_route: List<Tally>,  // each with the tickets that visited it
  unreached: List<Text>,         // the endings that are in no history
  unfinished: List<Tally>,       // by the stage of their last row, even if that's left out
}

// Returns how many tickets have reached an ending.
pub fn Records.finished(self) -> Int { @ticket_count - @unfinished.sum(queue => queue.tickets) }

pub fn Records.to_chain(self) -> Chain { Chain.observe(@process, @histories) }

// `contents` is a histories file.
pub fn Records.read(contents: [u8], listed: Process) -> Records {
  records = Records(listed, histories.read(contents, listed.stages))
  if records.histories.is_empty() {
    fail Problem { line: none, message: "no ticket has an onward route" }
  }

  records
}

// Of the first `count` stages, returns the names of the visited ones that have no onward route.
spec fn names_without_a_route(chain: Chain, histories: [History], count: Int) -> [Text] {
  last = chain.process.stages.get(count - 1) else return []
  earlier = names_without_a_route(chain, histories, count - 1)
  if was_visited(histories, count - 1) and not has_onward_route(chain, count - 1) {
    earlier + [last.name]
  } else {
    earlier
  }
}

// Of the first `count` stages, returns the names of the endings that are in no history.
spec fn names_never_reached(stages: [Stage], histories: [History], count: Int) -> [Text] {
  last = stages.get(count - 1) else return []
  earlier = names_never_reached(stages, histories, count - 1)
  if last.kind is :ending and not was_visited(histories, count - 1) {
    earlier + [last.name]
  } else {
    earlier
  }
}

spec fn has_only_loops_as_traps(chain: Chain) -> Bool {
  every stage in 0..chain.size() {
    if is_in_trap(chain, stage) { is_on_a_loop(chain, stage) }
  }
}

fn Records.new(listed: Process, take histories: List<History>) -> Records {
  // Just the visited stages with no onward route are named as such, in the stages' order.
  claim if Chain.observe(listed, old histories) returns whole {
    result.no_onward_route.map(stage => stage.name)
      == names_without_a_route(whole, old histories, listed.stages.size)
  }

  // Just the endings that are in none of the whole histories are named as never reached, in order.
  claim result.unreached == names_never_reached(listed.stages, old histories, listed.stages.size)

  // Where an unfinished history stops is never by itself a trap.
  claim if Chain.observe(result.process, result.histories) returns kept {
    has_only_loops_as_traps(kept)
  }

  // The queues are those of the whole histories. They hold each unfinished ticket, and no other.
  claim are_the_queues(result.unfinished, listed.stages, old histories, listed.stages.size)
  claim result.ticket_count == (old histories).size
  claim result.unfinished.sum(queue => queue.tickets)
    == count_unfinished(listed.stages, old histories, listed.stages.size)

  // These are counted from the whole histories, since a cut one may stop at an earlier stage.
  ticket_count = histories.size
  unfinished = find_queues(listed.stages, histories)
  visits = count_visits(listed.stages.size, histories)

  has_route = onward.find_routes(listed, histories)
  (process, kept) = keep_onward_routes(listed, histories, has_route)
  Records {
    process,
    histories: kept,
    ticket_count,
    unvisited: find_unvisited(listed.stages, visits, :work),
    no_onward_route: find_without_a_route(listed.stages, visits, has_route),
    unreached: find_unvisited(listed.stages, visits, :ending),
    unfinished,
  }
}

fn find_unvisited(stages: [Stage], visits: [Size], kind: Kind) -> List<Text> {
  var names = List<Text>()
  for position, stage in stages {
    if stage.kind == kind and visits[position] == 0 { names.push(stage.name) }
  }

  names
}

// A stage with no onward route is on no loop, so each visit to it is by another ticket.
fn find_without_a_route(stages: [Stage], visits: [Size], has_route: [Bool]) -> List<Tally> {
  var tallies = List<Tally>()
  for position, stage in stages {
    if visits[position] > 0 and not has_route[position] {
      tallies.push(Tally { name: stage.name, tickets: visits[position] })
    }
  }

  tallies
}

// Returns the process and the histories with just the stages that have an onward route.
fn keep_onward_routes(
  listed: Process,
  take histories: List<History>,
  has_route: [Bool],
) -> (Process, List<History>) {
  proved require onward.is_one_move_back(listed, histories, has_route, has_route)
  proved require every history in histories { onward.never_regains_a_route(history, has_route) }
  claim if Chain.observe(result.0, result.1) returns kept { has_only_loops_as_traps(kept) }

  cut = onward.cut_off(histories, has_route)
  prove every stage, listing in listed.stages {
    if listing.kind is :work and was_visited(cut, stage) { was_left(cut, stage) }
  } by {
    prove every next in 0..has_route.size {
      if has_route[next] and was_seen(old histories, stage, next) { was_seen(cut, stage, next) }
    } by {
      chain.a_move_that_is_seen_counts(old histories, stage, next)
      chain.a_move_that_is_seen_counts(cut, stage, next)
    }
  }

  (process, kept) = without_unvisited(listed, cut)
  proof a_trap_is_a_loop(process, kept)
  (process, kept)
}

// What a forecast is made from: the histories without the stages that nothing is known about, and
// what the owner has to be told about those and the unfinished tickets.
part records_lemmas

import ./chain { Chain, was_seen }
import ./histories { History, Tally, count_visits, was_left, was_visited }
import ./onward { has_onward_route, is_on_a_loop }
import ./outcomes { is_in_trap }
import ./process { Process, Stage }
import ./queues { are_the_queues, count_unfinished, find_queues }
import ./renumbering { without_unvisited }
import ./routes
import ./sheet { Problem }

// `process` and `histories` leave out the work stages that no ticket visited, and those with no
// onward route, since nothing is known about what follows them.
pub data Records {
  process: Process,
  histories: List<History>,
  ticket_count: Size,            // including the tickets that start at a stage that's left out
  unvisited: List<Text>,         // the work stages that are in no history
  no_onward_route: List<Tally>,  // each with the tickets that visited it
  unreached: List<Text>,         // the endings that are in no history
  unfinished: List<Tally>,       // by the stage of their last row, even if that's left out
}

// Returns how many tickets have reached an ending.
pub fn Records.finished(self) -> Int { @ticket_count - @unfinished.sum(queue => queue.tickets) }

// `contents` is a histories file.
pub fn Records.read(contents: [u8], listed: Process) -> Records {
  records = Records(listed, histories.read(contents, listed.stages))
  if records.histories.is_empty() {
    fail Problem { line: none, message: "no ticket has an onward route" }
  }

  records
}

// Returns those among the first `count` stages.
spec fn names_without_a_route(chain: Chain, histories: [History], count: Int) -> [Text] {
  last = chain.process.stages.get(count - 1) else return []
  earlier = names_without_a_route(chain, histories, count - 1)
  if was_visited(histories, count - 1) and not has_onward_route(chain, count - 1) {
    earlier + [last.name]
  } else {
    earlier
  }
}

// Returns those among the first `count` stages.
spec fn names_never_reached(stages: [Stage], histories: [History], count: Int) -> [Text] {
  last = stages.get(count - 1) else return []
  earlier = names_never_reached(stages, histories, count - 1)
  if last.kind is :ending and not was_visited(histories, count - 1) {
    earlier + [last.name]
  } else {
    earlier
  }
}

fn Records.new(listed: Process, take histories: List<History>) -> Records {
  // Just the visited stages with no onward route are named as such, in the stages' order.
  claim if Chain.observe(listed, old histories) returns whole {
    result.no_onward_route.map(stage => stage.name)
      == names_without_a_route(whole, old histories, listed.stages.size)
  }

  // Just the endings that are in none of the whole histories are named as never reached, in order.
  claim result.unreached == names_never_reached(listed.stages, old histories, listed.stages.size)

  // Where an unfinished history stops is never by itself a trap.
  claim if Chain.observe(result.process, result.histories) returns kept {
    every stage in 0..kept.size() {
      if is_in_trap(kept, stage) { is_on_a_loop(kept, stage) }
    }
  }

  // The queues are those of the whole histories. They hold each unfinished ticket, and no other.
  claim are_the_queues(result.unfinished, listed.stages, old histories, listed.stages.size)
  claim result.ticket_count == (old histories).size
  claim result.unfinished.sum(queue => queue.tickets)
    == count_unfinished(listed.stages, old histories, listed.stages.size)

  ticket_count = histories.size
  unfinished = find_queues(listed.stages, histories)  // A cut history may stop at an earlier stage.
  has_route = onward.find_routes(listed, histories)

  // A stage with no onward route is on no loop, so each visit to it is by another ticket.
  visits = count_visits(listed.stages.size, histories)
  var unvisited = List<Text>(), no_onward_route = List<Tally>(), unreached = List<Text>()
  for position, stage in listed.stages {
    if stage.kind is :ending and visits[position] == 0 { unreached.push(stage.name) }
    if has_route[position] { continue }
    if visits[position] == 0 {
      unvisited.push(stage.name)
    } else {
      no_onward_route.push(Tally { name: stage.name, tickets: visits[position] })
    }
  }

  cut = onward.cut_off(histories, has_route)
  prove every stage, listing in listed.stages {
    if listing.kind is :work and was_visited(cut, stage) { was_left(cut, stage) }
  } by {
    prove every next in 0..has_route.size {
      if has_route[next] and was_seen(old histories, stage, next) { was_seen(cut, stage, next) }
    } by {
      chain.a_move_that_is_seen_counts(old histories, stage, next)
      chain.a_move_that_is_seen_counts(cut, stage, next)
    }
  }

  (process, kept) = without_unvisited(listed, cut)
  proof a_trap_is_a_loop(process, kept)
  Records {
    process,
    histories: kept,
    ticket_count,
    unvisited,
    no_onward_route,
    unreached,
    unfinished,
  }
}

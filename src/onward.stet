// Which stages have an onward route: observed moves that lead to an ending or to a loop. Nothing is
// known yet about what follows any other stage.
part onward_lemmas

import ./chain { Chain, makes_move, was_seen }
import ./histories { History }
import ./outcomes { count_reached }
import ./process { Process }
import ./routes { reaches }

pub spec fn is_on_a_loop(chain: Chain, stage: Int) -> Bool {
  any next in 0..chain.size() { chain.has_move(stage, next) and reaches(chain, next, stage) }
}

pub spec fn has_onward_route(chain: Chain, stage: Int) -> Bool {
  any last in 0..chain.size() {
    reaches(chain, stage, last) and (chain.is_ending(last) or is_on_a_loop(chain, last))
  }
}

// `after` flags the endings, and each stage that was seen to move to one that `before` flags.
pub spec fn is_one_move_back(
  process: Process,
  histories: [History],
  before: [Bool],
  after: [Bool],
) -> Bool {
  before.size == process.stages.size and after.size == before.size and every stage, flag in after {
    flag
      == (process.stages[stage].kind is :ending
        or any next in 0..before.size { before[next] and was_seen(histories, stage, next) })
  }
}

// Flags each stage that has an onward route. An ending has one, and an unvisited work stage hasn't.
pub fn find_routes(process: Process, histories: [History]) -> List<Bool> {
  claim is_one_move_back(process, histories, result, result)
  claim if Chain.observe(process, histories) returns chain {
    every stage, has_route in result { has_route == has_onward_route(chain, stage) }
  }

  moves = distinct_moves(histories)

  // Each round rules out the work stages whose moves all go to stages that were ruled out before.
  // The stages of a loop keep each other in.
  var may_have_route = List.filled(process.stages.size, true)
  loop {
    invariant may_have_route.size == process.stages.size
    invariant if Chain.observe(process, histories) returns chain {
      covers_the_routes(chain, may_have_route)
    }

    goes_on = one_move_back(process, moves, may_have_route)
    prove is_one_move_back(process, histories, may_have_route, goes_on)
    proof a_round_is_right(process, histories, may_have_route, goes_on)
    if goes_on == may_have_route { return goes_on }
    may_have_route = goes_on
  }
}

fn one_move_back(process: Process, moves: Set<(Size, Size)>, flags: [Bool]) -> List<Bool> {
  claim result.size == process.stages.size
  claim every stage, flag in result {
    flag
      == (process.stages[stage].kind is :ending
        or any next in 0..flags.size { flags[next] and moves.has((stage, next)) })
  }

  var goes_on = process.stages.map(stage => stage.kind is :ending)
  for (from, to) in moves {
    invariant goes_on.size == process.stages.size and every stage, flag in goes_on {
      flag
        == (process.stages[stage].kind is :ending or any next in 0..flags.size {
          flags[next] and moves.has((stage, next)) and not _rest.has((stage, next))
        })
    }

    if flags[to] { goes_on[from] = true }
  }

  goes_on
}

// A Chain has these too, but it would take a row and a column for each stage that's to be left out.
fn distinct_moves(histories: [History]) -> Set<(Size, Size)> {
  claim every from: Size {
    every to: Size { result.has((from, to)) == was_seen(histories, from, to) }
  }

  var moves = Set<(Size, Size)>()
  for ticket, history in histories {
    invariant every from: Size {
      every to: Size {
        moves.has((from, to)) == any done in 0..ticket { makes_move(histories[done], from, to) }
      }
    }

    add_moves(edit moves, history)
  }

  moves
}

fn add_moves(edit moves: Set<(Size, Size)>, history: History) {
  claim every from: Size {
    every to: Size {
      moves.has((from, to)) == ((old moves).has((from, to)) or makes_move(history, from, to))
    }
  }

  for step in 1..history.size { moves.add((history[step - 1], history[step])) }
}

// Cuts off the visits to stages with no onward route, and drops the tickets that start at one. Such
// a stage leads only to others, so those visits are all at the end of a history.
pub fn cut_off(take histories: List<History>, has_route: [Bool]) -> List<History> {
  var kept = List<History>()
  for history in take histories {
    if has_route[history[0]] { kept.push(cut_short(history, has_route)) }
  }

  kept
}

fn cut_short(take history: History, has_route: [Bool]) -> History {
  while not has_route[history[history.size - 1]] { history.truncate(history.size - 1) }
  history
}

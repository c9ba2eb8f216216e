// Which stages have an onward route: observed moves that lead to an ending or to a loop. Nothing is
// known yet about what follows any other stage.
part onward_lemmas

import ./chain { Chain, makes_move, times_moved, was_seen }
import ./histories { History }
import ./process { Process }
import ./routes { count_reached, reaches }

pub spec fn is_on_a_loop(chain: Chain, stage: Int) -> Bool {
  any next in 0..chain.size() { chain.has_move(stage, next) and reaches(chain, next, stage) }
}

pub spec fn has_onward_route(chain: Chain, stage: Int) -> Bool {
  any last in 0..chain.size() {
    reaches(chain, stage, last) and (chain.is_ending(last) or is_on_a_loop(chain, last))
  }
}

// `after` flags the endings, and each stage that was seen to move to one that `before` flags.
pub spec fn is_one_move_back(
  process: Process,
  histories: [History],
  before: [Bool],
  after: [Bool],
) -> Bool {
  before.size == process.stages.size and after.size == before.size and every stage, flag in after {
    flag
      == (process.stages[stage].kind is :ending
        or any next in 0..before.size { before[next] and was_seen(histories, stage, next) })
  }
}

// Flags each stage that has an onward route. An ending has one, and an unvisited work stage hasn't.
pub fn find_routes(process: Process, histories: [History]) -> List<Bool> {
  claim is_one_move_back(process, histories, result, result)
  claim every history in histories { never_regains_a_route(history, result) }
  claim if Chain.observe(process, histories) returns chain {
    every stage, has_route in result { has_route == has_onward_route(chain, stage) }
  }

  moves = distinct_moves(histories)

  // Each round rules out the work stages whose moves all go to stages that were ruled out before.
  // The stages of a loop keep each other in.
  var may_have_route = List.filled(process.stages.size, true)
  loop {
    invariant may_have_route.size == process.stages.size
    invariant if Chain.observe(process, histories) returns chain {
      covers_the_routes(chain, may_have_route)
    }

    goes_on = one_move_back(process, moves, may_have_route)

    // Each step of a history is one of `moves`, so a route passes back along it.
    prove every history in histories {
      every step in 1..history.size {
        if may_have_route.get(history[step]) == true { goes_on.get(history[step - 1]) == true }
      }
    } by {
      prove makes_move(history, history[step - 1], history[step])
    }

    proof a_round_is_right(process, histories, may_have_route, goes_on)
    if goes_on == may_have_route { return goes_on }
    may_have_route = goes_on
  }
}

fn one_move_back(process: Process, moves: Set<(Size, Size)>, flags: [Bool]) -> List<Bool> {
  claim result.size == process.stages.size
  claim every stage, flag in result {
    flag
      == (process.stages[stage].kind is :ending
        or any next in 0..flags.size { flags[next] and moves.has((stage, next)) })
  }

  claim every from: Size {
    every to in 0..flags.size {
      if flags[to] and moves.has((from, to)) { from < result.size }
    }
  }

  var goes_on = process.stages.map(stage => stage.kind is :ending)
  for (from, to) in moves {
    invariant goes_on.size == process.stages.size and every stage, flag in goes_on {
      flag
        == (process.stages[stage].kind is :ending or any next in 0..flags.size {
          flags[next] and moves.has((stage, next)) and not _rest.has((stage, next))
        })
    }

    invariant every stage: Size {
      every next in 0..flags.size {
        if flags[next] and moves.has((stage, next)) {
          _rest.has((stage, next)) or stage < goes_on.size
        }
      }
    }

    if flags[to] { goes_on[from] = true }
  }

  goes_on
}

// A Chain has these too, but it would take a row and a column for each stage that's to be left out.
fn distinct_moves(histories: [History]) -> Set<(Size, Size)> {
  claim every from: Size {
    every to: Size { result.has((from, to)) == was_seen(histories, from, to) }
  }

  var moves = Set<(Size, Size)>()
  for history in histories { add_moves(edit moves, history) }

  moves
}

fn add_moves(edit moves: Set<(Size, Size)>, history: History) {
  claim every from: Size {
    every to: Size {
      moves.has((from, to)) == ((old moves).has((from, to)) or makes_move(history, from, to))
    }
  }

  for step in 1..history.size { moves.add((history[step - 1], history[step])) }
}

// A stage with no onward route leads only to others, so the visits to them end a history.
pub spec fn never_regains_a_route(history: [Size], has_route: [Bool]) -> Bool {
  every step in 1..history.size {
    if has_route.get(history[step]) == true { has_route.get(history[step - 1]) == true }
  }
}

// Cuts off the visits to stages with no onward route, and drops the tickets that start at one.
pub fn cut_off(take histories: List<History>, has_route: [Bool]) -> List<History> {
  proved require every history in histories { never_regains_a_route(history, has_route) }
  claim every history in result {
    every stage in history { has_route.get(stage) == true }
  }

  // Just the moves into those stages are lost, and the starts at them. Nothing is made up.
  claim every from in 0..has_route.size {
    every to in 0..has_route.size {
      result.sum(history => times_moved(history, from, to))
        == if has_route[to] {
          (old histories).sum(history => times_moved(history, from, to))
        } else {
          0
        }
    }
  }

  claim every stage in 0..has_route.size {
    result.count(history => history[0] == stage)
      == if has_route[stage] { (old histories).count(history => history[0] == stage) } else { 0 }
  }

  var kept = List<History>()
  for ticket, history in take histories {
    invariant every from in 0..has_route.size {
      every to in 0..has_route.size {
        kept.sum(done => times_moved(done, from, to))
          == if has_route[to] {
            (old histories)[..ticket].sum(done => times_moved(done, from, to))
          } else {
            0
          }
      }
    }

    proof routes_come_first(history, has_route)
    if has_route[history[0]] { kept.push(cut_short(history, has_route)) }
  }

  kept
}

fn cut_short(take history: History, has_route: [Bool]) -> History {
  proved require never_regains_a_route(history, has_route)
  claim result[0] == (old history)[0] and every stage in result { has_route.get(stage) == true }
  claim every from in 0..has_route.size {
    every to in 0..has_route.size {
      times_moved(result, from, to)
        == if has_route[to] { times_moved(old history, from, to) } else { 0 }
    }
  }

  while not has_route[history[history.size - 1]] {
    invariant every from in 0..has_route.size {
      every to in 0..has_route.size {
        if has_route[to] {
          times_moved(history, from, to) == times_moved(old history, from, to)
        }
      }
    }

    history.truncate(history.size - 1)
  }

  proof routes_come_first(history, has_route)
  history
}

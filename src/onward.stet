// Which stages have an onward route: observed moves that lead to an ending or to a loop. Nothing is
// known yet about what follows any other stage.
import ./histories { History }
import ./process { Process }

// Flags each stage that has an onward route. An ending has one, and an unvisited work stage hasn't.
pub fn find_routes(process: Process, histories: [History]) -> List<Bool> {
  moves = distinct_moves(histories)

  // Each round rules out the work stages whose moves all go to stages that were ruled out before.
  // The stages of a loop keep each other in.
  var may_have_route = List.filled(process.stages.size, true)
  loop {
    var goes_on = process.stages.map(stage => stage.kind is :ending)
    for (from, to) in moves {
      if may_have_route[to] { goes_on[from] = true }
    }

    if goes_on == may_have_route { return goes_on }
    may_have_route = goes_on
  }
}

// A Chain has these too, but it would take a row and a column for each stage that's to be left out.
fn distinct_moves(histories: [History]) -> Set<(Size, Size)> {
  var moves = Set<(Size, Size)>()
  for history in histories {
    for step in 1..history.size { moves.add((history[step - 1], history[step])) }
  }

  moves
}

// Cuts off the visits to stages with no onward route, and drops the tickets that start at one. Such
// a stage leads only to others, so those visits are all at the end of a history.
pub fn cut_off(take histories: List<History>, has_route: [Bool]) -> List<History> {
  var kept = List<History>()
  for history in take histories {
    if has_route[history[0]] { kept.push(cut_short(history, has_route)) }
  }

  kept
}

fn cut_short(take history: History, has_route: [Bool]) -> History {
  while not has_route[history[history.size - 1]] { history.truncate(history.size - 1) }
  history
}

// The Markov chain that a set of histories describes. The weight of a move is how often it was
// seen.
import ./histories { History }
import ./process { Process }
import ./weights { Weights, is_square }

// For each stage, `moves` has the moves out of it, and `starts` has how many tickets began there.
pub type Chain {
  pub readonly process: Process,
  pub readonly moves: List<Weights>,
  pub readonly starts: List<Size>,
}
  claim is_square(@moves, @process.stages.size) and @starts.size == @process.stages.size

pub spec fn times_moved(history: [Size], from: Int, to: Int) -> Int {
  claim result >= 0

  if history.size < 2 { return 0 }
  is_last_move = history[history.size - 2] == from and history[history.size - 1] == to
  times_moved(history[..history.size - 1], from, to) + if is_last_move { 1 } else { 0 }
}

pub spec fn makes_move(history: [Size], from: Int, to: Int) -> Bool {
  any step in 1..history.size { history[step - 1] == from and history[step] == to }
}

pub spec fn was_seen(histories: [History], from: Int, to: Int) -> Bool {
  any history in histories { makes_move(history, from, to) }
}

pub proof fn a_move_that_is_seen_counts(histories: [History], from: Int, to: Int) {
  decreases histories.size
  claim histories.sum(history => times_moved(history, from, to)) >= 0
  claim (histories.sum(history => times_moved(history, from, to)) > 0)
    == was_seen(histories, from, to)

  if histories.last() is some(last) {
    a_move_that_is_seen_counts(histories[..histories.size - 1], from, to)
  }
}

// Where an unfinished history stops says nothing about what comes next, so it adds no move.
pub fn Chain.observe(process: Process, histories: [History]) -> Chain {
  claim result.process == process
  claim every from in 0..process.stages.size {
    every to in 0..process.stages.size {
      result.moves[from].at(to) == histories.sum(history => times_moved(history, from, to))
    }
  }

  claim every stage in 0..process.stages.size {
    result.starts[stage] == histories.count(history => history[0] == stage)
  }

  size = process.stages.size
  var starts = List<Size>.filled(size, 0)
  var counts = List.filled(size, starts)
  for done, history in histories {
    invariant every from in 0..size {
      every to in 0..size {
        counts[from][to] == histories[..done].sum(earlier => times_moved(earlier, from, to))
      }
    }

    starts[history[0]] += 1
    count_moves(edit counts, history)
  }

  Chain { process, moves: weigh(counts), starts }
}

// The stages that were never left share one row, since there may be thousands of endings.
fn weigh(counts: [List<Size>]) -> List<Weights> {
  proved require every row in counts { row.size == counts.size }
  claim is_square(result, counts.size)
  claim every from in 0..counts.size {
    every to in 0..counts.size { result[from].at(to) == counts[from][to] }
  }

  never_left = Weights.zeros(counts.size)
  counts.map(row => if row.all(count => count == 0) { never_left } else { Weights.of_counts(row) })
}

fn count_moves(edit counts: List<List<Size>>, history: History) {
  proved require every row in counts { row.size == counts.size }
  claim counts.size == old counts.size and every row in counts { row.size == counts.size }
  claim every from in 0..counts.size {
    every to in 0..counts.size {
      counts[from][to] == (old counts)[from][to] + times_moved(history, from, to)
    }
  }

  for step in 1..history.size { counts[history[step - 1]][history[step]] += 1 }
}

// This chain is the original, except that it never makes one move.
pub spec fn Chain.lacks_only(self, original: Chain, from: Int, to: Int) -> Bool {
  @process == original.process and @starts == original.starts and every source, row in @moves {
    every target in 0..row.size() {
      row.at(target)
        == if source == from and target == to { 0 } else { original.moves[source].at(target) }
    }
  }
}

pub fn Chain.without_move(self, from: Size, to: Size) -> Chain {
  claim result.lacks_only(self, from, to)

  var changed = self
  changed.moves[from] = @moves[from].without(to)
  changed
}

// Returns a chain with other costs and moves, in which tickets start where they do in this one.
pub fn Chain.altered(self, take process: Process, take moves: List<Weights>) -> Chain {
  proved require process.stages.size == @size() and is_square(moves, @size())

  Chain { process, moves, starts: @starts }
}

pub fn Chain.size(self) -> Size { @process.stages.size }

pub fn Chain.name(self, stage: Size) -> Str { @process.stages[stage].name }

pub fn Chain.is_ending(self, stage: Size) -> Bool { @process.stages[stage].kind is :ending }

// A ticket can make the move. An ending is never left.
pub spec fn Chain.has_move(self, from: Int, to: Int) -> Bool {
  0 <= from < @moves.size
    and 0 <= to < @moves.size
    and @moves[from].at(to) > 0
    and @process.stages[from].kind is :work
}

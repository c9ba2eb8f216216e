// The balance equations of an absorbing chain, and the check that an answer meets them.
part flow_algebra, flow_cut, flow_lemmas

import big { Integer }
import ./weights { Weights, is_square }

// `moves` has the weights out of each stage, and tickets stop at a stage whose row is all zeros.
// `starts` is how many tickets begin at each stage.
//
// A stage's *rate* is how often those tickets make a move out of it, for each unit of that move's
// weight, or how often they stop there if it has none. Each of `rates` is to be divided by `scale`.
pub data Flow { starts: List<Size>, rates: List<Integer>, scale: Integer }

pub spec fn Flow.fits(self, moves: [Weights]) -> Bool {
  is_square(moves, moves.size) and @rates.size == moves.size and @starts.size == moves.size
}

// It's the flow of one ticket, which begins at this stage.
pub spec fn Flow.starts_only_at(self, stage: Int) -> Bool {
  @starts.sum() == 1 and every at, count in @starts {
    count == if at == stage { 1 } else { 0 }
  }
}

spec fn counted(moves: [Weights], from: Int, to: Int) -> Int {
  if 0 <= from < moves.size and 0 <= to < moves[from].size() { moves[from].at(to) } else { 0 }
}

spec fn leaving(moves: [Weights], from: Int) -> Int {
  if 0 <= from < moves.size { moves[from].sum() } else { 0 }
}

pub spec fn Flow.rate(self, stage: Int) -> Int {
  if 0 <= stage < @rates.size { @rates[stage].value() } else { 0 }
}

spec fn Flow.starting(self, stage: Int) -> Int {
  if 0 <= stage < @starts.size { @scale.value() * @starts[stage] } else { 0 }
}

pub spec fn Flow.visits(self, moves: [Weights], stage: Int) -> Int {
  @rate(stage) * max(leaving(moves, stage), 1)
}

spec fn Flow.along(self, moves: [Weights], from: Int, to: Int) -> Int {
  @rate(from) * counted(moves, from, to)
}

spec fn Flow.arrivals(self, moves: [Weights], stage: Int) -> Int {
  @starting(stage) + range_list(0, moves.size).sum(from => @along(moves, from, stage))
}

// The visits that a move brings, which leaves out those that tickets start with.
pub spec fn Flow.later_visits(self, moves: [Weights], stage: Int) -> Int {
  range_list(0, moves.size).sum(from => @along(moves, from, stage))
}

// Each stage is visited exactly as often as tickets start there or move there.
pub spec fn Flow.balances(self, moves: [Weights]) -> Bool {
  @fits(moves) and @scale.value() > 0 and every stage in 0..moves.size {
    @rate(stage) >= 0 and @visits(moves, stage) == @arrivals(moves, stage)
  }
}

pub fn Flow.is_balanced(self, moves: [Weights]) -> Bool {
  proved require @fits(moves)
  claim result == @balances(moves)

  if @scale.sign() <= 0 { return false }
  for stage, rate in @rates {
    visits = @count_visits(moves, stage)
    if rate.sign() < 0 or visits.compare(@count_arrivals(moves, stage)) != 0 { return false }
  }

  true
}

pub fn Flow.count_visits(self, moves: [Weights], stage: Size) -> Integer {
  proved require @fits(moves) and stage < moves.size
  claim result.value() == @visits(moves, stage)

  if moves[stage].total.is_zero() { @rates[stage] } else { @rates[stage].mul(moves[stage].total) }
}

pub fn Flow.count_arrivals(self, moves: [Weights], stage: Size) -> Integer {
  proved require @fits(moves) and stage < moves.size
  claim result.value() == @arrivals(moves, stage)

  var total = @scale.mul_int(@starts[stage])
  for from, row in moves {
    invariant total.value()
      == @starting(stage) + range_list(0, from).sum(earlier => @along(moves, earlier, stage))

    if row.has(stage) { total = total.add(@rates[from].mul(row.by_stage[stage])) }
  }

  total
}

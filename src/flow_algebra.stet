// The balance equations are linear. These lemmas add and subtract answers, so rates may be
// negative.
part of flow

pub spec fn Flow.values(self) -> [Int] { @rates.map(rate => rate.value()) }

spec fn item(numbers: [Int], at: Int) -> Int { numbers.get(at) else 0 }

pub spec fn weighted(rates: [Int], weights: [Int]) -> Int {
  range_list(0, rates.size).sum(stage => item(rates, stage) * item(weights, stage))
}

spec fn column(moves: [Weights], to: Int) -> [Int] {
  range_list(0, moves.size).map(from => counted(moves, from, to))
}

// A stage's visits, less those that moves bring.
pub spec fn surplus(moves: [Weights], rates: [Int], stage: Int) -> Int {
  opaque
  item(rates, stage) * max(leaving(moves, stage), 1) - weighted(rates, column(moves, stage))
}

pub proof fn surplus_is_the_starts(flow: Flow, moves: [Weights], stage: Int) {
  require flow.balances(moves), 0 <= stage < moves.size
  claim surplus(moves, flow.values(), stage) == flow.scale.value() * flow.starts[stage]

  sum_same(
    range_list(0, moves.size),
    from => item(flow.values(), from) * item(column(moves, stage), from),
    from => flow.along(moves, from, stage),
  )
}

// `a` times each of `left`, less `b` times each of `right`.
pub spec fn difference(a: Int, left: [Int], b: Int, right: [Int]) -> [Int] {
  claim result.size == left.size

  range_list(0, left.size).map(stage => a * item(left, stage) - b * item(right, stage))
}

pub proof fn weighted_is_linear(a: Int, left: [Int], b: Int, right: [Int], weights: [Int]) {
  require left.size == right.size
  claim weighted(difference(a, left, b, right), weights)
    == a * weighted(left, weights) - b * weighted(right, weights)

  stages = range_list(0, left.size)
  sum_scaled(
    stages,
    a,
    at => item(left, at) * item(weights, at),
    at => a * item(left, at) * item(weights, at),
  )
  sum_scaled(
    stages,
    b,
    at => item(right, at) * item(weights, at),
    at => b * item(right, at) * item(weights, at),
  )
  sums_cancel(
    stages,
    at => item(difference(a, left, b, right), at) * item(weights, at),
    at => b * item(right, at) * item(weights, at),
    at => a * item(left, at) * item(weights, at),
    _ => 0,
  )
}

pub proof fn surplus_is_linear(
  moves: [Weights],
  a: Int,
  left: [Int],
  b: Int,
  right: [Int],
  stage: Int,
) {
  require left.size == right.size, 0 <= stage < left.size
  claim surplus(moves, difference(a, left, b, right), stage)
    == a * surplus(moves, left, stage) - b * surplus(moves, right, stage)

  weighted_is_linear(a, left, b, right, column(moves, stage))
}

// Every move that leaves a stage arrives at one.
proof fn moves_all_arrive(moves: [Weights], rates: [Int]) {
  require is_square(moves, rates.size)
  claim range_list(0, moves.size).sum(to => weighted(rates, column(moves, to)))
    == range_list(0, moves.size).sum(from => item(rates, from) * leaving(moves, from))

  stages = range_list(0, moves.size)
  prove every from in 0..moves.size {
    item(rates, from) * leaving(moves, from)
      == stages.sum(to => item(rates, from) * item(column(moves, to), from))
  } by {
    sum_scaled(
      stages,
      item(rates, from),
      to => moves[from].at(to),
      to => item(rates, from) * item(column(moves, to), from),
    )
  }

  sum_by_rows_or_columns(
    stages,
    stages,
    (from, to) => item(rates, from) * item(column(moves, to), from),
    from => item(rates, from) * leaving(moves, from),
    to => weighted(rates, column(moves, to)),
  )
}

// If rates balance with no starts, the positive ones go round for ever: nothing stops at their
// stages, and no move leaves them.
pub proof fn positive_rates_circulate(moves: [Weights], rates: [Int], from: Int, to: Int) {
  require is_square(moves, rates.size),
    every stage in 0..moves.size { surplus(moves, rates, stage) == 0 }
  require 0 <= from < moves.size, 0 <= to < moves.size, rates[from] > 0
  claim moves[from].sum() > 0 and (moves[from].at(to) == 0 or rates[to] > 0)

  // Dropping the negative rates can only add arrivals, but in total there are no more than leave.
  positive = rates.map(rate => max(rate, 0))
  prove every stage in 0..moves.size {
    item(positive, stage) * max(leaving(moves, stage), 1)
      <= weighted(positive, column(moves, stage))
  } by {
    positive_part_weighs_more(rates, positive, column(moves, stage))
  }

  moves_all_arrive(moves, positive)
  no_term_falls_short(
    moves.size,
    stage => item(positive, stage) * leaving(moves, stage),
    stage => weighted(positive, column(moves, stage)),
  )
  positive_part_weighs_more(rates, positive, column(moves, to))
  prove item(positive, from) * item(column(moves, to), from)
    <= item(positive, to) * leaving(moves, to)
}

proof fn positive_part_weighs_more(rates: [Int], positive: [Int], weights: [Int]) {
  require positive == rates.map(rate => max(rate, 0)), every weight in weights { weight >= 0 }
  claim weighted(positive, weights) >= max(weighted(rates, weights), 0)
  claim every at in 0..rates.size {
    item(positive, at) * item(weights, at) <= weighted(positive, weights)
  }
}

// `changed` is `moves` with one weight set to zero.
pub spec fn is_without(changed: [Weights], moves: [Weights], from: Int, to: Int) -> Bool {
  is_square(moves, moves.size)
    and is_square(changed, moves.size)
    and 0 <= from < moves.size
    and 0 <= to < moves.size
    and every source in 0..moves.size {
      every target in 0..moves.size {
        changed[source].at(target)
          == if source == from and target == to { 0 } else { moves[source].at(target) }
      }
    }
}

pub proof fn fewer_leave(changed: [Weights], moves: [Weights], from: Int, to: Int, stage: Int) {
  require is_without(changed, moves, from, to), 0 <= stage < moves.size
  claim changed[stage].sum()
    == moves[stage].sum() - if stage == from { moves[from].at(to) } else { 0 }

  sum_differs_at(
    range_list(0, moves.size),
    to,
    at => changed[stage].at(at),
    at => moves[stage].at(at),
  )
}

// To the old equations, it's as if the move were still made, and each time taken back.
pub proof fn surplus_with_the_move(
  changed: [Weights],
  moves: [Weights],
  from: Int,
  to: Int,
  rates: [Int],
  stage: Int,
) {
  require is_without(changed, moves, from, to), changed[from].sum() > 0
  require rates.size == moves.size, 0 <= stage < moves.size

  spec taken = rates[from] * moves[from].at(to)
  claim surplus(moves, rates, stage)
    == surplus(changed, rates, stage)
      + (if stage == from { taken } else { 0 })
      - (if stage == to { taken } else { 0 })

  prove item(rates, stage) * max(leaving(moves, stage), 1)
      == item(rates, stage) * max(leaving(changed, stage), 1)
        + (if stage == from { taken } else { 0 }) by {
    fewer_leave(changed, moves, from, to, stage)
  }

  prove weighted(rates, column(moves, stage))
      == weighted(rates, column(changed, stage)) + (if stage == to { taken } else { 0 }) by {
    prove item(rates, from) * item(column(moves, stage), from)
      == item(rates, from) * item(column(changed, stage), from)
        + (if stage == to { taken } else { 0 })
    sum_differs_at(
      range_list(0, moves.size),
      from,
      at => item(rates, at) * item(column(moves, stage), at),
      at => item(rates, at) * item(column(changed, stage), at),
    )
  }
}

pub proof fn weighted_adds_up(rates: [Int], weights: [Int], term: fn(Int) -> Int) {
  require weights.size == rates.size, every at, rate in rates { term(at) == rate * weights[at] }
  claim weighted(rates, weights) == range_list(0, rates.size).sum(term)
}

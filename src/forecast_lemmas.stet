// What holds of every forecast: when its cost is finite, and that no other answer would do.
part of forecast

pub proof fn a_trap_chance_is_never_negative(solution: Solution, expected: Forecast) {
  require solution.gives(expected)
  claim expected.trap_chance.numerator.value() >= 0

  no_term_exceeds_the_sum(solution.chain.size(), stage => solution.trapped_at(expected.flow, stage))
}

spec fn traps_are_unvisited(solution: Solution, flow: Flow) -> Bool {
  every stage in 0..solution.chain.size() {
    if solution.outcomes.has_trap_at(stage) { flow.rate(stage) == 0 }
  }
}

pub spec fn can_visit(chain: Chain, starts: [Size], stage: Int) -> Bool {
  any start in 0..starts.size { starts[start] > 0 and reaches(chain, start, stage) }
}

// A ticket is given a finite cost exactly if it can reach no trap. That covers any group of stages
// with no way out, since each stage leads to an ending or a trap (`an_outcome_is_in_reach`).
pub proof fn only_a_trap_rules_out_a_finite_cost(solution: Solution, expected: Forecast) {
  require solution.gives(expected)
  claim (expected.cost() is none) == any stage in 0..solution.chain.size() {
    is_in_trap(solution.chain, stage) and can_visit(solution.chain, expected.flow.starts, stage)
  }

  flow = expected.flow
  size = solution.chain.size()
  reachable_stages_are_visited(solution, flow)
  unreachable_traps_are_unvisited(solution, flow)

  no_term_exceeds_the_sum(size, stage => solution.trapped_at(flow, stage))

  prove (solution.trapped(flow, size) == 0) == traps_are_unvisited(solution, flow)
}

proof fn reachable_stages_are_visited(solution: Solution, flow: Flow) {
  require flow.balances(solution.moves)
  claim if traps_are_unvisited(solution, flow) {
    every stage in 0..solution.chain.size() {
      if can_visit(solution.chain, flow.starts, stage) { flow.rate(stage) > 0 }
    }
  }

  chain = solution.chain
  if traps_are_unvisited(solution, flow) {
    prove every from in 0..chain.size() {
      every to in 0..chain.size() {
        if flow.rate(from) > 0 and chain.has_move(from, to) { flow.rate(to) > 0 }
      }
    } by {
      visits_spread(flow, solution.moves, from, to)
    }

    prove every start in 0..chain.size() {
      every stage in 0..chain.size() {
        if flow.starts[start] > 0 and reaches(chain, start, stage) { flow.rate(stage) > 0 }
      }
    } by {
      routes.holds_along(chain, start, stage, 0, at => flow.rate(at) > 0)
    }
  }
}

proof fn unreachable_traps_are_unvisited(solution: Solution, flow: Flow) {
  require flow.balances(solution.moves)
  claim every stage in 0..solution.chain.size() {
    if solution.outcomes.has_trap_at(stage) {
      can_visit(solution.chain, flow.starts, stage) or flow.rate(stage) == 0
    }
  }

  chain = solution.chain
  group = range_list(0, chain.size()).map(stage => can_visit(chain, flow.starts, stage))
  prove every stage, count in flow.starts { count == 0 or group[stage] } by {
    routes.leads_to_itself(chain, stage, 0)
  }

  prove every from in 0..chain.size() {
    every to in 0..chain.size() {
      if group[from] and solution.moves[from].at(to) > 0 { group[to] }
    }
  } by {
    prove every start in 0..chain.size() {
      if reaches(chain, start, from) { reaches(chain, start, to) }
    } by {
      routes.a_route_goes_on(chain, start, from, to)
    }
  }

  none_stop_outside(flow, solution.moves, group)
}

// The balance equations have only one answer, so the one that passes the check is the true one.
pub proof fn the_answer_is_unique(solution: Solution, one: Flow, other: Flow) {
  require one.balances(solution.moves), other.balances(solution.moves), one.starts == other.starts
  claim every stage in 0..solution.chain.size() {
    other.scale.value() * one.rate(stage) == one.scale.value() * other.rate(stage)
  }

  left = difference(other.scale.value(), one.values(), 0, one.values())
  right = difference(one.scale.value(), other.values(), 0, other.values())
  moves = solution.moves
  prove every stage in 0..moves.size {
    surplus(moves, left, stage) == surplus(moves, right, stage)
  } by {
    surplus_is_the_starts(one, moves, stage)
    surplus_is_the_starts(other, moves, stage)  // Both flows have the same starts.
    surplus_is_linear(moves, other.scale.value(), one.values(), 0, one.values(), stage)
    surplus_is_linear(moves, one.scale.value(), other.values(), 0, other.values(), stage)
  }

  same_starts_same_rates(solution, left, right)
  prove every stage in 0..moves.size {
    other.scale.value() * one.rate(stage) == one.scale.value() * other.rate(stage)
  } by {
    prove left[stage] == right[stage]
  }
}

proof fn same_starts_same_rates(solution: Solution, one: [Int], other: [Int]) {
  require one.size == solution.moves.size, other.size == one.size
  require every at in 0..one.size {
    surplus(solution.moves, one, at) == surplus(solution.moves, other, at)
  }

  claim one == other

  above = difference(1, one, 1, other)
  below = difference(1, other, 1, one)
  prove every at in 0..one.size {
    surplus(solution.moves, above, at) == 0 and surplus(solution.moves, below, at) == 0
  } by {
    surplus_is_linear(solution.moves, 1, other, 1, one, at)
  }

  prove every stage in 0..one.size { one[stage] == other[stage] } by {
    nothing_circulates(solution, above, stage)
    nothing_circulates(solution, below, stage)
  }
}

// A positive rate would spread as far as an outcome, where tickets stop.
proof fn nothing_circulates(solution: Solution, rates: [Int], stage: Int) {
  require rates.size == solution.moves.size, 0 <= stage < rates.size
  require every at in 0..rates.size { surplus(solution.moves, rates, at) == 0 }
  claim rates[stage] <= 0

  chain = solution.chain
  prove every from in 0..rates.size {
    every to in 0..rates.size {
      if rates[from] > 0 and chain.has_move(from, to) { rates[to] > 0 }
    }
  } by {
    positive_rates_circulate(solution.moves, rates, from, to)
  }

  prove every last in 0..rates.size {
    if rates[stage] > 0 and reaches(chain, stage, last) {
      not chain.is_ending(last) and not is_in_trap(chain, last)
    }
  } by {
    routes.holds_along(chain, stage, last, 0, at => (rates.get(at) else 0) > 0)
    positive_rates_circulate(solution.moves, rates, last, last)
  }

  outcomes.an_outcome_is_in_reach(chain, stage)
}

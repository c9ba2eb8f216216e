// How a forecast changes when one move is removed.
part of forecast

// A move is taken out of the `original` chain, and the `changed` one is solved from scratch.
// `before` and `after` are what a new ticket can expect in each.
pub data Trial {
  from: Size,
  to: Size,
  original: Solution,
  before: Forecast,
  changed: Solution,
  after: Forecast,
}

pub spec fn Trial.is_fair(self) -> Bool {
  @original.chain.has_move(@from, @to)
    and not is_in_trap(@original.chain, @from)
    and @changed.chain.lacks_only(@original.chain, @from, @to)
    and @original.gives(@before)
    and @changed.gives(@after)
    and @before.flow.starts == @original.chain.starts
    and @after.flow.starts == @original.chain.starts
}

pub spec fn Trial.makes_a_trap(self) -> Bool { is_in_trap(@changed.chain, @from) }

// These are the original forecasts from the two ends of the move.
pub spec fn Trial.has_ends(self, source: Forecast, target: Forecast) -> Bool {
  @original.gives(source)
    and source.flow.starts_only_at(@from)
    and @original.gives(target)
    and target.flow.starts_only_at(@to)
}

// A figure `after` the removal is the one `before` it, plus the difference between starting at the
// move's source and at its target, for each time that the move would now have been made.
pub spec fn Trial.relates(self, after: Int, before: Int, source: Int, target: Int) -> Bool {
  @before.flow.scale.value() * after
    == @after.flow.scale.value() * before + @avoided() * (source - target)
}

pub spec fn Trial.avoided(self) -> Int {
  if @original.chain.has_move(@from, @to) {
    @after.flow.rate(@from) * @original.chain.moves[@from].at(@to)
  } else {
    0
  }
}

pub proof fn effect_of_removal(trial: Trial, source: Forecast, target: Forecast) {
  require trial.is_fair(), not trial.makes_a_trap(), trial.has_ends(source, target)
  claim trial.relates(
    trial.after.flow.rate(trial.from),
    trial.before.flow.rate(trial.from),
    source.flow.rate(trial.from),
    target.flow.rate(trial.from),
  )
  claim trial.relates(
    trial.after.trap_chance.numerator.value(),
    trial.before.trap_chance.numerator.value(),
    source.trap_chance.numerator.value(),
    target.trap_chance.numerator.value(),
  )
  claim trial.relates(
    trial.after.spent_outside_traps.numerator.value()
      + trial.avoided() * trial.original.chain.process.stages[trial.from].cost.value(),
    trial.before.spent_outside_traps.numerator.value(),
    source.spent_outside_traps.numerator.value(),
    target.spent_outside_traps.numerator.value(),
  )

  original = trial.original
  rates_after_removal(trial, source, target, original.trap_weights())
  rates_after_removal(trial, source, target, original.cost_weights())
  totals_are_weighted(original, source.flow)
  totals_are_weighted(original, target.flow)
  totals_are_weighted(original, trial.before.flow)
  totals_are_weighted(original, trial.after.flow)
  only_the_move_changes(trial)
  totals_without_the_move(original, trial.changed, trial.from, trial.to, trial.after.flow)

  // At the old weights, the new flow also pays for a visit each time that it avoids the move.
  prove weighted(trial.after.flow.values(), original.cost_weights())
    == trial.after.spent_outside_traps.numerator.value()
      + trial.avoided() * original.chain.process.stages[trial.from].cost.value()
}

spec fn have_same_traps(one: Solution, other: Solution) -> Bool {
  every stage in 0..one.moves.size {
    one.outcomes.has_trap_at(stage) == other.outcomes.has_trap_at(stage)
  }
}

proof fn only_the_move_changes(trial: Trial) {
  require trial.is_fair(), not trial.makes_a_trap()
  claim have_same_traps(trial.original, trial.changed)
  claim is_without(trial.changed.moves, trial.original.moves, trial.from, trial.to)
  claim trial.original.moves[trial.from] == trial.original.chain.moves[trial.from]
  claim trial.changed.moves[trial.from].sum() > 0

  original = trial.original
  changed = trial.changed
  prove every stage in 0..original.moves.size {
    original.outcomes.has_trap_at(stage) == changed.outcomes.has_trap_at(stage)
  } by {
    outcomes.a_trap_stays(original.chain, changed.chain, trial.from, stage)
    outcomes.a_trap_stays(changed.chain, original.chain, trial.from, stage)
  }

  prove original.outcomes.is_passing(trial.from)
  prove every stage in 0..original.moves.size {
    original.outcomes.is_passing(stage) == changed.outcomes.is_passing(stage)
  }
}

// Both sides of `relates` meet the original equations with the same starts, so they're equal.
proof fn rates_after_removal(trial: Trial, source: Forecast, target: Forecast, weights: [Int]) {
  require trial.is_fair(), not trial.makes_a_trap(), trial.has_ends(source, target)

  spec after = trial.after.flow.values()
  spec before = trial.before.flow.values()
  spec at_source = source.flow.values()
  spec at_target = target.flow.values()
  claim trial.relates(
    after[trial.from],
    before[trial.from],
    at_source[trial.from],
    at_target[trial.from],
  )
  claim trial.relates(
    weighted(after, weights),
    weighted(before, weights),
    weighted(at_source, weights),
    weighted(at_target, weights),
  )

  moves = trial.original.moves
  old_scale = trial.before.flow.scale.value()
  new_scale = trial.after.flow.scale.value()
  avoided = trial.avoided()
  change = difference(old_scale, after, new_scale, before)
  detour = difference(avoided, at_source, avoided, at_target)
  only_the_move_changes(trial)
  prove every stage in 0..moves.size {
    surplus(moves, change, stage) == surplus(moves, detour, stage)
  } by {
    surplus_is_the_starts(source.flow, moves, stage)
    surplus_is_the_starts(target.flow, moves, stage)
    surplus_is_the_starts(trial.before.flow, moves, stage)
    surplus_is_the_starts(trial.after.flow, trial.changed.moves, stage)
    surplus_with_the_move(trial.changed.moves, moves, trial.from, trial.to, after, stage)
    surplus_is_linear(moves, old_scale, after, new_scale, before, stage)
    surplus_is_linear(moves, avoided, at_source, avoided, at_target, stage)
    prove avoided == after[trial.from] * moves[trial.from].at(trial.to)
    prove surplus(moves, at_source, stage) == if stage == trial.from { old_scale } else { 0 }
    prove surplus(moves, at_target, stage) == if stage == trial.to { old_scale } else { 0 }
    prove old_scale * surplus(trial.changed.moves, after, stage)
      == new_scale * surplus(moves, before, stage)
  }

  same_starts_same_rates(trial.original, change, detour)
  weighted_is_linear(old_scale, after, new_scale, before, weights)
  weighted_is_linear(avoided, at_source, avoided, at_target, weights)
}

// What each stage's rate is multiplied by, in the chance of a trap and in the cost.
spec fn Solution.trap_weights(self) -> [Int] {
  range_list(0, @moves.size).map(stage => if @outcomes.has_trap_at(stage) { 1 } else { 0 })
}

spec fn Solution.cost_weights(self) -> [Int] {
  range_list(0, @moves.size).map(stage => {
    if @outcomes.has_trap_at(stage) {
      0
    } else {
      max(@moves[stage].sum(), 1) * @chain.process.stages[stage].cost.value()
    }
  })
}

proof fn totals_are_weighted(solution: Solution, flow: Flow) {
  require flow.rates.size == solution.moves.size
  claim solution.trapped(flow, flow.rates.size) == weighted(flow.values(), solution.trap_weights())
  claim solution.spent(flow, flow.rates.size) == weighted(flow.values(), solution.cost_weights())

  weighted_adds_up(
    flow.values(),
    solution.trap_weights(),
    stage => solution.trapped_at(flow, stage),
  )
  weighted_adds_up(flow.values(), solution.cost_weights(), stage => solution.spent_at(flow, stage))
}

proof fn totals_without_the_move(
  original: Solution,
  changed: Solution,
  from: Int,
  to: Int,
  flow: Flow,
) {
  require is_without(changed.moves, original.moves, from, to), changed.moves[from].sum() > 0
  require have_same_traps(original, changed), changed.chain.process == original.chain.process

  spec size = original.moves.size
  claim original.trapped(flow, size) == changed.trapped(flow, size)
  claim original.spent(flow, size)
    == changed.spent(flow, size)
      + flow.rate(from) * original.moves[from].at(to)
        * original.chain.process.stages[from].cost.value()

  prove every stage in 0..size {
    stage == from or changed.moves[stage].sum() == original.moves[stage].sum()
  } by {
    fewer_leave(changed.moves, original.moves, from, to, stage)
  }

  prove flow.visits(original.moves, from)
    == flow.visits(changed.moves, from) + flow.rate(from) * original.moves[from].at(to)
  sum_same(
    range_list(0, size),
    at => original.trapped_at(flow, at),
    at => changed.trapped_at(flow, at),
  )
  sum_differs_at(
    range_list(0, size),
    from,
    at => original.spent_at(flow, at),
    at => changed.spent_at(flow, at),
  )
}

// If a move is the only way out of a loop, a ticket at its source makes it exactly once more than
// one at its target does.
pub proof fn the_only_way_out_is_taken(trial: Trial, source: Forecast, target: Forecast) {
  require trial.is_fair(), trial.makes_a_trap(), trial.has_ends(source, target)

  spec count = trial.original.chain.moves[trial.from].at(trial.to)
  spec from_source = source.flow.rate(trial.from) * count
  spec one_more = target.flow.rate(trial.from) * count + source.flow.scale.value()
  claim from_source == one_more

  // Outside the new trap, this mix of the two flows balances with no starts, so it's zero there.
  gap = difference(one_more, source.flow.values(), from_source, target.flow.values())
  moves = trial.original.moves
  changed = trial.changed.moves
  group = trial.newly_trapped()
  the_new_trap_is_cut_off(trial)
  prove every stage in 0..moves.size {
    if not group[stage] { surplus(changed, gap, stage) == 0 }
  } by {
    surplus_is_the_starts(source.flow, moves, stage)
    surplus_is_the_starts(target.flow, moves, stage)
    surplus_outside(changed, moves, group, trial.from, trial.to, source.flow.values(), stage)
    surplus_outside(changed, moves, group, trial.from, trial.to, target.flow.values(), stage)
    prove surplus(changed, source.flow.values(), stage)
      == if stage == trial.to { from_source } else { 0 }
    prove surplus(changed, target.flow.values(), stage)
      == if stage == trial.to { one_more } else { 0 }
    surplus_is_linear(
      changed,
      one_more,
      source.flow.values(),
      from_source,
      target.flow.values(),
      stage,
    )
  }

  zero_outside_traps(trial.changed, group, gap)
  same_stops_same_tickets(moves, one_more, source.flow, from_source, target.flow)
}

spec fn Trial.newly_trapped(self) -> [Bool] {
  range_list(0, @original.moves.size).map(
    stage => @changed.outcomes.has_trap_at(stage) and not @original.outcomes.has_trap_at(stage)
  )
}

proof fn the_new_trap_is_cut_off(trial: Trial) {
  require trial.is_fair(), trial.makes_a_trap()
  claim is_cut_off(
    trial.changed.moves,
    trial.original.moves,
    trial.newly_trapped(),
    trial.from,
    trial.to,
  )
  claim trial.original.moves[trial.from] == trial.original.chain.moves[trial.from]

  original = trial.original
  changed = trial.changed
  group = trial.newly_trapped()
  prove every stage in 0..group.size {
    if original.outcomes.has_trap_at(stage) { changed.outcomes.has_trap_at(stage) }
  } by {
    outcomes.a_trap_stays(original.chain, changed.chain, trial.from, stage)
  }

  prove every stage in 0..group.size {
    every next in 0..group.size {
      if original.outcomes.has_trap_at(stage) and changed.chain.has_move(stage, next) {
        original.outcomes.has_trap_at(next)
      }
    }
  } by {
    a_trap_is_never_left(original, stage, next)
  }

  prove every stage in 0..group.size {
    every next in 0..group.size {
      if group[stage] and changed.chain.has_move(stage, next) { group[next] }
    }
  } by {
    a_trap_is_never_left(changed, stage, next)
    routes.holds_along(changed.chain, next, stage, 0, at => original.outcomes.has_trap_at(at))
  }

  prove every stage in 0..group.size {
    original.outcomes.is_passing(stage) == (group[stage] or changed.outcomes.is_passing(stage))
  }
}

proof fn a_trap_is_never_left(solution: Solution, stage: Int, next: Int) {
  require solution.outcomes.has_trap_at(stage), solution.chain.has_move(stage, next)
  claim solution.outcomes.has_trap_at(next) and reaches(solution.chain, next, stage)

  routes.a_route_goes_on(solution.chain, stage, stage, next)
}

proof fn zero_outside_traps(solution: Solution, group: [Bool], rates: [Int]) {
  require rates.size == solution.moves.size, group.size == rates.size
  require every stage, is_member in group {
    if is_member {
      solution.moves[stage].sum() == 0
    } else {
      surplus(solution.moves, rates, stage) == 0
    }
  }

  claim every stage, is_member in group { is_member or rates[stage] == 0 }

  balanced = settled(solution.moves, group, rates)
  zeros = difference(0, rates, 0, rates)
  prove every stage in 0..rates.size {
    surplus(solution.moves, balanced, stage) == surplus(solution.moves, zeros, stage)
  } by {
    settled_stages_balance(solution.moves, group, rates, stage)
    surplus_is_linear(solution.moves, 0, rates, 0, rates, stage)
  }

  same_starts_same_rates(solution, balanced, zeros)
}

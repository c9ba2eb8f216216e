// The formula for a saving gives what solving the changed chain from scratch would, and so the
// advice is right.
part of rework

spec fn is_comparable(trial: Trial, solution: Solution, today: Forecast) -> Bool {
  trial.original == solution and trial.before == today and trial.is_fair()
}

spec fn traps_no_more(trial: Trial) -> Bool {
  not trial.makes_a_trap() and trial.after.trap_chance.is_at_most(trial.before.trap_chance)
}

spec fn saves(trial: Trial, saving: Saving) -> Bool { saving.is_between(trial.before, trial.after) }

spec fn bears_out(trial: Trial, removal: Verdict) -> Bool {
  match removal {
    :saves(saving) => traps_no_more(trial) and saves(trial, saving)
    :traps_more => not trial.makes_a_trap() and not traps_no_more(trial)
    :leaves_no_way_out => trial.makes_a_trap()
  }
}

pub spec fn Step.is_right(self, solution: Solution, today: Forecast) -> Bool {
  opaque
  every trial: Trial {
    if trial.from == @from and trial.to == @to and is_comparable(trial, solution, today) {
      bears_out(trial, @removal)
    }
  }
}

spec fn new_determinant(from: Int, count: Int, source: Flow, target: Flow) -> Int {
  opaque
  source.scale.value() - count * (source.rate(from) - target.rate(from))
}

// What `apply_formula` works out, for a move that's made `count` times from a stage that costs
// `cost`.
spec fn is_by_formula(
  removal: Verdict,
  from: Int,
  count: Int,
  cost: Int,
  source: Forecast,
  target: Forecast,
  today: Forecast,
) -> Bool {
  scale = today.flow.scale.value()
  determinant = new_determinant(from, count, source.flow, target.flow)
  extra_cost = target.spent_outside_traps.numerator.value()
    - source.spent_outside_traps.numerator.value()
    + cost * scale
  match removal {
    :leaves_no_way_out => determinant == 0
    :traps_more => determinant != 0 and not source.trap_chance.is_at_most(target.trap_chance)
    :saves(saving) => determinant != 0
      and source.trap_chance.is_at_most(target.trap_chance)
      and saving.outside_traps.is_ratio(
        today.flow.rate(from) * count * extra_cost,
        determinant * today.spent_outside_traps.denominator.value(),
      )
      and saving.makes_cost_finite
        == is_all_the_risk(today.flow.rate(from) * count, determinant, source, target, today)
  }
}

spec fn is_all_the_risk(
  taken: Int,
  determinant: Int,
  source: Forecast,
  target: Forecast,
  today: Forecast,
) -> Bool {
  opaque
  trapped = today.trap_chance.numerator.value()
  extra_risk = target.trap_chance.numerator.value() - source.trap_chance.numerator.value()
  trapped > 0 and taken * extra_risk == determinant * trapped
}

proof fn the_formula_is_right(trial: Trial, source: Forecast, target: Forecast, removal: Verdict) {
  require trial.is_fair(), not trial.makes_a_trap(), trial.has_ends(source, target)
  require trial.before.flow.rate(trial.from) > 0

  spec chain = trial.original.chain
  spec count = chain.moves[trial.from].at(trial.to)
  spec cost = chain.process.stages[trial.from].cost.value()

  require is_by_formula(removal, trial.from, count, cost, source, target, trial.before)

  claim bears_out(trial, removal)

  before = trial.before
  after = trial.after
  old_scale = before.flow.scale.value()
  new_scale = after.flow.scale.value()
  determinant = old_scale - count * (source.flow.rate(trial.from) - target.flow.rate(trial.from))
  prove determinant == new_determinant(trial.from, count, source.flow, target.flow)
  forecast.effect_of_removal(trial, source, target)
  prove after.flow.rate(trial.from) * determinant == new_scale * before.flow.rate(trial.from)
  prove determinant != 0
  prove trial.avoided() > 0
  prove trial.avoided() * determinant == new_scale * (before.flow.rate(trial.from) * count)
  compare_chances(
    old_scale,
    new_scale,
    chain.starts.sum(),
    trial.avoided(),
    before.trap_chance,
    after.trap_chance,
    source.trap_chance,
    target.trap_chance,
  )
  if removal is :saves(saving) {
    extra_cost = target.spent_outside_traps.numerator.value()
      - source.spent_outside_traps.numerator.value()
      + cost * old_scale
    subtract_costs(
      old_scale,
      new_scale,
      chain.starts.sum() * chain.process.cost_scale.value(),
      determinant,
      before.spent_outside_traps,
      after.spent_outside_traps,
      saving.outside_traps,
      trial.avoided(),
      before.flow.rate(trial.from) * count,
      extra_cost,
    )
    forecast.a_trap_chance_is_never_negative(trial.changed, after)
    falls_to_zero(
      old_scale,
      new_scale,
      determinant,
      before.trap_chance.numerator.value(),
      after.trap_chance.numerator.value(),
      trial.avoided(),
      before.flow.rate(trial.from) * count,
      target.trap_chance.numerator.value() - source.trap_chance.numerator.value(),
    )
  }
}

proof fn the_formula_finds_a_new_trap(trial: Trial, source: Forecast, target: Forecast) {
  require trial.is_fair(), trial.makes_a_trap(), trial.has_ends(source, target)

  spec count = trial.original.chain.moves[trial.from].at(trial.to)
  claim new_determinant(trial.from, count, source.flow, target.flow) == 0

  forecast.the_only_way_out_is_taken(trial, source, target)
}

// The next three lemmas are plain arithmetic.
proof fn compare_chances(
  old_scale: Int,
  new_scale: Int,
  tickets: Int,
  avoided: Int,
  before: Fraction,
  after: Fraction,
  source: Fraction,
  target: Fraction,
) {
  require avoided > 0,
    source.denominator.value() == old_scale,
    target.denominator.value() == old_scale
  require before.denominator.value() == old_scale * tickets,
    after.denominator.value() == new_scale * tickets
  require old_scale * after.numerator.value()
    == new_scale * before.numerator.value()
      + avoided * (source.numerator.value() - target.numerator.value())
  claim after.is_at_most(before) == source.is_at_most(target)

  prove tickets > 0
  prove after.is_at_most(before)
    == (old_scale * after.numerator.value() <= new_scale * before.numerator.value())
  prove source.is_at_most(target) == (source.numerator.value() <= target.numerator.value())
}

proof fn falls_to_zero(
  old_scale: Int,
  new_scale: Int,
  determinant: Int,
  before: Int,
  after: Int,
  avoided: Int,
  taken: Int,
  extra_risk: Int,
) {
  require old_scale > 0, new_scale > 0, determinant != 0
  require new_scale * before - old_scale * after == avoided * extra_risk
  require avoided * determinant == new_scale * taken
  claim (after == 0) == (taken * extra_risk == determinant * before)

  // This is the first equation, with `avoided` put in from the second.
  prove old_scale * determinant * after == new_scale * (determinant * before - taken * extra_risk)
}

proof fn subtract_costs(
  old_scale: Int,
  new_scale: Int,
  unit: Int,
  determinant: Int,
  before: Fraction,
  after: Fraction,
  saving: Fraction,
  avoided: Int,
  taken: Int,
  extra_cost: Int,
) {
  require before.denominator.value() == old_scale * unit,
    after.denominator.value() == new_scale * unit
  require new_scale * before.numerator.value() - old_scale * after.numerator.value()
    == avoided * extra_cost
  require avoided * determinant == new_scale * taken
  require saving.is_ratio(taken * extra_cost, determinant * before.denominator.value())
  claim saving.is_difference(before, after)
}

// Remove any rework step, and solve the chain again. Unless that traps more tickets, it saves no
// more than the advised step does, or nothing if none is advised.
pub proof fn no_removal_beats_the_advice(trial: Trial, saving: Saving) {
  spec solution = trial.original

  require is_rework(solution.chain, trial.from, trial.to),
    traps_no_more(trial),
    saves(trial, saving)

  claim if solution.for_new_ticket() returns today
      and is_comparable(trial, solution, today)
      and find_steps(solution) returns steps
      and advise(solution, steps) returns advice {
    match advice {
      some(given) => saving.is_at_most(given.best.saving)
      none => not saving.is_positive()
    }
  }

  if solution.for_new_ticket() returns today
      and is_comparable(trial, solution, today)
      and find_steps(solution) returns steps
      and advise(solution, steps) returns advice {
    found = steps.first_where(step => step.from == trial.from and step.to == trial.to)
    if found is some(step) {
      prove bears_out(trial, step.removal)
      if step.removal is :saves(listed) {
        fraction.a_difference_is_unique(
          saving.outside_traps, listed.outside_traps, today.spent_outside_traps,
          trial.after.spent_outside_traps,
        )
        if advice is some(given) {
          fraction.order_is_transitive(
            saving.outside_traps, listed.outside_traps, given.best.saving.outside_traps,
          )
        }
      }
    }
  }
}

// Remove any rework step, and solve the chain again. If a new ticket then has a finite cost, an
// owner who follows the advice, or does nothing if there's none, has one too, and it's no higher.
pub proof fn no_removal_costs_less_than_the_advice(trial: Trial, cost: Fraction) {
  spec solution = trial.original

  require is_rework(solution.chain, trial.from, trial.to), not trial.makes_a_trap()
  require trial.after.cost() == cost

  claim if solution.for_new_ticket() returns today
      and is_comparable(trial, solution, today)
      and find_steps(solution) returns steps
      and advise(solution, steps) returns advice {
    (advice?.after else today).cost() is some(advised) and advised.is_at_most(cost)
  }

  if solution.for_new_ticket() returns today
      and is_comparable(trial, solution, today)
      and find_steps(solution) returns steps
      and advise(solution, steps) returns advice {
    forecast.a_trap_chance_is_never_negative(solution, today)
    prove traps_no_more(trial)
    found = steps.first_where(step => step.from == trial.from and step.to == trial.to)
    if found is some(step) {
      prove bears_out(trial, step.removal)
      if step.removal is :saves(listed) {
        spent = today.spent_outside_traps
        fraction.a_difference_gives_the_order(listed.outside_traps, spent, cost)
        if advice is some(given) {
          // If the cost isn't finite today, this removal makes it so, and the advised one must too.
          prove listed.is_at_most(given.best.saving)
          prove given.after.trap_chance.numerator.value() <= 0
          fraction.a_larger_difference_leaves_less(
            spent, listed.outside_traps, cost, given.best.saving.outside_traps,
            given.after.spent_outside_traps,
          )
        }
      }
    }
  }
}

// What a plan's verdict and shifts mean, and why no plan beats the best one.
part of appraisal

spec fn has_a_new_trap(today: Solution, changed: Solution) -> Bool {
  any stage in 0..today.chain.size() {
    is_in_trap(changed.chain, stage) and not is_in_trap(today.chain, stage)
  }
}

// `before` is what a new ticket can expect today.
spec fn Appraisal.traps_no_more(self, today: Solution, before: Forecast) -> Bool {
  not has_a_new_trap(today, @changed) and @after.trap_chance.is_at_most(before.trap_chance)
}

pub spec fn Appraisal.is_right(self, today: Solution, before: Forecast) -> Bool {
  match @verdict {
    :saves(saving) => @traps_no_more(today, before) and saving.is_between(before, @after)
    :traps_more => not has_a_new_trap(today, @changed) and not @traps_no_more(today, before)
    :leaves_no_way_out => has_a_new_trap(today, @changed)
  }
}

// Returns none if the stage isn't an ending.
spec fn ending_chance(solution: Solution, expected: Forecast, stage: Int) -> Fraction? {
  some(some(at)) = solution.outcomes.of_stage.get(stage) else return none
  some(:ending(ending)) = solution.outcomes.all.get(at) else return none
  if ending == stage { expected.chances.get(at) } else { none }
}

// Each shift has one ending's two chances, which differ. They're in the stages' order, and an
// ending that has no shift keeps exactly its chance.
spec fn are_the_shifts(
  shifts: [Shift],
  today: Solution,
  before: Forecast,
  changed: Solution,
  after: Forecast,
) -> Bool {
  (every shift in shifts {
    ending_chance(today, before, shift.ending) == shift.before
      and ending_chance(changed, after, shift.ending) == shift.after
      and not are_equal(shift.before, shift.after)
  })
    and (every at in 1..shifts.size { shifts[at - 1].ending < shifts[at].ending })
    and every stage in 0..today.chain.size() {
      if today.chain.is_ending(stage) and not shifts.any(shift => shift.ending == stage) {
        ending_chance(today, before, stage) is some(was)
          and ending_chance(changed, after, stage) is some(now)
          and are_equal(was, now)
      }
    }
}

// A finite cost is no worse than one that isn't. Otherwise, what counts is spending outside traps.
spec fn is_no_worse(one: Forecast, other: Forecast) -> Bool {
  if (one.cost() is none) == (other.cost() is none) {
    one.spent_outside_traps.is_at_most(other.spent_outside_traps)
  } else {
    other.cost() is none
  }
}

// The best plan traps no more tickets than today, and is better than doing nothing. No other plan
// that traps no more is better than it.
pub proof fn no_plan_beats_the_best(
  today: Solution,
  before: Forecast,
  verdicts: [Verdict],
  best: Best,
  winner: Appraisal,
  rival: Appraisal,
) {
  require best.is_best_of(verdicts),
    verdicts.get(best.at) == winner.verdict,
    verdicts.has(rival.verdict)
  require winner.is_right(today, before), rival.is_right(today, before)
  claim winner.traps_no_more(today, before) and not is_no_worse(before, winner.after)
  claim if rival.traps_no_more(today, before) { is_no_worse(winner.after, rival.after) }

  spent = before.spent_outside_traps
  fraction.a_difference_gives_the_order(
    best.saving.outside_traps, spent, winner.after.spent_outside_traps,
  )
  if rival.verdict is :saves(saving) {
    fraction.a_larger_difference_leaves_less(
      spent, saving.outside_traps, rival.after.spent_outside_traps, best.saving.outside_traps,
      winner.after.spent_outside_traps,
    )
  }
}

// If no plan is named, none is better than doing nothing, unless it traps more.
pub proof fn no_saving_is_missed(today: Solution, before: Forecast, rival: Appraisal) {
  require rival.verdict.saves_nothing(), rival.is_right(today, before)
  claim if rival.traps_no_more(today, before) { is_no_worse(before, rival.after) }

  if rival.verdict is :saves(saving) {
    fraction.a_difference_gives_the_order(
      saving.outside_traps, before.spent_outside_traps, rival.after.spent_outside_traps,
    )
  }
}

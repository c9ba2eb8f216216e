// What a change to the process would save a new ticket, and which of several changes is best.
import ./forecast { Forecast }
import ./fraction { Fraction }

pub type Verdict =
  | saves(Saving)
  | traps_more  // It has no saving, since that would put a finite price on being trapped.
  | leaves_no_way_out

pub data Saving {
  outside_traps: Fraction,  // It's negative if more would be spent there.
  makes_cost_finite: Bool,  // New tickets can be trapped today, and then none could.
}

pub spec fn Saving.is_between(self, before: Forecast, after: Forecast) -> Bool {
  @outside_traps.is_difference(before.spent_outside_traps, after.spent_outside_traps)
    and @makes_cost_finite
      == (before.trap_chance.numerator.value() > 0 and after.trap_chance.numerator.value() <= 0)
}

pub fn Saving.between(before: Forecast, after: Forecast) -> Saving {
  claim result.is_between(before, after)

  Saving {
    outside_traps: before.spent_outside_traps.sub(after.spent_outside_traps),
    makes_cost_finite: before.cost() is none and after.cost() is not none,
  }
}

pub spec fn Saving.is_positive(self) -> Bool {
  @makes_cost_finite or @outside_traps.numerator.value() > 0
}

pub spec fn Saving.is_at_most(self, other: Saving) -> Bool {
  if @makes_cost_finite == other.makes_cost_finite {
    @outside_traps.is_at_most(other.outside_traps)
  } else {
    other.makes_cost_finite
  }
}

// No finite amount is as much as making the cost finite.
pub fn Saving.compare(self, other: Saving) -> Int {
  if @makes_cost_finite == other.makes_cost_finite {
    return @outside_traps.compare(other.outside_traps)
  }

  if @makes_cost_finite { 1 } else { -1 }
}

pub spec fn Verdict.saves_at_most(self, limit: Saving) -> Bool {
  if self is :saves(saving) { saving.is_at_most(limit) } else { true }
}

pub spec fn Verdict.saves_nothing(self) -> Bool {
  if self is :saves(saving) { not saving.is_positive() } else { true }
}

// The position of the first verdict that saves most, and those of the others that save as much.
pub data Best { at: Size, saving: Saving, ties: List<Size> }

pub spec fn Best.is_best_of(self, verdicts: [Verdict]) -> Bool {
  @saving.is_positive()
    and verdicts.get(@at) == Verdict.saves(@saving)
    and every verdict in verdicts { verdict.saves_at_most(@saving) }
}

// `choice` is the best of the verdicts, or none if no change saves anything.
pub spec fn is_the_right_choice(choice: Best?, verdicts: [Verdict]) -> Bool {
  match choice {
    some(best) => best.is_best_of(verdicts)
    none => every verdict in verdicts { verdict.saves_nothing() }
  }
}

pub fn find_best(verdicts: [Verdict]) -> Best? {
  claim is_the_right_choice(result, verdicts)

  var best: Best? = none
  for at, verdict in verdicts {
    :saves(saving) = verdict else continue
    if edit best is some(leader) {
      order = saving.compare(leader.saving)
      if order == 0 { leader.ties.push(at) }
      if order > 0 { leader = Best { at, saving, ties: [] } }
    } else if saving.makes_cost_finite or saving.outside_traps.sign() > 0 {
      best = Best { at, saving, ties: [] }
    }
  }

  best
}

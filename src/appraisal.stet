// Solves the process that a plan would leave, and compares it with today's.
part appraisal_lemmas

import ./forecast { Forecast, Solution, can_visit }
import ./fraction { Fraction, are_equal }
import ./outcomes { is_in_trap }
import ./plan { Plan }
import ./savings { Best, Saving, Verdict }

// `after` is what a new ticket could expect in the `changed` process.
pub data Appraisal { changed: Solution, after: Forecast, verdict: Verdict, shifts: List<Shift> }

// An ending whose chance for a new ticket is changed by a plan.
pub data Shift { ending: Size, before: Fraction, after: Fraction }

// A plan may change many stages at once, so its chain is solved from scratch.
pub fn appraise(plan: Plan, today: Solution) -> Appraisal {
  // The forecast is that of a new ticket under the plan, and its chances total exactly one.
  claim plan.turns(today.chain, result.changed.chain)
  claim result.changed.gives(result.after) and result.after.flow.starts == today.chain.starts

  // The cost is finite exactly if a new ticket can't reach a trap.
  claim (result.after.cost() is none) == any stage in 0..today.chain.size() {
    is_in_trap(result.changed.chain, stage)
      and can_visit(result.changed.chain, today.chain.starts, stage)
  }

  claim if today.for_new_ticket() returns before { result.is_right(today, before) }
  claim if today.for_new_ticket() returns before {
    are_the_shifts(result.shifts, today, before, result.changed, result.after)
  }

  changed = forecast.solve(plan.apply(today.chain))
  before = today.for_new_ticket()
  after = changed.for_new_ticket()
  proof forecast.only_a_trap_rules_out_a_finite_cost(changed, after)
  verdict: Verdict = if traps_a_new_stage(today, changed) {
    :leaves_no_way_out
  } else if after.trap_chance.compare(before.trap_chance) > 0 {
    :traps_more
  } else {
    :saves(Saving.between(before, after))
  }

  Appraisal { changed, after, verdict, shifts: find_shifts(today, before, changed, after) }
}

// A plan may make or open a trap, so the two forecasts' chances can't be paired by position.
fn find_shifts(
  today: Solution,
  before: Forecast,
  changed: Solution,
  after: Forecast,
) -> List<Shift> {
  proved require changed.chain.size() == today.chain.size()
  proved require every stage in 0..today.chain.size() {
    changed.chain.is_ending(stage) == today.chain.is_ending(stage)
  }

  claim are_the_shifts(result, today, before, changed, after)

  var shifts = List<Shift>()
  for ending in 0..today.chain.size() {
    if not today.chain.is_ending(ending) { continue }
    shift = Shift {
      ending,
      before: today.chance_of_ending(before, ending),
      after: changed.chance_of_ending(after, ending),
    }

    if shift.after.compare(shift.before) != 0 { shifts.push(shift) }
  }

  shifts
}

fn traps_a_new_stage(today: Solution, changed: Solution) -> Bool {
  proved require changed.chain.size() == today.chain.size()
  claim result == has_a_new_trap(today, changed)

  for stage in 0..today.chain.size() {
    if changed.outcomes.is_trapped(stage) and not today.outcomes.is_trapped(stage) { return true }
  }

  false
}

// Solves the process that a plan would leave, and compares it with today's.
import ./forecast { Forecast, Solution }
import ./plan { Plan }
import ./savings { Saving, Verdict }

// `after` is what a new ticket could expect in the `changed` process.
pub data Appraisal { changed: Solution, after: Forecast, verdict: Verdict }

// A plan may change many stages at once, so its chain is solved from scratch.
pub fn appraise(plan: Plan, today: Solution) -> Appraisal {
  changed = forecast.solve(plan.apply(today.chain))
  before = today.for_new_ticket()
  after = changed.for_new_ticket()
  verdict: Verdict = if traps_a_new_stage(today, changed) {
    :leaves_no_way_out
  } else if after.trap_chance.compare(before.trap_chance) > 0 {
    :traps_more
  } else {
    :saves(Saving.between(before, after))
  }

  Appraisal { changed, after, verdict }
}

fn traps_a_new_stage(today: Solution, changed: Solution) -> Bool {
  for stage in 0..today.chain.size() {
    if changed.outcomes.is_trapped(stage) and not today.outcomes.is_trapped(stage) { return true }
  }

  false
}

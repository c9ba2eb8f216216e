// Finds the rework steps, and what removing each one would save.
//
// A step is removed by taking its move away, while the other moves out of that stage keep their
// proportions.
part rework_lemmas

import big { Integer }
import ./chain { Chain }
import ./flow { Flow }
import ./forecast { Forecast, Solution, Trial }
import ./fraction { Fraction }
import ./outcomes { is_in_trap }
import ./routes { leads, share_a_loop }
import ./savings { Best, Saving, Verdict }

pub data Step { from: Size, to: Size, removal: Verdict }

// Which of the steps is best to remove, and what a new ticket could expect without it.
pub data Advice { best: Best, after: Forecast }

// Returns none if no removal saves anything.
pub fn advise(solution: Solution, steps: [Step]) -> Advice? {
  claim savings.is_the_right_choice(result?.best, steps.map(step => step.removal))

  // What's shown without the step is for the chain that lacks just that move. It saves what was
  // promised, and traps no more tickets.
  claim if result is some(advice) {
    steps.get(advice.best.at) is some(step) and any changed: Solution {
      changed.chain.lacks_only(solution.chain, step.from, step.to)
        and changed.outcomes == solution.outcomes
        and changed.gives(advice.after)
        and advice.after.flow.starts == solution.chain.starts
    }
  }

  claim if result is some(advice) and solution.for_new_ticket() returns today {
    advice.after.trap_chance.is_at_most(today.trap_chance)
      and advice.best.saving.is_between(today, advice.after)
  }

  best = try savings.find_best(steps.map(step => step.removal))
  removed = steps[best.at]

  // Solving the changed chain from scratch also checks the formula that the saving came from.
  before = solution.for_new_ticket()
  changed = forecast.solve(solution.chain.without_move(removed.from, removed.to))
  after = changed.for_new_ticket()
  if changed.outcomes != solution.outcomes or after.trap_chance.compare(before.trap_chance) > 0 {
    panic("a removal with a saving traps no more tickets")
  }

  saved = Saving.between(before, after)
  if saved.compare(best.saving) != 0 { panic("the formula gives the saving") }
  proof fraction.an_equal_is_the_same_difference(
    saved.outside_traps, best.saving.outside_traps, before.spent_outside_traps,
    after.spent_outside_traps,
  )

  Advice { best, after }
}

// A move on a loop is rework if the ticket then can't get off the loop without visiting the stage
// that it left, or an earlier one. That covers a move back, and also a detour that only leads back.
pub spec fn is_rework(chain: Chain, from: Int, to: Int) -> Bool {
  opaque
  chain.has_move(from, to) and not is_in_trap(chain, from) and every stage in 0..chain.size() {
    if leads(chain, to, stage, from + 1) { share_a_loop(chain, from, stage) }
  }
}

// Returns the rework steps, in the order of their stages.
pub fn find_steps(solution: Solution) -> List<Step> {
  claim if solution.for_new_ticket() returns today {
    every step in result { step.is_right(solution, today) }
  }

  claim every step in result { is_rework(solution.chain, step.from, step.to) }
  claim every from in 0..solution.chain.size() {
    every to in 0..solution.chain.size() {
      if is_rework(solution.chain, from, to) {
        any step in result { step.from == from and step.to == to }
      }
    }
  }

  from_stage: List<Forecast?> = List.filled_by(solution.chain.size(), stage => {
    if solution.outcomes.is_passing(stage) { solution.from_stage(stage) } else { none }
  })

  new_ticket = solution.for_new_ticket()
  rework_moves(solution).map(((from, to)) => {
    source = from_stage[from] else panic("a rework step leaves a passing stage")
    target = from_stage[to] else panic("a rework step stays on its loop")
    try_removing(solution, from, to, source, target, new_ticket)
  })
}

fn rework_moves(solution: Solution) -> List<(Size, Size)> {
  claim every move: (Size, Size) {
    result.has(move) == is_rework(solution.chain, move.0, move.1)
  }

  chain = solution.chain
  loops = routes.find_loops(chain)
  var moves = List<(Size, Size)>()
  for from, row in chain.moves {
    if not solution.outcomes.is_passing(from) { continue }
    is_off_loop = loops.map(first => first != loops[from])
    can_get_off = routes.find_leading(chain, is_off_loop, from + 1)
    for to in 0..chain.size() {
      invariant every move: (Size, Size) {
        moves.has(move)
          == ((move.0 < from or (move.0 == from and move.1 < to))
            and is_rework(chain, move.0, move.1))
      }

      if row.has(to) and not can_get_off[to] { moves.push((from, to)) }
    }
  }

  moves
}

// `source` and `target` are the forecasts from the two ends of the move.
fn try_removing(
  solution: Solution,
  from: Size,
  to: Size,
  source: Forecast,
  target: Forecast,
  new_ticket: Forecast,
) -> Step {
  proved require solution.gives(source) and source.flow.starts_only_at(from)
  proved require solution.gives(target) and target.flow.starts_only_at(to)
  claim result.from == from and result.to == to and result.is_right(solution, new_ticket)

  if new_ticket.flow.rates[from].sign() <= 0 { panic("a new ticket can go where a past one did") }

  chain = solution.chain
  removal = apply_formula(
    from,
    chain.moves[from].by_stage[to],
    chain.process.stages[from].cost,
    source,
    target,
    new_ticket,
  )
  prove every trial: Trial {
    if trial.from == from and trial.to == to and is_comparable(trial, solution, new_ticket) {
      bears_out(trial, removal)
    }
  } by {
    if trial.makes_a_trap() {
      the_formula_finds_a_new_trap(trial, source, target)
    } else {
      the_formula_is_right(trial, source, target, removal)
    }
  }

  Step { from, to, removal }
}

// A removal changes only one row of the chain, so the Sherman-Morrison formula gives its effect
// without solving the chain again.
fn apply_formula(
  from: Size,
  count: Integer,
  cost: Integer,
  source: Forecast,
  target: Forecast,
  new_ticket: Forecast,
) -> Verdict {
  claim is_by_formula(result, from, count.value(), cost.value(), source, target, new_ticket)

  determinant = determinant_without(from, count, source.flow, target.flow)
  if determinant.sign() == 0 { return :leaves_no_way_out }

  // If the step leads away from traps, the moves that take its place lead toward them.
  if target.trap_chance.compare(source.trap_chance) < 0 { return :traps_more }

  // The forecasts from single stages share their denominators.
  visit_cost = cost.mul(new_ticket.flow.scale)
  extra_cost =
    target.spent_outside_traps.numerator.sub(source.spent_outside_traps.numerator).add(visit_cost)
  times_taken = new_ticket.flow.rates[from].mul(count)
  outside_traps = Fraction(
    times_taken.mul(extra_cost),
    determinant.mul(new_ticket.spent_outside_traps.denominator),
  )
  makes_cost_finite = cuts_off_the_traps(times_taken, determinant, source, target, new_ticket)
  :saves(Saving { outside_traps, makes_cost_finite })
}

// The chance of a trap falls by the same formula as the cost, and may fall all the way.
fn cuts_off_the_traps(
  times_taken: Integer,
  determinant: Integer,
  source: Forecast,
  target: Forecast,
  new_ticket: Forecast,
) -> Bool {
  claim result
    == is_all_the_risk(times_taken.value(), determinant.value(), source, target, new_ticket)

  trapped = new_ticket.trap_chance.numerator
  extra_risk = target.trap_chance.numerator.sub(source.trap_chance.numerator)
  trapped.sign() > 0 and times_taken.mul(extra_risk).compare(determinant.mul(trapped)) == 0
}

// Returns the new equations' determinant, which is zero if they have no solution.
fn determinant_without(from: Size, count: Integer, source: Flow, target: Flow) -> Integer {
  claim result.value() == new_determinant(from, count.value(), source, target)

  source.scale.sub(source.rates[from].sub(target.rates[from]).mul(count))
}

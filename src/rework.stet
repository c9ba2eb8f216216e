// Finds the rework steps, and what removing each one would save.
//
// A step is removed by taking its move away, while the other moves out of that stage keep their
// proportions.
import ./chain { Chain }
import ./forecast { Forecast, Solution }
import ./fraction { Fraction }
import ./routes

pub data Step { from: Size, to: Size, removal: Removal }

pub type Removal =
  | saves(Fraction)  // for a new ticket, outside traps. It's negative if the step pays for itself.
  | traps_more       // It has no saving, since that would put a finite price on being trapped.
  | leaves_no_way_out

// The best step to remove, and what a new ticket could expect without it. `ties` has the other
// steps that would save as much.
pub data Advice { best: Choice, after: Forecast, ties: List<Step> }

pub data Choice { step: Step, saving: Fraction }

// Returns none if no removal saves anything.
pub fn advise(solution: Solution, steps: [Step]) -> Advice? {
  best = try best_choice(steps)

  // Solving the changed chain from scratch also checks the formula that the saving came from.
  before = solution.for_new_ticket()
  changed = forecast.solve(solution.chain.without_move(best.step.from, best.step.to))
  after = changed.for_new_ticket()
  if changed.outcomes != solution.outcomes or after.trap_chance.compare(before.trap_chance) > 0 {
    panic("a removal with a saving traps no more tickets")
  }

  if before.spent_outside_traps.sub(after.spent_outside_traps).compare(best.saving) != 0 {
    panic("the formula gives the saving")
  }

  ties = steps.filter(step => {
    step != best.step and step.removal is :saves(saving) and saving.compare(best.saving) == 0
  })

  Advice { best, after, ties }
}

fn best_choice(steps: [Step]) -> Choice? {
  claim match result {
    some(best) => best.saving.sign() > 0
      and steps.has(best.step)
      and best.step.removal == :saves(best.saving)
      and every step in steps { step.saves_at_most(best.saving) }
    none => every step in steps {
      if step.removal is :saves(saving) { saving.sign() <= 0 }
    }
  }

  var best: Choice? = none
  for step in steps {
    :saves(saving) = step.removal else continue
    is_better = if best is some(leader) {
      saving.compare(leader.saving) > 0
    } else {
      saving.sign() > 0
    }

    if is_better { best = Choice { step, saving } }
  }

  best
}

spec fn Step.saves_at_most(self, limit: Fraction) -> Bool {
  if @removal is :saves(saving) { saving.is_at_most(limit) } else { true }
}

// Returns the rework steps outside traps, in the order of their stages.
pub fn find_steps(solution: Solution) -> List<Step> {
  chain = solution.chain
  from_stage = List.filled_by(chain.size(), stage => solution.from_stage(stage))
  new_ticket = solution.for_new_ticket()
  var steps = List<Step>()
  for (from, to) in rework_moves(chain) {
    if solution.outcomes.is_trapped(from) { continue }
    steps.push(Step { from, to, removal: try_removing(chain, from, to, from_stage, new_ticket) })
  }

  steps
}

// A move on a loop is rework if the ticket then can't get off the loop without visiting the stage
// that it left, or an earlier one. That covers a move back, and also a detour that only leads back.
fn rework_moves(chain: Chain) -> List<(Size, Size)> {
  loops = routes.find_loops(chain)
  var moves = List<(Size, Size)>()
  for from, counts in chain.counts {
    is_off_loop = loops.map(first => first != loops[from])
    can_get_off = routes.find_leading(chain, is_off_loop, from + 1)
    for to, count in counts {
      if count > 0 and not can_get_off[to] { moves.push((from, to)) }
    }
  }

  moves
}

// A removal changes only one row of the chain, so the Sherman-Morrison formula gives its effect
// without solving the chain again.
fn try_removing(
  chain: Chain,
  from: Size,
  to: Size,
  from_stage: [Forecast],
  new_ticket: Forecast,
) -> Removal {
  source = from_stage[from]
  target = from_stage[to]
  chance = Fraction.of(chain.counts[from][to], chain.departures(from))

  // This is the new equations' determinant over the old one, so it's zero if they have no solution.
  shrinkage = Fraction.of(1, 1).sub(chance.mul(source.visits[from].sub(target.visits[from])))
  if shrinkage.sign() == 0 { return :leaves_no_way_out }

  // If the step leads away from traps, the moves that take its place lead toward them.
  if target.trap_chance.compare(source.trap_chance) < 0 { return :traps_more }

  visit_cost = Fraction(chain.process.stages[from].cost, chain.process.cost_scale)
  extra_cost = target.spent_outside_traps.sub(source.spent_outside_traps).add(visit_cost)
  :saves(new_ticket.visits[from].mul(chance).mul(extra_cost).div(shrinkage))
}

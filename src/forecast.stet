// Solves a chain for the chance of each outcome, the expected visits and the expected cost.
part forecast_lemmas, forecast_removal

import big { Integer }
import ./chain { Chain }
import ./flow {
  Flow, all_tickets_stop, difference, fewer_leave, is_cut_off, is_without,
  later_visits_are_never_negative, no_term_exceeds_the_sum, none_stop_outside,
  positive_rates_circulate, same_stops_same_tickets, settled, settled_stages_balance, surplus,
  surplus_is_linear, surplus_is_the_starts, surplus_outside, surplus_with_the_move, visits_spread,
  weighted, weighted_adds_up, weighted_is_linear,
}
import ./fraction { Fraction }
import ./matrix
import ./outcomes { Outcomes, is_in_trap }
import ./routes { reaches }
import ./weights { Weights, is_square }

// `moves` is the chain's moves without those inside traps, so tickets stop at every outcome.
// `inverse` has a row and a column for each of the `passing` stages, and none for the outcomes.
pub type Solution {
  pub readonly chain: Chain,
  pub readonly outcomes: Outcomes,
  moves: List<Weights>,
  passing: List<Size>,
  inverse: matrix.Inverse,
}
  claim @outcomes.agree_with(@chain) and is_square(@moves, @chain.size())
  claim @outcomes.has_the_traps_of(@chain)
  claim every stage in 0..@chain.size() {
    is_cut_at_outcome(@chain, @outcomes, stage, @moves[stage])
  }

spec fn is_cut_at_outcome(chain: Chain, outcomes: Outcomes, stage: Size, row: Weights) -> Bool {
  if outcomes.is_passing(stage) {
    row == chain.moves[stage] and row.sum() > 0
  } else {
    row.sum() == 0
  }
}

// What one ticket can expect. It's followed until it first reaches an ending or a trap.
pub data Forecast {
  flow: Flow,               // the checked answer that the rest comes from
  chances: List<Fraction>,  // for each outcome
  visits: List<Fraction>,   // for each stage, including the visit that the ticket starts with
  trap_chance: Fraction,
  spent_outside_traps: Fraction,
}

// Returns none if the ticket may be trapped, even at stages that cost nothing.
pub fn Forecast.cost(self) -> Fraction? {
  if @trap_chance.sign() > 0 { none } else { @spent_outside_traps }
}

pub fn solve(chain: Chain) -> Solution {
  claim result.chain == chain

  outcomes = Outcomes.find(chain)
  var moves = List<Weights>(), passing = List<Size>()
  never_left = Weights.zeros(chain.size())
  for stage, row in chain.moves {
    if outcomes.is_passing(stage) {
      if row.total.is_zero() { panic("a work stage with no move out is a trap") }
      moves.push(row)
      passing.push(stage)
    } else {
      moves.push(never_left)
    }
  }

  inverse = matrix.invert(passing.map(stage => coefficients(stage, moves[stage], passing)))
  Solution { chain, outcomes, moves, passing, inverse }
}

// Returns what a stage's rate adds to each passing stage's equation, as visits minus arrivals.
fn coefficients(stage: Size, moves: Weights, passing: [Size]) -> List<Integer> {
  passing.map(to => {
    if to == stage { moves.total.sub(moves.by_stage[to]) } else { moves.by_stage[to].neg() }
  })
}

pub fn Solution.from_stage(self, stage: Size) -> Forecast {
  claim @gives(result) and result.flow.starts_only_at(stage)

  var starts = List<Size>.filled(@chain.size(), 0)
  starts[stage] = 1
  @forecast(starts)
}

// A new ticket starts where past tickets did, in the same proportions.
pub fn Solution.for_new_ticket(self) -> Forecast {
  claim @gives(result) and result.flow.starts == @chain.starts

  @forecast(@chain.starts)
}

pub fn Solution.chance_of_ending(self, expected: Forecast, ending: Size) -> Fraction {
  expected.chances[@outcomes.of_stage[ending] else panic("an ending is an outcome")]
}

// The forecast's flow balances, and every figure is one of its visits, or a sum of them, over the
// same denominator. The chances of all endings and traps total exactly one.
pub spec fn Solution.gives(self, expected: Forecast) -> Bool {
  flow = expected.flow
  size = @moves.size
  denominator = flow.scale.value() * flow.starts.sum()
  flow.balances(@moves)
    and flow.scale == @inverse.determinant
    and expected.visits.size == size
    and expected.chances.size == @outcomes.all.size
    and (every stage, visits in expected.visits {
      visits.is_ratio(flow.visits(@moves, stage), denominator)
    })
    and (every at, chance in expected.chances {
      chance.is_ratio(@reaching(flow, at, size), denominator)
    })
    and expected.trap_chance.is_ratio(@trapped(flow, size), denominator)
    and expected.spent_outside_traps.is_ratio(
      @spent(flow, size),
      denominator * @chain.process.cost_scale.value(),
    )
    and expected.chances.sum(chance => chance.numerator.value()) == denominator
}

// Returns the forecast for a ticket that's drawn from `starts`, which has a count for each stage.
pub fn Solution.forecast(self, starts: [Size]) -> Forecast {
  require starts.size == @chain.size(), starts.sum() > 0
  claim @gives(result) and result.flow.starts == starts

  flow = @checked_flow(starts)
  whole = flow.scale.mul_int(starts.sum())
  var chances = List.filled(@outcomes.all.size, Integer.from_int(0))
  var visits = List<Fraction>(), trapped = Integer.from_int(0), spent = Integer.from_int(0)
  for stage in 0..flow.rates.size {
    invariant visits.size == stage and chances.size == @outcomes.all.size
    invariant every done, each in visits { each.is_ratio(flow.visits(@moves, done), whole.value()) }
    invariant every at, chance in chances { chance.value() == @reaching(flow, at, stage) }
    invariant trapped.value() == @trapped(flow, stage) and spent.value() == @spent(flow, stage)
    invariant chances.sum(chance => chance.value())
      == range_list(0, stage).sum(done => flow.stopping(@moves, done))

    times = flow.count_visits(@moves, stage)
    visits.push(Fraction(times, whole))
    if @outcomes.of_stage[stage] is some(at) { chances[at] = chances[at].add(times) }
    if @outcomes.is_trapped(stage) {
      trapped = trapped.add(times)
    } else {
      spent = spent.add(times.mul(@chain.process.stages[stage].cost))
    }
  }

  proof all_tickets_stop(flow, @moves)
  fractions = chances.map(chance => Fraction(chance, whole))
  prove chances.sum(chance => chance.value()) == whole.value()
  proof numerators_add_up(fractions, chances)
  Forecast {
    flow,
    chances: fractions,
    visits,
    trap_chance: Fraction(trapped, whole),
    spent_outside_traps: Fraction(spent, whole.mul(@chain.process.cost_scale)),
  }
}

proof fn numerators_add_up(fractions: [Fraction], numerators: [Integer]) {
  require fractions.size == numerators.size,
    every at, each in fractions { each.numerator == numerators[at] }
  decreases fractions.size
  claim fractions.sum(each => each.numerator.value()) == numerators.sum(each => each.value())

  if fractions.size > 0 { numerators_add_up(fractions[1..], numerators[1..]) }
}

// These add up the visits to the first `count` stages: for one outcome, for all traps, and as a
// cost.
spec fn Solution.reaching(self, flow: Flow, outcome: Int, count: Int) -> Int {
  range_list(0, count).sum(stage => {
    if @outcomes.of_stage.get(stage) is some(some(at)) and at == outcome {
      flow.visits(@moves, stage)
    } else {
      0
    }
  })
}

spec fn Solution.trapped(self, flow: Flow, count: Int) -> Int {
  range_list(0, count).sum(stage => @trapped_at(flow, stage))
}

spec fn Solution.spent(self, flow: Flow, count: Int) -> Int {
  range_list(0, count).sum(stage => @spent_at(flow, stage))
}

spec fn Solution.trapped_at(self, flow: Flow, stage: Int) -> Int {
  if @outcomes.has_trap_at(stage) { flow.visits(@moves, stage) } else { 0 }
}

spec fn Solution.spent_at(self, flow: Flow, stage: Int) -> Int {
  if @chain.process.stages.get(stage) is some(listed) and not @outcomes.has_trap_at(stage) {
    flow.visits(@moves, stage) * listed.cost.value()
  } else {
    0
  }
}

spec fn Solution.spent_later_at(self, flow: Flow, stage: Int) -> Int {
  if @chain.process.stages.get(stage) is some(listed) and not @outcomes.has_trap_at(stage) {
    flow.later_visits(@moves, stage) * listed.cost.value()
  } else {
    0
  }
}

pub spec fn Solution.prices_later_visits(self, flow: Flow, cost: Fraction) -> Bool {
  cost.is_ratio(
    range_list(0, @chain.size()).sum(stage => @spent_later_at(flow, stage)),
    flow.scale.value() * @chain.process.cost_scale.value(),
  )
}

// Returns what all the flow's tickets together spend outside traps, after the visits that they
// start with.
pub fn Solution.cost_of_later_visits(self, flow: Flow) -> Fraction {
  proved require flow.balances(@moves)
  claim @prices_later_visits(flow, result)

  // Taking off the visits that are paid for never leaves a refund.
  claim if @chain.process.stages.all(stage => stage.cost.value() >= 0) {
    result.numerator.value() >= 0
  }

  var spent = Integer.from_int(0)
  for stage, listed in @chain.process.stages {
    invariant spent.value() == range_list(0, stage).sum(done => @spent_later_at(flow, done))
    invariant if @chain.process.stages.all(each => each.cost.value() >= 0) { spent.value() >= 0 }

    proof later_visits_are_never_negative(flow, @moves, stage)
    if @outcomes.is_trapped(stage) { continue }
    later = flow.count_visits(@moves, stage).sub(flow.scale.mul_int(flow.starts[stage]))
    spent = spent.add(later.mul(listed.cost))
  }

  Fraction(spent, flow.scale.mul(@chain.process.cost_scale))
}

// Nothing is proved about the inverse, so each answer that comes from it is checked.
fn Solution.checked_flow(self, starts: [Size]) -> Flow {
  require starts.size == @chain.size()
  claim result.starts == starts and result.scale == @inverse.determinant and result.balances(@moves)

  var rates = List.filled(starts.size, Integer.from_int(0))
  for row, start in @passing {
    if starts[start] == 0 { continue }
    for column, stage in @passing {
      rates[stage] = rates[stage].add(@inverse.rows[row][column].mul_int(starts[start]))
    }
  }

  // Nothing leaves an outcome, so its rate is just what arrives there.
  var flow = Flow { starts, rates, scale: @inverse.determinant }
  for stage in 0..starts.size {
    if not @outcomes.is_passing(stage) { flow.rates[stage] = flow.count_arrivals(@moves, stage) }
  }

  if not flow.is_balanced(@moves) { panic("the inverse solves the balance equations") }
  flow
}

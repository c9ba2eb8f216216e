// What the unfinished tickets will come to, all together.
import big { Integer }
import ./chain { Chain }
import ./forecast { Solution, can_visit }
import ./fraction { Fraction }
import ./histories { Tally }
import ./outcomes { is_in_trap }

// The figures leave out the tickets with no forecast, which are at stages with no onward route.
pub data Backlog {
  tickets: List<Fraction>,  // how many are expected to come to each outcome
  no_forecast: Size,
  can_be_trapped: Bool,
  to_spend_outside_traps: Fraction,  // on the visits after those that the tickets are on now
}

// The figures are those of tickets that go on from `starts`, which has a count for each stage.
spec fn Backlog.follows_from(self, today: Solution, starts: [Size]) -> Bool {
  count = starts.sum()
  if count == 0 {
    return @tickets.size == today.outcomes.all.size
      and @tickets.all(each => each.is_ratio(0, 1))
      and @to_spend_outside_traps.is_ratio(0, 1)
  }

  if today.forecast(starts) returns average {
    today.prices_later_visits(average.flow, @to_spend_outside_traps)
      and @tickets.size == average.chances.size
      and every at, chance in average.chances {
        @tickets[at].is_ratio(chance.numerator.value() * count, chance.denominator.value())
      }
  }
}

// The fractions have one denominator, and add up to exactly `total`.
spec fn add_up_to(fractions: [Fraction], total: Int) -> Bool {
  first = fractions.first() else return total == 0
  whole = first.denominator.value()
  fractions.all(each => each.denominator.value() == whole)
    and fractions.sum(each => each.numerator.value()) == total * whole
}

pub fn Backlog.new(today: Solution, queues: [Tally]) -> Backlog {
  claim if place(today.chain, queues) returns placed {
    result.follows_from(today, placed.0) and result.no_forecast == placed.1
  }

  // No ticket is lost or made up: each comes to an ending or a trap, or else has no forecast.
  claim add_up_to(result.tickets, queues.sum(queue => queue.tickets) - result.no_forecast)

  // The backlog can be trapped exactly if one of its tickets is in a trap or can reach one.
  claim if place(today.chain, queues) returns placed {
    result.can_be_trapped == any stage in 0..today.chain.size() {
      is_in_trap(today.chain, stage) and can_visit(today.chain, placed.0, stage)
    }
  }

  (starts, no_forecast) = place(today.chain, queues)
  count = starts.sum()
  if count == 0 {
    zero = Fraction(Integer.from_int(0), Integer.from_int(1))
    tickets = List.filled(today.outcomes.all.size, zero)
    return Backlog { tickets, no_forecast, can_be_trapped: false, to_spend_outside_traps: zero }
  }

  average = today.forecast(starts)
  tickets = average.chances.map(chance => chance.times(count))
  proof forecast.only_a_trap_rules_out_a_finite_cost(today, average)
  proof numerators_scale(average.chances, tickets, count)
  Backlog {
    tickets,
    no_forecast,
    can_be_trapped: average.cost() is none,
    to_spend_outside_traps: today.cost_of_later_visits(average.flow),
  }
}

proof fn numerators_scale(fractions: [Fraction], scaled: [Fraction], count: Int) {
  require scaled.size == fractions.size,
    every at, each in fractions {
      scaled[at].numerator.value() == each.numerator.value() * count
    }

  decreases fractions.size
  claim scaled.sum(each => each.numerator.value())
    == count * fractions.sum(each => each.numerator.value())

  if fractions.size > 0 { numerators_scale(fractions[1..], scaled[1..], count) }
}

// Counts the tickets in the queues whose names the chain has at `position`, or doesn't have.
spec fn count_queued(chain: Chain, queues: [Tally], position: Int?) -> Int {
  queues.sum(queue => {
    is_there = match position {
      some(at) => chain.process.stages.find_where(stage => stage.name == queue.name) == at
      none => not chain.process.stages.any(stage => stage.name == queue.name)
    }

    if is_there { queue.tickets } else { 0 }
  })
}

// Returns how many tickets are at each stage of the chain, and how many at stages that it leaves
// out.
fn place(chain: Chain, queues: [Tally]) -> (List<Size>, Size) {
  claim result.0.size == chain.size()
  claim every stage, count in result.0 { count == count_queued(chain, queues, stage) }
  claim result.1 == count_queued(chain, queues, none)
  claim result.0.sum() + result.1 == queues.sum(queue => queue.tickets)

  var starts = List<Size>.filled(chain.size(), 0), left_out: Size = 0
  for done, queue in queues {
    invariant starts.sum() + left_out == queues[..done].sum(earlier => earlier.tickets)

    match chain.process.stages.find_where(stage => stage.name == queue.name) {
      some(at) => starts[at] += queue.tickets
      none => left_out += queue.tickets
    }
  }

  (starts, left_out)
}

// What the unfinished tickets will come to, all together.
import big { Integer }
import ./chain { Chain }
import ./forecast { Solution }
import ./fraction { Fraction }
import ./histories { Queue }

// The figures leave out the tickets with no forecast, which are at stages with no onward route.
pub data Backlog {
  tickets: List<Fraction>,  // how many are expected to come to each outcome
  no_forecast: Size,
  can_be_trapped: Bool,
  to_spend_outside_traps: Fraction,  // on the visits after those that the tickets are on now
}

pub fn Backlog.new(today: Solution, queues: [Queue]) -> Backlog {
  (starts, no_forecast) = place(today.chain, queues)
  count = starts.sum()
  if count == 0 {
    zero = Fraction(Integer.from_int(0), Integer.from_int(1))
    tickets = List.filled(today.outcomes.all.size, zero)
    return Backlog { tickets, no_forecast, can_be_trapped: false, to_spend_outside_traps: zero }
  }

  average = today.forecast(starts)
  Backlog {
    tickets: average.chances.map(chance => chance.times(count)),
    no_forecast,
    can_be_trapped: average.cost() is none,
    to_spend_outside_traps: today.cost_of_later_visits(average.flow),
  }
}

// Returns how many tickets are at each stage of the chain, and how many at stages that it leaves
// out.
fn place(chain: Chain, queues: [Queue]) -> (List<Size>, Size) {
  var starts = List<Size>.filled(chain.size(), 0), left_out: Size = 0
  for queue in queues {
    match chain.process.stages.find_where(stage => stage.name == queue.name) {
      some(at) => starts[at] += queue.tickets
      none => left_out += queue.tickets
    }
  }

  (starts, left_out)
}

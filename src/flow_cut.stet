// What the balance equations say when a group of stages loses its only way out.
part of flow

// One move is the only way out of the group, and `changed` has tickets stop as they enter it.
pub spec fn is_cut_off(
  changed: [Weights],
  moves: [Weights],
  group: [Bool],
  from: Int,
  to: Int,
) -> Bool {
  is_square(moves, group.size)
    and is_square(changed, group.size)
    and group.get(from) == true
    and 0 <= to < group.size
    and every source in 0..group.size {
      if group[source] {
        changed[source].sum() == 0 and moves[source].sum() > 0 and every target in 0..group.size {
          group[target] or moves[source].at(target) == 0 or (source == from and target == to)
        }
      } else {
        changed[source].sum() == moves[source].sum() and every target in 0..group.size {
          changed[source].at(target) == moves[source].at(target)
        }
      }
    }
}

pub proof fn surplus_outside(
  changed: [Weights],
  moves: [Weights],
  group: [Bool],
  from: Int,
  to: Int,
  rates: [Int],
  stage: Int,
) {
  require is_cut_off(changed, moves, group, from, to),
    rates.size == group.size,
    group.get(stage) == false

  spec lost = if stage == to { rates[from] * moves[from].at(to) } else { 0 }
  claim surplus(changed, rates, stage) == surplus(moves, rates, stage) + lost

  prove item(column(changed, stage), from) == 0
  prove item(rates, from) * item(column(moves, stage), from) == lost
  sum_differs_at(
    range_list(0, moves.size),
    from,
    at => item(rates, at) * item(column(moves, stage), at),
    at => item(rates, at) * item(column(changed, stage), at),
  )
}

// Replaces each rate in the group with what arrives there.
pub spec fn settled(moves: [Weights], group: [Bool], rates: [Int]) -> [Int] {
  range_list(0, rates.size).map(stage => if group.get(stage) == true {
    weighted(rates, column(moves, stage))
  } else {
    rates[stage]
  })
}

pub proof fn settled_stages_balance(moves: [Weights], group: [Bool], rates: [Int], stage: Int) {
  require is_square(moves, group.size), rates.size == group.size, 0 <= stage < group.size
  require every at in 0..group.size {
    if group[at] { moves[at].sum() == 0 }
  }

  claim surplus(moves, settled(moves, group, rates), stage)
    == if group[stage] { 0 } else { surplus(moves, rates, stage) }

  sum_same(
    range_list(0, moves.size),
    at => item(settled(moves, group, rates), at) * item(column(moves, stage), at),
    at => item(rates, at) * item(column(moves, stage), at),
  )
}

// If `a` times one flow stops just where `b` times another does, they have as many tickets.
pub proof fn same_stops_same_tickets(moves: [Weights], a: Int, one: Flow, b: Int, other: Flow) {
  require one.balances(moves), other.balances(moves)

  spec gap = difference(a, one.values(), b, other.values())

  require every stage in 0..moves.size { moves[stage].sum() > 0 or gap[stage] == 0 }

  claim a * (one.scale.value() * one.starts.sum()) == b * (other.scale.value() * other.starts.sum())

  stops = range_list(0, moves.size).map(stage => if leaving(moves, stage) == 0 { 1 } else { 0 })

  // In each flow, as many tickets stop as start.
  all_tickets_stop(one, moves)
  all_tickets_stop(other, moves)
  weighted_adds_up(one.values(), stops, stage => one.stopping(moves, stage))
  weighted_adds_up(other.values(), stops, stage => other.stopping(moves, stage))
  weighted_adds_up(gap, stops, _ => 0)
  weighted_is_linear(a, one.values(), b, other.values(), stops)
}

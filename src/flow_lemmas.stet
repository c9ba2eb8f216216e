// What follows from the balance equations alone, however their solution was found.
part of flow

// No move leads out of the group, which has a flag for each stage.
spec fn is_closed(moves: [Weights], group: [Bool]) -> Bool {
  is_square(moves, group.size) and every from in 0..group.size {
    every to in 0..group.size {
      if group[from] and moves[from].at(to) > 0 { group[to] }
    }
  }
}

spec fn only(group: [Bool], stage: Int, amount: Int) -> Int {
  if group.get(stage) == true { amount } else { 0 }
}

pub spec fn Flow.stopping(self, moves: [Weights], stage: Int) -> Int {
  if leaving(moves, stage) == 0 { @rate(stage) } else { 0 }
}

spec fn Flow.sent_into(self, moves: [Weights], from: Int, group: [Bool]) -> Int {
  range_list(0, moves.size).sum(to => only(group, to, @along(moves, from, to)))
}

// The tickets that join a group at this stage, or by a move from this stage.
spec fn Flow.joining(self, moves: [Weights], stage: Int, group: [Bool]) -> Int {
  if group.get(stage) == true { @starting(stage) } else { @sent_into(moves, stage, group) }
}

proof fn sum_by_index(counts: [Size]) {
  claim range_list(0, counts.size).sum(at => counts[at]) == counts.sum()
}

proof fn sums_cancel(
  items: [Int],
  a: fn(Int) -> Int,
  b: fn(Int) -> Int,
  c: fn(Int) -> Int,
  d: fn(Int) -> Int,
) {
  require every item in items { a(item) + b(item) == c(item) + d(item) }
  claim items.sum(a) + items.sum(b) == items.sum(c) + items.sum(d)
}

proof fn member_sends_all(flow: Flow, moves: [Weights], group: [Bool], from: Int) {
  require flow.fits(moves), is_closed(moves, group), 0 <= from < moves.size, group[from]
  claim flow.sent_into(moves, from, group) == flow.visits(moves, from) - flow.stopping(moves, from)

  sum_scaled(
    range_list(0, moves.size),
    flow.rate(from),
    to => moves[from].at(to),
    to => only(group, to, flow.along(moves, from, to)),
  )
}

// As many tickets stop in a closed group as join it.
proof fn closed_group_keeps_all(flow: Flow, moves: [Weights], group: [Bool]) {
  require flow.balances(moves), is_closed(moves, group)
  claim range_list(0, moves.size).sum(stage => only(group, stage, flow.stopping(moves, stage)))
    == range_list(0, moves.size).sum(stage => flow.joining(moves, stage, group))

  stages = range_list(0, moves.size)
  sum_by_rows_or_columns(
    stages,
    stages,
    (from, to) => only(group, to, flow.along(moves, from, to)),
    from => flow.sent_into(moves, from, group),
    to => only(group, to, flow.visits(moves, to) - flow.starting(to)),
  )
  prove every from in 0..moves.size {
    if group[from] {
      flow.sent_into(moves, from, group) == flow.visits(moves, from) - flow.stopping(moves, from)
    }
  } by {
    if group[from] { member_sends_all(flow, moves, group, from) }
  }

  sums_cancel(
    stages,
    stage => only(group, stage, flow.stopping(moves, stage)),
    from => flow.sent_into(moves, from, group),
    stage => flow.joining(moves, stage, group),
    to => only(group, to, flow.visits(moves, to) - flow.starting(to)),
  )
}

// Every ticket stops somewhere, once.
pub proof fn all_tickets_stop(flow: Flow, moves: [Weights]) {
  require flow.balances(moves)
  claim range_list(0, moves.size).sum(stage => flow.stopping(moves, stage))
    == flow.scale.value() * flow.starts.sum()

  everything = range_list(0, moves.size).map(_ => true)
  closed_group_keeps_all(flow, moves, everything)
  sum_by_index(flow.starts)
  sum_scaled(
    range_list(0, moves.size),
    flow.scale.value(),
    stage => flow.starts[stage],
    stage => flow.joining(moves, stage, everything),
  )
}

pub proof fn no_term_exceeds_the_sum(count: Int, term: fn(Int) -> Int) {
  require every at in 0..count { term(at) >= 0 }
  claim range_list(0, count).sum(term) >= 0
  claim every at in 0..count { term(at) <= range_list(0, count).sum(term) }
}

pub proof fn later_visits_are_never_negative(flow: Flow, moves: [Weights], stage: Int) {
  require flow.balances(moves), 0 <= stage < moves.size
  claim flow.later_visits(moves, stage) >= 0
}

// A stage is visited if tickets start there, or if a visited stage has a move to it.
pub proof fn visits_spread(flow: Flow, moves: [Weights], from: Int, to: Int) {
  require flow.balances(moves), 0 <= from < moves.size, 0 <= to < moves.size
  claim if flow.starting(to) > 0 or flow.along(moves, from, to) > 0 { flow.rate(to) > 0 }

  no_term_exceeds_the_sum(moves.size, each => flow.along(moves, each, to))
}

// If all tickets start in a closed group, then none stops outside it.
pub proof fn none_stop_outside(flow: Flow, moves: [Weights], group: [Bool]) {
  require flow.balances(moves), is_closed(moves, group)
  require every stage, count in flow.starts { count == 0 or group[stage] }
  claim every stage in 0..moves.size { group[stage] or flow.stopping(moves, stage) == 0 }

  stages = range_list(0, moves.size)
  everything = stages.map(_ => true)
  closed_group_keeps_all(flow, moves, group)
  closed_group_keeps_all(flow, moves, everything)
  sum_le(
    stages,
    stage => flow.joining(moves, stage, everything),
    stage => flow.joining(moves, stage, group),
  )
  no_term_falls_short(
    moves.size,
    stage => only(group, stage, flow.stopping(moves, stage)),
    stage => flow.stopping(moves, stage),
  )
}

proof fn no_term_falls_short(count: Int, term: fn(Int) -> Int, limit: fn(Int) -> Int) {
  require every at in 0..count { term(at) <= limit(at) }
  require range_list(0, count).sum(term) >= range_list(0, count).sum(limit)
  claim every at in 0..count { term(at) == limit(at) }
}

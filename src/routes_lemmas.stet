// How routes begin, go on and join up.
part of routes

proof fn leads_by(chain: Chain, from: Int, to: Int, lowest: Int, length: Length) {
  require leads_within(chain, from, to, lowest, length.moves)
  claim leads(chain, from, to, lowest)
}

pub proof fn leads_to_itself(chain: Chain, stage: Int, lowest: Int) {
  claim leads(chain, stage, stage, lowest)
}

pub proof fn leads_through(chain: Chain, from: Int, next: Int, to: Int, lowest: Int) {
  require from >= lowest, chain.has_move(from, next), leads(chain, next, to, lowest)
  claim leads(chain, from, to, lowest)

  prove every length: Length {
    if leads_within(chain, next, to, lowest, length.moves) { leads(chain, from, to, lowest) }
  } by {
    leads_by(chain, from, to, lowest, Length { moves: max(length.moves, 0) + 1 })
  }
}

// What every move keeps true is true at the end of a route.
pub proof fn holds_along(chain: Chain, from: Int, to: Int, lowest: Int, holds: fn(Int) -> Bool) {
  require every stage in lowest..chain.size() {
    every next in 0..chain.size() {
      if holds(stage) and chain.has_move(stage, next) { holds(next) }
    }
  }

  claim if holds(from) and leads(chain, from, to, lowest) { holds(to) }

  prove every length: Length {
    if holds(from) and leads_within(chain, from, to, lowest, length.moves) { holds(to) }
  } by {
    holds_within(chain, from, to, lowest, length.moves, holds)
  }
}

proof fn holds_within(
  chain: Chain,
  from: Int,
  to: Int,
  lowest: Int,
  moves: Int,
  holds: fn(Int) -> Bool,
) {
  require every stage in lowest..chain.size() {
    every next in 0..chain.size() {
      if holds(stage) and chain.has_move(stage, next) { holds(next) }
    }
  }

  require holds(from), leads_within(chain, from, to, lowest, moves)
  decreases moves
  claim holds(to)

  if moves > 0 {
    prove every next in 0..chain.size() {
      if chain.has_move(from, next) and leads_within(chain, next, to, lowest, moves - 1) {
        holds(to)
      }
    } by {
      holds_within(chain, next, to, lowest, moves - 1, holds)
    }
  }
}

pub proof fn routes_join(chain: Chain, from: Int, via: Int, to: Int) {
  claim if reaches(chain, from, via) and reaches(chain, via, to) { reaches(chain, from, to) }

  prove every stage in 0..chain.size() {
    every next in 0..chain.size() {
      if chain.has_move(stage, next) and reaches(chain, next, to) { reaches(chain, stage, to) }
    }
  } by {
    leads_through(chain, stage, next, to, 0)
  }

  holds_along(chain, from, via, 0, stage => not reaches(chain, stage, to))
}

pub proof fn a_route_goes_on(chain: Chain, from: Int, via: Int, to: Int) {
  require reaches(chain, from, via), chain.has_move(via, to)
  claim reaches(chain, from, to)

  leads_through(chain, via, to, to, 0)
  routes_join(chain, from, via, to)
}

// Counts the stages, among the first `count`, that a ticket can get to.
pub spec fn count_reached(chain: Chain, from: Int, count: Int) -> Int {
  range_list(0, count).count(to => reaches(chain, from, to))
}

// A move with no way back leaves fewer stages in reach, which lets a proof recurse along it.
pub proof fn fewer_are_reached(chain: Chain, stage: Int, next: Int, count: Int) {
  require stage >= 0, count >= 0, reaches(chain, stage, stage), not reaches(chain, next, stage)
  require every last in 0..count {
    if reaches(chain, next, last) { reaches(chain, stage, last) }
  }

  decreases count
  claim count_reached(chain, next, count) + (if stage < count { 1 } else { 0 })
    <= count_reached(chain, stage, count)

  if count > 0 { fewer_are_reached(chain, stage, next, count - 1) }
}

pub proof fn an_ending_is_never_left(chain: Chain, stage: Size, to: Int) {
  require stage < chain.size()
  claim if chain.is_ending(stage) and reaches(chain, stage, to) { to == stage }
}

pub proof fn unreached_moves_change_nothing(
  one: Chain,
  other: Chain,
  changed: Int,
  start: Int,
  last: Int,
) {
  require one.size() == other.size(), not reaches(one, start, changed)
  require every from in 0..one.size() {
    every to in 0..one.size() {
      from == changed or one.has_move(from, to) == other.has_move(from, to)
    }
  }

  claim reaches(one, start, last) == reaches(other, start, last)

  prove every from in 0..one.size() {
    every to in 0..one.size() {
      if reaches(one, start, from) and reaches(other, start, from) and one.has_move(from, to) {
        reaches(one, start, to) and reaches(other, start, to)
      }
    }
  } by {
    a_route_goes_on(one, start, from, to)
  }

  leads_to_itself(one, start, 0)
  leads_to_itself(other, start, 0)
  holds_along(other, start, last, 0, at => reaches(one, start, at) and reaches(other, start, at))
}

proof fn a_loop_has_one_first(chain: Chain, one: Int, first: Int, other: Int, others_first: Int) {
  require is_first_on_loop(chain, first, one), is_first_on_loop(chain, others_first, other)
  claim (first == others_first) == share_a_loop(chain, one, other)

  routes_join(chain, one, first, other)

  // If the two share a loop, each one's first is on the other's loop, so neither is the earlier.
  routes_join(chain, first, one, other)
  routes_join(chain, other, one, first)         // the way back
  routes_join(chain, others_first, other, one)  // the same for the other's first
  routes_join(chain, one, other, others_first)  // and its way back
}

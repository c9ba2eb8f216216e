// Where the observed moves can take a ticket.
import ./chain { Chain }

spec data Length { moves: Int }

// A ticket can get from one stage to the other, in any number of moves, or none, without moving on
// from a stage that's numbered below `lowest`.
pub spec fn leads(chain: Chain, from: Int, to: Int, lowest: Int) -> Bool {
  opaque
  any length: Length { leads_within(chain, from, to, lowest, length.moves) }
}

pub spec fn reaches(chain: Chain, from: Int, to: Int) -> Bool { leads(chain, from, to, 0) }

spec fn leads_within(chain: Chain, from: Int, to: Int, lowest: Int, moves: Int) -> Bool {
  decreases moves

  if moves <= 0 { return from == to }
  from >= lowest and any next in 0..chain.size() {
    chain.has_move(from, next) and leads_within(chain, next, to, lowest, moves - 1)
  }
}

proof fn leads_by(chain: Chain, from: Int, to: Int, lowest: Int, length: Length) {
  require leads_within(chain, from, to, lowest, length.moves)
  claim leads(chain, from, to, lowest)
}

pub proof fn leads_to_itself(chain: Chain, stage: Int, lowest: Int) {
  claim leads(chain, stage, stage, lowest)

  leads_by(chain, stage, stage, lowest, Length { moves: 0 })
}

pub proof fn leads_through(chain: Chain, from: Int, next: Int, to: Int, lowest: Int) {
  require from >= lowest, chain.has_move(from, next), leads(chain, next, to, lowest)
  claim leads(chain, from, to, lowest)

  prove every length: Length {
    if leads_within(chain, next, to, lowest, length.moves) { leads(chain, from, to, lowest) }
  } by {
    leads_by(chain, from, to, lowest, Length { moves: max(length.moves, 0) + 1 })
  }
}

// What every move keeps true is true at the end of a route.
pub proof fn holds_along(chain: Chain, from: Int, to: Int, lowest: Int, holds: fn(Int) -> Bool) {
  require every stage in lowest..chain.size() {
    every next in 0..chain.size() {
      if holds(stage) and chain.has_move(stage, next) { holds(next) }
    }
  }

  claim if holds(from) and leads(chain, from, to, lowest) { holds(to) }

  prove every length: Length {
    if holds(from) and leads_within(chain, from, to, lowest, length.moves) { holds(to) }
  } by {
    holds_within(chain, from, to, lowest, length.moves, holds)
  }
}

proof fn holds_within(
  chain: Chain,
  from: Int,
  to: Int,
  lowest: Int,
  moves: Int,
  holds: fn(Int) -> Bool,
) {
  require every stage in lowest..chain.size() {
    every next in 0..chain.size() {
      if holds(stage) and chain.has_move(stage, next) { holds(next) }
    }
  }

  require holds(from), leads_within(chain, from, to, lowest, moves)
  decreases moves
  claim holds(to)

  if moves > 0 {
    prove every next in 0..chain.size() {
      if chain.has_move(from, next) and leads_within(chain, next, to, lowest, moves - 1) {
        holds(to)
      }
    } by {
      holds_within(chain, next, to, lowest, moves - 1, holds)
    }
  }
}

pub proof fn routes_join(chain: Chain, from: Int, via: Int, to: Int) {
  claim if reaches(chain, from, via) and reaches(chain, via, to) { reaches(chain, from, to) }

  prove every stage in 0..chain.size() {
    every next in 0..chain.size() {
      if chain.has_move(stage, next) and reaches(chain, next, to) { reaches(chain, stage, to) }
    }
  } by {
    leads_through(chain, stage, next, to, 0)
  }

  holds_along(chain, from, via, 0, stage => not reaches(chain, stage, to))
}

pub proof fn a_route_goes_on(chain: Chain, from: Int, via: Int, to: Int) {
  require reaches(chain, from, via), chain.has_move(via, to)
  claim reaches(chain, from, to)

  leads_to_itself(chain, to, 0)
  leads_through(chain, via, to, to, 0)
  routes_join(chain, from, via, to)
}

pub proof fn an_ending_is_never_left(chain: Chain, stage: Size, to: Int) {
  require stage < chain.size()
  claim if chain.is_ending(stage) and reaches(chain, stage, to) { to == stage }

  if chain.is_ending(stage) { holds_along(chain, stage, to, 0, at => at == stage) }
}

pub proof fn unreached_moves_change_nothing(
  one: Chain,
  other: Chain,
  changed: Int,
  start: Int,
  last: Int,
) {
  require one.size() == other.size(), not reaches(one, start, changed)
  require every from in 0..one.size() {
    every to in 0..one.size() {
      from == changed or one.has_move(from, to) == other.has_move(from, to)
    }
  }

  claim reaches(one, start, last) == reaches(other, start, last)

  prove every from in 0..one.size() {
    every to in 0..one.size() {
      if reaches(one, start, from) and reaches(other, start, from) and one.has_move(from, to) {
        reaches(one, start, to) and reaches(other, start, to)
      }
    }
  } by {
    a_route_goes_on(one, start, from, to)
    a_route_goes_on(other, start, from, to)
  }

  leads_to_itself(one, start, 0)
  leads_to_itself(other, start, 0)
  holds_along(one, start, last, 0, at => reaches(one, start, at) and reaches(other, start, at))
  holds_along(other, start, last, 0, at => reaches(one, start, at) and reaches(other, start, at))
}

pub spec fn leads_to_any(chain: Chain, from: Int, is_goal: [Bool], lowest: Int) -> Bool {
  any goal in 0..is_goal.size { is_goal[goal] and leads(chain, from, goal, lowest) }
}

// Flags each stage that leads to a goal.
pub fn find_leading(chain: Chain, is_goal: [Bool], lowest: Size) -> List<Bool> {
  require is_goal.size == chain.size()
  claim result.size == chain.size()
  claim every stage in 0..chain.size() {
    result[stage] == leads_to_any(chain, stage, is_goal, lowest)
  }

  size = chain.size()
  prove every goal in 0..size { leads(chain, goal, goal, lowest) } by {
    leads_to_itself(chain, goal, lowest)
  }

  // A stage is due if it's been found, and the moves into it haven't been looked at.
  var is_found = copy is_goal, is_due = copy is_goal
  while is_due.find(true) is some(next) {
    invariant is_found.size == size and is_due.size == size
    invariant every stage in 0..size {
      if is_due[stage] { is_found[stage] }
    }

    invariant every stage in 0..size {
      if is_goal[stage] { is_found[stage] }
    }

    invariant every stage in 0..size {
      if is_found[stage] { leads_to_any(chain, stage, is_goal, lowest) }
    }

    invariant every stage in lowest..size {
      every to in 0..size {
        if chain.has_move(stage, to) and is_found[to] { is_found[stage] or is_due[to] }
      }
    }

    for from in lowest..size {
      invariant is_found.size == size and is_due.size == size and is_due[next]
      invariant every stage in 0..size {
        if is_due[stage] { is_found[stage] }
      }

      invariant every stage in 0..size {
        if is_goal[stage] { is_found[stage] }
      }

      invariant every stage in 0..size {
        if is_found[stage] { leads_to_any(chain, stage, is_goal, lowest) }
      }

      invariant every stage in lowest..size {
        every to in 0..size {
          if chain.has_move(stage, to) and is_found[to] { is_found[stage] or is_due[to] }
        }
      }

      invariant every stage in lowest..from {
        if chain.has_move(stage, next) { is_found[stage] }
      }

      if is_found[from] or chain.counts[from][next] == 0 or chain.is_ending(from) { continue }
      prove every goal in 0..size {
        if leads(chain, next, goal, lowest) { leads(chain, from, goal, lowest) }
      } by {
        leads_through(chain, from, next, goal, lowest)
      }

      is_found[from] = true
      is_due[from] = true
    }

    is_due[next] = false
  }

  prove every stage in 0..size {
    every goal in 0..size {
      if is_goal[goal] and leads(chain, stage, goal, lowest) { is_found[stage] }
    }
  } by {
    holds_along(chain, stage, goal, lowest, at => is_found.get(at) != true)
  }

  is_found
}

pub spec fn share_a_loop(chain: Chain, one: Int, other: Int) -> Bool {
  reaches(chain, one, other) and reaches(chain, other, one)
}

// `firsts` has, for each stage, the first stage that it can both reach and be reached from.
pub spec fn are_loops(chain: Chain, firsts: [Size]) -> Bool {
  firsts.size == chain.size() and every stage, first in firsts {
    first <= stage and firsts[first] == first and every other in 0..firsts.size {
      (firsts[other] == first) == share_a_loop(chain, stage, other)
    }
  }
}

pub fn find_loops(chain: Chain) -> List<Size> {
  claim are_loops(chain, result)

  size = chain.size()
  var leading_to = List<List<Bool>>()
  for goal in 0..size {
    invariant leading_to.size == goal
    invariant every to, flags in leading_to {
      flags.size == size and every from in 0..size { flags[from] == reaches(chain, from, to) }
    }

    leading_to.push(find_leading(chain, List.filled_by(size, stage => stage == goal), 0))
  }

  var firsts = List<Size>()
  for stage in 0..size {
    invariant firsts.size == stage
    invariant every done, first in firsts { first <= done and is_first_on_loop(chain, first, done) }

    proof leads_to_itself(chain, stage, 0)
    var first: Size = 0
    while not (leading_to[first][stage] and leading_to[stage][first]) {
      invariant first <= stage
        and every earlier in 0..first { not share_a_loop(chain, earlier, stage) }

      first += 1
    }

    firsts.push(first)
  }

  prove every one in 0..size {
    every other in 0..size {
      (firsts[one] == firsts[other]) == share_a_loop(chain, one, other)
    }
  } by {
    a_loop_has_one_first(chain, one, firsts[one], other, firsts[other])
  }

  firsts
}

spec fn is_first_on_loop(chain: Chain, first: Int, stage: Int) -> Bool {
  first >= 0
    and share_a_loop(chain, first, stage)
    and every earlier in 0..first { not share_a_loop(chain, earlier, stage) }
}

proof fn a_loop_has_one_first(chain: Chain, one: Int, first: Int, other: Int, others_first: Int) {
  require is_first_on_loop(chain, first, one), is_first_on_loop(chain, others_first, other)
  claim (first == others_first) == share_a_loop(chain, one, other)

  routes_join(chain, one, first, other)
  routes_join(chain, other, first, one)
  routes_join(chain, first, one, other)
  routes_join(chain, other, one, first)
  routes_join(chain, others_first, other, one)
  routes_join(chain, one, other, others_first)
}

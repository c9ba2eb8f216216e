// Where the observed moves can take a ticket.
part routes_lemmas

import ./chain { Chain }

spec data Length { moves: Int }

// A ticket can get from one stage to the other, in any number of moves, or none, without moving on
// from a stage that's numbered below `lowest`.
pub spec fn leads(chain: Chain, from: Int, to: Int, lowest: Int) -> Bool {
  opaque
  any length: Length { leads_within(chain, from, to, lowest, length.moves) }
}

pub spec fn reaches(chain: Chain, from: Int, to: Int) -> Bool { leads(chain, from, to, 0) }

spec fn leads_within(chain: Chain, from: Int, to: Int, lowest: Int, moves: Int) -> Bool {
  decreases moves

  if moves <= 0 { return from == to }
  from >= lowest and any next in 0..chain.size() {
    chain.has_move(from, next) and leads_within(chain, next, to, lowest, moves - 1)
  }
}

pub spec fn leads_to_any(chain: Chain, from: Int, is_goal: [Bool], lowest: Int) -> Bool {
  any goal in 0..is_goal.size { is_goal[goal] and leads(chain, from, goal, lowest) }
}

// Flags each stage that leads to a goal.
pub fn find_leading(chain: Chain, is_goal: [Bool], lowest: Size) -> List<Bool> {
  require is_goal.size == chain.size()
  claim result.size == chain.size()
  claim every stage in 0..chain.size() {
    result[stage] == leads_to_any(chain, stage, is_goal, lowest)
  }

  size = chain.size()

  // A stage is due if it's been found, and the moves into it haven't been looked at.
  var is_found = copy is_goal, is_due = copy is_goal
  while is_due.find(true) is some(next) {
    invariant every stage in 0..size {
      if is_due[stage] { is_found[stage] }
    }

    invariant every stage in 0..size {
      if is_found[stage] { leads_to_any(chain, stage, is_goal, lowest) }
    }

    invariant every stage in lowest..size {
      every to in 0..size {
        if chain.has_move(stage, to) and is_found[to] { is_found[stage] or is_due[to] }
      }
    }

    for from in lowest..size {
      if is_found[from] or not chain.moves[from].has(next) or chain.is_ending(from) { continue }
      prove every goal in 0..size {
        if leads(chain, next, goal, lowest) { leads(chain, from, goal, lowest) }
      } by {
        leads_through(chain, from, next, goal, lowest)
      }

      is_found[from] = true
      is_due[from] = true
    }

    is_due[next] = false
  }

  prove every stage in 0..size {
    every goal in 0..size {
      if is_goal[goal] and leads(chain, stage, goal, lowest) { is_found[stage] }
    }
  } by {
    holds_along(chain, stage, goal, lowest, at => is_found.get(at) != true)
  }

  is_found
}

pub spec fn share_a_loop(chain: Chain, one: Int, other: Int) -> Bool {
  reaches(chain, one, other) and reaches(chain, other, one)
}

// `firsts` has, for each stage, the first stage that it can both reach and be reached from.
pub spec fn are_loops(chain: Chain, firsts: [Size]) -> Bool {
  firsts.size == chain.size() and every stage, first in firsts {
    first <= stage and firsts[first] == first and every other in 0..firsts.size {
      (firsts[other] == first) == share_a_loop(chain, stage, other)
    }
  }
}

pub fn find_loops(chain: Chain) -> List<Size> {
  claim are_loops(chain, result)

  size = chain.size()
  var leading_to = List<List<Bool>>()
  for goal in 0..size {
    invariant leading_to.size == goal
    invariant every to, flags in leading_to {
      flags.size == size and every from in 0..size { flags[from] == reaches(chain, from, to) }
    }

    leading_to.push(find_leading(chain, List.filled_by(size, stage => stage == goal), 0))
  }

  var firsts = List<Size>()
  for stage in 0..size {
    invariant firsts.size == stage
    invariant every done, first in firsts { first <= done and is_first_on_loop(chain, first, done) }

    var first: Size = 0
    while not (leading_to[first][stage] and leading_to[stage][first]) {
      invariant first <= stage
        and every earlier in 0..first { not share_a_loop(chain, earlier, stage) }

      first += 1
    }

    firsts.push(first)
  }

  prove every one in 0..size {
    every other in 0..size {
      (firsts[one] == firsts[other]) == share_a_loop(chain, one, other)
    }
  } by {
    a_loop_has_one_first(chain, one, firsts[one], other, firsts[other])
  }

  firsts
}

spec fn is_first_on_loop(chain: Chain, first: Int, stage: Int) -> Bool {
  first >= 0
    and share_a_loop(chain, first, stage)
    and every earlier in 0..first { not share_a_loop(chain, earlier, stage) }
}

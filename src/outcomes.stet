// The places where a ticket can come to rest: the endings and the traps.
part outcomes_lemmas

import ./chain { Chain }
import ./routes {
  count_reached, holds_along, leads_through, leads_to_itself, reaches, routes_join, share_a_loop,
}

// A trap is a group of work stages that all lead to each other and to nowhere else. It's known by
// its first stage. In the records it's always a loop, but removing a move can leave a stage with no
// move out at all, and that counts too.
pub type Outcome = ending(Size) | trap(first: Size)

// `of_stage` has a position in `all` for each stage that's part of an outcome, and none for each
// stage that tickets only pass through.
pub type Outcomes { pub readonly all: List<Outcome>, pub readonly of_stage: List<Size?> }
  claim every position in @of_stage {
    if position is some(at) { at < @all.size }
  }

// Each ending is an outcome of its own, and no other stage is counted as one.
pub spec fn Outcomes.agree_with(self, chain: Chain) -> Bool {
  @of_stage.size == chain.size() and every stage in 0..chain.size() {
    match @of_stage[stage] {
      some(at) => match @all[at] {
        :ending(ending) => ending == stage and chain.is_ending(stage)
        :trap(_) => not chain.is_ending(stage)
      }
      none => not chain.is_ending(stage)
    }
  }
}

// It's a work stage, and wherever a ticket goes from it, that leads back. So it reaches no ending.
pub spec fn is_in_trap(chain: Chain, stage: Int) -> Bool {
  chain.process.stages.get(stage) is some(listed)
    and listed.kind is :work
    and always_leads_back(chain, stage)
}

spec fn always_leads_back(chain: Chain, stage: Int) -> Bool {
  every other in 0..chain.size() {
    if reaches(chain, stage, other) { reaches(chain, other, stage) }
  }
}

// The stages that are counted as trapped are just those that are. Each trap holds exactly the
// stages that can be reached from it, so it has no way out, and separate traps stay separate.
pub spec fn Outcomes.has_the_traps_of(self, chain: Chain) -> Bool {
  opaque
  @of_stage.size == chain.size() and every stage in 0..chain.size() {
    @has_trap_at(stage) == is_in_trap(chain, stage) and every other in 0..chain.size() {
      if @has_trap_at(stage) {
        (@of_stage[other] == @of_stage[stage]) == reaches(chain, stage, other)
      }
    }
  }
}

pub fn Outcomes.find(chain: Chain) -> Outcomes {
  claim result.agree_with(chain)
  claim result.has_the_traps_of(chain)

  // A trap is named after one of its own stages, so none is empty or listed twice.
  claim every at, outcome in result.all {
    if outcome is :trap(first) { result.of_stage[first] == at }
  }

  loops = routes.find_loops(chain)
  has_way_out = find_ways_out(chain, loops)
  var all = List<Outcome>(), of_stage = List<Size?>()
  for stage in 0..chain.size() {
    invariant of_stage.size == stage
    invariant every done, position in of_stage {
      match position {
        some(at) => at < all.size
          and if chain.is_ending(done) {
            all[at] == :ending(done)
          } else {
            all[at] == :trap(loops[done]) and not has_way_out[loops[done]]
          }
        none => not chain.is_ending(done) and has_way_out[loops[done]]
      }
    }

    invariant every at, outcome in all {
      if outcome is :trap(first) { first < stage and of_stage[first] == at }
    }

    first = loops[stage]

    // A work stage's loop can't begin with an ending, so `of_stage[first]` below is a trap.
    proof routes.an_ending_is_never_left(chain, first, stage)
    if chain.is_ending(stage) {
      of_stage.push(all.size)
      all.push(:ending(stage))
    } else if has_way_out[first] {
      of_stage.push(none)
    } else if first < stage {
      of_stage.push(of_stage[first])
    } else {
      of_stage.push(all.size)
      all.push(:trap(first))
    }
  }

  prove every stage in 0..chain.size() {
    every other in 0..chain.size() {
      if chain.is_ending(stage) and reaches(chain, stage, other) { other == stage }
    }
  }

  Outcomes { all, of_stage }
}

// Flags the first stage of each loop that some move leaves.
fn find_ways_out(chain: Chain, loops: [Size]) -> List<Bool> {
  proved require routes.are_loops(chain, loops)
  claim result.size == chain.size()
  claim every stage, first in loops { result[first] == not always_leads_back(chain, stage) }

  var has_way_out = List.filled(chain.size(), false)
  for from, moves in chain.moves {
    invariant every first, flag in has_way_out {
      flag == any done in 0..from { loops[done] == first and moves_off_loop(chain, loops, done) }
    }

    if chain.is_ending(from) { continue }
    var moves_off = false
    for to in 0..chain.size() {
      invariant moves_off
        == any done in 0..to { chain.has_move(from, done) and loops[done] != loops[from] }

      if moves.has(to) and loops[to] != loops[from] { moves_off = true }
    }

    if moves_off { has_way_out[loops[from]] = true }
  }

  prove every stage, first in loops {
    has_way_out[first] == not always_leads_back(chain, stage)
  } by {
    a_way_out_begins_with_a_move(chain, loops, stage)
  }

  has_way_out
}

spec fn moves_off_loop(chain: Chain, loops: [Size], from: Int) -> Bool {
  any to in 0..loops.size {
    chain.has_move(from, to) and loops.get(to) != loops.get(from)
  }
}

pub fn Outcomes.is_passing(self, stage: Size) -> Bool { @of_stage[stage] is none }

pub spec fn Outcomes.has_trap_at(self, stage: Int) -> Bool {
  @of_stage.get(stage) is some(some(at)) and @all.get(at) is some(:trap(_))
}

pub fn Outcomes.is_trapped(self, stage: Size) -> Bool {
  @of_stage[stage] is some(at) and @all[at] is :trap(_)
}

// Returns the stages that make up the outcome at this position.
pub fn Outcomes.members(self, at: Size) -> List<Size> {
  var members = List<Size>()
  for stage, position in @of_stage {
    if position == at { members.push(stage) }
  }

  members
}

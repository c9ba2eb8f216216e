// What follows from the definition of a trap.
part of outcomes

proof fn a_way_out_begins_with_a_move(chain: Chain, loops: [Size], stage: Int) {
  require routes.are_loops(chain, loops), 0 <= stage < loops.size
  claim always_leads_back(chain, stage) == not any from in 0..loops.size {
    loops[from] == loops[stage] and moves_off_loop(chain, loops, from)
  }

  if any from in 0..loops.size {
    loops[from] == loops[stage] and moves_off_loop(chain, loops, from)
  } {
    prove every from in 0..loops.size {
      every to in 0..loops.size {
        if loops[from] == loops[stage] and chain.has_move(from, to) { reaches(chain, stage, to) }
      }
    } by {
      routes.a_route_goes_on(chain, stage, from, to)
    }
  } else {
    prove every other in 0..loops.size {
      if reaches(chain, stage, other) { loops[other] == loops[stage] }
    } by {
      holds_along(chain, stage, other, 0, at => loops.get(at) == loops[stage])
    }
  }
}

// Every stage leads to an ending or a trap.
pub proof fn an_outcome_is_in_reach(chain: Chain, stage: Int) {
  require 0 <= stage < chain.size()
  decreases count_reached(chain, stage, chain.size())
  claim any last in 0..chain.size() {
    reaches(chain, stage, last) and (chain.is_ending(last) or is_in_trap(chain, last))
  }

  leads_to_itself(chain, stage, 0)
  prove every next in 0..chain.size() {
    if reaches(chain, stage, next) and not reaches(chain, next, stage) {
      any last in 0..chain.size() {
        reaches(chain, stage, last) and (chain.is_ending(last) or is_in_trap(chain, last))
      }
    }
  } by {
    prove every last in 0..chain.size() {
      if reaches(chain, next, last) { reaches(chain, stage, last) }
    } by {
      routes_join(chain, stage, next, last)
    }

    routes.fewer_are_reached(chain, stage, next, chain.size())
    an_outcome_is_in_reach(chain, next)
  }
}

// Take two chains that differ only in the moves out of one stage. If that stage is in no trap of
// the first, then each trap of the first is one of the second.
pub proof fn a_trap_stays(one: Chain, other: Chain, changed: Int, stage: Int) {
  require one.process == other.process, 0 <= changed < one.size(), not one.is_ending(changed)
  require every from in 0..one.size() {
    every to in 0..one.size() {
      from == changed or one.has_move(from, to) == other.has_move(from, to)
    }
  }

  require not is_in_trap(one, changed)
  claim if is_in_trap(one, stage) { is_in_trap(other, stage) }

  if is_in_trap(one, stage) {
    prove if reaches(one, stage, changed) { always_leads_back(one, changed) } by {
      prove every last in 0..one.size() {
        if reaches(one, changed, last) { reaches(one, last, changed) }
      } by {
        routes_join(one, stage, changed, last)
      }
    }

    prove every last in 0..one.size() {
      if reaches(other, stage, last) { reaches(other, last, stage) }
    } by {
      routes.unreached_moves_change_nothing(one, other, changed, stage, last)
      routes.unreached_moves_change_nothing(one, other, changed, last, stage)
    }
  }
}

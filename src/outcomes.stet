// The places where a ticket can come to rest: the endings and the traps.
import ./chain { Chain }
import ./routes

// A trap is a group of work stages that all lead to each other and to nowhere else. It may be one
// stage with no move out at all. It's known by its first stage.
pub type Outcome = ending(Size) | trap(first: Size)

// `of_stage` has a position in `all` for each stage that's part of an outcome, and none for each
// stage that tickets only pass through.
pub type Outcomes { pub readonly all: List<Outcome>, pub readonly of_stage: List<Size?> }
  claim every position in @of_stage {
    if position is some(at) { at < @all.size }
  }

// Each ending is an outcome of its own, and no other stage is counted as one.
pub spec fn Outcomes.agree_with(self, chain: Chain) -> Bool {
  @of_stage.size == chain.size() and every stage in 0..chain.size() {
    match @of_stage[stage] {
      some(at) => match @all[at] {
        :ending(ending) => ending == stage and chain.is_ending(stage)
        :trap(_) => not chain.is_ending(stage)
      }
      none => not chain.is_ending(stage)
    }
  }
}

pub fn Outcomes.find(chain: Chain) -> Outcomes {
  claim result.agree_with(chain)

  loops = routes.find_loops(chain)
  var has_way_out = List.filled(chain.size(), false)
  for from, counts in chain.counts {
    for to, count in counts {
      if count > 0 and loops[to] != loops[from] { has_way_out[loops[from]] = true }
    }
  }

  var all = List<Outcome>(), of_stage = List<Size?>()
  for stage in 0..chain.size() {
    first = loops[stage]
    if chain.is_ending(stage) {
      of_stage.push(all.size)
      all.push(:ending(stage))
    } else if has_way_out[first] {
      of_stage.push(none)
    } else if all.find(:trap(first)) is some(at) {
      of_stage.push(at)
    } else {
      of_stage.push(all.size)
      all.push(:trap(first))
    }
  }

  Outcomes { all, of_stage }
}

pub fn Outcomes.is_passing(self, stage: Size) -> Bool { @of_stage[stage] is none }

pub spec fn Outcomes.has_trap_at(self, stage: Int) -> Bool {
  @of_stage.get(stage) is some(some(at)) and @all.get(at) is some(:trap(_))
}

pub fn Outcomes.is_trapped(self, stage: Size) -> Bool {
  @of_stage[stage] is some(at) and @all[at] is :trap(_)
}

// Returns the stages that make up the outcome at this position.
pub fn Outcomes.members(self, at: Size) -> List<Size> {
  var members = List<Size>()
  for stage, position in @of_stage {
    if position == at { members.push(stage) }
  }

  members
}

// What a plan should do to today's chain, in the words of its rules.
part of plan

// The changed chain has the same stages and starts, the plan's costs, and the plan's moves.
pub spec fn Plan.turns(self, today: Chain, changed: Chain) -> Bool {
  opaque
  changed.starts == today.starts
    and @sets_costs(today.process, changed.process)
    and every from, row in today.moves {
      match @cuts.get(from) {
        some(cuts) => is_cut(row, changed.moves[from], cuts, 100 * @scale.value())
        none => changed.moves[from] == row
      }
    }
}

// Each cost, over the changed scale, equals the plan's over its scale, or else today's over
// today's.
spec fn Plan.sets_costs(self, today: Process, changed: Process) -> Bool {
  changed.stages.size == today.stages.size
    and changed.cost_scale.value() == today.cost_scale.value() * @scale.value()
    and every at in 0..today.stages.size { @sets_cost(today, at, changed.stages[at]) }
}

spec fn Plan.sets_cost(self, today: Process, at: Size, changed: Stage) -> Bool {
  today.stages.get(at) is some(stage)
    and changed.name == stage.name
    and changed.kind == stage.kind
    and changed.cost.value() == match @costs.get(at) {
      some(given) => given.value() * today.cost_scale.value()
      none => stage.cost.value() * @scale.value()
    }
}

spec fn cut_of(cuts: Cuts, to: Int) -> Cut? {
  if Size.of(to) is some(stage) { cuts.get(stage) } else { none }
}

// Amounts here are weights times shares, so a move that has all its chance has `whole` times its
// weight.
spec fn taken_from(today: Weights, cuts: Cuts, to: Int) -> Int {
  if cut_of(cuts, to) is some(cut) { today.at(to) * cut.share.value() } else { 0 }
}

// These add up the first `count` moves: what's taken in favor of one stage, what's taken with no
// `instead`, and the weights that aren't cut.
spec fn sent_to(today: Weights, cuts: Cuts, stage: Int, count: Int) -> Int {
  range_list(0, count).sum(to => {
    if cut_of(cuts, to) is some(cut) and cut.instead is some(other) and other == stage {
      taken_from(today, cuts, to)
    } else {
      0
    }
  })
}

spec fn left_to_share(today: Weights, cuts: Cuts, count: Int) -> Int {
  range_list(0, count).sum(to => {
    if cut_of(cuts, to) is some(cut) and cut.instead is none {
      taken_from(today, cuts, to)
    } else {
      0
    }
  })
}

spec fn uncut_weight(today: Weights, cuts: Cuts, to: Int) -> Int {
  if cut_of(cuts, to) is none { today.at(to) } else { 0 }
}

spec fn all_uncut(today: Weights, cuts: Cuts, count: Int) -> Int {
  range_list(0, count).sum(to => uncut_weight(today, cuts, to))
}

// What a move keeps, and what it's given by name.
spec fn placed_on(today: Weights, cuts: Cuts, whole: Int, to: Int) -> Int {
  today.at(to) * whole - taken_from(today, cuts, to) + sent_to(today, cuts, to, today.size())
}

// Each move keeps what isn't cut from it, gets what's sent to it, and has its part of what's
// shared. The total is today's on the same scale, so no ticket is lost or made up.
spec fn is_cut(today: Weights, changed: Weights, cuts: Cuts, whole: Int) -> Bool {
  opaque
  to_share = left_to_share(today, cuts, today.size())
  parts = if to_share == 0 { 1 } else { all_uncut(today, cuts, today.size()) }
  parts > 0
    and changed.size() == today.size()
    and changed.sum() == today.sum() * whole * parts
    and every to in 0..today.size() {
      changed.at(to)
        == placed_on(today, cuts, whole, to) * parts + to_share * uncut_weight(today, cuts, to)
    }
}

proof fn a_mix_adds_up(mix: [Weight], base: [Weight], a: Int, b: Int, extra: fn(Int) -> Int) {
  require base.size == mix.size
  require every at, weight in mix { weight.value() == base[at].value() * a + b * extra(at) }
  decreases mix.size
  claim mix.sum(each => each.value())
    == base.sum(each => each.value()) * a + b * range_list(0, mix.size).sum(extra)

  if mix.size > 0 {
    last = mix.size - 1
    a_mix_adds_up(mix[..last], base[..last], a, b, extra)
  }
}

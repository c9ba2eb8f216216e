// A change that the owner could make: shares that are cut from moves, and new costs.
part plan_meaning

import big { Integer }
import ./chain { Chain }
import ./process { Process, Stage }
import ./weights { Weight, Weights }

// `scale` is a power of ten that makes all of the plan's numbers whole.
pub data Plan {
  name: Text,
  cuts: Map<Size, Cuts>,      // by the stage that they cut from
  costs: Map<Size, Integer>,  // by stage, times `scale`
  scale: Integer,
}

// The cuts to one stage's moves, by the stage that each move goes to.
pub type Cuts = Map<Size, Cut>

// `share` is a percentage, times the plan's `scale`. With no `instead`, what's taken is shared
// among the moves that aren't cut.
pub data Cut { share: Weight, instead: Size? }

pub fn Plan.apply(self, today: Chain) -> Chain {
  claim @turns(today, result) and result.size() == today.size() and result.starts == today.starts

  whole = @scale.mul_int(100)
  var moves = List<Weights>()
  for from, row in today.moves {
    invariant moves.size == from
    invariant every done, changed in moves {
      changed.size() == today.size() and match @cuts.get(done) {
        some(cuts) => is_cut(today.moves[done], changed, cuts, whole.value())
        none => changed == today.moves[done]
      }
    }

    moves.push(if @cuts.get(from) is some(cuts) { cut_moves(row, cuts, whole) } else { row })
  }

  today.altered(@reprice(today.process), moves)
}

fn Plan.reprice(self, today: Process) -> Process {
  claim @sets_costs(today, result)

  var stages = List<Stage>()
  for at, stage in today.stages {
    cost = if @costs.get(at) is some(given) {
      given.mul(today.cost_scale)
    } else {
      stage.cost.mul(@scale)
    }

    stages.push(Stage { ..stage, cost })
  }

  Process { stages, cost_scale: today.cost_scale.mul(@scale) }
}

// `placed` has what each move keeps or is given by name, and `to_share` is the rest. `uncut` is the
// total weight of the moves that share it.
type Split { placed: List<Weight>, to_share: Weight, uncut: Weight }

// `whole` is the share that stands for 100%.
fn split(today: Weights, cuts: Cuts, whole: Integer) -> Split {
  spec size = today.size()
  claim result.placed.size == size
  claim every to, weight in result.placed {
    weight.value() == placed_on(today, cuts, whole.value(), to)
  }

  claim result.to_share.value() == left_to_share(today, cuts, size)
  claim result.uncut.value() == all_uncut(today, cuts, size)
  claim result.placed.sum(weight => weight.value()) + result.to_share.value()
    == today.sum() * whole.value()

  zero: Weight = Integer.from_int(0)
  var placed = List<Weight>.filled(today.size(), zero), to_share = zero, uncut = zero
  for to, weight in today.by_stage.value {
    invariant placed.size == size
    invariant every stage, so_far in placed {
      so_far.value()
        == sent_to(today, cuts, stage, to)
          + if stage < to {
            today.at(stage) * whole.value() - taken_from(today, cuts, stage)
          } else {
            0
          }
    }

    invariant to_share.value() == left_to_share(today, cuts, to)
    invariant uncut.value() == all_uncut(today, cuts, to)
    invariant placed.sum(each => each.value()) + to_share.value()
      == range_list(0, to).sum(done => today.at(done)) * whole.value()

    placed[to] = placed[to].add(weight.mul(whole))
    if cuts.get(to) is some(cut) {
      taken = weight.mul(cut.share)
      placed[to] = placed[to].sub(taken)
      if cut.instead is some(other) {
        placed[other] = placed[other].add(taken)
      } else {
        to_share = to_share.add(taken)
      }
    } else {
      uncut = uncut.add(weight)
    }
  }

  prove today.sum() == range_list(0, size).sum(done => today.at(done))
  Split { placed, to_share, uncut }
}

fn cut_moves(today: Weights, cuts: Cuts, whole: Integer) -> Weights {
  claim is_cut(today, result, cuts, whole.value()) and result.size() == today.size()

  Split { placed, to_share, uncut } = split(today, cuts, whole)
  if to_share.is_zero() { return Weights(placed) }
  if uncut.is_zero() {
    panic("a cut with no `instead` leaves a move to take its share")
  }

  // Multiplying every weight by `uncut` keeps the parts of `to_share` whole.
  var by_stage = List<Weight>()
  for to, weight in today.by_stage.value {
    invariant by_stage.size == to

    scaled = placed[to].mul(uncut)
    by_stage.push(if cuts.has(to) { scaled } else { scaled.add(to_share.mul(weight)) })
  }

  proof a_mix_adds_up(
    by_stage,
    placed,
    uncut.value(),
    to_share.value(),
    to => uncut_weight(today, cuts, to),
  )
  Weights(by_stage)
}

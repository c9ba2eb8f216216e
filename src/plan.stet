// A change that the owner could make: shares that are cut from moves, and new costs.
import big { Integer }
import ./chain { Chain }
import ./process { Process, Stage }
import ./weights { Weight, Weights }

// `scale` is a power of ten that makes all of the plan's numbers whole.
pub data Plan {
  name: Text,
  cuts: Map<Size, Cuts>,      // by the stage that they cut from
  costs: Map<Size, Integer>,  // by stage, times `scale`
  scale: Integer,
}

// The cuts to one stage's moves, by the stage that each move goes to.
pub type Cuts = Map<Size, Cut>

// `share` is a percentage, times the plan's `scale`. With no `instead`, what's taken is shared
// among the moves that aren't cut.
pub data Cut { share: Weight, instead: Size? }

pub fn Plan.apply(self, today: Chain) -> Chain {
  whole = @scale.mul_int(100)
  var moves = List<Weights>()
  for from, row in today.moves {
    moves.push(if @cuts.get(from) is some(cuts) { cut_moves(row, cuts, whole) } else { row })
  }

  today.altered(@reprice(today.process), moves)
}

fn Plan.reprice(self, today: Process) -> Process {
  var stages = List<Stage>()
  for at, stage in today.stages {
    cost = if @costs.get(at) is some(given) {
      given.mul(today.cost_scale)
    } else {
      stage.cost.mul(@scale)
    }

    stages.push(Stage { ..stage, cost })
  }

  Process { stages, cost_scale: today.cost_scale.mul(@scale) }
}

// `whole` is the share that stands for 100%.
fn cut_moves(today: Weights, cuts: Cuts, whole: Integer) -> Weights {
  zero = Integer.from_int(0)
  var placed = List<Weight>.filled(today.size(), zero), to_share = zero, uncut = zero
  for to, weight in today.by_stage.value {
    placed[to] = placed[to].add(weight.mul(whole))
    if cuts.get(to) is some(cut) {
      taken = weight.mul(cut.share)
      placed[to] = placed[to].sub(taken)
      if cut.instead is some(other) {
        placed[other] = placed[other].add(taken)
      } else {
        to_share = to_share.add(taken)
      }
    } else {
      uncut = uncut.add(weight)
    }
  }

  if to_share.is_zero() { return Weights(placed) }
  if uncut.is_zero() {
    panic("a cut with no `instead` leaves a move to take its share")
  }

  // Multiplying every weight by `uncut` keeps the parts of `to_share` whole.
  var by_stage = List<Weight>()
  for to, weight in today.by_stage.value {
    scaled = placed[to].mul(uncut)
    by_stage.push(if cuts.has(to) { scaled } else { scaled.add(to_share.mul(weight)) })
  }

  Weights(by_stage)
}

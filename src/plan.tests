import ./fraction { Fraction }
import ./samples { chain_of }

// The stages are a, b, Y and Z. From a, 5 of 8 moves go to b, 2 to Y and 1 to Z.
const desk = "abY abY abY abY abZ aY aY aZ"

// Each cut is a move's target, a percentage, and where that goes instead.
fn cutting_from_a(cuts: [(Size, Int, Size?)]) -> Plan {
  from_a = Map.of(cuts, ((to, share, instead)) => {
    (to, Cut { share: Integer.from_int(share), instead })
  })

  Plan { name: "", cuts: Map.of_pairs([(0, from_a)]), costs: Map(), scale: Integer.from_int(1) }
}

fn chances_from_a(cuts: [(Size, Int, Size?)]) -> Text {
  moves = cutting_from_a(cuts).apply(chain_of(desk)).moves[0]
  List.filled_by(4, to => moves.chance(to).exact()).join(" ")
}

test "what's cut goes to the stage instead, even by a new move" {
  expect chances_from_a([(1, 20, 2)]) == "0 1/2 3/8 1/8"
  expect chances_from_a([(1, 100, 0)]) == "5/8 0 1/4 1/8"
}

test "with no instead, it's shared among the observed moves that aren't cut" {
  expect chances_from_a([(1, 60, none)]) == "0 1/4 1/2 1/4"
  expect chances_from_a([(1, 20, none), (3, 100, 0)]) == "1/8 1/2 3/8 0"
}

test "a cut takes nothing of what another adds" {
  expect chances_from_a([(1, 20, none), (3, 50, 1)]) == "0 9/16 3/8 1/16"
  expect chances_from_a([(1, 100, 2), (2, 100, 3), (3, 100, 1)]) == "0 1/8 5/8 1/4"
}

test "a new cost may have more places than today's, and changes nothing else" {
  today = chain_of(desk)
  costs = Map<Size, Integer>.of_pairs([(3, Integer.from_int(125))])
  changed = Plan { name: "", cuts: Map(), costs, scale: Integer.from_int(1000) }.apply(today)
  expect changed.process.stages.map(
    stage => Fraction(stage.cost, changed.process.cost_scale).exact()
  ) == ["1", "2", "0", "1/8"]
  expect changed.moves == today.moves and changed.starts == today.starts
}

import ./samples { chain_of }

fn exact(fractions: [Fraction]) -> Text { fractions.map(each => each.exact()).join(" ") }

test "a rework loop, worked by hand" {
  // From b, half go back to a, a quarter end in Y and a quarter in Z, which costs 10.
  forecast = solve(chain_of("ababY ababZ")).for_new_ticket()
  expect exact(forecast.chances) == "1/2 1/2"
  expect exact(forecast.visits) == "2 2 1/2 1/2"
  expect forecast.cost()?.exact() == "11"
}

test "the gambler's ruin" {
  solution = solve(chain_of("aY abcZ cba"))
  expect exact(solution.from_stage(0).chances) == "3/4 1/4"
  expect exact(solution.from_stage(1).chances) == "1/2 1/2"
  expect exact(solution.from_stage(2).chances) == "1/4 3/4"
  expect exact(solution.from_stage(3).chances) == "1 0"
}

test "a new ticket starts where past tickets did" {
  forecast = solve(chain_of("aY aY bZ Z")).for_new_ticket()
  expect exact(forecast.chances) == "1/2 1/2"
  expect forecast.cost()?.exact() == "6"
}

test "unfinished histories don't change the chance of an ending" {
  expect exact(solve(chain_of("aY aZ aZ a a a")).for_new_ticket().chances) == "1/3 2/3"
}

test "only the stages that can reach a trap have no finite cost" {
  solution = solve(chain_of("abY acdc"))
  expect exact(solution.from_stage(0).chances) == "1/2 1/2 0"
  expect solution.from_stage(0).spent_outside_traps.exact() == "2"
  expect solution.from_stage(each(0, 2, 3)).cost() is none
  expect solution.from_stage(1).cost()?.exact() == "2"
}

test "a trap that costs nothing still has no finite cost" {
  var records = samples.records_of("aa")
  records.process.stages[0].cost = Integer.from_int(0)
  expect solve(records.to_chain()).from_stage(0).cost() is none
}

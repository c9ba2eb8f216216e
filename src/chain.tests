import ./samples { chain_of }

fn counts(chain: Chain) -> List<List<Int>> {
  chain.moves.map(row => row.by_stage.map(count => count.to_int() else panic("it's a count")))
}

test "each move and each start is counted" {
  chain = chain_of("ababY abbZ bY")
  expect counts(chain) == [[0, 3, 0, 0], [1, 1, 2, 1], [0, 0, 0, 0], [0, 0, 0, 0]]
  expect chain.starts == [2, 1, 0, 0]
  expect chain.moves[1].total.to_int() == 5
}

test "an unfinished history adds the moves that it made, and no other" {
  chain = chain_of("abY ab a")
  expect counts(chain) == [[0, 2, 0, 0], [0, 0, 1, 0], [0, 0, 0, 0], [0, 0, 0, 0]]
  expect chain.starts == [3, 0, 0, 0]
}

import ./samples { chain_of }

test "each move and each start is counted" {
  chain = chain_of("ababY abbZ bY")
  expect chain.counts == [[0, 3, 0, 0], [1, 1, 2, 1], [0, 0, 0, 0], [0, 0, 0, 0]]
  expect chain.starts == [2, 1, 0, 0]
  expect chain.departures(1) == 5
}

test "an unfinished history adds the moves that it made, and no other" {
  chain = chain_of("abY ab a")
  expect chain.counts == [[0, 2, 0, 0], [0, 0, 1, 0], [0, 0, 0, 0], [0, 0, 0, 0]]
  expect chain.starts == [3, 0, 0, 0]
}

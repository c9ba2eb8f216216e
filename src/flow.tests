// Stage 0 leads to 1, which goes back once in three times and otherwise stops at 2.
const counts: List<List<Size>> = [[0, 3, 0], [1, 0, 2], [0, 0, 0]]

fn is_accepted(rates: [Int; 3], scale: Int) -> Bool {
  flow = Flow {
    starts: [1, 0, 0],
    rates: rates.map(rate => Integer.from_int(rate)),
    scale: Integer.from_int(scale),
  }

  flow.is_balanced(counts.map(row => Weights.of_counts(row)))
}

test "the check accepts the answer, and nothing near it" {
  expect is_accepted([1, 1, 2], 2)
  expect not is_accepted([2, 1, 2], 2)
  expect not is_accepted([1, 1, 1], 2)
  expect not is_accepted([0, 0, 0], 0)
  expect not is_accepted([-1, -1, -2], -2)
}

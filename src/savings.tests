import big { Integer }

fn saves(amount: Int, makes_cost_finite: Bool = false) -> Verdict {
  outside_traps = Fraction(Integer.from_int(amount), Integer.from_int(1))
  :saves(Saving { outside_traps, makes_cost_finite })
}

// Returns the best position, and then those that tie with it.
fn winners(verdicts: [Verdict]) -> List<Size> {
  best = find_best(verdicts) else return []
  [best.at] + best.ties
}

test "the first of the largest savings is best, and only its equals tie" {
  expect winners([saves(1), saves(1), saves(3), :traps_more, saves(2), saves(3)]) == [2, 5]
}

test "making the cost finite beats any amount" {
  expect winners([saves(99), saves(-7, true), saves(-5, true), saves(-5)]) == [2]
}

test "nothing is best if nothing saves" {
  expect winners([saves(0), saves(0), saves(-1), :traps_more, :leaves_no_way_out]).is_empty()
}

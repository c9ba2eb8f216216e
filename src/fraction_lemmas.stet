// Facts about the order and the differences of fractions.
part of fraction

pub proof fn order_is_transitive(low: Fraction, middle: Fraction, high: Fraction) {
  claim if low.is_at_most(middle) and middle.is_at_most(high) { low.is_at_most(high) }
}

pub proof fn a_difference_is_unique(
  one: Fraction,
  other: Fraction,
  left: Fraction,
  right: Fraction,
) {
  require one.is_difference(left, right), other.is_difference(left, right)
  claim one.is_at_most(other) and other.is_at_most(one)
  claim (one.numerator.value() <= 0) == (other.numerator.value() <= 0)

  top = left.numerator.value() * right.denominator.value()
    - right.numerator.value() * left.denominator.value()
  equal_to_the_same(one, other, top, left.denominator.value() * right.denominator.value())
}

proof fn equal_to_the_same(one: Fraction, other: Fraction, top: Int, bottom: Int) {
  require bottom > 0, one.numerator.value() * bottom == top * one.denominator.value()
  require other.numerator.value() * bottom == top * other.denominator.value()
  claim one.is_at_most(other) and other.is_at_most(one)
}

pub proof fn an_equal_is_the_same_difference(
  one: Fraction,
  equal: Fraction,
  left: Fraction,
  right: Fraction,
) {
  require one.is_difference(left, right), one.is_at_most(equal), equal.is_at_most(one)
  claim equal.is_difference(left, right)
}

pub proof fn a_difference_gives_the_order(difference: Fraction, left: Fraction, right: Fraction) {
  require difference.is_difference(left, right)
  claim (difference.numerator.value() <= 0) == left.is_at_most(right)
}

pub proof fn a_larger_difference_leaves_less(
  whole: Fraction,
  one: Fraction,
  one_rest: Fraction,
  other: Fraction,
  other_rest: Fraction,
) {
  require one.is_difference(whole, one_rest), other.is_difference(whole, other_rest)
  claim if one.is_at_most(other) { other_rest.is_at_most(one_rest) }

  top = whole.numerator.value()
  bottom = whole.denominator.value()
  one_top = top * one_rest.denominator.value() - one_rest.numerator.value() * bottom
  other_top = top * other_rest.denominator.value() - other_rest.numerator.value() * bottom
  one_bottom = bottom * one_rest.denominator.value()
  other_bottom = bottom * other_rest.denominator.value()
  equals_keep_their_order(one, one_top, one_bottom, other, other_top, other_bottom)

  // The whole's numerator cancels, which leaves just the order of the rests.
  prove other_top * one_bottom - one_top * other_bottom
    == bottom * bottom * (
      one_rest.numerator.value() * other_rest.denominator.value()
        - other_rest.numerator.value() * one_rest.denominator.value()
    )
}

proof fn equals_keep_their_order(
  one: Fraction,
  one_top: Int,
  one_bottom: Int,
  other: Fraction,
  other_top: Int,
  other_bottom: Int,
) {
  require one_bottom > 0, one.numerator.value() * one_bottom == one_top * one.denominator.value()
  require other_bottom > 0,
    other.numerator.value() * other_bottom == other_top * other.denominator.value()
  claim one.is_at_most(other) == (one_top * other_bottom <= other_top * one_bottom)
}

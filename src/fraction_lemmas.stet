// Facts about the order and the differences of fractions.
part of fraction

pub proof fn order_is_transitive(low: Fraction, middle: Fraction, high: Fraction) {
  claim if low.is_at_most(middle) and middle.is_at_most(high) { low.is_at_most(high) }
}

pub proof fn a_difference_is_unique(
  one: Fraction,
  other: Fraction,
  left: Fraction,
  right: Fraction,
) {
  require one.is_difference(left, right), other.is_difference(left, right)
  claim one.is_at_most(other) and other.is_at_most(one)
  claim (one.numerator.value() <= 0) == (other.numerator.value() <= 0)

  top = left.numerator.value() * right.denominator.value()
    - right.numerator.value() * left.denominator.value()
  equal_to_the_same(one, other, top, left.denominator.value() * right.denominator.value())
}

proof fn equal_to_the_same(one: Fraction, other: Fraction, top: Int, bottom: Int) {
  require bottom > 0, one.numerator.value() * bottom == top * one.denominator.value()
  require other.numerator.value() * bottom == top * other.denominator.value()
  claim one.is_at_most(other) and other.is_at_most(one)
}

pub proof fn an_equal_is_the_same_difference(
  one: Fraction,
  equal: Fraction,
  left: Fraction,
  right: Fraction,
) {
  require one.is_difference(left, right), one.is_at_most(equal), equal.is_at_most(one)
  claim equal.is_difference(left, right)
}

// Exact fractions of any size, and how they're written.
import big { Integer }

// A fraction isn't kept in lowest terms, so use `compare` and not `==`.
pub type Fraction { pub readonly numerator: Integer, pub readonly denominator: Integer }
  claim @denominator.value() > 0

pub fn Fraction.new(numerator: Integer, denominator: Integer) -> Fraction {
  require denominator.sign() > 0
  claim result.numerator == numerator and result.denominator == denominator

  Fraction { numerator, denominator }
}

pub fn Fraction.of(numerator: Int, denominator: Int) -> Fraction {
  Fraction(Integer.from_int(numerator), Integer.from_int(denominator))
}

pub fn Fraction.sign(self) -> Int { @numerator.sign() }

pub spec fn Fraction.is_ratio(self, numerator: Int, denominator: Int) -> Bool {
  @numerator.value() == numerator and @denominator.value() == denominator
}

pub spec fn Fraction.is_at_most(self, other: Fraction) -> Bool {
  @numerator.value() * other.denominator.value() <= other.numerator.value() * @denominator.value()
}

// Returns -1, 0 or 1, as this fraction is less than, equal to or greater than `other`.
pub fn Fraction.compare(self, other: Fraction) -> Int {
  claim (result <= 0) == @is_at_most(other) and (result >= 0) == other.is_at_most(self)

  @numerator.mul(other.denominator).compare(other.numerator.mul(@denominator))
}

pub proof fn order_is_transitive(low: Fraction, middle: Fraction, high: Fraction) {
  claim if low.is_at_most(middle) and middle.is_at_most(high) { low.is_at_most(high) }
}

pub fn Fraction.add(self, other: Fraction) -> Fraction {
  // One solution's numbers share a long denominator, which this keeps from growing.
  if @denominator == other.denominator {
    return Fraction(@numerator.add(other.numerator), @denominator)
  }

  numerator = @numerator.mul(other.denominator).add(other.numerator.mul(@denominator))
  Fraction(numerator, @denominator.mul(other.denominator))
}

pub spec fn Fraction.is_difference(self, left: Fraction, right: Fraction) -> Bool {
  opaque
  top = left.numerator.value() * right.denominator.value()
    - right.numerator.value() * left.denominator.value()
  bottom = left.denominator.value() * right.denominator.value()
  @numerator.value() * bottom == top * @denominator.value()
}

pub proof fn a_difference_is_unique(
  one: Fraction,
  other: Fraction,
  left: Fraction,
  right: Fraction,
) {
  require one.is_difference(left, right), other.is_difference(left, right)
  claim one.is_at_most(other) and other.is_at_most(one)
  claim (one.numerator.value() <= 0) == (other.numerator.value() <= 0)

  top = left.numerator.value() * right.denominator.value()
    - right.numerator.value() * left.denominator.value()
  equal_to_the_same(one, other, top, left.denominator.value() * right.denominator.value())
}

proof fn equal_to_the_same(one: Fraction, other: Fraction, top: Int, bottom: Int) {
  require bottom > 0, one.numerator.value() * bottom == top * one.denominator.value()
  require other.numerator.value() * bottom == top * other.denominator.value()
  claim one.is_at_most(other) and other.is_at_most(one)
}

pub proof fn an_equal_is_the_same_difference(
  one: Fraction,
  equal: Fraction,
  left: Fraction,
  right: Fraction,
) {
  require one.is_difference(left, right), one.is_at_most(equal), equal.is_at_most(one)
  claim equal.is_difference(left, right)

  top = left.numerator.value() * right.denominator.value()
    - right.numerator.value() * left.denominator.value()
  an_equal_has_the_same_ratio(one, equal, top, left.denominator.value() * right.denominator.value())
}

proof fn an_equal_has_the_same_ratio(one: Fraction, equal: Fraction, top: Int, bottom: Int) {
  require one.numerator.value() * bottom == top * one.denominator.value()
  require one.numerator.value() * equal.denominator.value()
    == equal.numerator.value() * one.denominator.value()
  claim equal.numerator.value() * bottom == top * equal.denominator.value()
}

pub fn Fraction.sub(self, other: Fraction) -> Fraction {
  claim result.is_difference(self, other)

  @add(Fraction(other.numerator.neg(), other.denominator))
}

// Writes the fraction in lowest terms, as in "3/4", or "2" if it's whole.
pub fn Fraction.exact(self) -> Text {
  common = @numerator.magnitude.gcd(@denominator.magnitude).to_integer()
  numerator = divide_exactly(@numerator, common)
  denominator = divide_exactly(@denominator, common)
  if denominator.to_int() == 1 { "{numerator}" } else { "{numerator}/{denominator}" }
}

// Rounds to two places. Only zero is written as 0.00.
pub fn Fraction.rounded(self) -> Text {
  hundredths = @numerator.abs().mul_int(100).div_rounded(@denominator, :half_up)
    else panic("a denominator isn't zero")
  if hundredths.is_zero() and @sign() != 0 {
    return if @sign() > 0 { "<0.01" } else { ">-0.01" }
  }

  digits = hundredths.decimal().pad_start(3, '0')
  sign = if @sign() < 0 { "-" } else { "" }
  "{sign}{digits[..digits.size - 2]}.{digits[digits.size - 2..]}"
}

// Writes a chance as a percentage. Only a certainty is written as 100.00%.
pub fn Fraction.percent(self) -> Text {
  rounded = Fraction(@numerator.mul_int(100), @denominator).rounded()
  if rounded == "100.00" and @numerator != @denominator { ">99.99%" } else { "{rounded}%" }
}

// Divides by a number that's known to be a factor.
pub fn divide_exactly(multiple: Integer, factor: Integer) -> Integer {
  division = multiple.div_rem_truncated(factor) else panic("a factor isn't zero")
  if not division.remainder.is_zero() { panic("a factor leaves no remainder") }
  division.quotient
}

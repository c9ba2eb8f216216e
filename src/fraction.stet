// Exact fractions of any size, and how they're written.
part fraction_lemmas

import big { Integer }

// A fraction isn't kept in lowest terms, so use `compare` and not `==`.
pub type Fraction { pub readonly numerator: Integer, pub readonly denominator: Integer }
  claim @denominator.value() > 0

pub fn Fraction.new(numerator: Integer, denominator: Integer) -> Fraction {
  require denominator.sign() > 0
  claim result.numerator == numerator and result.denominator == denominator

  Fraction { numerator, denominator }
}

pub fn Fraction.sign(self) -> Int { @numerator.sign() }

pub spec fn Fraction.is_ratio(self, numerator: Int, denominator: Int) -> Bool {
  @numerator.value() == numerator and @denominator.value() == denominator
}

pub spec fn Fraction.is_at_most(self, other: Fraction) -> Bool {
  @numerator.value() * other.denominator.value() <= other.numerator.value() * @denominator.value()
}

pub spec fn are_equal(one: Fraction, other: Fraction) -> Bool {
  one.is_at_most(other) and other.is_at_most(one)
}

// Returns -1, 0 or 1, as this fraction is less than, equal to or greater than `other`.
pub fn Fraction.compare(self, other: Fraction) -> Int {
  claim (result <= 0) == @is_at_most(other) and (result >= 0) == other.is_at_most(self)

  @numerator.mul(other.denominator).compare(other.numerator.mul(@denominator))
}

pub fn Fraction.add(self, other: Fraction) -> Fraction {
  // One solution's numbers share a long denominator, which this keeps from growing.
  if @denominator == other.denominator {
    return Fraction(@numerator.add(other.numerator), @denominator)
  }

  numerator = @numerator.mul(other.denominator).add(other.numerator.mul(@denominator))
  Fraction(numerator, @denominator.mul(other.denominator))
}

pub spec fn Fraction.is_difference(self, left: Fraction, right: Fraction) -> Bool {
  opaque
  top = left.numerator.value() * right.denominator.value()
    - right.numerator.value() * left.denominator.value()
  bottom = left.denominator.value() * right.denominator.value()
  @numerator.value() * bottom == top * @denominator.value()
}

pub fn Fraction.sub(self, other: Fraction) -> Fraction {
  claim result.is_difference(self, other)

  @add(Fraction(other.numerator.neg(), other.denominator))
}

pub fn Fraction.times(self, count: Int) -> Fraction {
  Fraction(@numerator.mul_int(count), @denominator)
}

// Writes the fraction in lowest terms, as in "3/4", or "2" if it's whole.
pub fn Fraction.exact(self) -> Text {
  common = @numerator.magnitude.gcd(@denominator.magnitude).to_integer()
  numerator = divide_exactly(@numerator, common)
  denominator = divide_exactly(@denominator, common)
  if denominator.to_int() == 1 { "{numerator}" } else { "{numerator}/{denominator}" }
}

// Rounds to two places. Only zero is written as 0.00.
pub fn Fraction.rounded(self) -> Text {
  hundredths = @numerator.abs().mul_int(100).div_rounded(@denominator, :half_up)
    else panic("a denominator isn't zero")
  if hundredths.is_zero() and @sign() != 0 {
    return if @sign() > 0 { "<0.01" } else { ">-0.01" }
  }

  digits = hundredths.decimal().pad_start(3, '0')
  sign = if @sign() < 0 { "-" } else { "" }
  "{sign}{digits[..digits.size - 2]}.{digits[digits.size - 2..]}"
}

// Writes a chance as a percentage. Only a certainty is written as 100.00%.
pub fn Fraction.percent(self) -> Text {
  rounded = @times(100).rounded()
  if rounded == "100.00" and @numerator != @denominator { ">99.99%" } else { "{rounded}%" }
}

// Divides by a number that's known to be a factor.
pub fn divide_exactly(multiple: Integer, factor: Integer) -> Integer {
  division = multiple.div_rem_truncated(factor) else panic("a factor isn't zero")
  if not division.remainder.is_zero() { panic("a factor leaves no remainder") }
  division.quotient
}

fn Fraction.of(numerator: Int, denominator: Int) -> Fraction {
  Fraction(Integer.from_int(numerator), Integer.from_int(denominator))
}

test "a fraction is written in lowest terms" {
  expect Fraction.of(6, 8).exact() == "3/4"
  expect Fraction.of(-6, 8).exact() == "-3/4"
  expect Fraction.of(14, 7).exact() == "2"
  expect Fraction.of(0, 7).exact() == "0"
}

test "a fraction is rounded to two places, with halves away from zero" {
  expect Fraction.of(2, 3).rounded() == "0.67"
  expect Fraction.of(1, 8).rounded() == "0.13"
  expect Fraction.of(-1, 8).rounded() == "-0.13"
  expect Fraction.of(12_345, 1).rounded() == "12345.00"
}

test "rounding never makes something look impossible or certain" {
  expect Fraction.of(0, 3).rounded() == "0.00"
  expect Fraction.of(1, 1000).rounded() == "<0.01"
  expect Fraction.of(-1, 1000).rounded() == ">-0.01"
  expect Fraction.of(1, 1_000_000).percent() == "<0.01%"
  expect Fraction.of(999_999, 1_000_000).percent() == ">99.99%"
  expect Fraction.of(5, 5).percent() == "100.00%"
  expect Fraction.of(1, 3).percent() == "33.33%"
}

test "fractions compare by value" {
  expect Fraction.of(1, 2).compare(Fraction.of(2, 4)) == 0
  expect Fraction.of(2, 3).compare(Fraction.of(3, 5)) == 1
  expect Fraction.of(-2, 3).compare(Fraction.of(-3, 5)) == -1
}

test "arithmetic agrees with small whole numbers" (a: i8, b: u8, c: i8, d: u8) {
  (p, q, r, s) = (Int(a), Int(b) + 1, Int(c), Int(d) + 1)
  (left, right) = (Fraction.of(p, q), Fraction.of(r, s))
  expect left.add(right).exact() == Fraction.of(p * s + r * q, q * s).exact()
  expect left.sub(right).exact() == Fraction.of(p * s - r * q, q * s).exact()
  expect left.times(r).exact() == Fraction.of(p * r, q).exact()
}

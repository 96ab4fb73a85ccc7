import ./samples { over }

expect over(6, -8).text() == "-3/4"
expect over(0, -5).text() == "0"
expect over(1, 2).plus(over(1, 3)).text() == "5/6"
expect over(1, 2).divided_by(over(0, 1)) is none
expect over(-12, 1).gcd(over(18, 1)) == over(6, 1)
expect over(-4, 1).lcm(over(6, 1)) == over(12, 1)
expect over(1 << 40, 1).lcm(over(6, 1)) == over(3 << 40, 1)
expect over(1, 2).gcd(over(2, 1)) is none

test "decimals are exact" {
  sum = (try Fraction.from_decimal("0.1")).plus(try Fraction.from_decimal(".20"))
  expect sum == over(3, 10)
  expect Fraction.from_decimal(each("", ".", "1.", "1.2.3")) is none
}

test "a decimal is written as it is on the board" {
  (top, bottom, written) = each(
    (3, 4, "0.75"),
    (-1, 20, "-0.05"),
    (3897, 100, "38.97"),
    (201, 2, "100.5"),
    (0, 1, "0"),
    (-900, 1, "-900"),
    (1, 1024, "0.0009765625"),
    (1, 10_000_000_000, "0.0000000001"),
  )
  expect over(top, bottom).to_decimal() == written
}

expect over(1, each(3, 6, 70, 3 << 40)).to_decimal() is none

test "a decimal reads back as its value, and only one that never ends is withheld" (
  top: Int,
  twos: u8,
  fives: u8,
  other: u8,
) {
  bottom = Integer.from_int(2).pow(twos).mul(Integer.from_int(5).pow(fives))
  prime_to_ten = [1, 1, 1, 3, 7, 99][other % 6]
  value = try Fraction.ratio(Integer.from_int(top), bottom.mul_int(prime_to_ten))
  expect (value.to_decimal() is none) == (top % prime_to_ten != 0)

  written = value.to_decimal() else return
  unsigned = written.trim_prefix("-")
  size = try Fraction.from_decimal(unsigned)
  expect value == if top < 0 { size.negated() } else { size }
  expect written.starts_with("-") == (top < 0)

  (units, places) = unsigned.cut('.')
  expect units == "0" or units.get(0) is some('1'..='9')
  expect places?.ends_with("0") != true and (places is none) == value.is_whole()
}

test "powers are exact, or are refused" {
  expect (try over(2, 1).to_power(over(100, 1), 31)).text() == "1267650600228229401496703205376"
  expect over(2, 1).to_power(over(100, 1), 30) fails TooLarge {}
  expect over(9, 1).to_power(over(Int.max_value(), 1), 1000) fails TooLarge {}
  expect over(-1, 1).to_power(over(Int.max_value(), 1), 9) == over(-1, 1)
  expect over(-2, 3).to_power(over(-3, 1), 9) == over(-27, 8)
  expect over(4, 1).to_power(over(1, 2), 9) is none
  expect over(0, 1).to_power(over(each(0, -1), 1), 9) is none
}

test "a square root is exact, or there's none" (a: Int, b: Int) {
  if a == 0 or b == 0 { return }
  value = over(a, b)
  square = value.times(value)
  expect square.square_root() == if value.sign() < 0 { value.negated() } else { value }
  for factor in [over(-1, 1), over(2, 1), over(1, 3)] {
    expect square.times(factor).square_root() is none
  }
}

expect over(0, 1).square_root() == over(0, 1)

test "a value has one form, however it's reached" (a: Int, b: Int, c: i32, d: i32) {
  if b == 0 or c == 0 or d == 0 { return }
  (x, y) = (over(a, b), over(c, d))
  expect y.plus(x).plus(x.negated()) == y
  expect x.times(y).divided_by(y) == x
  expect y.times(y).divided_by(y) == y

  (top, bottom) = x.split()
  expect top.divided_by(bottom) == x and top.gcd(bottom) == over(1, 1)
  expect x.digit_count() == x.text().bytes.count(byte => byte.is_digit())
}

fn plain_gcd(a: Nat, b: Nat) -> Nat {
  if a.div_rem(b) is some(division) { plain_gcd(b, division.remainder) } else { a }
}

type Limbs = List<u64> where it.size <= 5

// No proof covers the library's gcd, which is what reduces a large fraction.
test "large fractions are in lowest terms" (a: Limbs, b: Limbs, shared: Limbs) {
  [top, bottom] = [a, b].map(limbs => Nat.from_limbs(limbs).mul(Nat.from_limbs(shared)))
    else panic("there are two")
  expect from_integer(top.to_integer()).gcd(from_integer(bottom.to_integer()))
    == from_integer(plain_gcd(top, bottom).to_integer())

  value = Fraction.ratio(top.to_integer(), bottom.to_integer()) else return
  expect plain_gcd(value.numerator().magnitude, value.denominator().magnitude) == Nat.from_u64(1)
}

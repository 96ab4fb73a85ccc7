// Exact fractions of any size.
//
// Small ones are worked out in machine words, and the rest use big integers.
part proofs/fraction

import big { Integer, Nat }
import ./ratio { Ratio, Small, SmallDenominator }

type LargeDenominator = Integer where it.sign() > 0
type Form = small(Small, SmallDenominator) | large(Integer, LargeDenominator)

// A fraction is in lowest terms, and is small whenever it fits, so `==` compares values.
pub type Fraction { form: Form }
  claim if @form is :small(top, bottom) { ratio.is_reduced(top, bottom) }
  claim if @form is :large(top, bottom) {
    top.value().abs() > ratio.max_small or bottom.value() > ratio.max_small
  }

pub spec fn Fraction.top(self) -> Int {
  match @form {
    :small(top, _) => top
    :large(top, _) => top.value()
  }
}

pub spec fn Fraction.bottom(self) -> Int {
  claim result > 0

  match @form {
    :small(_, bottom) => bottom
    :large(_, bottom) => bottom.value()
  }
}

// Says whether the fraction's value is exactly top / bottom.
pub spec fn Fraction.equals(self, top: Int, bottom: Int) -> Bool {
  @top() * bottom == top * @bottom()
}

pub fn Fraction.whole(value: Int) -> Fraction {
  claim result.top() == value and result.bottom() == 1

  if Small.of(value) is some(small) { return Fraction { form: :small(small, 1) } }
  Fraction { form: :large(Integer.from_int(value), Integer.from_int(1)) }
}

pub fn Fraction.from_small(value: Ratio) -> Fraction {
  proved require ratio.is_reduced(value.top, value.bottom)
  claim result.top() == value.top and result.bottom() == value.bottom

  Fraction { form: :small(value.top, value.bottom) }
}

// Returns none unless the fraction is small.
pub fn Fraction.to_small(self) -> Ratio? {
  claim if result is some(small) { small.top == @top() and small.bottom == @bottom() }
  claim if result is some(small) { ratio.is_reduced(small.top, small.bottom) }

  :small(top, bottom) = @form else return none
  Ratio { top, bottom }
}

// Returns none if the denominator is zero.
pub fn Fraction.ratio(numerator: Integer, denominator: Integer) -> Fraction? {
  claim (result is none) == (denominator.value() == 0)
  claim if result is some(value) { value.equals(numerator.value(), denominator.value()) }

  if denominator.is_zero() { return none }
  if denominator.negative { return reduce_large(numerator.neg(), denominator.neg()) }
  reduce_large(numerator, denominator)
}

// Reads digits with an optional decimal point, so "0.25" is 1/4.
pub fn Fraction.from_decimal(text: Str) -> Fraction? {
  spec before = text.bytes.cut('.').0
  spec after = text.bytes.cut('.').1
  spec places = after else []
  claim if result is some(value) {
    value.equals(value_of_digits(before + places, 10), Int(10).power(places.size))
  }

  claim (result is not none)
    == (after != some([]) and text.size > 0 and every c in before + places { '0' <= c <= '9' })

  (units, after_point) = text.cut('.')
  if after_point == "" { return none }
  decimals = after_point else ""
  digits = try Nat.parse_decimal(units + decimals, text.size)
  proof powers_agree(10, decimals.size)
  Fraction.ratio(digits.to_integer(), Integer.from_int(10).pow(decimals.size))
}

fn reduce_small(numerator: Int, denominator: Int) -> Fraction {
  require numerator > Int.min_value(), denominator > 0
  claim result.equals(numerator, denominator)

  if denominator == 1 { return Fraction.whole(numerator) }
  divisor = numerator.gcd(denominator)
  proof ratio.dividing_by_gcd_reduces(numerator, denominator)
  (top, bottom) = (numerator / divisor, denominator / divisor)
  if Small.of(top) is some(small_top) and SmallDenominator.of(bottom) is some(small_bottom) {
    return Fraction { form: :small(small_top, small_bottom) }
  }

  Fraction { form: :large(Integer.from_int(top), Integer.from_int(bottom)) }
}

fn reduce_large(numerator: Integer, denominator: Integer) -> Fraction {
  claim result.equals(numerator.value(), denominator.value())

  divisor = numerator.magnitude.gcd(denominator.magnitude).to_integer()
  (top, bottom) = (divide_exactly(numerator, divisor), divide_exactly(denominator, divisor))
  if to_small(top) is some(small_top) and to_small(bottom) is some(small_bottom) {
    // No proof covers the library's gcd, so a small result doesn't rely on it.
    return reduce_small(small_top, small_bottom)
  }

  Fraction { form: :large(top, bottom) }
}

fn to_small(number: Integer) -> Small? { Small.of(try number.to_int()) }

fn divide_exactly(number: Integer, divisor: Integer) -> Integer {
  claim result.value() * divisor.value() == number.value()

  division = number.div_rem_truncated(divisor) else panic("a denominator's divisor isn't zero")
  if not division.remainder.is_zero() { panic("a common divisor leaves no remainder") }
  division.quotient
}

pub fn Fraction.numerator(self) -> Integer {
  claim result.value() == @top()

  match @form {
    :small(top, _) => Integer.from_int(top)
    :large(top, _) => top
  }
}

pub fn Fraction.denominator(self) -> Integer {
  claim result.value() == @bottom()

  match @form {
    :small(_, bottom) => Integer.from_int(bottom)
    :large(_, bottom) => bottom
  }
}

// Returns the numerator and the denominator, each as a whole number.
pub fn Fraction.split(self) -> (Fraction, Fraction) {
  claim result.0.equals(@top(), 1) and result.1.equals(@bottom(), 1)

  match @form {
    :small(top, bottom) => (Fraction.whole(top), Fraction.whole(bottom))
    :large(top, bottom) => (from_integer(top), from_integer(bottom))
  }
}

fn from_integer(value: Integer) -> Fraction { reduce_large(value, Integer.from_int(1)) }

pub fn Fraction.sign(self) -> Int {
  claim result == if @top() < 0 { -1 } else if @top() > 0 { 1 } else { 0 }

  match @form {
    :small(top, _) => top.sign()
    :large(top, _) => top.sign()
  }
}

pub fn Fraction.is_whole(self) -> Bool {
  claim result == (@bottom() == 1)

  match @form {
    :small(_, bottom) => bottom == 1
    :large(_, bottom) => bottom.to_int() == 1
  }
}

pub fn Fraction.negated(self) -> Fraction {
  claim result.top() == -@top() and result.bottom() == @bottom()

  match @form {
    :small(top, bottom) => Fraction { form: :small(-top, bottom) }
    :large(top, bottom) => Fraction { form: :large(top.neg(), bottom) }
  }
}

pub fn Fraction.plus(self, other: Fraction) -> Fraction {
  claim result.equals(@top() * other.bottom() + other.top() * @bottom(), @bottom() * other.bottom())

  if @form is :small(a, b) and other.form is :small(c, d) {
    return reduce_small(a * d + c * b, b * d)
  }

  top = @numerator().mul(other.denominator()).add(other.numerator().mul(@denominator()))
  reduce_large(top, @denominator().mul(other.denominator()))
}

pub fn Fraction.times(self, other: Fraction) -> Fraction {
  claim result.equals(@top() * other.top(), @bottom() * other.bottom())

  if @form is :small(a, b) and other.form is :small(c, d) { return reduce_small(a * c, b * d) }
  reduce_large(@numerator().mul(other.numerator()), @denominator().mul(other.denominator()))
}

// Returns none if `other` is zero.
pub fn Fraction.divided_by(self, other: Fraction) -> Fraction? {
  claim (result is none) == (other.top() == 0)
  claim if result is some(quotient) {
    quotient.equals(@top() * other.bottom(), @bottom() * other.top())
  }

  if @form is :small(a, b) and other.form is :small(c, d) and c > 0 {
    return reduce_small(a * d, b * c)
  }

  Fraction.ratio(@numerator().mul(other.denominator()), @denominator().mul(other.numerator()))
}

// Returns -1, 0 or 1, as this is less than, equal to or greater than `other`.
pub fn Fraction.compare(self, other: Fraction) -> Int {
  claim (result < 0) == (@top() * other.bottom() < other.top() * @bottom())
  claim (result > 0) == (@top() * other.bottom() > other.top() * @bottom())

  if @form is :small(a, b) and other.form is :small(c, d) { return (a * d - c * b).sign() }
  @numerator().mul(other.denominator()).compare(other.numerator().mul(@denominator()))
}

pub data TooLarge {}

// Returns none if the exponent isn't whole, or for zero to a power that isn't positive. Fails as
// soon as it's clear that the result has more than `max_digits` digits.
pub fn Fraction.to_power(self, exponent: Fraction, max_digits: Int) -> Fraction? {
  spec n = exponent.top()
  claim if succeeds {
    (result is none) == (exponent.bottom() != 1 or (@top() == 0 and n <= 0))
  }

  claim if succeeds and result is some(power) {
    if n >= 0 {
      power.equals(@top().power(n), @bottom().power(n))
    } else {
      power.equals(@bottom().power(-n), @top().power(-n))
    }
  }

  if not exponent.is_whole() or (@sign() == 0 and exponent.sign() <= 0) { return none }

  power = @to_natural_power(exponent.numerator().magnitude, max_digits)
  if exponent.sign() >= 0 { return power }

  proof power_is_not_zero(@top(), -exponent.top())
  inverse = Fraction.whole(1).divided_by(power)

  inverse
}

fn Fraction.to_natural_power(self, count: Nat, max_digits: Int) -> Fraction {
  claim if succeeds {
    result.equals(@top().power(count.value()), @bottom().power(count.value()))
  }

  var power = Fraction.whole(1)
  spec var done = 0
  for bit in reverse 0..count.bit_length() {
    invariant done == count.value() / big.power(2, bit) and done >= 0

    // The bits above this one have been multiplied in.
    invariant power.equals(@top().power(done), @bottom().power(done))

    spec root = power
    power = power.times(power)
    proof powers_multiply(self, root, done, root, done, power)
    spec done = 2 * done
    if count.has_bit(bit) {
      spec square = power
      power = power.times(self)
      proof powers_multiply(self, square, done, self, 1, power)
      spec done += 1
    }

    if power.digit_count() > max_digits { fail TooLarge {} }
  }

  power
}

// Returns the root that isn't negative, or none if that isn't an exact fraction.
pub fn Fraction.square_root(self) -> Fraction? {
  claim if result is some(root) {
    root.top() >= 0 and @equals(root.top() * root.top(), root.bottom() * root.bottom())
  }

  (top, bottom) = (@numerator().magnitude.sqrt(), @denominator().magnitude.sqrt())
  root = try Fraction.ratio(top.to_integer(), bottom.to_integer())
  if root.times(root) == self { root } else { none }
}

// Returns none unless both are whole.
pub fn Fraction.gcd(self, other: Fraction) -> Fraction? {
  claim (result is none) == (@bottom() != 1 or other.bottom() != 1)

  // For larger numbers, this rests on the library's gcd, which is only tested.
  claim if result is some(divisor) and @to_small() is some(a) and other.to_small() is some(b) {
    divisor.top() == a.top.gcd(b.top) and divisor.bottom() == 1
  }

  if not @is_whole() or not other.is_whole() { return none }
  if @form is :small(a, _) and other.form is :small(b, _) { return Fraction.whole(a.gcd(b)) }
  from_integer(@numerator().magnitude.gcd(other.numerator().magnitude).to_integer())
}

// Returns none unless both are whole, or if both are zero.
pub fn Fraction.lcm(self, other: Fraction) -> Fraction? {
  claim (result is none) == (@gcd(other) is none or @gcd(other)?.top() == 0)

  // It's the size of their product, over their greatest common divisor.
  spec product = @top() * other.top()
  claim if result is some(multiple) and @gcd(other) is some(common) {
    multiple.top() >= 0
      and (multiple.equals(product * common.bottom(), common.top())
        or multiple.equals(-product * common.bottom(), common.top()))
  }

  divisor = try @gcd(other)
  whole_product = @times(other)
  multiple = try whole_product.divided_by(divisor)
  proof equals_in_turn(
    multiple,
    whole_product.top() * divisor.bottom(),
    whole_product.bottom() * divisor.top(),
    product * divisor.bottom(),
    divisor.top(),
  )

  if multiple.sign() < 0 { multiple.negated() } else { multiple }
}

// Counts the digits that `write` writes.
pub fn Fraction.digit_count(self) -> Int {
  @to_small()?.digit_count() else @text().bytes.count(byte => byte.is_digit())
}

// Equal fractions have equal fingerprints. The bits aren't mixed.
pub fn Fraction.fingerprint(self) -> u64 {
  match @form {
    :small(top, bottom) => u64.wrap(top) ^ (u64(bottom) << 32)
    :large(top, bottom) => fold_limbs(top) ^ fold_limbs(bottom).rotate_left(32)
  }
}

fn fold_limbs(number: Integer) -> u64 {
  var folded: u64 = 0
  for limb in number.magnitude.limbs { folded = (folded +% limb +% 1) *% 0x100000001b3 }
  folded
}

pub fn Fraction.write(self, edit out: Text) {
  match @form {
    :small(top, 1) => out.add_int(top)
    :small(top, bottom) => out.add("{top}/{bottom}")
    :large(top, _) if @is_whole() => out.add(top.decimal())
    :large(top, bottom) => out.add("{top.decimal()}/{bottom.decimal()}")
  }
}

pub fn Fraction.text(self) -> Text {
  var out = ""
  @write(edit out)
  out
}

const zero_digit = ascii_set("0")

// Writes the exact value as in -0.05 or 9. Returns none if its decimal never ends, as with 1/3.
pub fn Fraction.to_decimal(self) -> Text? {
  (digits, places) = try @decimal_digits()
  padded = digits.decimal().pad_start(places + 1, '0')
  point = padded.size - places
  decimals = padded[point..].trim_end_chars(zero_digit)

  var out: Text = if @sign() < 0 { "-" } else { "" }
  out.add(padded[..point])
  if not decimals.is_empty() { out.add(".{decimals}") }
  out
}

// Returns a decimal's digits as one number, and how many of them come after its point. The last
// of those may be zeros.
fn Fraction.decimal_digits(self) -> (Nat, Size)? {
  // Nothing is rounded.
  claim if result is some((digits, places)) {
    digits.value() * @bottom() == @top().abs() * Int(10).power(places)
  }

  // A decimal that ends has a place for each 2 in its denominator, or for each 5 if those are more.
  // Every one of them adds a bit.
  bottom = @denominator().magnitude
  places = bottom.bit_length() - 1
  proof powers_agree(10, places)
  scaled = @numerator().magnitude.mul(Nat.from_u64(10).pow(places))
  division = scaled.div_rem(bottom) else panic("a denominator isn't zero")
  if division.remainder.is_zero() { (division.quotient, places) } else { none }
}

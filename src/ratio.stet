// Fractions that fit in machine words, as nearly every number in an exercise does.
part proofs/ratio

// Two products of small numbers can be added without overflowing an Int.
pub const max_small = (1 << 31) - 1

pub type Small = Int where -max_small <= it <= max_small
pub type SmallDenominator = Int where 1 <= it <= max_small

// It needn't be in lowest terms.
pub data Ratio { top: Small, bottom: SmallDenominator }

// Says whether its value is exactly top / bottom.
spec fn Ratio.equals(self, top: Int, bottom: Int) -> Bool { @top * bottom == top * @bottom }

// Says whether a fraction is in lowest terms.
pub spec fn is_reduced(top: Int, bottom: Int) -> Bool {
  every divisor: Int {
    if divisor > 1 { top % divisor != 0 or bottom % divisor != 0 }
  }
}

// Returns none if either is too large.
pub inline fn Ratio.from_parts(top: Int, bottom: Int) -> Ratio? {
  Ratio { top: try Small.of(top), bottom: try SmallDenominator.of(bottom) }
}

// These return none if the result doesn't fit before it's reduced.
pub inline fn Ratio.plus(self, other: Ratio) -> Ratio? {
  claim if result is some(sum) {
    sum.equals(@top * other.bottom + other.top * @bottom, @bottom * other.bottom)
  }

  Ratio.from_parts(@top * other.bottom + other.top * @bottom, @bottom * other.bottom)
}

pub inline fn Ratio.times(self, other: Ratio) -> Ratio? {
  claim if result is some(product) { product.equals(@top * other.top, @bottom * other.bottom) }

  Ratio.from_parts(@top * other.top, @bottom * other.bottom)
}

pub fn Ratio.to_power(self, exponent: Small) -> Ratio? {
  require exponent >= 0
  claim if result is some(power) {
    power.top == @top.power(exponent) and power.bottom == @bottom.power(exponent)
  }

  var power = Ratio { top: 1, bottom: 1 }
  for bit in reverse 0..u32(exponent).bit_width() {
    invariant power.top == @top.power(exponent >> bit)
    invariant power.bottom == @bottom.power(exponent >> bit)

    spec half = exponent >> (bit + 1)
    prove exponent >> bit == 2 * half + ((exponent >> bit) & 1)
    proof {
      power_of_sum(@top, half, half)
      power_of_sum(@bottom, half, half)
    }

    power = try power.times(power)
    if ((exponent >> bit) & 1) == 1 { power = try power.times(self) }
  }

  power
}

// Returns the root that isn't negative, or none if that isn't an exact fraction.
pub fn Ratio.square_root(self) -> Ratio? {
  claim if result is some(root) {
    root.top >= 0 and @equals(root.top * root.top, root.bottom * root.bottom)
  }

  if @top < 0 { return none }

  // This is the top of the same fraction over the square of its bottom.
  scaled = @top * @bottom
  top = scaled.isqrt()
  if top * top == scaled { Ratio { top, bottom: @bottom } } else { none }
}

pub inline fn Ratio.negated(self) -> Ratio {
  claim result.equals(-@top, @bottom)

  Ratio { ..self, top: -@top }
}

// Returns none for zero.
pub inline fn Ratio.reciprocal(self) -> Ratio? {
  claim (result is none) == (@top == 0)
  claim if result is some(flipped) { flipped.equals(@bottom, @top) }

  if @top == 0 { return none }
  Ratio { top: if @top < 0 { -@bottom } else { @bottom }, bottom: @top.abs() }
}

// The result is negative, zero or positive, as this is less than, equal to or greater than `other`.
pub inline fn Ratio.compare(self, other: Ratio) -> Int {
  claim (result < 0) == (@top * other.bottom < other.top * @bottom)
  claim (result > 0) == (@top * other.bottom > other.top * @bottom)

  @top * other.bottom - other.top * @bottom
}

// Returns none unless it's a whole number.
pub inline fn Ratio.to_whole(self) -> Small? {
  claim (result is none) == (@top % @bottom != 0)
  claim if result is some(whole) { @equals(whole, 1) }

  if @bottom == 1 { return @top }
  if i32(@top) % i32(@bottom) == 0 { i32(@top) / i32(@bottom) } else { none }
}

pub inline fn Ratio.in_lowest_terms(self) -> Ratio {
  claim result.equals(@top, @bottom)
  claim is_reduced(result.top, result.bottom)

  if @bottom == 1 { return self }

  divisor = i32(gcd(@top, @bottom))
  proof dividing_by_gcd_reduces(@top, @bottom)
  Ratio { top: i32(@top) / divisor, bottom: i32(@bottom) / divisor }
}

// Counts the digits that it's written with.
pub fn Ratio.digit_count(self) -> Int {
  count_digits(@top) + if @bottom == 1 { 0 } else { count_digits(@bottom) }
}

fn count_digits(number: Small) -> Int {
  var count = 1 + Int(number.abs() >= 10) + Int(number.abs() >= 100), rest = number.abs()
  while rest >= 1000 {
    rest /= 10
    count += 1
  }

  count
}

const table_side = 64

type GcdTable { rows: [[u8; table_side]; table_side] }
  claim every a in 0..table_side {
    every b in 0..table_side { @rows[a][b] == a.gcd(b) }
  }

fn GcdTable.new() -> GcdTable {
  var rows = [[u8(0); table_side]; table_side]
  for a in 0..table_side { rows[a] = gcd_row(a) }

  GcdTable { rows }
}

fn gcd_row(a: Int) -> [u8; table_side] {
  require 0 <= a < table_side
  claim every b in 0..table_side { result[b] == a.gcd(b) }

  var row = [u8(0); table_side]
  for b in 0..table_side { row[b] = u8(a.gcd(b)) }

  row
}

const small_gcds = GcdTable()

// Euclid's algorithm, with its last rounds looked up, since their number is hard to predict.
pub fn gcd(first: Small, second: Small) -> Small {
  claim result == first.gcd(second)

  var a = u32(first.abs()), b = u32(second.abs())
  proof gcd_ignores_signs(first, second)
  while (a | b) >= table_side {
    invariant Int(a).gcd(b) == first.gcd(second)

    if b == 0 { return a }
    (a, b) = (b, a % b)
  }

  small_gcds.rows[a][b]
}

// Returns none if it's too large. One of the two mustn't be 0.
pub inline fn lcm(first: Small, second: Small) -> Small? {
  require first != 0 or second != 0
  claim if result is some(multiple) { multiple * first.gcd(second) == (first * second).abs() }

  Small.of((Int(i32(first) / i32(gcd(first, second))) * second).abs())
}

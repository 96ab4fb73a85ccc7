// Fractions that fit in machine words, as nearly every number in an exercise does.

// Two products of small numbers can be added without overflowing an Int.
pub const max_small = (1 << 31) - 1

pub type Small = Int where -max_small <= it <= max_small
pub type SmallDenominator = Int where 1 <= it <= max_small

// It needn't be in lowest terms.
pub data Ratio { top: Small, bottom: SmallDenominator }

// Says whether its value is exactly top / bottom.
spec fn Ratio.equals(self, top: Int, bottom: Int) -> Bool { @top * bottom == top * @bottom }

// Returns none if either is too large.
pub inline fn Ratio.from_parts(top: Int, bottom: Int) -> Ratio? {
  Ratio { top: try Small.of(top), bottom: try SmallDenominator.of(bottom) }
}

// These return none if the result doesn't fit before it's reduced.
pub inline fn Ratio.plus(self, other: Ratio) -> Ratio? {
  claim if result is some(sum) {
    sum.equals(@top * other.bottom + other.top * @bottom, @bottom * other.bottom)
  }

  Ratio.from_parts(@top * other.bottom + other.top * @bottom, @bottom * other.bottom)
}

pub inline fn Ratio.times(self, other: Ratio) -> Ratio? {
  claim if result is some(product) { product.equals(@top * other.top, @bottom * other.bottom) }

  Ratio.from_parts(@top * other.top, @bottom * other.bottom)
}

pub fn Ratio.to_power(self, exponent: Small) -> Ratio? {
  require exponent >= 0

  var power = Ratio { top: 1, bottom: 1 }
  for bit in reverse 0..u32(exponent).bit_width() {
    power = try power.times(power)
    if ((exponent >> bit) & 1) == 1 { power = try power.times(self) }
  }

  power
}

pub inline fn Ratio.negated(self) -> Ratio {
  claim result.equals(-@top, @bottom)

  Ratio { ..self, top: -@top }
}

// Returns none for zero.
pub inline fn Ratio.reciprocal(self) -> Ratio? {
  claim (result is none) == (@top == 0)
  claim if result is some(flipped) { flipped.equals(@bottom, @top) }

  if @top == 0 { return none }
  Ratio { top: if @top < 0 { -@bottom } else { @bottom }, bottom: @top.abs() }
}

// The result is negative, zero or positive, as this is less than, equal to or greater than `other`.
pub inline fn Ratio.compare(self, other: Ratio) -> Int {
  claim (result < 0) == (@top * other.bottom < other.top * @bottom)
  claim (result > 0) == (@top * other.bottom > other.top * @bottom)

  @top * other.bottom - other.top * @bottom
}

// Returns none unless it's a whole number.
pub inline fn Ratio.to_whole(self) -> Small? {
  if @bottom == 1 { return @top }
  if i32(@top) % i32(@bottom) == 0 { i32(@top) / i32(@bottom) } else { none }
}

pub inline fn Ratio.in_lowest_terms(self) -> Ratio {
  claim result.equals(@top, @bottom)

  if @bottom == 1 { return self }

  divisor = i32(gcd(@top, @bottom))
  Ratio { top: i32(@top) / divisor, bottom: i32(@bottom) / divisor }
}

// Counts the digits that it's written with.
pub fn Ratio.digit_count(self) -> Int {
  count_digits(@top) + if @bottom == 1 { 0 } else { count_digits(@bottom) }
}

fn count_digits(number: Small) -> Int {
  var count = 1 + Int(number.abs() >= 10) + Int(number.abs() >= 100), rest = number.abs()
  while rest >= 1000 {
    rest /= 10
    count += 1
  }

  count
}

const table_side = 64

type GcdTable { rows: [[u8; table_side]; table_side] }
  claim every a in 0..table_side {
    every b in 0..table_side { is_common_divisor(@rows[a][b], a, b) }
  }

spec fn is_common_divisor(divisor: Int, a: Int, b: Int) -> Bool {
  (a == 0 and b == 0) or (divisor > 0 and a % divisor == 0 and b % divisor == 0)
}

fn GcdTable.new() -> GcdTable {
  var rows = [[u8(0); table_side]; table_side]
  for a in 0..table_side { rows[a] = gcd_row(a) }

  GcdTable { rows }
}

fn gcd_row(a: Int) -> [u8; table_side] {
  require 0 <= a < table_side
  claim every b in 0..table_side { is_common_divisor(result[b], a, b) }

  var row = [u8(0); table_side]
  for b in 0..table_side { row[b] = u8(a.gcd(b)) }

  row
}

const small_gcds = GcdTable()

// Euclid's algorithm, with its last rounds looked up, since their number is hard to predict.
pub fn gcd(first: Small, second: Small) -> Small {
  claim result >= 0
  claim if second != 0 { result > 0 and first % result == 0 and second % result == 0 }

  var a = u32(first.abs()), b = u32(second.abs())
  while (a | b) >= table_side {
    invariant second == 0 or a > 0 or b > 0
    invariant every d: Int {
      if d > 0 and a % d == 0 and b % d == 0 { first % d == 0 and second % d == 0 }
    }

    if b == 0 { return a }
    (a, b) = (b, a % b)
  }

  small_gcds.rows[a][b]
}

// Fractions that fit in machine words, as nearly every number in an exercise does.

// Two products of small numbers can be added without overflowing an Int.
pub const max_small = (1 << 31) - 1

pub type Small = Int where -max_small <= it <= max_small
pub type SmallDenominator = Int where 1 <= it <= max_small

// It needn't be in lowest terms.
pub data Ratio { top: Small, bottom: SmallDenominator }

pub inline fn Ratio.in_lowest_terms(self) -> Ratio {
  if @bottom == 1 { return self }

  divisor = i32(gcd(@top, @bottom))
  Ratio { top: i32(@top) / divisor, bottom: i32(@bottom) / divisor }
}

// Counts the digits that it's written with.
pub fn Ratio.digit_count(self) -> Int {
  count_digits(@top) + if @bottom == 1 { 0 } else { count_digits(@bottom) }
}

fn count_digits(number: Small) -> Int {
  var count = 1 + Int(number.abs() >= 10) + Int(number.abs() >= 100), rest = number.abs()
  while rest >= 1000 {
    rest /= 10
    count += 1
  }

  count
}

const table_side = 64

const small_gcds: List<u8> =
  List.filled_by(table_side * table_side, at => u8((at / table_side).gcd(at % table_side)))

// Euclid's algorithm, with its last rounds looked up, since their number is hard to predict.
pub fn gcd(first: Small, second: Small) -> Small {
  var a = u32(first.abs()), b = u32(second.abs())
  while (a | b) >= table_side {
    if b == 0 { return a }
    (a, b) = (b, a % b)
  }

  small_gcds[a * table_side + b]
}

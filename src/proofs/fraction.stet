// Lemmas about powers, and about fractions that are equal.
part of fraction

proof fn powers_agree(base: Int, exponent: Int) {
  require exponent >= 0
  claim big.power(base, exponent) == base.power(exponent)
}

proof fn power_is_not_zero(base: Int, exponent: Int) {
  require base != 0
  claim base.power(exponent) != 0
}

// A fraction that equals a/b also equals c/d, if those are equal.
proof fn equals_in_turn(value: Fraction, a: Int, b: Int, c: Int, d: Int) {
  require value.equals(a, b), b != 0, a * d == c * b
  claim value.equals(c, d)
}

proof fn powers_multiply(
  base: Fraction,
  x: Fraction,
  m: Int,
  y: Fraction,
  n: Int,
  product: Fraction,
) {
  require m >= 0, x.equals(base.top().power(m), base.bottom().power(m))
  require n >= 0, y.equals(base.top().power(n), base.bottom().power(n))
  require product.equals(x.top() * y.top(), x.bottom() * y.bottom())
  claim product.equals(base.top().power(m + n), base.bottom().power(m + n))

  (top, bottom) = (base.top(), base.bottom())
  power_of_sum(top, m, n)
  power_of_sum(bottom, m, n)
  equals_in_turn(
    product,
    x.top() * y.top(),
    x.bottom() * y.bottom(),
    top.power(m + n),
    bottom.power(m + n),
  )
}

// Lemmas about common divisors.
part of ratio

pub proof fn dividing_by_gcd_reduces(top: Int, bottom: Int) {
  require Int.min_value() < top <= Int.max_value(), 0 < bottom <= Int.max_value()
  claim is_reduced(top / top.gcd(bottom), bottom / top.gcd(bottom))

  g = top.gcd(bottom)
  prove every d: Int {
    if d > 1 { top / g % d != 0 or bottom / g % d != 0 }
  } by {
    multiple_of_product(top, g, d)
  }
}

proof fn multiple_of_product(number: Int, a: Int, b: Int) {
  require a > 0, b > 0, number % a == 0, number / a % b == 0
  claim number % (a * b) == 0
}

proof fn gcd_ignores_signs(a: Small, b: Small) {
  claim a.abs().gcd(b.abs()) == a.gcd(b)

  (g, h) = (a.gcd(b), a.abs().gcd(b.abs()))
  if a != 0 or b != 0 {
    prove a.abs() % g == 0 and b.abs() % g == 0
    prove a % h == 0 and b % h == 0
  }
}

// Lemmas about common divisors.
part of ratio

proof fn multiple_of_product(number: Int, a: Int, b: Int) {
  require a > 0, b > 0, number % a == 0, number / a % b == 0
  claim number % (a * b) == 0

  prove number == number / a / b * (a * b)
}

proof fn gcd_ignores_signs(a: Small, b: Small) {
  claim a.abs().gcd(b.abs()) == a.gcd(b)

  (g, h) = (a.gcd(b), a.abs().gcd(b.abs()))
  if a != 0 or b != 0 {
    prove a.abs() % g == 0 and b.abs() % g == 0
    prove a % h == 0 and b % h == 0
    prove g % h == 0 and h % g == 0
  }
}

proof fn euclid_step(a: u32, b: u32) {
  require b > 0
  claim Int(a).gcd(b) == Int(b).gcd(a % b)
}

test "gcd agrees with the library's" (a: Small, b: Small) {
  expect gcd(a, b) == a.gcd(b)
  expect gcd(a % 100, b % 100) == (a % 100).gcd(b % 100)
}

import ./reading
import ./samples
import ./writing

// Returns what the end of a rule makes of `a` and `b`, or none if the rule doesn't apply.
fn apply(ending: Str, a: Str, b: Str) -> Text? {
  book = samples.book(["a + b -> {ending}"])
  var store = book.store
  places = Map.of_pairs([(store.letter('a'), u8(0)), (store.letter('b'), u8(1))])
  registers = [reading.parse(a, edit store), reading.parse(b, edit store)]
  for condition in book.rules[0].conditions {
    placed = make_condition(edit store, condition, places)
    if not holds(store, placed, registers) { return none }
  }

  template = make(edit store, book.rules[0].replacement, places)
  filled = try fill(edit store, template, registers, 50)
  writing.to_text(store, filled)
}

test "only what's in square brackets is worked out" {
  expect apply("a - b", "1/2", "-1/3") == "1/2 - (-1/3)"
  expect apply("[a - b]", "1/2", "-1/3") == "5/6"
  expect apply("[a^b] + [a * b/4]", "2", "-3") == "1/8 - 3/2"
  expect apply("[gcd(a, b)]/[lcm(a, b)]", "4", "6") == "2/12"
  expect apply("[sqrt(a)] + [-2sqrt(b + 1)]", "9/4", "15") == "3/2 - 8"
}

test "a calculation with no exact answer doesn't apply" {
  expect apply("[a/b]", "1", "0") is none
  expect apply("[a^b]", "2", "1/2") is none
  expect apply("[sqrt(a)]", each("2", "-4", "4/3"), "1") is none
  expect apply("a if sqrt(a) >= 0", "2", "1") is none
  expect apply("[a + b]", "x", "1") is none
  expect apply("[a^b]", "10", "50") fails fraction.TooLarge {}
}

test "a product is put in the usual order" {
  expect apply("ab", "(x + 1)y", "x^2 * 3") == "3x^2 y(x + 1)"
  expect apply("ab", "x", "2 + 3") == "(2 + 3)x"
  expect apply("ab", "2x", "3x") == "2x * 3x"
}

test "each relation holds when it should" {
  (symbol, accepted) = each(
    ("<", "1/3"),
    ("<=", "1/3 1/2"),
    ("=", "1/2"),
    ("!=", "1/3 1"),
    (">=", "1/2 1"),
    (">", "1"),
  )
  found = ["1/3", "1/2", "1", "x"].filter_map(a => apply("a if a {symbol} b", a, "1/2"))
  expect found.join(" ") == accepted
}

test "each property holds when it should" {
  (condition, accepted) = each(
    ("a is number", "-4 1/2"),
    ("a is whole", "-4"),
    ("a is letter", "x"),
    ("a is not constant", "x 2x"),
    ("a/b is not whole", "1/2"),
  )
  found = ["-4", "1/2", "2^2", "x", "2x"].filter_map(a => apply("a if {condition}", a, "2"))
  expect found.join(" ") == accepted
}

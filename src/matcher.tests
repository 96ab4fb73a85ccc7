import ./reading
import ./samples
import ./writing

// Returns the winning rule's position and what it makes of the expression.
fn rewrite(bodies: [Text], expression: Str) -> Text {
  machine = samples.machine(bodies)
  var store = machine.store, matcher = Matcher(20)
  term = reading.parse(expression, edit store)
  found = matcher.rewrite(machine.program, edit store, term) else return "no match"
  rewritten = found.term else return "{found.rule}: too large"
  "{found.rule}: {writing.to_text(store, rewritten)}"
}

const collect = "ax + bx -> [a + b]x"

test "terms are found anywhere, and the others stay where they are" {
  expect rewrite([collect], "1 + 2y + 3x + z + x * 4 + 5") == "0: 1 + 2y + 7x + z + 5"
  expect rewrite([collect], "2x(y + 1) + 7 - 3(1 + y)x") == "0: -1x(y + 1) + 7"
  expect rewrite([collect], "2x + 3y") == "no match"
  expect rewrite(["a^2 + 2ab + b^2 -> (a + b)^2"], "z^2 + 2yx + x^2 + 1 + y^2")
    == "0: z^2 + (x + y)^2 + 1"
}

test "a term is never matched twice" {
  expect rewrite(["a + a -> 2a"], "x + y") == "no match"
  expect rewrite(["a + a + a -> 3a"], "x + y + x") == "no match"
}

test "equal terms aren't tried in every arrangement" {
  expect rewrite(["{"a + ".repeat(12)}1 -> a"], "{"x + ".repeat(50)}y") == "no match"
}

test "the search goes back into an inner product" {
  expect rewrite(["ab + ac -> a(b + c)"], "2xy + 3zy") == "0: y(2x + 3z)"
}

test "one letter takes the terms that are left" {
  expect rewrite(["a(b + c) -> ab + ac"], "2(x + y + z)w") == "0: 2wx + 2w(y + z)"
  expect rewrite(["ax/x -> a"], "2yz/y") == "0: 2z"
  expect rewrite(["(a + b)^2 -> [a + b]"], "(1 + 2 + x)^2") == "no match"
}

test "a pattern sees the minus signs and fraction bars that a pupil sees" {
  expect rewrite(["a - a -> 0"], "-3x + y + 3x") == "0: 0 + y"
  expect rewrite(["a/c + b/c -> (a + b)/c"], "1/5 - 3/5") == "0: (1 - 3)/5"
  expect rewrite(["a/b -> [a/b]", "-a -> [-a]"], "-1/2") == "no match"
}

test "the earliest rule wins, even if a later one matches first" {
  expect rewrite(["a + a -> 2a if a > 0", "a + b -> [a + b]"], "1 + 2 + 3 + 3")
    == "0: 1 + 2 + 2 * 3"
  expect rewrite(["a + 9 -> 9 if a > 5", "x + 3 -> x", "a + b -> [a + b]"], "1 + 2 + 3")
    == "1: 1 + 2"
  expect rewrite(["a + 9 -> 9", "a -> 0", "a + b -> 1"], "x + y") == "1: 0"
}

test "the earliest rule that waits wins only if no other kind matches" {
  waiting: List<Text> = [
    "a + a -> [2a] if nothing else applies",
    "a + b -> [a + b] if nothing else applies",
  ]
  expect rewrite(waiting, "1 + 2 + 2 + 3 + 3") == "0: 1 + 4 + 3 + 3"
  expect rewrite([waiting[0], "a + 3 -> a"], "2 + 2 + 3") == "1: 2 + 2"
}

test "a rule whose calculation has no answer gives way" {
  expect rewrite(["a + b -> [a/b]"], "2 + 0") == "0: 0"
  expect rewrite(["a^b -> [a^b]", "a^b -> b"], "2^(1/2)") == "1: 1/2"
}

test "a huge number only matters if its rule wins" {
  expect rewrite(["a + b -> [a^b]", "a + b -> a"], "9 + 99") == "0: too large"
  expect rewrite(["a + a -> [2a]", "a + b -> [a^b]"], "9 + 99 + 99") == "0: 9 + 198"
}

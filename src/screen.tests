import random
import ./matcher { Matcher }
import ./reading
import ./samples

// Returns whether the rule gets through the screen, and whether it matches.
fn try_rule(body: Str, expression: Str) -> (Bool, Bool) {
  machine = samples.machine([body])
  var store = copy machine.store, plain = Matcher(100)
  term = reading.parse(expression, edit store)
  screen = machine.shortcuts.entries[Int(store.kind(term))].screen
  allowed = screen.allowing(store.shape(term))
  passes = screen.candidates(store, allowed, store.kind(term), store.children(term)).rules != 0
  (passes, plain.rewrite(machine.program, edit store, term) is not none)
}

test "a rule that can't match is screened out" {
  (body, matching, other) = each(
    ("a - 0 -> a", "x + 1 - 0", "x - 1 + 0"),
    ("a + b -> [a + b] if a is whole, b is whole", "x + 1 + 2", "x + 1 + 1/2"),
    ("a/b + c -> c if a < 0", "x - 1/2", "x + 1/2"),
    ("x - x -> 0", "3xy + 1 - 3yx", "3xy + 1 - 2yx"),
    ("ax + bx -> [a + b]x", "-3xy + 1 + y * 2x", "3xy + 1 - 2x"),
    ("a = x -> x = a if a is constant, x is not constant", "2 * 3 = -x", "2x = 3"),
  )
  expect try_rule(body, matching) == (true, true)
  expect try_rule(body, other) == (false, false)
}

test "a rule that matches is never screened out" (seed: u32) {
  var rng = random.new(seed)
  for _ in 0..40 {
    pattern = samples.expression(edit rng, ["a", "a", "-a", "b", "2a", "0", "1", "-1"], 1)
    expression = samples.algebra(edit rng, 1 + rng.below(2))
    expect (pattern, expression, try_rule("{pattern} -> 7", expression))
      is not (_, _, (false, true))
  }
}

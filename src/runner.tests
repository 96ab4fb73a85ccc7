import random { Rng }
import ./compiler { Machine }
import ./matcher { Matcher, Rewrite }
import ./reading
import ./samples
import ./starter

// Compares the shortcuts with the whole machine, on every part of an expression and of some steps
// that follow. Returns how often they gave up.
fn compare(machine: Machine, expression: Str, max_digits: Int = 50) -> Int {
  var store = copy machine.store, runner = Runner(max_digits), plain = Matcher(max_digits)
  term = reading.parse(expression, edit store)
  var waiting = store.subterms(term), give_ups = 0
  for _ in 0..60 {
    part = waiting.pop() else break
    expected = plain.rewrite(machine.program, edit store, part)
    parts = copy store.children(part)
    match runner.match_term(machine.shortcuts, edit store, part, store.kind(part), parts) {
      :gave_up => give_ups += 1
      :no_match => expect (expression, expected) is (_, none)
      :matched(own) => {
        next = own.applied_to(edit store, part)
        expect (expression, expected)
          == (expression, Rewrite { rule: own.rule, term: next, waits: own.waits })
        waiting.insert(0, next)
      }
    }
  }

  give_ups
}

test "the starter rules' shortcuts do all that the machine does with small numbers" (seed: u32) {
  var rng = random.new(seed)
  machine = compiler.compile(starter.book(), u8(3 + rng.below(7)))
  for _ in 0..10 {
    expect compare(machine, "{samples.algebra(edit rng, 2)} = {samples.algebra(edit rng, 1)}") == 0
  }
}

test "a quadratic's shortcuts do all that the machine does" {
  machine = compiler.compile(starter.book(), 9)
  for square in ["x^2", "-x^2", "2x^2", "-6x^2", "(1/2)x^2"] {
    for middle in ["x", "-x", "5x", "-4x", "(3/2)x"] {
      for rest in ["+ 6 = 0", "- 2 = 0", "+ 1/4 = 0", "= 0", "= 1", "= -6"] {
        expect compare(machine, "{middle} + {square} {rest}") == 0
      }
    }
  }
}

fn calculating_body(edit rng: Rng) -> Text {
  pattern =
    samples.pick(edit rng, ["a + b", "a - b", "ab", "a/b", "a^b", "a = b", "a/b + a", "(a + b)^2"])
  leaves: List<Str> = ["a", "b", "-a", "2", "gcd(a, b)", "lcm(a, b)", "sqrt(a)", "sqrt(a/b)"]
  (left, right) = (samples.pick(edit rng, leaves), samples.pick(edit rng, leaves))
  relation = samples.pick(edit rng, ["<", "<=", "=", "!=", ">=", ">"])
  condition = samples.pick(edit rng, [
    "a is number",
    "a {relation} 0",
    "a {relation} {right}",
    "{left}/b is whole",
    "a - 1/{right} is not whole",
    "nothing else applies",
  ])

  other_side = if pattern.has('=') { "= a" } else { "" }
  "{pattern} -> [{samples.expression(edit rng, leaves, 2)}] {other_side} if {condition}"
}

test "shortcuts calculate as the machine does, up to the edge of small numbers" (seed: u32) {
  var rng = random.new(seed)
  bodies = List.filled_by(8, _ => calculating_body(edit rng))
  machine = samples.machine(bodies)
  numbers: List<Str> = [
    "0", "1", "-1", "2", "-6", "9", "2/3", "-1/2", "46341", "2147483647", "-2147483648", "1/65536",
  ]
  for _ in 0..10 {
    _ = compare(machine, samples.expression(edit rng, numbers, 2), [3, 50][rng.below(2)])
  }
}

test "shortcuts match an inner sum or product of three parts as the machine does" (seed: u32) {
  var rng = random.new(seed)
  joint = samples.pick(edit rng, [" + ", " * "])
  wanted: List<Str> = ["a", "a", "b", "c", "(-a)", "(-b)", "(a^2)", "(b/c)", "2"]
  bodies = List.filled_by(4, _ => {
    parts = List.filled_by(3, _ => samples.pick(edit rng, wanted))
    condition = samples.pick(edit rng, ["", "", "if d is letter", "if a is number"])
    "{parts.join(joint)} = d + a -> {parts.join("^")} = d {condition}"
  })

  machine = samples.machine(bodies)
  offered: List<Str> = ["x", "x", "y", "(-x)", "(x^2)", "(1/2)", "2", "2"]
  for _ in 0..30 {
    parts = List.filled_by(2 + rng.below(4), _ => samples.pick(edit rng, offered))
    expect compare(machine, "{parts.join(joint)} = x + 2") == 0
  }
}

test "shortcuts go on through as many screens as the rules need" {
  count = each(64, 65, 127, 128, 200)
  bodies = List.filled_by(count, at => "a + {at} -> [a - {at}]")
  machine = samples.machine(bodies)
  for at in 0..=count { expect compare(machine, "1000 + {at}") == 0 }
}

test "what has no shortcut is left to the machine" {
  (body, count): (Text, Int) = each(
    ("a + b + c -> a", 1),
    ("a + b -> [a + b] if a > b, a < b", 20_000),
    ("a + b -> {"a + ".repeat(300)}b", 1),
    ("a + b -> [{"a + ".repeat(300)}b]", 1),
  )
  machine = samples.machine(List.filled(count, body))
  expect compare(machine, "1 + 2 + 3") == 1
}

// Draws equations whose solutions are known, and sees how the starter rules end them.
import random { Rng }
import ./fraction { Fraction }
import ./samples { over }
import ./solving { Pupil }
import ./starter

const not_solved = "Not solved: no rule for grade 9 goes further."

fn checked_result(roots: [Fraction]) -> Text {
  var listed = copy roots
  listed.sort_with((a, b) => a.compare(b) < 0)
  listed.dedup()
  if listed.is_empty() { return "Result: no solution" }
  "Result: " + listed.map(root => "x = {root.text()}").join(" or ")
}

// Returns the real roots of ax^2 + bx + c, or none if they're irrational. Not all three are 0.
fn roots_of(a: Int, b: Int, c: Int) -> List<Fraction>? {
  if a == 0 {
    return if b == 0 { [] } else { [over(-c, b)] }
  }

  discriminant = b * b - 4 * a * c
  if discriminant < 0 { return [] }
  root = discriminant.isqrt()
  if root * root == discriminant { [over(-b - root, 2 * a), over(-b + root, 2 * a)] } else { none }
}

fn quadratic_ending(a: Int, b: Int, c: Int) -> Text {
  roots_of(a, b, c).map(roots => checked_result(roots)) else not_solved
}

// Coefficients of 0, 1 and -1 aren't written, and so have rules of their own.
test "every small quadratic is solved, unless its roots are irrational" {
  var pupil = Pupil(starter.book(), 9)
  (a, scale) = (each(-6, -2, -1, 1, 2, 3, 4, 6), each(1, 2, 6))
  for b in -7..=7 {
    for c in -6..=6 {
      left = "({over(a, scale).text()})x^2 + ({over(b, scale).text()})x"
      for exercise in ["{left} + ({c}/{scale}) = 0", "{left} = {-c}/{scale}"] {
        expect (exercise, pupil.ending(exercise)) == (exercise, quadratic_ending(a, b, c))
      }
    }
  }
}

// `amounts` has the coefficients of 1, x and x^2.
data Drawn { text: Text, amounts: [Int; 3] }

fn small(edit rng: Rng) -> Int {
  if rng.chance(0.05) { 9000 } else { rng.below(9) - 4 }
}

fn linear(edit rng: Rng) -> Drawn {
  (a, b) = (small(edit rng), if rng.chance(0.3) { 0 } else { rng.below(9) - 4 })
  forms: List<Str> = ["Ax + B", "B + x * A", "2(Ax + B)/2"]
  text = samples.pick(edit rng, forms)
  Drawn { text: "({text.replace("A", "({a})").replace("B", "({b})")})", amounts: [b, a, 0] }
}

fn product(left: Drawn, right: Drawn, text: Str) -> Drawn {
  ([b, a, _], [d, c, _]) = (left.amounts, right.amounts)
  Drawn { text, amounts: [b * d, a * d + b * c, a * c] }
}

fn side(edit rng: Rng) -> Drawn {
  var sum = Drawn { text: "", amounts: [0, 0, 0] }
  for at in 0..1 + rng.below(2) {
    (p, q, n) = (linear(edit rng), linear(edit rng), rng.below(10))
    term = match rng.below(5) {
      0 => p
      1 => product(p, q, p.text + q.text)
      2 => product(p, p, "{p.text}^2")
      3 => Drawn { text: "{n}x^2", amounts: [0, 0, n] }
      else => Drawn { text: "{n}", amounts: [n, 0, 0] }
    }

    sign = if rng.chance(0.3) { -1 } else { 1 }
    sum.text.add("{if sign < 0 { " - " } else if at > 0 { " + " } else { "" }}{term.text}")
    for power in 0..3 { sum.amounts[power] += sign * term.amounts[power] }
  }

  sum
}

test "a quadratic is solved however it's written, and factored with whole numbers" (seed: u32) {
  var rng = random.new(seed), pupil = Pupil(starter.book(), 9)
  for _ in 0..20 {
    (left, right, divisor) = (side(edit rng), side(edit rng), 1 + rng.below(3))
    [c, b, a] = [0, 1, 2].map(at => left.amounts[at] - right.amounts[at]) else panic("it has three")
    if a == 0 { continue }

    exercise = if divisor == 1 {
      "{left.text} = {right.text}"
    } else {
      "({left.text})/{divisor} = ({right.text})/{divisor}"
    }

    expect (exercise, pupil.ending(exercise)) == (exercise, quadratic_ending(a, b, c))
    for line in pupil.solution(exercise).lines().filter(line => line.ends_with("[factor]")) {
      expect (line, line.has('/') or line.contains("(1x")) == (line, false)
    }
  }
}

test "factors are a textbook's, and setting them to 0 is the next step" {
  (exercise, factored) = each(
    ("2x^2 + 3x - 2 = 0", "(2x - 1)(x + 2)"),
    ("2x^2 - x = 1", "(2x + 1)(x - 1)"),
    ("6x^2 + x = 2", "(2x - 1)(3x + 2)"),
    ("-4x^2 + 20x - 24 = 0", "(x - 3)(x - 2)"),
    ("x^2 + 0.25 = x", "(2x - 1)(2x - 1)"),
    ("6x^2 = 4x", "x(3x - 2)"),
    ("x^2 + 10000000001x + 10000000000 = 0", "(x + 1)(x + 10000000000)"),
  )
  var pupil = Pupil(starter.book(), 9)
  printed = pupil.solution(exercise)
  at = try printed.lines().find_where(line => line.ends_with("[factor]"))
  expect printed.lines()[at].contains(". {factored} = 0 ")
  expect printed.lines()[at + 1].ends_with("[set each factor to 0]")
}

// `text` is `top` over `bottom`, which may be 1.
data Quotient { text: Text, top: Drawn, bottom: Drawn }

fn quotient(edit rng: Rng) -> Quotient {
  (top, bottom, k) = (linear(edit rng), linear(edit rng), rng.below(7) - 3)
  match rng.below(5) {
    0 => Quotient { text: top.text, top, bottom: Drawn { text: "1", amounts: [1, 0, 0] } }
    1 => Quotient { text: "-{top.text}/{bottom.text}", top: top.times(-1), bottom }
    2 => Quotient { text: "{k} * {top.text}/{bottom.text}", top: top.times(k), bottom }
    else => Quotient { text: "{top.text}/{bottom.text}", top, bottom }
  }
}

fn Drawn.times(self, factor: Int) -> Drawn {
  product(self, Drawn { text: "", amounts: [factor, 0, 0] }, @text)
}

fn Drawn.is_zero_at(self, x: Fraction) -> Bool {
  x.times(over(@amounts[1], 1)) == over(-@amounts[0], 1)
}

test "an equation with linear tops and bottoms is solved, unless its roots are irrational" (
  seed: u32,
) {
  var rng = random.new(seed), pupil = Pupil(starter.book(), 9)
  for _ in 0..20 {
    (left, right) = (quotient(edit rng), quotient(edit rng))
    (p, q) = (product(left.top, right.bottom, ""), product(right.top, left.bottom, ""))
    [c, b, a] = [0, 1, 2].map(at => p.amounts[at] - q.amounts[at]) else panic("it has three")
    bottoms = [left.bottom, right.bottom]
    expected: Text = if bottoms.any(bottom => bottom.amounts == [0, 0, 0]) {
      "Result: undefined"
    } else if (a, b, c) == (0, 0, 0) {
      "Result: every x is a solution"
    } else if roots_of(a, b, c) is some(roots) {
      checked_result(roots.filter(root => not bottoms.any(bottom => bottom.is_zero_at(root))))
    } else {
      not_solved
    }

    exercise = "{left.text} = {right.text}"
    expect (exercise, pupil.ending(exercise).cut(',').0) == (exercise, expected[..])
  }
}

import random { Rng }
import ./compiler
import ./fraction { Fraction }
import ./reading
import ./rules { Rule }
import ./samples
import ./solving { Pupil, work }
import ./terms { Store, Term }
import ./writing { to_text }

// Works out a term directly, with no rules. An equation's value is its left side minus its right,
// and that of alternatives is the product of theirs. So both are 0 just where they hold.
fn evaluate(store: Store, term: Term, values: [Fraction]) -> Fraction? {
  var parts = List<Fraction>()
  for child in store.children(term) { parts.push(try evaluate(store, child, values)) }
  match store.kind(term) {
    :number => store.value(term)
    :letter | :register => values[store.symbol(term) - 'a']
    :sum | :product | :alternatives => {
      var total = Fraction.whole(Int(store.kind(term) is not :sum))
      for part in parts {
        total = if store.kind(term) is :sum { total.plus(part) } else { total.times(part) }
      }

      total
    }
    :negation => parts[0].negated()
    :quotient => parts[0].divided_by(parts[1])
    :power => parts[0].to_power(parts[1], 100_000)
    :equation => parts[0].plus(parts[1].negated())
    :calculation => parts[0]
    :sqrt => parts[0].square_root()
    :gcd => parts[0].gcd(parts[1])
    :lcm => parts[0].lcm(parts[1])
  }
}

fn some_values(edit rng: Rng) -> List<Fraction> {
  List.filled_by(26, _ => Fraction.whole(rng.below(13) - 6))
}

fn meets_comparisons(store: Store, rule: Rule, values: [Fraction]) -> Bool {
  rule.conditions.all(condition => {
    :compares(left, relation, right) = condition else return true
    evaluate(store, left, values) is some(a)
      and evaluate(store, right, values) is some(b)
      and relation.holds(a.compare(b))
  })
}

test "every rule is true, wherever both of its sides have a value" {
  starter = book()
  var rng = random.new(1)
  for rule in starter.rules {
    var compared = 0
    for _ in 0..400 {
      values = some_values(edit rng)
      before = evaluate(starter.store, rule.pattern, values) else continue
      after = evaluate(starter.store, rule.replacement, values) else continue
      if starter.store.alternatives(rule.replacement).is_empty() {
        // Only `no solution` rests on its conditions.
        if not meets_comparisons(starter.store, rule, values) { continue }
        expect (rule.name, before.sign() == 0) == (rule.name, false)
        compared += 1
      } else if starter.store.kind(rule.pattern) is :equation {
        expect (rule.name, before.sign() == 0) == (rule.name, after.sign() == 0)
        compared += Int(before.sign() == 0)
      } else {
        expect (rule.name, before) == (rule.name, after)
        compared += 1
      }
    }

    expect compared > 0
  }
}

test "every step keeps the exercise's value, and no solution loops" (seed: u32) {
  var rng = random.new(seed)
  machine = compiler.compile(book(), u8(rng.below(11)))
  for _ in 0..10 {
    exercise = samples.algebra(edit rng, 3)
    worked = work(machine, exercise)
    values = some_values(edit rng)
    expect (exercise, worked.ending) is (_, :finished | :undefined)

    value = evaluate(worked.store, worked.lines[0], values) else continue
    for line in worked.lines { expect evaluate(worked.store, line, values) == value }
  }
}

// Says whether the expression has a value with this one for x, and it's 0.
fn is_zero_at(expression: Str, x: Fraction) -> Bool? {
  var store = Store()
  term = reading.parse(expression, edit store)
  evaluate(store, term, List.filled(26, x)).map(value => value.sign() == 0)
}

test "at any grade, a checked result or every x has all the solutions and no others" (seed: u32) {
  var rng = random.new(seed)
  var pupil = Pupil(book(), u8(if rng.chance(0.5) { 9 } else { rng.below(9) }))
  leaves: List<Str> = ["x", "x", "x", "x^2", "x^(-1)", "x^0", "0", "0", "1", "2", "-1", "1/2"]
  for _ in 0..10 {
    // The samples' own exponents needn't be whole, so their powers are made into quotients.
    sides = [2, rng.below(2)].map(depth => {
      samples.expression(edit rng, leaves, depth).replace(")^(", ")/(")
    })

    exercise = sides.join(" = ")
    printed = pupil.solution(exercise)
    expect (exercise, printed.contains("Stopped")) == (exercise, false)
    result = printed.cut_text("  Result: ").1?.trim() else continue
    if not exercise.has('x') { continue }

    divisors = (result.cut_text(", provided that ").1 else "").split_text(" isn't 0").list()
    for sixths in -18..=18 {
      x = try Fraction.whole(sixths).divided_by(Fraction.whole(6))
      is_given = if result.starts_with("every x") {
        divisors.all(each => each.is_empty() or is_zero_at(each.trim_prefix(" and "), x) == false)
      } else {
        result.split_text(" or ").has("x = {x.text()}")
      }

      expect (exercise, x, is_given) == (exercise, x, is_zero_at(exercise, x) == true)
    }
  }
}

fn has_value(expression: Str, values: [Fraction]) -> Bool {
  var store = Store()
  term = reading.parse(expression, edit store)
  evaluate(store, term, values) is not none
}

test "a result's provisos hold just where its exercise has a value" (seed: u32) {
  var rng = random.new(seed), pupil = Pupil(book(), 8)
  for _ in 0..10 {
    base = samples.pick(edit rng, ["x", "2x", "x - 1", "xy", "1/x", "x/(y + 1)"])
    exponent = samples.expression(edit rng, ["0", "1", "2", "-1", "-2"], rng.below(3))
    if exponent.has('/') or exponent.has('^') { continue }  // Only a whole power has a value here.

    // Adding 0 makes sure that there's a step.
    exercise = "({base})^({exponent}) {samples.pick(edit rng, ["+", "*", "/"])} y + 0"
    printed = pupil.solution(exercise)
    provisos = printed.cut_text(", provided that ").1 else ""
    divisors = provisos.split_text(" isn't 0").map(each => each.trim().trim_prefix("and "))
    for _ in 0..10 {
      values = List.filled_by(26, _ => Fraction.whole(rng.below(3) - 1))
      hold = divisors.all(each => each.is_empty() or has_value("1/({each})", values))
      expect (exercise, hold) == (exercise, has_value(exercise, values))
    }
  }
}

// The leap is false, and hides all that it can.
test "with any rules, a result is undefined just if its parts with no letters leave it no value" (
  seed: u32,
) {
  var rng = random.new(seed)
  leap = rule_text.parse("leap (grades 3+): a -> 7 if a is not number")
  var pupil = Pupil(if rng.chance(0.8) { book() } else { leap }, u8(rng.below(10)))
  forms: List<Str> = ["_", "0 × (_)", "(_)^0", "x/(_) + 1/y", "0 × (_) = 0", "x + 0/(_) = y"]
  for _ in 0..20 {
    part = samples.expression(edit rng, ["0", "1", "1", "2", "-1", "1 - 1"], 1 + rng.below(3))
    exercise = samples.pick(edit rng, forms).replace("_", part)
    printed = pupil.solution(exercise)
    expect (exercise, printed.contains("Result: undefined"))
      == (exercise, not has_value(exercise, List.filled(26, Fraction.whole(1))))
  }
}

test "arithmetic ends in one number" (seed: u32) {
  var rng = random.new(seed)
  machine = compiler.compile(book(), 8)
  for _ in 0..10 {
    worked =
      work(machine, samples.expression(edit rng, ["0", "1", "2", "7", "-3", "6/4", "2/3"], 3))
    value = evaluate(worked.store, worked.lines[0], []) else continue
    expect worked.answer() == value.text()
  }
}

// Its value is `numerator` over the denominator that all its fractions are written with.
data Amount { text: Text, numerator: Int }

fn like_term(edit rng: Rng, denominator: Int, depth: Int) -> Amount {
  whole = rng.below(4)
  if depth == 0 or rng.chance(0.6) {
    if rng.chance(0.25) {
      return Amount { text: "{whole}", numerator: whole * denominator }
    }

    numerator = rng.below(denominator + 3)
    return Amount { text: "{numerator}/{denominator}", numerator }
  }

  if rng.chance(0.5) {
    sum = like_sum(edit rng, denominator, depth - 1)
    return Amount { ..sum, text: "({sum.text})" }
  }

  factor = like_term(edit rng, denominator, depth - 1)
  text = if rng.chance(0.5) { "{whole} × {factor.text}" } else { "{factor.text} × {whole}" }
  Amount { text, numerator: whole * factor.numerator }
}

// The sum isn't negative, though it may begin as 1/8 - 3/8 + 1 and -1/8 + 1 do.
fn like_sum(edit rng: Rng, denominator: Int, depth: Int) -> Amount {
  loop {
    var sum = like_term(edit rng, denominator, depth)
    if rng.chance(0.2) {
      sum = Amount { text: "-{sum.text}", numerator: -sum.numerator }
    }

    for _ in 0..1 + rng.below(4) {
      (symbol, sign) = if rng.chance(0.5) { ("+", 1) } else { ("-", -1) }
      term = like_term(edit rng, denominator, depth)
      sum.text.add(" {symbol} {term.text}")
      sum.numerator += sign * term.numerator
    }

    if sum.numerator >= 0 { return sum }
  }
}

test "at grade 4, a sum with one denominator ends in one number, simplified last" (seed: u32) {
  var rng = random.new(seed)
  machine = compiler.compile(book(), 4)
  for depth in 0..=3 {
    for denominator in 2..=12 {
      sum = like_sum(edit rng, denominator, depth)
      value = try Fraction.whole(sum.numerator).divided_by(Fraction.whole(denominator))
      worked = work(machine, sum.text)
      expect (sum.text, worked.answer(), worked.ending) == (sum.text, value.text(), :finished)
      if worked.labels.find("simplify the fraction") is some(at) {
        expect (sum.text, at) == (sum.text, worked.labels.size - 1)
      }
    }
  }
}

fn linear_side(edit rng: Rng) -> Text {
  forms = ["N", "x", "-x", "Nx", "x * N", "x/N", "N(x + N)", "(N - x)/N", "-(Nx - N)", "-x * N"]
  parts = List.filled_by(1 + rng.below(3), _ => samples.pick(edit rng, forms))
  var side = ""
  for c in parts.join(" + ").chars {
    if c == 'N' {
      side.add(samples.pick(edit rng, ["1", "2", "3", "12", "(-5)", "(3/4)"]))
    } else {
      side.push_char(c)
    }
  }

  side
}

test "a linear equation ends in its solution" (seed: u32) {
  var rng = random.new(seed)
  machine = compiler.compile(book(), u8(7 + rng.below(3)))
  for _ in 0..10 {
    worked = work(machine, "{linear_side(edit rng)} = {linear_side(edit rng)}")
    at_zero = try evaluate(worked.store, worked.lines[0], List.filled(26, Fraction.whole(0)))
    at_one = try evaluate(worked.store, worked.lines[0], List.filled(26, Fraction.whole(1)))
    expect worked.ending == :finished
    if at_zero.divided_by(at_zero.plus(at_one.negated())) is some(root) {
      expect worked.answer() == "x = {root.text()}"
    } else {
      // The x cancels, and leaves something that's always true or never true.
      difference = try evaluate(worked.store, try worked.lines.last(), [])
      expect (difference.sign() == 0) == (at_zero.sign() == 0)
    }
  }
}

test "each grade gets as far as its rules go" {
  (grade, exercise, answer) = each(
    (1, "10 - 3 + 2", "9"),
    (1, "2 * 3 + 1 + 1", "2 * 3 + 2"),
    (1, "0 - 0", "0"),
    (3, "5 × (0 - 0 ÷ 2)", "0"),
    (3, "20 - (2 + 3) * 12/4", "5"),
    (4, "1/2 + 1/3", "1/2 + 1/3"),
    (4, "1 - 2/8 - 4/8", "1/4"),
    (4, "2/8 + 3 × 1/8", "5/8"),
    (4, "2/8 - 6/8", "1/4 - 3/4"),
    (4, "2/6 + 1/6 + 2/3", "1/2 + 2/3"),
    (4, "3/4 + 2/8 - 6/8", "1/4"),
    (4, "1 + 2/(-8)", "3/4"),
    (4, "0 × 5/(2/4 - 1/2)", "0 * 5/0"),
    (4, "0 - (3/8 - 3/8)", "0"),
    (4, "-(3/8 - 3/8) - 0", "0"),
    (4, "5/8 - (2/8 - (-0/8 - 0))", "3/8"),
    (5, "1/2 + 1/3", "5/6"),
    (5, "3 - 5", "3 - 5"),
    (5, "5 - 1 × x", "5 - x"),
    (5, "10 - 1/2 × x/3", "10 - (1/6)x"),
    (5, "2 × (-3/4)", "-3/2"),
    (5, "10 - 2 × (-3/4)", "23/2"),
    (5, "10 - 1/2 × (-3/4)", "83/8"),
    (5, "3/2 - (0/4 - 0)", "3/2"),
    (6, "3 - 5", "-2"),
    (6, "0.1 + 0.2", "3/10"),
    (7, "2xy + z + 3yx", "5xy + z"),
    (8, "6x^3 y/(2xy)", "3x^2"),
    (8, "(-x)/x", "-1"),
    (8, "(x - 3)^2", "(x - 3)^2"),
    (9, "(x - 3)^2", "x^2 - 6x + 9"),
    (9, "4^(1/2)", "4^(1/2)"),
    (9, "((-4)^(1/2))^2", "-4"),
  )
  expect work(compiler.compile(book(), u8(grade)), exercise).answer() == answer
}

test "0 - 0 ends in 0 at every grade" {
  expect work(compiler.compile(book(), u8(each(0..=12))), "0 - 0").answer() == "0"
}

test "a product that loses a factor is put in the usual order" {
  (exercise, answer) =
    each(("(y + y) * (1/2)/(-3)", "-(1/3)y"), ("1 * x * 2", "2x"), ("zyx/y", "xz"))
  expect work(compiler.compile(book(), 8), exercise).answer() == answer
}

test "a high power of a sum takes few steps" {
  worked = work(compiler.compile(book(), 9), "(x + 1)^12")
  expect worked.ending == :finished and worked.lines.size < 600
  expect worked.answer().contains(" + 924x^6 + ")
}

test "from grade 9, a product that's 0 or a square that's a number isn't expanded first" {
  (exercise, label, answer) = each(
    ("(x - 2)(x + 3) = 0", "set each factor to 0", "x = 2 or x = -3"),
    ("(x - 2)(x + 2) = 0", "set each factor to 0", "x = 2 or x = -2"),
    ("0 = -3x(x + 1)", "set each factor to 0", "x = 0 or x = -1"),
    ("(x - 1)(x - 2)^2 (x - 3) = 0", "set each factor to 0", "x = 1 or x = 2 or x = 3"),
    ("(x - 1)^2 = 4", "take square roots", "x = 3 or x = -1"),
    ("4(x - 1)^2 = 5 + 4", "take square roots", "x = 5/2 or x = -1/2"),
    ("(x - 1)^2 = -4", "a square is never negative", "no solution"),
  )
  worked = work(compiler.compile(book(), 9), exercise)
  expect worked.answer() == answer and worked.labels.has(label)
  for expanding in ["distribute", "square the sum", "difference of squares"] {
    expect not worked.labels.has(expanding)
  }
}

// Grade 8 has no rule that waits, and solves these as grade 9 always has.
test "a linear equation takes the same steps at grade 9 as at grade 8" (seed: u32) {
  var rng = random.new(seed)
  machines = [8, 9].map(grade => compiler.compile(book(), u8(grade)))
  for _ in 0..10 {
    right: Text = if rng.chance(0.3) { "0" } else { linear_side(edit rng) }
    exercise = "{linear_side(edit rng)} = {right}"
    shown = machines.map(machine => {
      worked = work(machine, exercise)
      (worked.lines.map(line => to_text(worked.store, line)), worked.labels)
    })

    expect shown[0] == shown[1]
  }
}

fn polynomial(edit rng: Rng, depth: Int) -> Text {
  if depth == 0 {
    return samples.pick(edit rng, ["x", "x", "(x + 1)", "(x - 1)", "2", "(-1/2)"])
  }

  (a, b) = (polynomial(edit rng, depth - 1), polynomial(edit rng, rng.below(depth)))
  samples.pick(edit rng, ["({a} + {b})", "({a} - {b})", "({a} * {b})", "({a})^2", "({b})^3"])
}

test "from grade 9, an expression is expanded and collected" (seed: u32) {
  var rng = random.new(seed)
  machine = compiler.compile(book(), 9)
  for _ in 0..10 {
    // Without the 1, a product such as x^3 * 2 would take no step, and so keep its written order.
    exercise = "1 * {polynomial(edit rng, 2)} * {polynomial(edit rng, rng.below(2))}"
    worked = work(machine, exercise)
    expect (exercise, worked.ending) == (exercise, :finished)

    // Each term is a number times its own power of x.
    monomials = worked.answer().replace(" - ", " + ").split_text(" + ").map(term => {
      (coefficient, power) = term.cut('x')
      expect coefficient.trim_chars(ascii_set("-(0123456789/)")) == ""
      expect (power else "").trim_chars(ascii_set("^0123456789")) == ""
      "{power else "none"}"
    })

    expect (exercise, Set.of(monomials).size) == (exercise, monomials.size)
  }
}

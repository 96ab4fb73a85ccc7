// Draws each grade's own kind of exercise, with its answer, and sees that the starter rules finish
// it.
import random { Rng }
import ./compiler { Machine }
import ./fraction { Fraction }
import ./reading
import ./samples { over }
import ./solving
import ./starter
import ./terms { Store }
import ./writing

fn finished_answer(machine: Machine, exercise: Str) -> Text {
  worked = solving.work(machine, exercise)
  expect (exercise, worked.ending) == (exercise, :finished)
  worked.answer()
}

table Topic | first_grade: u8 | multiplies: Bool | has_fractions: Bool | has_negatives: Bool {
  adding    | 0               | false            | false               | false
  tables    | 3               | true             | false               | false
  fractions | 5               | true             | true                | false
  signs     | 6               | true             | true                | true
}

data Drawn { text: Text, value: Fraction }

// Small numbers are favored, so that zeros and ones turn up in every position.
fn Topic.number(self, edit rng: Rng) -> Drawn {
  top = rng.below([2, 5, 13][rng.below(3)])
  if @has_negatives and rng.chance(0.3) { return Drawn { text: "(-{top})", value: over(-top, 1) } }
  if not @has_fractions or rng.chance(0.4) { return Drawn { text: "{top}", value: over(top, 1) } }

  bottom = 1 + rng.below(9)
  if rng.chance(0.25) {
    Drawn { text: "{top}.{bottom}", value: over(10 * top + bottom, 10) }
  } else {
    Drawn { text: "{top}/{bottom}", value: over(top, bottom) }
  }
}

fn Topic.factor(self, edit rng: Rng, depth: Int) -> Drawn {
  if depth == 0 or rng.chance(0.7) { return @number(edit rng) }

  inner = @sum(edit rng, depth - 1)
  if not @has_fractions or rng.chance(0.8) { return Drawn { ..inner, text: "({inner.text})" } }
  Drawn { text: "({inner.text})^2", value: inner.value.times(inner.value) }
}

// Until there are fractions, every division comes out even.
fn Topic.term(self, edit rng: Rng, depth: Int) -> Drawn {
  var term = @factor(edit rng, depth)
  while @multiplies and rng.chance(0.35) {
    next = @factor(edit rng, depth)
    if rng.chance(0.6)
        and term.value.divided_by(next.value) is some(value)
        and (@has_fractions or value.is_whole()) {
      term = Drawn { text: "{term.text} ÷ {next.text}", value }
    } else {
      term = Drawn { text: "{term.text} × {next.text}", value: term.value.times(next.value) }
    }
  }

  term
}

// Until there are negative numbers, no sum is negative, though it may begin as 1 - 3 + 5 does.
fn Topic.sum(self, edit rng: Rng, depth: Int) -> Drawn {
  loop {
    var sum = @term(edit rng, depth)
    for _ in 0..rng.below(4) {
      next = @term(edit rng, depth)
      sum = if rng.chance(0.5) {
        Drawn { text: "{sum.text} + {next.text}", value: sum.value.plus(next.value) }
      } else {
        Drawn { text: "{sum.text} - {next.text}", value: sum.value.plus(next.value.negated()) }
      }
    }

    if @has_negatives or sum.value.sign() >= 0 { return sum }
  }
}

const machines: List<Machine> =
  List.filled_by(10, grade => compiler.compile(starter.book(), u8(grade)))

test "each grade works out its own arithmetic, and that of the grades below" (seed: u32) {
  var rng = random.new(seed)
  for topic in Topic.all {
    for machine in machines[topic.first_grade..] {
      drawn = topic.sum(edit rng, rng.below(3))
      expect (machine.grade, drawn.text, finished_answer(machine, drawn.text))
        == (machine.grade, drawn.text, drawn.value.text())
    }
  }
}

// Counts the minus signs that don't subtract, as in 2 * (-3). One that begins the line is left out,
// since 0 - 3 becomes -3.
fn signs_shown(line: Str) -> Int { line.trim_prefix("-").replace(" - ", " ").count("-") }

// Each _ in a form is a number, and only a negative one can make a bracket negative.
fn some_factor(edit rng: Rng, numbers: Topic) -> Text {
  form = samples.pick(edit rng, ["_", "_", "_", "_", "_", "x", "x/_", "(_ + _)", "(200 - _ × _)"])
  form.char_list()
    .map(c => if c == '_' { "({numbers.number(edit rng).text})" } else { "{c}" })
    .join("")
}

test "below grade 6, no step shows more signed numbers than its exercise has" (seed: u32) {
  var rng = random.new(seed)
  for machine in machines[..6] {
    numbers = if rng.chance(0.7) { Topic.fractions } else { Topic.signs }
    var exercise = some_factor(edit rng, numbers)
    for _ in 0..2 + rng.below(6) {
      exercise.add(samples.pick(edit rng, [" + ", " - ", " - ", " × ", " × ", " × ", " ÷ "]))
      exercise.add(some_factor(edit rng, numbers))
    }

    for line in solving.work(machine, exercise).steps() {
      expect (machine.grade, exercise, line, signs_shown(line) <= signs_shown(exercise))
        is (_, _, _, true)
    }
  }
}

// `amounts` has the coefficients of x and y, and then the constant.
data Linear { text: Text, amounts: List<Fraction> }

const unknowns: List<Text> = ["x", "y", ""]

fn coefficient(edit rng: Rng) -> Drawn {
  number = Topic.signs.number(edit rng)
  Drawn { ..number, text: "({number.text})" }
}

// Puts the sum in brackets, and perhaps negates, multiplies or divides it.
fn bracketed(edit rng: Rng, sum: Linear, factor: Drawn) -> Linear {
  inner = if rng.chance(0.8) { "({sum.text})" } else { "[{sum.text}]" }
  (text, scale) = match rng.below(6) {
    0 => (inner, over(1, 1))
    1 => ("-{inner}", over(-1, 1))
    2 => ("{inner} × {factor.text}", factor.value)
    3 if over(1, 1).divided_by(factor.value) is some(part) => ("{inner}/{factor.text}", part)
    else => (factor.text + inner, factor.value)
  }

  Linear { text, amounts: sum.amounts.map(amount => amount.times(scale)) }
}

fn linear_term(edit rng: Rng, has_y: Bool, depth: Int) -> Linear {
  factor = coefficient(edit rng)
  if depth > 0 and rng.chance(0.3) {
    inner = linear_sum(edit rng, has_y, depth - 1)
    return bracketed(edit rng, inner, factor)
  }

  at = if has_y { rng.below(3) } else { 2 * rng.below(2) }
  is_bare = at < 2 and rng.chance(0.3)
  var amounts = List.filled(3, over(0, 1))
  amounts[at] = if is_bare { over(1, 1) } else { factor.value }
  Linear { text: if is_bare { unknowns[at] } else { factor.text + unknowns[at] }, amounts }
}

fn linear_sum(edit rng: Rng, has_y: Bool, depth: Int) -> Linear {
  var sum = linear_term(edit rng, has_y, depth)
  for _ in 0..1 + rng.below(6) {
    (symbol, sign) = if rng.chance(0.5) { ("+", 1) } else { ("-", -1) }
    term = linear_term(edit rng, has_y, depth)
    sum.text.add(" {symbol} {term.text}")
    for at, amount in term.amounts {
      sum.amounts[at] = sum.amounts[at].plus(amount.times(over(sign, 1)))
    }
  }

  sum
}

fn simplest_form(amounts: [Fraction]) -> Text {
  var parts = List<Text>()
  for at, amount in amounts {
    if at < 2 and amount.times(amount) == over(1, 1) {
      parts.push(amount.text().replace("1", unknowns[at]))
    } else if amount.sign() != 0 {
      parts.push("({amount.text()}){unknowns[at]}")
    }
  }

  if parts.is_empty() { "0" } else { parts.join(" + ") }
}

fn sorted_terms(expression: Str) -> List<Text> {
  var store = Store()
  term = reading.parse(expression, edit store)
  parts: List<terms.Term> = if store.kind(term) is :sum { store.children(term) } else { [term] }
  parts.map(part => writing.to_text(store, part)).sorted()
}

test "from grade 6, like terms are all collected" (seed: u32) {
  var rng = random.new(seed)
  for machine in machines[6..] {
    drawn = linear_sum(edit rng, has_y: true, depth: 1 + rng.below(2))
    expect (machine.grade, drawn.text, sorted_terms(finished_answer(machine, drawn.text)))
      == (machine.grade, drawn.text, sorted_terms(simplest_form(drawn.amounts)))
  }
}

test "from grade 6, an equation with x on one side ends in its solution" (seed: u32) {
  var rng = random.new(seed)
  for machine in machines[6..] {
    (root, factor, offset) =
      (coefficient(edit rng).value, coefficient(edit rng), coefficient(edit rng))
    quotient = root.divided_by(factor.value) else continue
    product = root.times(factor.value)
    sides: List<(Text, Fraction)> = [
      ("x + {offset.text}", root.plus(offset.value)),
      ("{offset.text} - x", offset.value.plus(root.negated())),
      ("{factor.text}x", product),
      ("x/{factor.text}", quotient),
      ("{factor.text}x - {offset.text}", product.plus(offset.value.negated())),
    ]

    for (side, value) in sides {
      equation = if rng.chance(0.5) { "{side} = {value.text()}" } else { "{value.text()} = {side}" }
      expect (machine.grade, equation, finished_answer(machine, equation))
        == (machine.grade, equation, "x = {root.text()}")
    }
  }
}

test "from grade 6, a linear equation with x on one side is solved, whatever its brackets" (
  seed: u32,
) {
  var rng = random.new(seed)
  for machine in machines[6..] {
    var side = linear_sum(edit rng, has_y: false, depth: rng.below(3))
    while rng.chance(0.4) { side = bracketed(edit rng, side, coefficient(edit rng)) }

    other = Topic.signs.sum(edit rng, 1)
    root = other.value.plus(side.amounts[2].negated()).divided_by(side.amounts[0]) else continue
    equation = if rng.chance(0.5) {
      "{side.text} = {other.text}"
    } else {
      "{other.text} = {side.text}"
    }

    expect (machine.grade, equation, finished_answer(machine, equation))
      == (machine.grade, equation, "x = {root.text()}")
  }
}

import ./rules { Flaw }
import ./samples

fn reread(text: Str) -> Text {
  book = parse(text) catch e { return "{e.line}:{e.column}: {e.message}" }
  write_book(book)
}

test "a rule is written as it was read" {
  line = each(
    "add zero (grade 0): a + 0 -> a\n",
    "subtract (grades 1-5): a - b -> [a - b] if a is whole, a >= b\n",
    "divide both sides (grades 6+): ax = b -> x = b/a if a != 0, x is not number\n",
    "reduce (grades 4+): a/b -> [a/gcd(a, b)]/[b/gcd(a, b)] if a/b is not whole\n",
    "reduce last (grade 4): a/b -> [a/b] if nothing else applies, b > 0\n",
    "root (grade 9): x^2 = a -> x = [-sqrt(a)] if sqrt(a) is whole\n",
    "split (grades 9+): ab = 0 -> a = 0 or -b = 0 or a = b if a is letter\n",
    "never (grades 9+): a^2 = b -> no solution if b < 0\n",
    "product (grade 9): a = o + r -> a = or + 2or\n",
    "both (grade 9): or = a -> o r = a or r = 2o r if or > 0\n",
  )
  expect reread(line) == line
}

expect reread("# Mine\r\n\r\n  twice(grade 2):x+x->2*x # doubles\r\n")
  == "twice (grade 2): x + x -> 2x\n"

expect reread("\nr: a -> a").starts_with("2:10: expected the rule's grades")
expect reread("r (grade 256): a -> a") == "1:10: expected a grade from 0 to 255"

expect reread("r (grade 1): a -> a if a is big")
  == "1:29: expected number, whole, letter or constant"

expect reread("r (grade 1): a -> a if a") == "1:25: expected `is` or a comparison"

fn flawed_rule(flaw: Flaw) -> Text {
  match flaw {
    :bad_name => "(grade 1): a -> a"
    :no_grades => "r (grades 5-3): a -> a"
    :large_pattern => "r (grade 1): {"a + ".repeat(255)}a -> a"
    :lone_equation => "r (grade 1): a + b -> a = b"
    :pattern_calculates => "r (grade 1): [a + b] -> a"
    :bare_function => "r (grade 1): a + b -> gcd(a, b)"
    :unknown_letter => "r (grade 1): a + 0 -> a if b > 0"
    :power_in_condition => "r (grade 1): a + 0 -> a if a^2 > 0"
    :constant_condition => "r (grade 1): a + 0 -> a if 1 > 2"
    :not_a_letter => "r (grade 1): a + 0 -> a if 2a is letter"
  }
}

test "a rule that makes no sense is refused" {
  flaw = each(Flaw.all)
  expect reread(flawed_rule(flaw)) == "1:1: {flaw.message}"
}

expect reread("r (grade 1): a -> sqrt(a)") == "1:1: {Flaw.bare_function.message}"
expect reread("r (grade 1): sqrt(a) -> a") == "1:1: {Flaw.pattern_calculates.message}"

test "only an equation's replacement has alternatives, and they're all equations" {
  body = each("a + b -> a or b", "ab -> a = 0 or b = 0", "a -> no solution", "a = b -> a = 0 or b")
  expect reread("r (grade 1): {body}") == "1:1: {Flaw.lone_equation.message}"
}

test "a pattern or an exercise has no alternatives" {
  var store = Store()
  expect reread("r (grade 1): a = 0 or b = 0 -> ab = 0").starts_with("1:25: expected")
  expect reread("r (grade 1): no solution -> n = 0") == "1:1: {Flaw.lone_equation.message}"
  expect reading.parse("x = 1 or x = 2", edit store) fails ParseError { .. }
}

expect reread("r (grade 1): a = b -> no solution or a = 0") == "r (grade 1): a = b -> a = 0\n"

test "in a rule, capitals that spell a function are a product" {
  for name in reading.function_names {
    for word in samples.in_any_capitals(name).filter(word => word != name) {
      spaced = word.char_list().map(letter => "{letter}").join(" ")
      expect write_book(parse("r (grade 1): {word} -> 0")) == reread("r (grade 1): {spaced} -> 0")
    }
  }
}

// A rule is read with all of an exercise's notation, and has keywords besides.
test "a product of any letters is written so that it reads back" {
  alphabet = List.filled_by(26, at => "{Char(u8('a' + at))}")
  pairs = alphabet.flat_map(first => alphabet.map(second => first + second))
  triples = pairs.flat_map(pair => alphabet.map(third => pair + third))
  var store = Store()
  for word in pairs + triples + reading.function_names {
    factors = word.char_list().map(letter => "{letter}").join(" * ")
    term = reading.parse("2 * {factors}^2 + {factors}", edit store)
    written = to_text(store, term)
    var reader = Reader(written, is_rule: true)
    expect (written, reader.statement(edit store) catch _ { none }) == (written, term)
  }
}

// Reads expressions in school notation. From the loosest binding to the tightest:
//
//     statement = sum ["=" sum]
//     sum       = term {("+" | "-") term}
//     term      = "-" term | fraction {("*" | " / " | "÷") fraction}
//     fraction  = "-" fraction | monomial {"/" power}
//     monomial  = power {power}
//     power     = "-" power | atom ["^" power]
//     atom      = number | letter | "(" sum ")" | "[" sum "]" | function
//     function  = "sqrt" "(" sum ")" | ("gcd" | "lcm") "(" sum "," sum ")"
//
// A slash with no space beside it is a fraction bar, so `1/2 / 3/4` divides one half by three
// quarters. Square brackets mark a calculation in a rule, and are just parentheses in an exercise.
import scan { Scanner }
import ./fraction { Fraction }
import ./terms { Kind, Store, Term }

pub const letters = ascii_set_where(c => c.is_letter())

const number_characters = ascii_set("0123456789.")

// A level that's written as `-(` or `^(` takes two calls to read, and so does a last `(-3)`. This
// only protects the stack. It's `combine` that keeps a term within the nesting limit.
const max_calls = 2 * (terms.max_nesting + 1)

// These would otherwise be read as products of letters, and give nonsense.
pub const function_names: List<Text> = [
  "sqrt", "sin", "cos", "tan", "log", "ln", "exp", "abs", "gcd", "lcm",
]

// In a rule, these end an expression.
const keywords: List<Text> = ["if", "is"]

const words = function_names + keywords
const word_endings = ascii_set_where(c => words.any(word => word.bytes.last() == c.lower_ascii()))

// Says whether a letter that's written right after the text would make a word, and not be a factor.
pub inline fn would_spell_word(text: [u8], letter: u8) -> Bool {
  if not word_endings.has(letter) { return false }

  keywords.any(word => word.bytes.last() == letter and text.ends_with(word[..word.size - 1]))
    or function_names.any(name => {
      name.bytes.last() == letter.lower_ascii()
        and text.last_items(name.size - 1).equals_no_case_ascii(name[..name.size - 1])
    })
}

// Returns the name of the function that the text begins with, in any capitals.
pub fn function_at(text: [u8]) -> read Text? {
  function_names.first_where(name => text.first_items(name.size).equals_no_case_ascii(name))
}

const line_breaks = ascii_set("\n\r")

// Returns the line that begins at `at`, without its LF, CR LF or CR, and moves `at` past it.
pub inline fn next_line(text: [u8], edit at: Size) -> [u8] {
  rest = text[at..]
  size = rest.find_in(line_breaks) else rest.size
  at += min(size + 1 + Int(rest[size..].starts_with("\r\n")), rest.size)
  rest[..size]
}

// Reads a text that holds one expression or equation, and perhaps a comment after it.
pub fn parse(text: Str, edit store: Store) -> Term {
  claim if succeeds { store.depth(result) <= terms.max_nesting }

  var reader = Reader(text)
  term = reader.statement(edit store)
  reader.expect_end()
  term
}

pub type Reader { pub input: Scanner, is_rule: Bool, stops_at_or: Bool = false }

pub fn Reader.new(line: Str, is_rule: Bool = false) -> Reader {
  Reader { input: scan.new(line, scan.Comments { line: "#" }), is_rule }
}

// Reads an expression or an equation, and stops at the first thing that can't continue it.
pub fn Reader.statement(edit self, edit store: Store) -> Term {
  claim if succeeds { store.depth(result) <= terms.max_nesting }

  left = @expression(edit store)
  if not @input.eat_token("=") { return left }
  right = @expression(edit store)
  @combine(edit store, :equation, [left, right])
}

// Reads a rule's replacement that may be several statements joined by `or`, or be `no solution`.
pub fn Reader.alternatives(edit self, edit store: Store) -> Term {
  claim if succeeds { store.depth(result) <= terms.max_nesting }

  var parts = List<Term>()
  @stops_at_or = true
  loop {
    if not @input.eat_keyword("no solution", letters) { parts.push(@statement(edit store)) }
    if not @input.eat_keyword("or", letters) { break }
  }

  @stops_at_or = false
  @combine(edit store, :alternatives, parts)
}

pub fn Reader.expression(edit self, edit store: Store) -> Term {
  claim if succeeds { store.depth(result) <= terms.max_nesting }

  @sum(edit store) catch TooDeep(_) { fail @too_deep() }
}

pub fn Reader.expect_end(edit self) {
  if @input.skip_to_token() is not none {
    fail @input.error("expected an operator or the end of the line")
  }
}

fn Reader.too_deep(self) -> scan.ParseError { @input.error("this is nested too deeply") }

fn Reader.combine(self, edit store: Store, kind: Kind, parts: [Term]) -> Term {
  term = store.build(kind, parts)
  if store.is_too_deep(term) { fail @too_deep() }
  term
}

fn Reader.eat_minus(edit self) -> Bool {
  _ = @input.skip_to_token()
  not @input.rest.starts_with("->") and (@input.eat("-") or @input.eat("−"))
}

fn Reader.sum(edit self, edit store: Store) -> Term {
  claim store.extends(old store)
  claim if succeeds { store.depth(result) <= terms.max_nesting }

  // allow(deep-input): `max_calls` levels fit on every core's stack, as test/deep.sh shows
  var parts: List<Term> = [@term(edit store)]
  loop {
    if @input.eat_token("+") {
      parts.push(@term(edit store))
    } else if @eat_minus() {
      parts.push(store.negate(@term(edit store)))
    } else {
      return @combine(edit store, :sum, parts)
    }
  }
}

fn Reader.term(edit self, edit store: Store) -> Term {
  max_depth max_calls
  claim store.extends(old store)

  if @eat_minus() { return store.negate(@term(edit store)) }

  var factors: List<Term> = [@fraction(edit store)]
  loop {
    if @input.eat_token("*") or @input.eat_token("×") or @input.eat_token("·") {
      factors.push(@fraction(edit store))
    } else if @input.eat_token("/") or @input.eat_token("÷") {
      divisor = @fraction(edit store, is_divisor: true)
      dividend = store.build(:product, factors)
      factors = [@combine(edit store, :quotient, [dividend, divisor])]
    } else if @starts_factor() {
      // Only a divisor leaves a factor unread.
      fail @input.error("add parentheses to show what's divided, as in (1/2)x or 1/(2x)")
    } else {
      return @combine(edit store, :product, factors)
    }
  }
}

fn Reader.fraction(edit self, edit store: Store, is_divisor: Bool = false) -> Term {
  max_depth max_calls
  claim store.extends(old store)

  if @eat_minus() { return store.negate(@fraction(edit store, is_divisor)) }

  var term = @power(edit store)
  if not is_divisor and @starts_factor() {
    var factors: List<Term> = [term]
    while @starts_factor() { factors.push(@power(edit store)) }
    term = store.build(:product, factors)
  }

  while @eat_fraction_bar() {
    bottom = @power(edit store)
    term = @combine(edit store, :quotient, [term, bottom])
  }

  term
}

fn Reader.eat_fraction_bar(edit self) -> Bool {
  if @input.skip_to_token() != '/' or @input.text[@input.offset() - 1].is_space() { return false }
  @input.rest.get(1)?.is_space() != true and @input.eat("/")
}

// Says whether a factor comes next with no sign before it, as the x of 2x does.
fn Reader.starts_factor(edit self) -> Bool {
  next = @input.skip_to_token() else return false
  var ahead = copy @input
  if @is_rule and keywords.any(keyword => ahead.eat_keyword(keyword, letters)) { return false }
  if @stops_at_or and ahead.eat_keyword("or", letters) { return false }

  next is '(' | '[' or next.is_letter()
}

fn Reader.power(edit self, edit store: Store) -> Term {
  max_depth max_calls
  claim store.extends(old store)

  if @eat_minus() { return store.negate(@power(edit store)) }

  base = @atom(edit store)
  exponent = if @input.eat_token("^") {
    @power(edit store)
  } else if @input.eat_token("²") {
    store.number(Fraction.whole(2))
  } else if @input.eat_token("³") {
    store.number(Fraction.whole(3))
  } else {
    return base
  }

  @combine(edit store, :power, [base, exponent])
}

fn Reader.atom(edit self, edit store: Store) -> Term {
  claim store.extends(old store)

  if @input.eat_token("(") {
    inner = @sum(edit store)
    @input.expect_token(")")
    return inner
  }

  if @input.eat_token("[") {
    inner = @sum(edit store)
    @input.expect_token("]")
    return if @is_rule { @combine(edit store, :calculation, [inner]) } else { inner }
  }

  for kind in [Kind.gcd, Kind.lcm, Kind.sqrt] {
    if not (@is_rule and @input.eat_token(kind.name)) { continue }
    @input.expect_token("(")
    var operands: List<Term> = [@sum(edit store)]
    if kind is not :sqrt {
      @input.expect_token(",")
      operands.push(@sum(edit store))
    }

    @input.expect_token(")")
    return @combine(edit store, kind, operands)
  }

  if @input.skip_to_token() is some(letter) and letter.is_letter() {
    // In a rule, a name with a capital is a product, as teachers' files may already have it.
    if function_at(@input.rest) is some(name) and (not @is_rule or @input.rest.starts_with(name)) {
      fail @input.error("functions such as {name} aren't supported")
    }

    _ = @input.next()
    return store.letter(letter)
  }

  start = @input.offset()
  value = Fraction.from_decimal(@input.eat_while(number_characters))
    else fail @input.error_at(start, "expected a number, a letter or a parenthesis")
  store.number(value)
}

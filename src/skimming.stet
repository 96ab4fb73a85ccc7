// Reads an ordinary exercise quickly. It has the grammar in reading.stet, function for function,
// but gives up on a mistake or on anything unusual, and leaves that for the reader there.
import ./ratio { Ratio, Small }
import ./reading
import ./terms { Kind, Store, Term }

// Returns none if it gives up. `pending` is scratch space.
pub fn skim(line: [u8], edit store: Store, edit pending: List<Term>) -> Term? {
  claim if result is some(term) { store.depth(term) <= terms.max_nesting }

  var skimmer = Skimmer { line }
  pending.clear()
  skimmer.advance(0)
  var term = try skimmer.sum(edit store, edit pending)
  if skimmer.eat("=") {
    right = try skimmer.sum(edit store, edit pending)
    term = store.join(:equation, term, right)
  }

  // A comment only runs to a line break.
  is_at_end = skimmer.at == line.size or (skimmer.next == comment and not line.has('\n'))
  if is_at_end and not store.is_too_deep(term) { term } else { none }
}

// `next` is the byte at `at`, which is never a space. A line ends as if it had a comment.
type Skimmer { line: [u8], at: Size = 0, next: u8 = 0, depth: Int = 0 }

const comment: u8 = '#'

// This is far short of the depth that the reader refuses.
const max_skimmed_depth = 50

inline fn Skimmer.byte(self, at: Size) -> u8 {
  if at < @line.size { @line[at] } else { comment }
}

inline fn Skimmer.advance(edit self, count: Size) {
  var at = @at + count, next = @byte(at)
  while next == ' ' {
    at += 1
    next = @byte(at)
  }

  (@at, @next) = (at, next)
}

inline fn Skimmer.eat(edit self, token: [u8]) -> Bool {
  if @next != token[0] or (token.size > 1 and not @line[@at..].starts_with(token)) { return false }
  @advance(token.size)
  true
}

// Builds a sum or a product of the terms that are pending from `start` on, and then `last`.
inline fn gather(
  edit store: Store,
  kind: Kind,
  edit pending: List<Term>,
  start: Size,
  last: Term,
) -> Term {
  if pending.size == start { return last }

  pending.push(last)
  parts = pending[start..]
  term = if parts is [a, b] { store.join(kind, a, b) } else { store.build(kind, parts) }
  pending.truncate(start)
  term
}

fn Skimmer.sum(edit self, edit store: Store, edit pending: List<Term>) -> Term? {
  claim store.extends(old store)

  start = pending.size
  var is_subtracted = false
  loop {
    has_minus = @eat("-")
    var term = try @term(edit store, edit pending)
    if has_minus { term = store.negate(term) }
    if is_subtracted { term = store.negate(term) }
    if @next is not '+' | '-' { return gather(edit store, :sum, edit pending, start, term) }

    pending.push(term)
    is_subtracted = @next == '-'
    @advance(1)
  }
}

inline fn Skimmer.term(edit self, edit store: Store, edit pending: List<Term>) -> Term? {
  claim store.extends(old store)

  if @next == '-' { return none }

  start = pending.size
  var last = try @fraction(edit store, edit pending, false)
  loop {
    if @eat("*") or @eat("×") {
      pending.push(last)
      last = try @later_fraction(edit store, edit pending, false)
    } else if @eat("/") or @eat("÷") {
      dividend = gather(edit store, :product, edit pending, start, last)
      divisor = try @later_fraction(edit store, edit pending, true)
      last = store.join(:quotient, dividend, divisor)
      if store.is_too_deep(last) { return none }
    } else {
      return gather(edit store, :product, edit pending, start, last)
    }
  }
}

// Most terms have one fraction, so only the first is read inline.
fn Skimmer.later_fraction(
  edit self,
  edit store: Store,
  edit pending: List<Term>,
  is_divisor: Bool,
) -> Term? {
  claim store.extends(old store)

  @fraction(edit store, edit pending, is_divisor)
}

inline fn Skimmer.fraction(
  edit self,
  edit store: Store,
  edit pending: List<Term>,
  is_divisor: Bool,
) -> Term? {
  claim store.extends(old store)

  has_minus = @eat("-")
  if @next == '-' { return none }

  start = pending.size
  var term = try @power(edit store, edit pending)
  while not is_divisor and (@next == '(' or @next.is_letter()) {
    pending.push(term)
    term = try @power(edit store, edit pending)
  }

  term = gather(edit store, :product, edit pending, start, term)
  while @next == '/' and @line[@at - 1] != ' ' and @byte(@at + 1) != ' ' {
    @advance(1)
    bottom = try @power(edit store, edit pending)
    term = store.join(:quotient, term, bottom)
    if store.is_too_deep(term) { return none }
  }

  if has_minus { store.negate(term) } else { term }
}

inline fn Skimmer.power(edit self, edit store: Store, edit pending: List<Term>) -> Term? {
  claim store.extends(old store)

  base = try @atom(edit store, edit pending)
  if @next != '^' and @next != "²".bytes[0] { return base }

  exponent = try @exponent(edit store, edit pending)
  store.join(:power, base, exponent)
}

fn Skimmer.exponent(edit self, edit store: Store, edit pending: List<Term>) -> Term? {
  claim store.extends(old store)

  if @eat("²") { return store.whole(2) }
  if @eat("³") { return store.whole(3) }
  if not @eat("^") or @depth == max_skimmed_depth { return none }

  @depth += 1
  has_minus = @eat("-")
  exponent = try @power(edit store, edit pending)
  @depth -= 1
  if has_minus { store.negate(exponent) } else { exponent }
}

inline fn Skimmer.atom(edit self, edit store: Store, edit pending: List<Term>) -> Term? {
  claim store.extends(old store)

  if @next.is_digit() { return @number(edit store) }
  if @next.is_letter() {
    if @byte(@at + 1).is_letter() and reading.function_at(@line[@at..]) is not none { return none }
    letter = store.letter(@next)
    @advance(1)
    return letter
  }

  if not @eat("(") or @depth == max_skimmed_depth { return none }
  @depth += 1

  // allow(deep-input): it gives up at `max_skimmed_depth`
  inner = try @sum(edit store, edit pending)
  @depth -= 1
  if @eat(")") { inner } else { none }
}

// Says that the digits from `start` run up to `end`, and no further.
spec fn is_digit_run(line: [u8], start: Int, end: Int) -> Bool {
  0 <= start < end <= line.size
    and (every at in start..end { '0' <= line[at] <= '9' })
    and (end == line.size or not '0' <= line[end] <= '9')
}

// Says that the term is exactly the decimal that has these digits before and after its point.
spec fn is_decimal(store: Store, term: Term, units: Int, places: [u8]) -> Bool {
  scale = Int(10).power(places.size)
  store.has(term)
    and store.small_value(term) is some(value)
    and value.top * scale == (units * scale + value_of_digits(places, 10)) * value.bottom
}

inline fn Skimmer.number(edit self, edit store: Store) -> Term? {
  spec line = old @line
  spec start = old @at
  claim every point: Size {
    if result is some(term) and is_digit_run(line, start, point) and old @next == line[start] {
      units = value_of_digits(line[start..point], 10)
      if line.get(point) == '.' {
        every end: Size {
          if is_digit_run(line, point + 1, end) {
            is_decimal(store, term, units, line[point + 1..end])
          }
        }
      } else {
        is_decimal(store, term, units, [])
      }
    }
  }

  var top: Small = @next - '0', at = @at + 1
  while @byte(at).is_digit() {
    invariant if line.get(start) == @next and @next.is_digit() {
      start < at <= line.size
        and top == value_of_digits(line[start..at], 10)
        and every done in start..at { '0' <= line[done] <= '9' }
    }

    top = try Small.of(top * 10 + (@byte(at) - '0'))
    at += 1
  }

  if @byte(at) == '.' { return @decimal(edit store, top, at + 1) }
  @advance(at - @at)
  store.whole(top)
}

fn Skimmer.decimal(edit self, edit store: Store, units: Small, after_point: Size) -> Term? {
  claim every end: Size {
    if result is some(term) and is_digit_run(old @line, after_point, end) {
      is_decimal(store, term, units, (old @line)[after_point..end])
    }
  }

  var top: Small = units, bottom: ratio.SmallDenominator = 1, at = after_point
  while @byte(at).is_digit() {
    invariant every done in after_point..at { '0' <= @line[done] <= '9' }
    invariant bottom == Int(10).power(at - after_point)
    invariant top
      == units * bottom
        + if at == after_point { 0 } else { value_of_digits(@line[after_point..at], 10) }

    top = try Small.of(top * 10 + (@byte(at) - '0'))
    bottom = try ratio.SmallDenominator.of(bottom * 10)
    at += 1
  }

  if at == after_point { return none }
  prove every end: Size {
    if is_digit_run(@line, after_point, end) { end == at }
  }

  @advance(at - @at)
  store.small_number(Ratio { top, bottom }.in_lowest_terms())
}

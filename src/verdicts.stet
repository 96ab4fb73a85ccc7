// Says how an exercise ends, once no rule applies to it.
//
// A teacher's rules needn't be true, so each value that they reach for an equation's one letter is
// put into the exercise itself.
import ./endings { Ending }
import ./fraction { Fraction }
import ./lines { Line }
import ./provisos
import ./terms { Kind, Store, Term }

// Returns `finished` if the last line has to stand as the result, unchecked.
pub fn judge(store: Store, exercise: Line, last: Line, max_digits: Int) -> Ending {
  // Whatever the rules did, a checked result has only values that fit the exercise.
  claim if result is :checked(_, _, solutions) {
    every value in solutions { try_value(store, exercise, value, max_digits) is :fits }
  }

  ending = judge_equation(store, exercise, last, max_digits)
  if ending is :finished | :always(_, _) and never_has_value(store, exercise, max_digits) {
    return :undefined
  }

  ending
}

fn judge_equation(store: Store, exercise: Line, last: Line, max_digits: Int) -> Ending {
  claim if result is :checked(_, _, solutions) {
    every value in solutions { try_value(store, exercise, value, max_digits) is :fits }
  }

  if exercise.kind is not :equation { return :finished }

  var letters = List<u8>()
  for side in exercise.parts() { add_letters(store, side, edit letters) }
  [letter] = letters else return :finished

  reached = read_off(store, last) else {
    has_root = last.parts().any(part => has_fractional_exponent(store, part))
    return if has_root { :finished } else { :not_solved }
  }

  if reached.has_equal_numbers {
    return :always(letter, provisos.divisors(store, exercise.parts(), max_digits))
  }

  check(store, exercise, letter, reached.values, max_digits)
}

fn add_letters(store: Store, term: Term, edit found: List<u8>) {
  if store.kind(term) is :letter { found.push_unique(store.symbol(term)) }

  for part in store.children(term) {
    // allow(deep-input): an exercise is at most `max_nesting` deep
    if store.has_letter(part) { add_letters(store, part, edit found) }
  }
}

// `values` ascends, without repeats.
data Reached { values: List<Fraction> = [], has_equal_numbers: Bool = false }

// Returns none unless each alternative is two numbers, or the letter and a number.
fn read_off(store: Store, last: Line) -> Reached? {
  var reached = Reached {}
  if last.kind is :equation {
    return if reached.add(store, last.parts()) { reached } else { none }
  }

  for equation in store.children(last.slots[0]) {
    if not reached.add(store, store.children(equation)) { return none }
  }

  reached.values.sort_with((a, b) => a.compare(b) < 0)
  reached.values.dedup()
  reached
}

// Returns false if the equation with these sides isn't solved.
fn Reached.add(edit self, store: Store, sides: [Term]) -> Bool {
  match (store.value(sides[0]), store.value(sides[1])) {
    (some(left), some(right)) => @has_equal_numbers |= left == right
    (none, some(value)) if store.kind(sides[0]) is :letter => @values.push(value)
    (some(value), none) if store.kind(sides[1]) is :letter => @values.push(value)
    else => return false
  }

  true
}

fn has_fractional_exponent(store: Store, term: Term) -> Bool {
  parts = store.children(term)
  if store.kind(term) is :power and provisos.exponent_value(store, parts[1])?.is_whole() == false {
    return true
  }

  // allow(deep-input): a solution's lines are at most `max_nesting` deep
  parts.any(part => has_fractional_exponent(store, part))
}

// Says whether parts with no letters make the exercise divide by 0, or raise 0 to a power that
// isn't positive. A rule may have dropped them, or the grade may have no rule to work them out.
fn never_has_value(store: Store, exercise: Line, max_digits: Int) -> Bool {
  for part in exercise.parts() {
    if not store.may_divide_by_zero(part) { continue }
    _ = test_divisors(store, part, false, max_digits) catch NoValue(_) { return true }
  }

  false
}

data NoValue {}

// Fails if any divisor in the term works out to 0. So that each part is worked out at most once, it
// also returns the term's value, if that `is_needed` and has no letter, root or too large a power.
fn test_divisors(store: Store, term: Term, is_needed: Bool, max_digits: Int) -> Fraction? {
  (kind, parts) = (store.kind(term), store.children(term))
  calculates = is_needed and not store.has_letter(term)
  if not calculates and not store.may_divide_by_zero(term) { return none }
  if kind is :number { return store.value(term) }

  may_be_reciprocal = kind is :power and store.possible_divisor(kind, parts) is not none

  // allow(deep-input): an exercise is at most `max_nesting` deep
  var total = test_divisors(store, parts[0], calculates or may_be_reciprocal, max_digits)
  for part in parts[1..] {
    raises_zero = kind is :power and total?.sign() == 0
    next = test_divisors(store, part, calculates or raises_zero or kind is :quotient, max_digits)
    if kind is :quotient and next?.sign() == 0 { fail NoValue {} }
    if raises_zero and next is some(exponent) and exponent.sign() <= 0 { fail NoValue {} }

    total = if calculates and total is some(a) and next is some(b) {
      apply(kind, a, b, max_digits) catch _ { none }
    } else {
      none
    }
  }

  if kind is :negation { total?.negated() } else { total }
}

fn check(store: Store, exercise: Line, letter: u8, values: [Fraction], max_digits: Int) -> Ending {
  // No value that fits is lost, and only those where the exercise is undefined are rejected.
  claim if result is :checked(_, rejected, solutions) {
    solutions == values.filter(value => try_value(store, exercise, value, max_digits) is :fits)
      and rejected
        == values.filter(value => try_value(store, exercise, value, max_digits) is :undefined)
  }

  var rejected = List<Fraction>(), solutions = List<Fraction>(), misfit: Fraction? = none
  for value in values {
    match try_value(store, exercise, value, max_digits) {
      :fits => solutions.push(value)
      :undefined => rejected.push(value)
      :differs => if misfit is none { misfit = copy value }
      :unknown => return :finished
    }
  }

  if misfit is some(value) { :misfit(letter, value) } else { :checked(letter, rejected, solutions) }
}

type Fit = fits | differs | undefined | unknown

fn try_value(store: Store, exercise: Line, value: Fraction, max_digits: Int) -> Fit {
  left = value_at(store, exercise.slots[0], value, max_digits) catch _ { return :unknown }
  right = value_at(store, exercise.slots[1], value, max_digits) catch _ { return :unknown }
  if left is none or right is none { :undefined } else if left == right { :fits } else { :differs }
}

data HasRoot {}

// Works out the term with `value` for its letter, or returns none if it's undefined there. Fails if
// it meets a root or too large a power, even beside a part that's undefined.
fn value_at(store: Store, term: Term, value: Fraction, max_digits: Int) -> Fraction? {
  (kind, parts) = (store.kind(term), store.children(term))
  if kind is :letter { return copy value }
  if kind is :number { return store.value(term) }

  // allow(deep-input): an exercise is at most `max_nesting` deep
  var total = value_at(store, parts[0], value, max_digits)
  for part in parts[1..] {
    next = value_at(store, part, value, max_digits)
    total = if total is some(a) and next is some(b) { apply(kind, a, b, max_digits) } else { none }
  }

  if kind is :negation { total?.negated() } else { total }
}

fn apply(kind: Kind, a: Fraction, b: Fraction, max_digits: Int) -> Fraction? {
  match kind {
    :sum => a.plus(b)
    :product => a.times(b)
    :quotient => a.divided_by(b)
    :power if b.is_whole() => a.to_power(b, max_digits)
    :power => fail HasRoot {}
    else => panic("an exercise's sides have no other operation")
  }
}

// Says how an exercise ends once no rule applies to it, which is mostly by checking an equation.
//
// A teacher's rules needn't be true, so each value that they reach for an equation's one letter is
// put into the exercise itself.
import ./divisors
import ./endings { Ending }
import ./evaluation { Value }
import ./fraction { Fraction }
import ./lines { Line }
import ./terms { Store, Term }

// Returns `finished` if the last line has to stand as the result, unchecked.
pub fn judge(store: Store, exercise: Line, last: Line, max_digits: Int) -> Ending {
  // Whatever the rules did, a checked result has only values that fit the exercise.
  claim if result is :checked(_, _, solutions) {
    every value in solutions { try_value(store, exercise, value, max_digits) is :fits }
  }

  // Only the solver cuts steps short.
  claim result is not :looped(_) | :too_many_steps | :too_large(_)

  ending = judge_equation(store, exercise, last, max_digits)
  if ending is :finished | :always(_, _)
      and divisors.has_zero(store, exercise.parts(), max_digits) {
    return :undefined
  }

  ending
}

fn judge_equation(store: Store, exercise: Line, last: Line, max_digits: Int) -> Ending {
  claim if result is :checked(_, _, solutions) {
    every value in solutions { try_value(store, exercise, value, max_digits) is :fits }
  }

  claim result is not :looped(_) | :too_many_steps | :too_large(_)

  if exercise.kind is not :equation { return :finished }

  var letters = List<u8>()
  for side in exercise.parts() { add_letters(store, side, edit letters) }
  [letter] = letters else return :finished

  reached = read_off(store, last) else {
    has_root = last.parts().any(part => has_fractional_exponent(store, part))
    return if has_root { :finished } else { :not_solved }
  }

  if reached.has_equal_numbers {
    return :always(letter, divisors.with_letters(store, exercise.parts(), max_digits))
  }

  check(store, exercise, letter, reached.values, max_digits)
}

fn add_letters(store: Store, term: Term, edit found: List<u8>) {
  if store.kind(term) is :letter { found.push_unique(store.symbol(term)) }

  for part in store.children(term) {
    // allow(deep-input): an exercise is at most `max_nesting` deep
    if store.has_letter(part) { add_letters(store, part, edit found) }
  }
}

// `values` ascends, without repeats.
data Reached { values: List<Fraction> = [], has_equal_numbers: Bool = false }

// Returns none unless each alternative is two numbers, or the letter and a number.
fn read_off(store: Store, last: Line) -> Reached? {
  var reached = Reached {}
  if last.kind is :equation {
    return if reached.add(store, last.parts()) { reached } else { none }
  }

  for equation in store.children(last.slots[0]) {
    if not reached.add(store, store.children(equation)) { return none }
  }

  reached.values.sort_with((a, b) => a.compare(b) < 0)
  reached.values.dedup()
  reached
}

// Returns false if the equation with these sides isn't solved.
fn Reached.add(edit self, store: Store, sides: [Term]) -> Bool {
  match (store.value(sides[0]), store.value(sides[1])) {
    (some(left), some(right)) => @has_equal_numbers |= left == right
    (none, some(value)) if store.kind(sides[0]) is :letter => @values.push(value)
    (some(value), none) if store.kind(sides[1]) is :letter => @values.push(value)
    else => return false
  }

  true
}

fn has_fractional_exponent(store: Store, term: Term) -> Bool {
  parts = store.children(term)
  if store.kind(term) is :power
      and divisors.exponent_value(store, parts[1]) is :number(exponent)
      and not exponent.is_whole() {
    return true
  }

  // allow(deep-input): a solution's lines are at most `max_nesting` deep
  parts.any(part => has_fractional_exponent(store, part))
}

fn check(store: Store, exercise: Line, letter: u8, values: [Fraction], max_digits: Int) -> Ending {
  // No value that fits is lost, and only those where the exercise is undefined are rejected.
  claim if result is :checked(_, rejected, solutions) {
    solutions == values.filter(value => try_value(store, exercise, value, max_digits) is :fits)
      and rejected
        == values.filter(value => try_value(store, exercise, value, max_digits) is :undefined)
  }

  claim result is not :looped(_) | :too_many_steps | :too_large(_)

  var rejected = List<Fraction>(), solutions = List<Fraction>(), misfit: Fraction? = none
  for value in values {
    match try_value(store, exercise, value, max_digits) {
      :fits => solutions.push(value)
      :undefined => rejected.push(value)
      :differs => if misfit is none { misfit = copy value }
      :unknown => return :finished
    }
  }

  if misfit is some(value) { :misfit(letter, value) } else { :checked(letter, rejected, solutions) }
}

type Fit = fits | differs | undefined | unknown

fn try_value(store: Store, exercise: Line, value: Fraction, max_digits: Int) -> Fit {
  left = value_at(store, exercise.slots[0], value, max_digits)
  if left is :unknown { return :unknown }

  match (left, value_at(store, exercise.slots[1], value, max_digits)) {
    (:number(a), :number(b)) => if a == b { :fits } else { :differs }
    (_, :unknown) => :unknown
    else => :undefined
  }
}

// Works out one side of the exercise, with `value` for its letter.
fn value_at(store: Store, side: Term, value: Fraction, max_digits: Int) -> Value {
  evaluation.work_out(store, side, max_digits, part => {
    if store.kind(part) is :letter { :number(copy value) } else { none }
  })
}

// Finds what mustn't be 0 for an exercise to have a value. Canceling hides that, so the exercise's
// result has to name it.
import ./fraction { Fraction }
import ./templates
import ./terms { Store, Term }

// A power inside an exponent is usually worked out only this far, since that has to be quick.
const quick_digits = 20

// Lists the divisors that have letters, in written order.
pub fn divisors(store: Store, exercise: [Term], max_digits: Int = quick_digits) -> List<Term> {
  var found = List<Term>()
  for part in exercise { add_divisors(store, part, max_digits, edit found) }
  found
}

fn add_divisors(store: Store, term: Term, max_digits: Int, edit found: List<Term>) {
  if not store.may_divide_by_zero(term) { return }

  (kind, parts) = (store.kind(term), store.children(term))
  if store.possible_divisor(kind, parts) is some(divisor)
      and store.has_letter(divisor)
      and (kind is :quotient or makes_a_divisor(store, parts[1], max_digits)) {
    found.push_unique(divisor)
  }

  // allow(deep-input): an exercise is at most `max_nesting` deep
  for part in parts { add_divisors(store, part, max_digits, edit found) }
}

// Says whether the exponent is 0 or negative. One that can't be worked out goes by its minus sign.
fn makes_a_divisor(store: Store, exponent: Term, max_digits: Int) -> Bool {
  known = exponent_value(store, exponent, max_digits) else return store.has_minus(exponent)
  known.sign() <= 0
}

// Returns none if the exponent can't be worked out.
pub fn exponent_value(store: Store, exponent: Term, max_digits: Int = quick_digits) -> Fraction? {
  if store.has_letter(exponent) { return none }
  templates.calculate(store, exponent, [], max_digits) catch fraction.TooLarge(_) { none }
}

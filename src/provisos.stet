// Finds what mustn't be 0 for an exercise to have a value. Canceling hides that, so the exercise's
// result has to name it.
import ./fraction { Fraction }
import ./templates
import ./terms { Store, Term }

// Lists the divisors that have letters, in written order.
pub fn divisors(store: Store, exercise: [Term]) -> List<Term> {
  var found = List<Term>()
  for part in exercise { add_divisors(store, part, edit found) }
  found
}

fn add_divisors(store: Store, term: Term, edit found: List<Term>) {
  if not store.may_divide_by_letter(term) { return }

  (kind, parts) = (store.kind(term), store.children(term))
  if store.possible_divisor(kind, parts) is some(divisor)
      and store.has_letter(divisor)
      and (kind is :quotient or makes_a_divisor(store, parts[1])) {
    found.push_unique(divisor)
  }

  // allow(deep-input): an exercise is at most `max_nesting` deep
  for part in parts { add_divisors(store, part, edit found) }
}

// A power inside an exponent is only worked out this far, since that's no step and has to be quick.
const max_power_digits = 20

// Says whether the exponent is 0 or negative. One that can't be worked out goes by its minus sign.
fn makes_a_divisor(store: Store, exponent: Term) -> Bool {
  known = exponent_value(store, exponent) else return store.has_minus(exponent)
  known.sign() <= 0
}

// Returns none if the exponent can't be worked out.
pub fn exponent_value(store: Store, exponent: Term) -> Fraction? {
  if store.has_letter(exponent) { return none }
  templates.calculate(store, exponent, [], max_power_digits) catch fraction.TooLarge(_) { none }
}

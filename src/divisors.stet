// Looks at what an exercise divides by, which mustn't be 0 for it to have a value. Steps can hide
// that, by canceling a divisor or by dropping it.
//
// A divisor with letters goes into the result's "provided that". One with none is worked out, to
// see whether it's 0.
import ./evaluation { Value }
import ./terms { Store, Term }

// A power inside an exponent is usually worked out only this far, since that has to be quick.
const quick_digits = 20

// Lists the divisors that have letters, in written order.
pub fn with_letters(store: Store, exercise: [Term], max_digits: Int = quick_digits) -> List<Term> {
  var found = List<Term>()
  for part in exercise { add_with_letters(store, part, max_digits, edit found) }
  found
}

fn add_with_letters(store: Store, term: Term, max_digits: Int, edit found: List<Term>) {
  if not store.may_divide_by_zero(term) or not store.has_letter(term) { return }

  (kind, parts) = (store.kind(term), store.children(term))
  if store.possible_divisor(kind, parts) is some(divisor)
      and store.has_letter(divisor)
      and (kind is :quotient or makes_a_divisor(store, parts[1], max_digits)) {
    found.push_unique(divisor)
  }

  // allow(deep-input): an exercise is at most `max_nesting` deep
  for part in parts { add_with_letters(store, part, max_digits, edit found) }
}

// Says whether the exponent is 0 or negative. One that can't be worked out goes by its minus sign.
fn makes_a_divisor(store: Store, exponent: Term, max_digits: Int) -> Bool {
  sign = exponent_value(store, exponent, max_digits).sign() else return store.has_minus(exponent)
  sign <= 0
}

pub fn exponent_value(store: Store, exponent: Term, max_digits: Int = quick_digits) -> Value {
  if store.has_letter(exponent) { return :unknown }
  evaluation.work_out(store, exponent, max_digits, _ => none)
}

// Says whether parts with no letters make the exercise divide by 0, or raise 0 to a power that
// isn't positive. A part that can't be worked out is taken to be positive.
pub inline fn has_zero(store: Store, exercise: [Term], max_digits: Int) -> Bool {
  for part in exercise {
    if not store.may_divide_by_zero(part) { continue }

    var search = ZeroSearch { max_digits }
    if search.finds_in(store, part) { return true }
  }

  false
}

// Inner divisors are worked out first, and remembered, so that none is worked out again for each
// division around it. Usually only the `latest` is needed, which spares the cost of a map.
type ZeroSearch {
  max_digits: Int,
  latest: (Term, Value)? = none,
  earlier: Map<Term, Value> = Map(),
}

fn ZeroSearch.finds_in(edit self, store: Store, term: Term) -> Bool {
  (kind, parts) = (store.kind(term), store.children(term))
  for part in parts {
    // allow(deep-input): an exercise is at most `max_nesting` deep
    if store.may_divide_by_zero(part) and @finds_in(store, part) { return true }
  }

  divisor = store.possible_divisor(kind, parts) else return false
  @sign(store, divisor) == 0 and (kind is :quotient or @sign(store, parts[1]) is some(-1 | 0))
}

// Returns none if the term has a letter, or can't be worked out.
fn ZeroSearch.sign(edit self, store: Store, term: Term) -> Int? {
  if store.has_letter(term) { return none }

  value = evaluation.work_out(store, term, @max_digits, part => {
    if @latest?.0 == part { @latest.take()?.1 } else { @earlier.get(part) }
  })

  sign = value.sign()
  if replace(edit @latest, (term, value)) is some((other, its_value)) {
    @earlier[other] = its_value
  }

  sign
}

// Works out a part of an exercise exactly, with no rules, so that it can be held against them.
import ./fraction { Fraction }
import ./terms { Kind, Store, Term }

pub type Value =
  | number(Fraction)
  // It divides by 0, or raises 0 to a whole power that isn't positive.
  | undefined
  // It meets a letter, a root or too large a power, even beside a part that's undefined.
  | unknown

pub fn Value.sign(self) -> Int? {
  if self is :number(number) { number.sign() } else { none }
}

// `given` has the values that the caller knows already, such as a letter's, and none for the rest.
pub fn work_out(store: Store, term: Term, max_digits: Int, given: fn(Term) -> Value?) -> Value {
  if store.value(term) is some(number) { return :number(number) }
  if given(term) is some(value) { return value }

  (kind, parts) = (store.kind(term), store.children(term))
  if kind is :letter { return :unknown }

  // allow(deep-input): a solution's lines are at most `max_nesting` deep
  var total = work_out(store, parts[0], max_digits, given)
  for part in parts[1..] {
    if total is :unknown { break }
    total = apply(kind, total, work_out(store, part, max_digits, given), max_digits)
  }

  if kind is :negation and total is :number(number) { :number(number.negated()) } else { total }
}

inline fn apply(kind: Kind, left: Value, right: Value, max_digits: Int) -> Value {
  if left is :unknown or right is :unknown { return :unknown }
  :number(a) = left else return :undefined
  :number(b) = right else return :undefined
  exact: Fraction? = match kind {
    :sum => a.plus(b)
    :product => a.times(b)
    :quotient => a.divided_by(b)
    :power if b.is_whole() => a.to_power(b, max_digits) catch fraction.TooLarge(_) {
      return :unknown
    }
    :power => return :unknown
    else => panic("an exercise's sides have no other operation")
  }

  :number(exact else return :undefined)
}

// Tests a rule's conditions and builds its replacement, once its pattern has matched.
//
// A template is one of a rule's terms, with a register in place of each letter.
import ./fraction { Fraction }
import ./rules { Condition, Property }
import ./terms { Store, Term }

// `places` gives the register that each letter's match is kept in.
pub fn make(edit store: Store, term: Term, places: Map<Term, u8>) -> Term {
  if places.get(term) is some(register) { return store.register(register) }
  if store.child_count(term) == 0 { return term }

  var parts = copy store.children(term)

  // allow(deep-input): a rule's terms are at most `max_nesting` deep
  for edit part in parts { part = make(edit store, part, places) }
  store.build(store.kind(term), parts)
}

pub fn make_condition(edit store: Store, condition: Condition, places: Map<Term, u8>) -> Condition {
  match condition {
    :has(subject, property, is_wanted) =>
      :has(make(edit store, subject, places), property, is_wanted)
    :compares(left, relation, right) =>
      :compares(make(edit store, left, places), relation, make(edit store, right, places))
    :nothing_else_applies => condition
  }
}

// Returns none if a calculation has no exact answer, and then the rule doesn't apply.
pub fn fill(edit store: Store, template: Term, registers: [Term], max_digits: Int) -> Term? {
  claim store.extends(old store)

  match store.kind(template) {
    :number => template
    :register => registers[store.symbol(template)]
    :calculation => store.number(try calculate(store, template, registers, max_digits))
    else => {
      var parts = copy store.children(template)

      // allow(deep-input): a rule's terms are at most `max_nesting` deep
      for edit part in parts { part = try fill(edit store, part, registers, max_digits) }
      store.build_tidily(store.kind(template), parts)
    }
  }
}

pub fn has_property(store: Store, term: Term, property: Property) -> Bool {
  match property {
    :number => store.kind(term) is :number
    :whole => store.is_whole(term)
    :letter => store.kind(term) is :letter
    :constant => not store.has_letter(term)
  }
}

// A condition is false if something that it calculates has no value.
pub fn holds(store: Store, condition: Condition, registers: [Term]) -> Bool {
  match condition {
    :has(subject, property, is_wanted) if store.kind(subject) is :register =>
      has_property(store, registers[store.symbol(subject)], property) == is_wanted
    :has(subject, _, is_wanted) => tested_value(store, subject, registers)?.is_whole() == is_wanted
    :compares(left, relation, right) => {
      left_value = tested_value(store, left, registers) else return false
      right_value = tested_value(store, right, registers) else return false
      relation.holds(left_value.compare(right_value))
    }
    :nothing_else_applies => panic("the finder tests this, since it isn't about one place")
  }
}

fn tested_value(store: Store, template: Term, registers: [Term]) -> Fraction? {
  calculate(store, template, registers, 0) catch _ { panic("a condition has no powers") }
}

// Works out a term whose leaves are numbers and registers, or returns none if it has no exact
// value.
pub fn calculate(store: Store, template: Term, registers: [Term], max_digits: Int) -> Fraction? {
  kind = store.kind(template)
  if kind is :number { return store.value(template) }
  if kind is :register { return store.value(registers[store.symbol(template)]) }

  parts = store.children(template)

  // allow(deep-input): a rule's terms are at most `max_nesting` deep
  var total = try calculate(store, parts[0], registers, max_digits)
  for part in parts[1..] {
    next = try calculate(store, part, registers, max_digits)
    total = match kind {
      :sum => total.plus(next)
      :product => total.times(next)
      :quotient => try total.divided_by(next)
      :power => try total.to_power(next, max_digits)
      :gcd => try total.gcd(next)
      :lcm => try total.lcm(next)
      else => panic("a calculation has no equation in it")
    }
  }

  match kind {
    :negation => total.negated()
    :sqrt => total.square_root()
    else => total
  }
}

// A teacher's rules, in the order that they're listed. Only a rule that makes sense gets into a
// Book, whether it came from text or from a packed file.
import ./terms { Kind, Store, Term }

// Kindergarten is grade 0.
pub type Grade = u8

pub const top_grade: Grade = u8.max_value()

pub data Grades { lowest: Grade, highest: Grade }

pub fn Grades.has(self, grade: Grade) -> Bool { @lowest <= grade <= @highest }

// A constant is any term that has no letters in it.
pub type Property = number | whole | letter | constant

// A symbol is listed before any that it begins with, so that a reader can try them in order.
pub table Relation | symbol: Str | if_less: Bool | if_equal: Bool | if_greater: Bool {
  at_most          | "<="        | true          | true           | false
  at_least         | ">="        | false         | true           | true
  unequal          | "!="        | true          | false          | true
  less             | "<"         | true          | false          | false
  greater          | ">"         | false         | false          | true
  equal            | "="         | false         | true           | false
}

// `order` is negative, zero or positive, as the left side is less than, equal to or above the
// right.
pub fn Relation.holds(self, order: Int) -> Bool {
  if order < 0 { @if_less } else if order == 0 { @if_equal } else { @if_greater }
}

pub type Condition =
  | has(subject: Term, Property, is_wanted: Bool)
  | compares(left: Term, Relation, right: Term)
  // The rule waits until there's no other step in the smallest sum that holds its place, or in the
  // whole expression if no sum does.
  | nothing_else_applies

pub fn Condition.terms(self) -> List<Term> {
  match self {
    :has(subject, _, _) => [subject]
    :compares(left, _, right) => [left, right]
    :nothing_else_applies => []
  }
}

// Each letter in a rule stands for whatever it matches in the pattern.
pub data Rule {
  name: Text,
  grades: Grades,
  pattern: Term,
  replacement: Term,
  conditions: List<Condition>,
}

// The machine has a register for each part of a pattern, and names it in one byte.
pub const max_pattern_parts = 256

pub table Flaw       | message: Str {
  bad_name           | "a rule needs a name, with no ( or # in it"
  no_grades          | "the lower grade has to come first"
  large_pattern      | "a pattern can have at most 256 parts"
  lone_equation      | "a rule has an equation on both sides of its arrow, or has none at all"
  pattern_calculates | "a pattern can't have [ ], sqrt, gcd or lcm"
  bare_function      | "sqrt, gcd and lcm have to be inside [ ]"
  unknown_letter     | "every letter of a rule has to be in its pattern"
  power_in_condition | "a condition can't have a power, so write a * a for a^2"
  constant_condition | "a condition has to test a letter"
  not_a_letter       | "only `is whole` can follow more than a single letter"
}

// The rules' terms are in `store`.
pub type Book { pub store: Store, pub readonly rules: List<Rule> = [] }

pub fn Book.new() -> Book { Book { store: Store() } }

pub fn Book.add(edit self, take rule: Rule) {
  if find_flaw(@store, rule) is some(flaw) { fail flaw }
  @rules.push(rule)
}

fn find_flaw(store: Store, rule: Rule) -> Flaw? {
  if not is_name(rule.name) { return :bad_name }
  if rule.grades.lowest > rule.grades.highest { return :no_grades }

  pattern = store.subterms(rule.pattern)
  if pattern.size > max_pattern_parts { return :large_pattern }
  if pattern.any(part => store.kind(part) is :calculation | :gcd | :lcm | :sqrt) {
    return :pattern_calculates
  }

  replacement = store.subterms(rule.replacement)
  tested = rule.conditions.flat_map(each => each.terms()).flat_map(term => store.subterms(term))
  is_equation = store.kind(rule.pattern) is :equation
  outcomes = store.alternatives(rule.replacement)
  inner = pattern[1..] + outcomes.flat_map(outcome => store.subterms(outcome).split_off(1)) + tested
  if (store.kind(rule.replacement) is :alternatives and not is_equation)
      or outcomes.any(outcome => (store.kind(outcome) is :equation) != is_equation)
      or has_kind(store, inner, :equation)
      or has_kind(store, pattern + inner, :alternatives) {
    return :lone_equation
  }

  if (replacement + tested).any(part => store.kind(part) is :letter and not pattern.has(part)) {
    return :unknown_letter
  }

  if has_bare_function(store, rule.replacement) { return :bare_function }

  // Without powers, testing a condition can't make a huge number.
  if has_kind(store, tested, :power) { return :power_in_condition }

  for condition in rule.conditions {
    if condition is :nothing_else_applies { continue }
    if not condition.terms().any(term => store.has_letter(term)) { return :constant_condition }
    if condition is :has(subject, property, _)
        and property is not :whole
        and store.kind(subject) is not :letter {
      return :not_a_letter
    }
  }

  none
}

fn is_name(name: Str) -> Bool {
  not name.is_blank()
    and name.char_list().all(c => c is not '(' | '#' and not c.is_unsafe_to_print())
}

fn has_kind(store: Store, parts: [Term], kind: Kind) -> Bool {
  parts.any(part => store.kind(part) == kind)
}

fn has_bare_function(store: Store, term: Term) -> Bool {
  match store.kind(term) {
    :gcd | :lcm | :sqrt => true
    :calculation => false
    // allow(deep-input): a rule's terms are at most `max_nesting` deep
    else => store.children(term).any(child => has_bare_function(store, child))
  }
}

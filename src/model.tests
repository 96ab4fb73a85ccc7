// A slow, plain solver to compare the real one with. It works on trees, lists every match of every
// rule at every place, and has no bytecode, sharing or memory. It borrows only the reader and the
// fractions from the program.
import random { Rng }
import ./compiler
import ./fraction { Fraction }
import ./reading
import ./rule_text
import ./rules { Book, Condition, Rule }
import ./samples
import ./sheet { Sheet }
import ./solver { Limits }
import ./solving { Pupil }
import ./starter
import ./terms { Kind, Store, Term }
import ./worksheet { Room, Worksheet }

type Tree = number(Fraction) | letter(u8) | node(Kind, List<Tree>)

fn tree_of(store: Store, term: Term) -> Tree {
  if store.value(term) is some(value) { return :number(value) }
  if store.kind(term) is :letter { return :letter(store.symbol(term)) }
  :node(store.kind(term), store.children(term).map(child => tree_of(store, child)))
}

fn Tree.spelling(self, in_any_order: Bool) -> Text {
  match self {
    :number(value) => value.text()
    :letter(letter) => "{Char(letter)}"
    :node(kind, parts) => {
      var spelled = parts.map(part => part.spelling(in_any_order))
      if in_any_order and kind is :sum | :product | :alternatives { spelled.sort() }
      "{kind.name}({spelled.join(" ")})"
    }
  }
}

fn Tree.everything(self) -> List<Tree> {
  var found: List<Tree> = [self]
  if self is :node(_, parts) { found.append(parts.flat_map(part => part.everything())) }
  found
}

fn Tree.is_constant(self) -> Bool { not @everything().any(part => part is :letter(_)) }

// Changes the sign of the number that the tree begins with, if that has the given sign.
fn Tree.flipped(self, sign: Int) -> Tree? {
  if self is :number(value) and value.sign() == sign { return :number(value.negated()) }
  :node(:product, parts) = self else return none
  var changed = copy parts
  changed[0] = try parts[0].flipped(sign)
  :node(:product, changed)
}

fn join(kind: Kind, parts: [Tree]) -> Tree {
  var flat = List<Tree>()
  for part in parts {
    if part is :node(inner, more) and inner == kind { flat.extend(more) } else { flat.push(part) }
  }

  if flat.size == 1 { flat[0] } else { :node(kind, flat) }
}

fn build(kind: Kind, parts: [Tree]) -> Tree {
  if kind is :negation and parts[0].flipped(1) is some(negative) { return in_usual_order(negative) }
  if kind is :quotient
      and parts is [:number(a), :number(b)]
      and a.divided_by(b) is some(value)
      and value.text() == "{a.text()}/{b.text()}" {
    return :number(value)
  }

  if kind is :alternatives { return join(kind, parts) }
  if kind is :sum | :product { in_usual_order(join(kind, parts)) } else { :node(kind, parts) }
}

fn in_usual_order(tree: Tree) -> Tree {
  :node(:product, factors) = tree else return tree
  if factors.count(factor => factor.is_constant()) > 1 { return tree }
  :node(:product, factors.sorted_by(factor => match factor {
    :letter(letter) | :node(:power, [:letter(letter), _]) => Int(letter)
    else => if factor.is_constant() { 0 } else { 999 }
  }))
}

type Bindings = Map<u8, Tree>

fn value_of(tree: Tree, bound: Bindings) -> Fraction? {
  if tree is :number(value) { return value }
  if tree is :letter(letter) and bound.get(letter) is some(:number(value)) { return value }
  :node(kind, parts) = tree else return none
  a = try value_of(parts[0], bound)
  if kind is :sqrt { return a.square_root() }
  if parts.size == 1 {
    return if kind is :negation { a.negated() } else { a }
  }

  b = try value_of(:node(kind, parts[1..]), bound)
  match kind {
    :sum => a.plus(b)
    :product => a.times(b)
    :quotient => a.divided_by(b)
    :gcd => a.gcd(b)
    :lcm => a.lcm(b)
    else => a.to_power(b, 10_000)
  }
}

fn substitute(tree: Tree, bound: Bindings) -> Tree? {
  if tree is :letter(letter) { return bound.get(letter) }
  :node(kind, parts) = tree else return tree
  if kind is :calculation { return :number(try value_of(tree, bound)) }

  var filled = List<Tree>()
  for part in parts { filled.push(try substitute(part, bound)) }
  build(kind, filled)
}

fn is_met(store: Store, condition: Condition, bound: Bindings) -> Bool {
  match condition {
    :compares(left, relation, right) => {
      a = value_of(tree_of(store, left), bound) else return false
      b = value_of(tree_of(store, right), bound) else return false
      if relation is :unequal { a != b } else { relation.symbol.has("<=>"[a.compare(b) + 1]) }
    }
    :has(subject, property, is_wanted) => {
      var asked = tree_of(store, subject)
      if asked is not :letter(_) { asked = :node(:calculation, [asked]) }
      found = substitute(asked, bound) else return false
      is_wanted == match property {
        :number => found is :number(_)
        :whole => found is :number(value) and value.is_whole()
        :letter => found is :letter(_)
        :constant => found.is_constant()
      }
    }
    :nothing_else_applies => true  // `settle` tests this.
  }
}

// `singles` has the letters that can't stand for several terms.
data PlainRule { rule: Rule, pattern: Tree, replacement: Tree, singles: List<Tree> }

fn plain_rule(store: Store, rule: Rule) -> PlainRule {
  replacement = tree_of(store, rule.replacement)
  var limited = replacement.everything().filter(part => part is :node(:calculation, _))
  for condition in rule.conditions {
    match condition {
      :compares(left, _, right) => limited.extend([tree_of(store, left), tree_of(store, right)])
      :has(subject, property, is_wanted) => if store.kind(subject) is not :letter
          or (is_wanted and property is not :constant) {
        limited.push(tree_of(store, subject))
      }
      :nothing_else_applies => {}
    }
  }

  singles = limited.flat_map(part => part.everything())
  PlainRule { rule, pattern: tree_of(store, rule.pattern), replacement, singles }
}

// `left` has the positions of the terms that are unmatched.
data Match { bound: Bindings, left: List<Int> = [] }

// Of the ways that give the letters the same values, only the first can be chosen.
fn first_of_each(ways: [Match]) -> List<Match> {
  var seen = Set<Text>(), kept = List<Match>()
  for way in ways {
    values = way.bound.values().map(tree => tree.spelling(false)).join(" ")
    if not seen.has(values) { kept.push(way) }
    seen.add(values)
  }

  kept
}

fn PlainRule.matches(self, pattern: Tree, tree: Tree, bound: Bindings) -> List<Match> {
  if pattern is :letter(letter) {
    var more = copy bound
    is_same = more.get_or_insert(letter, tree).spelling(true) == tree.spelling(true)
    return if is_same { [Match { bound: more }] } else { [] }
  }

  :node(kind, wanted) = pattern else return if pattern == tree { [Match { bound }] } else { [] }
  is_inner = pattern != @pattern
  parts: List<Tree> = if tree is :node(actual, children) and actual == kind {
    children
  } else if is_inner and kind is :negation and tree.flipped(-1) is some(positive) {
    [positive]
  } else if is_inner and kind is :quotient and tree is :number(value) and not value.is_whole() {
    [:number(value.split().0), :number(value.split().1)]
  } else {
    return []
  }

  if kind is :sum | :product {
    return @unordered_matches(kind, wanted, parts, bound, is_inner)
  }

  var found: List<Match> = [Match { bound }]
  for at, part in parts {
    found = found.flat_map(way => @matches(wanted[at], part, way.bound))
  }

  found
}

fn PlainRule.unordered_matches(
  self,
  kind: Kind,
  wanted: [Tree],
  parts: [Tree],
  bound: Bindings,
  is_inner: Bool,
) -> List<Match> {
  free = List
    .filled_by(wanted.size, at => at)
    .filter(at => wanted[at] is :letter(_) and not @singles.has(wanted[at]))
  lone = free.filter(at => @pattern.everything().count(part => part == wanted[at]) == 1)
  collector: Int? = if lone.is_empty() and is_inner { free.last() } else { lone.last() }

  var found: List<Match> = [Match { bound, left: List.filled_by(parts.size, at => at) }]
  for at, pattern in wanted {
    if at == collector { continue }
    found = found.flat_map(way => way.left.flat_map(chosen => {
      left = way.left.filter(other => other != chosen)
      @matches(pattern, parts[chosen], way.bound).map(next => Match { bound: next.bound, left })
    }))

    found = first_of_each(found)
  }

  last = collector else return found.filter(way => way.left.is_empty() or not is_inner)
  found.filter(way => not way.left.is_empty()).flat_map(way => {
    rest = way.left.map(at => parts[at])
    @matches(wanted[last], if rest is [only] { only } else { build(kind, rest) }, way.bound)
  })
}

// A rule for a product is tried again without a minus sign in front, which stays in front.
fn PlainRule.apply(self, store: Store, tree: Tree) -> Tree? {
  if @apply_as_written(store, tree) is some(next) { return next }
  if @pattern is not :node(:product, _) { return none }
  build(:negation, [try @apply_as_written(store, try tree.flipped(-1))])
}

fn PlainRule.apply_as_written(self, store: Store, tree: Tree) -> Tree? {
  if @pattern is :letter(_) and tree is :node(:equation | :alternatives, _) { return none }
  for way in @matches(@pattern, tree, Map()) {
    if not @rule.conditions.all(condition => is_met(store, condition, way.bound)) { continue }
    replacement = substitute(@replacement, way.bound) else continue
    if way.left.is_empty() { return replacement }

    :node(kind, parts) = tree else panic("only a sum or a product has terms left over")
    var kept = way.left.map(at => parts[at]), first_matched = 0
    while way.left.has(first_matched) { first_matched += 1 }
    kept.insert(first_matched, replacement)
    return build(kind, kept)
  }

  none
}

data Candidate { depth: Int, rule: Int, tree: Tree, is_waiting: Bool }

// Given all the steps in a sum or a whole expression, keeps those that wait only if they all do.
fn settle(found: [Candidate]) -> List<Candidate> {
  others = found.filter(each => not each.is_waiting)
  if others.is_empty() {
    found.map(each => Candidate { ..each, is_waiting: false })
  } else {
    others
  }
}

// Lists every possible step: a part's before its parent's, from the left, and in the rules' order.
fn candidates(store: Store, allowed: [PlainRule], tree: Tree, depth: Int) -> List<Candidate> {
  var found = List<Candidate>()
  if tree is :node(kind, parts) {
    for at, part in parts {
      for inner in candidates(store, allowed, part, depth + Int(kind is not :negation)) {
        var changed = copy parts
        changed[at] = inner.tree
        found.push(Candidate { ..inner, tree: build(kind, changed) })
      }
    }
  }

  for rule, plain in allowed {
    next = plain.apply(store, tree) else continue
    is_waiting = plain.rule.conditions.has(:nothing_else_applies)
    found.push(Candidate { depth, rule, tree: next, is_waiting })
  }

  if tree is :node(:sum, _) { settle(found) } else { found }
}

fn rules_for(book: Book, grade: u8) -> List<PlainRule> {
  book.rules
    .filter(rule => rule.grades.lowest <= grade <= rule.grades.highest)
    .map(rule => plain_rule(book.store, rule))
}

fn next_step(book: Book, allowed: [PlainRule], tree: Tree) -> Candidate? {
  settle(candidates(book.store, allowed, tree, 0)).sorted_by(each => -each.depth).first()
}

// Spells each of the tree's products that isn't in the usual order, without its minus sign.
fn untidy_products(tree: Tree) -> List<Text> {
  tree.everything()
    .filter(part => in_usual_order(part) != part)
    .map(part => (part.flipped(-1) else part).spelling(false))
}

fn compare(
  book: Book,
  grade: u8,
  exercise: Str,
  limits: Limits = Limits { max_steps: 12, max_size: 60 },
) {
  machine = compiler.compile(book, grade)
  worked = solving.work(machine, exercise, limits)

  allowed = rules_for(book, grade)
  var tree = tree_of(worked.store, worked.lines[0]), seen = List<Text>()
  for at, rule in worked.rules {
    expect not seen.has(tree.spelling(true))
    seen.push(tree.spelling(true))
    best = next_step(book, allowed, tree) else panic("the plain solver has no step here")

    // A product is only out of order if it was written so, and no step has changed it.
    for product in untidy_products(best.tree) { expect untidy_products(tree).has(product) }

    tree = best.tree
    expect (machine.rules[rule], tree_of(worked.store, worked.lines[at + 1]).spelling(false))
      == (allowed[best.rule].rule, tree.spelling(false))
  }

  if worked.ending is :finished { expect candidates(book.store, allowed, tree, 0).is_empty() }
  back_to: Int? = if worked.ending is :looped(found) { found.back_to_step } else { none }
  expect back_to == seen.find(tree.spelling(true))
}

fn some_rule(edit rng: Rng, name: Str = "r") -> Text {
  pattern = samples.expression(edit rng, ["a", "a", "b", "b", "c", "2"], 1 + rng.below(2))
  var leaves: List<Str> = ["a", "b", "c"].filter(letter => pattern.contains(letter))
  tests = [
    "is number", "is not whole", "is letter", "is not constant", "> 1", "<= 0", "/2 is whole",
  ]
  condition = if leaves.is_empty() or rng.chance(0.4) {
    ""
  } else {
    "if {samples.pick(edit rng, leaves)} {samples.pick(edit rng, tests)}"
  }

  leaves.push("3")
  var replacement = samples.expression(edit rng, leaves, 1)
  if rng.chance(0.3) and not replacement.contains("^") { replacement = "[{replacement}]" }
  "{name} (grades {rng.below(2)}-{1 + rng.below(2)}): {pattern} -> {replacement} {condition}"
}

fn compare_random_rules(seed: u32) {
  var rng = random.new(seed)
  book = rule_text.parse(List.filled_by(1 + rng.below(10), _ => some_rule(edit rng)).join("\n"))
  for grade in 0..3 { compare(book, u8(grade), samples.algebra(edit rng, 2)) }
}

test "random rules take the same steps as in the plain solver" (seed: u32) {
  compare_random_rules(seed)
}

test "random rules that wait take the same steps as in the plain solver" (seed: u32) {
  var rng = random.new(seed)
  lines = List.filled_by(1 + rng.below(10), _ => {
    rule = some_rule(edit rng)
    joint = if rule.contains(" if ") { "," } else { "if" }
    if rng.chance(0.5) { "{rule}{joint} nothing else applies" } else { rule }
  })

  book = rule_text.parse(lines.join("\n"))
  for grade in 0..3 { compare(book, u8(grade), samples.algebra(edit rng, 2)) }
}

// Random rules seldom tell a product from its opposite, and these mostly do.
test "rules for products take the plain solver's steps in a subtracted one" (seed: u32) {
  var rng = random.new(seed)
  patterns: List<Str> = ["ab", "ab", "2a", "-2a", "1a", "a * b/c", "a * a", "a(-b)", "2ab", "a"]
  replacements: List<Str> = ["a", "-a", "0", "a + a", "3a", "[3a]", "[-a]", "[sqrt(a)]"]
  conditions: List<Str> = ["a >= 0", "a > 1", "a < 0", "a is not number", "a is constant"]
  bodies = List.filled_by(1 + rng.below(5), _ => {
    body = "{samples.pick(edit rng, patterns)} -> {samples.pick(edit rng, replacements)}"
    waits = if rng.chance(0.25) { ", nothing else applies" } else { "" }
    "{body} if {samples.pick(edit rng, conditions)}{waits}"
  })

  book = samples.book(bodies)
  factors: List<Str> = ["1", "2", "2", "4", "1/2", "x", "y", "(-2)", "12345678901"]
  for _ in 0..5 {
    product = List.filled_by(2 + rng.below(2), _ => samples.pick(edit rng, factors)).join(" * ")
    compare(book, 1, samples.pick(edit rng, ["z - _", "-_", "z^(-_)"]).replace("_", product))
  }
}

fn some_equation_rule(edit rng: Rng) -> Text {
  pattern = samples.pick(edit rng, ["a = b", "ab = c", "a + b = c", "a^2 = b", "a/b = c", "-a = b"])
  sides: List<Str> = ["a", "a", "b", "b", "0", "a + 1", "[2b]", "[sqrt(b)]"]
  outcomes = List.filled_by(rng.below(4), _ => {
    "{samples.pick(edit rng, sides)} = {samples.pick(edit rng, sides)}"
  })

  replacement: Text = if outcomes.is_empty() { "no solution" } else { outcomes.join(" or ") }
  condition = samples.pick(edit rng, [
    "b is number",
    "a is not letter",
    "a is constant",
    "a > b",
    "nothing else applies",
  ])

  "r (grades 0+): {pattern} -> {replacement} if {condition}"
}

test "random rules with alternatives take the same steps as in the plain solver" (seed: u32) {
  var rng = random.new(seed)
  lines = List.filled_by(1 + rng.below(10), _ => {
    if rng.chance(0.7) { some_equation_rule(edit rng) } else { some_rule(edit rng) }
  })

  book = rule_text.parse(lines.join("\n"))
  for _ in 0..3 {
    compare(book, 1, "{samples.algebra(edit rng, 2)} = {samples.algebra(edit rng, rng.below(2))}")
  }
}

test "a long pattern meets a sum of many equal terms" { compare_random_rules(4104033449) }

test "a product whose sign changes is put in order" { compare_random_rules(1408812285) }

test "cases that random rules seldom reach take the same steps as in the plain solver" {
  (bodies, exercise): (List<Text>, Str) = each(
    (["(a + b)^2 -> a if a > b"], "(1 + 2)^2"),
    (["a -> 0 if a is constant, a is not number"], "1 + 2"),
    (["a + b -> b if nothing else applies", "a/b -> [a/b] if nothing else applies"], "6/2 + x"),
    (["a + a -> a"], "x * 2 + x * 2"),
    (["a - a -> 0"], "12345678901 + y - 12345678901"),
    (["a - a -> 0"], "x * 12345678901 + y - 12345678901x"),
  )
  compare(samples.book(bodies), 1, exercise)
}

test "the starter rules take the plain solver's steps with large numbers too" (seed: u16) {
  var rng = random.new(seed)
  leaves: List<Str> = ["x", "2", "-1/2", "2147483647", "2147483648", "-2147483648", "1/4294967296"]
  exercise = List.filled_by(2, _ => samples.expression(edit rng, leaves, 1)).join(" + ")
  compare(starter.book(), u8(3 + rng.below(7)), exercise.replace("^", "*"))
}

test "a room's exercises take the same steps as in the plain solver" {
  set_time_limit(120s)
  (grade, exercise) = each(
    (2, "(17 + 33) - 66 + 73"),
    (3, "(46 × 1) - 90 ÷ 9 × 2"),
    (4, "12/8 + 2 - 6/8 + 3/8"),
    (5, "7/10 + 0.25 ÷ 8/3 - 2/6"),
    (6, "11a + 17 - 10z - 9a + 12z + z - 4 - 2a"),
    (6, "a + b + c + d + e + f + g + h + i + j + k + l + m + n + 2(o + p + a) - b"),
    (7, "(x + 9)/8 = 2(3x - 16)"),
    (8, "(7x^3 * 6a^9 b^9)/(4x^2 a)"),
    (9, "(5x - 1)^3"),
    (9, "(x + 46341)(46341x - 2147483647)"),
  )
  compare(starter.book(), u8(grade), exercise, Limits {})
}

// The plain solver is slow with so many rules, so this tries a fixed number of exercises.
test "the starter rules take the same steps as in the plain solver" {
  set_time_limit(120s)
  var rng = random.new(1)
  book = starter.book()
  for _ in 0..200 {
    exercise = if rng.chance(0.7) {
      samples.algebra(edit rng, 2)
    } else {
      "{samples.algebra(edit rng, 1)} = {samples.algebra(edit rng, 1)}"
    }

    compare(book, u8(3 + rng.below(7)), exercise)
  }
}

fn read_tree(expression: Str) -> Tree {
  var store = Store()
  equations = expression.split_text(" or ").filter(each => each.trim() != "no solution")
  read = equations.map(equation => reading.parse(equation, edit store))
  join(:alternatives, read.map(term => tree_of(store, term)))
}

fn value_at(tree: Tree, letter: u8, value: Fraction) -> Fraction? {
  value_of(tree, Map.of_pairs([(letter, Tree.number(value))]))
}

const sheet_limits = Limits { max_steps: 6, max_size: 30 }

fn meets_root_or_large_power(tree: Tree, letter: u8, value: Fraction) -> Bool {
  tree.everything().any(part => {
    :node(:power, [base, exponent]) = part else return false
    a = value_at(base, letter, value) else return false
    n = value_at(exponent, letter, value) else return false
    _ = a.to_power(n, sheet_limits.max_size) catch _ { return true }
    not n.is_whole()
  })
}

// A decimal exercise's answer has its point moved until it's whole, if that ever happens.
fn plain_answer(value: Fraction, is_decimal: Bool) -> Text {
  if not is_decimal or value.is_whole() { return value.text() }

  var moved = copy value, places = 0
  while not moved.is_whole() {
    next = moved.times(Fraction.whole(10))
    if next.denominator() == moved.denominator() { return value.text() }
    (moved, places) = (next, places + 1)
  }

  var digits: Text = moved.text().trim_prefix("-")
  while digits.size <= places { digits.insert(0, "0") }
  digits.insert(digits.size - places, ".")
  if value.sign() < 0 { "-{digits}" } else { digits }
}

// Returns none for a part with a letter, a root or too large a power.
fn constant_sign(tree: Tree) -> Int? {
  zero = Fraction.whole(0)
  if not tree.is_constant() or meets_root_or_large_power(tree, 'x', zero) { return none }
  value_at(tree, 'x', zero)?.sign()
}

fn hides_division_by_zero(tree: Tree) -> Bool {
  tree.everything().any(part => match part {
    :node(:quotient, [_, bottom]) => constant_sign(bottom) == 0
    :node(:power, [base, n]) => constant_sign(base) == 0 and constant_sign(n) is some(-1 | 0)
    else => false
  })
}

// Returns the lines that end a finished solution, without any proviso, or none if its last line is
// the result.
fn plain_ending(exercise: Tree, last: Tree, grade: u8, is_decimal: Bool) -> Text? {
  ending = equation_ending(exercise, last, grade, is_decimal)
  if ending?.contains("every") != false and hides_division_by_zero(exercise) {
    return "  Result: undefined, because it divides by 0 or has 0^0"
  }

  ending
}

fn equation_ending(exercise: Tree, last: Tree, grade: u8, is_decimal: Bool) -> Text? {
  :node(:equation, [left, right]) = exercise else return none
  found = exercise.everything().filter_map(part => if part is :letter(own) { own } else { none })
  [x] = Set.of(found).keys() else return none
  for part in last.everything() {
    :node(:power, [_, exponent]) = part else continue
    if value_of(exponent, Map())?.is_whole() == false { return none }
  }

  var values = List<Fraction>(), is_always_true = false
  for equation in last.everything().filter(part => part is :node(:equation, _)) {
    match equation {
      :node(_, [:number(a), :number(b)]) => is_always_true |= a == b
      :node(_, [:letter(_), :number(value)])
        | :node(_, [:number(value), :letter(_)]) => if not values.has(value) {
          values.insert(values.count(other => other.compare(value) < 0), value)
        }
      else => return "  Not solved: no rule for grade {grade} goes further."
    }
  }

  name = Char(x)
  if is_always_true { return "  Result: every {name} is a solution" }

  if values.any(value => meets_root_or_large_power(exercise, x, value)) { return none }

  var printed = "", solutions = List<Text>()
  for value in values {
    (a, b) = (value_at(left, x, value), value_at(right, x, value))
    shown = "{name} = {plain_answer(value, is_decimal)}"
    if a is none or b is none {
      printed.add("  Rejected: {shown}, since the exercise is undefined there.\n")
    } else if a == b {
      solutions.push(shown)
    } else {
      return "  Stopped: {shown} doesn't fit the exercise."
    }
  }

  printed + "  Result: {if solutions.is_empty() { "no solution" } else { solutions.join(" or ") }}"
}

fn shows_division_by_zero(tree: Tree) -> Bool {
  tree.everything().any(part => match part {
    :node(:quotient, [_, :number(bottom)]) => bottom.sign() == 0
    :node(:power, [:number(base), :number(n)]) => base.sign() == 0 and n.sign() <= 0
    else => false
  })
}

// Marks a printed solution, as a teacher would, from just its text and the rules.
fn mark(book: Book, grade: u8, exercise: Str, solution: Str) {
  (allowed, printed) = (rules_for(book, grade), solution.lines())
  expect printed[0].ends_with(" (grade {grade}): {exercise}")

  var tree = read_tree(exercise), seen = List<Text>(), used = List<Rule>()
  expect read_tree(printed[1]) == tree
  for line in printed[2..] {
    (number, some(rest)) = line.cut('.') else break
    if number.trim() != "{used.size + 1}" { break }

    expect not seen.has(tree.spelling(true))
    seen.push(tree.spelling(true))
    best = next_step(book, allowed, tree) else panic("the plain solver has no step here")
    tree = best.tree
    used.push(allowed[best.rule].rule)
    (expression, label) = rest.cut('[')
    expect (read_tree(expression).spelling(false), label)
      == (tree.spelling(false), "{allowed[best.rule].rule.name}]")
  }

  (ending, below) = (printed[2 + used.size], printed[3 + used.size..])
  if seen.find(tree.spelling(true)) is some(back_to) {
    earlier = if back_to == 0 { "the exercise" } else { "step {back_to}" }
    expect ending == "  Stopped: step {used.size} returns to {earlier}. Looping rules:"
    expect below.map(line => line.cut('(').0.trim()).join(", ")
      == Set.of(used[back_to..].map(rule => rule.name)).keys().join(", ")
  } else if shows_division_by_zero(tree) {
    expect ending.starts_with("  Result: undefined") and below.is_empty()
  } else if ending.starts_with("  Stopped: still") or ending.starts_with("  Stopped: the next") {
    expect below.is_empty()
  } else {
    expect next_step(book, allowed, tree) is none
    is_decimal = exercise.has('.')
    if plain_ending(read_tree(exercise), tree, grade, is_decimal) is some(expected) {
      shown = printed[2 + used.size..].join("\n")
      expect (if shown.contains("every") { shown.cut(',').0 } else { shown }) == expected
    } else {
      answer = ending.strip_prefix("  Result: ") else panic("the last line is the result")
      expect read_tree(answer.cut(',').0) == tree and below.is_empty()
      if tree is :number(value) {
        expect answer.cut(',').0 == plain_answer(value, is_decimal)
      } else {
        expect not answer.has('.')
      }
    }
  }
}

// The same few exercises come up in every grade, so a step that's wrongly remembered would show.
test "a sheet of several grades is printed as the plain solver works it" (seed: u32) {
  var rng = random.new(seed)
  book = rule_text.parse(
    List.filled_by(2 + rng.below(8), at => some_rule(edit rng, "rule {at}")).join("\n")
  )
  exercises = List.filled_by(3, _ => {
    other_side = if rng.chance(0.3) { " = {samples.algebra(edit rng, 1)}" } else { "" }
    exercise = samples.algebra(edit rng, 1) + other_side
    if rng.chance(0.3) { exercise.replace("1/2", "0.5").replace("(2)", "(2.0)") } else { exercise }
  })

  set = List.filled_by(10, _ => (u8(rng.below(3)), exercises[rng.below(3)]))
  jobs =
    Sheet(book, none).jobs(set.map(((grade, exercise)) => "grade {grade}\n{exercise}\n").join(""))
  room = Room { store_bytes: [300, 100_000][rng.below(2)], printed_bytes: rng.below(2000) }
  var worksheet = Worksheet(sheet_limits, room)
  page = solving.printed(edit worksheet, jobs)
  solutions = page.split_text("\n\n").list()
  expect solutions.size == set.size
  for at, (grade, exercise) in set { mark(book, grade, exercise, solutions[at]) }
}

// These rules are false, and leap to values that may or may not fit.
test "with any rules, an equation ends as the plain solver ends it" (seed: u32) {
  var rng = random.new(seed)
  leaps = List.filled_by(1 + rng.below(3), _ => {
    samples.pick(edit rng, [
      "x = 0", "x = 0", "1 = x", "x = -1", "x = 1/2", "x = -0.05", "x = 1/3", "x = 2", "1 = 2",
      "2 = 2",
    ])
  })

  book = rule_text.parse("""
    leap (grade 1): x + a = b -> {leaps.join(" or ")} if x is letter
    {some_equation_rule(edit rng)}
    """)
  var pupil = Pupil(book, 1, sheet_limits)
  leaves: List<Str> = ["x", "x", "x", "-x", "0", "1", "2", "1/2", "0.5"]
  for _ in 0..10 {
    rest = samples.expression(edit rng, leaves, rng.below(3))
    exercise = "x + {rest} = {samples.expression(edit rng, leaves, rng.below(2))}"
    mark(book, 1, exercise, pupil.solution(exercise).trim())
  }
}

test "decimal arithmetic is answered as the plain solver answers it" (seed: u32) {
  var rng = random.new(seed)
  book = rule_text.parse("""
    work out (grade 1): a + b -> [a + b]
    work out (grade 1): ab -> [ab]
    work out (grade 1): a/b -> [a/b]
    work out (grade 1): a^b -> [a^b]
    """)
  var pupil = Pupil(book, 1, sheet_limits)
  leaves: List<Str> = ["0", "3", "-2", "1/4", "1/3", "0.0", "2.0", ".5", "-0.04", "12.80"]
  for _ in 0..10 {
    exercise = samples.expression(edit rng, leaves, rng.below(3))
    mark(book, 1, exercise, pupil.solution(exercise).trim())
  }
}

// The store of expressions. Equal subexpressions are stored once, so comparing two takes one test.
//
// A sum or a product keeps its written order, so that a pupil never sees terms jump around. To
// ignore that order, each node also links to its *original*, which is the first term to be stored
// that differs from it only in order.
//
// The constructors do no algebra. They only make two ways of writing one thing into one node.
part interning, invariants, proofs/terms

import ./fraction { Fraction }
import ./ratio { Ratio, max_small }
import ./shapes { Shape }
import ./slots { Slots }

pub type Term = distinct u32

pub table Kind | is_leaf: Bool | is_unordered: Bool {
  number       | true          | false
  letter       | true          | false
  sum          | false         | true
  product      | false         | true
  negation     | false         | false
  quotient     | false         | false
  power        | false         | false
  equation     | false         | false
  // These are equations joined by `or`. With no parts, it's `no solution`.
  alternatives | false         | true
  // The rest appear only in rules.
  calculation  | false         | false
  gcd          | false         | false
  lcm          | false         | false
  sqrt         | false         | false
  register     | true          | false  // A compiled rule has one of these in place of each letter.
}

// Terms are walked by recursion, so whatever reads or rewrites them keeps them within this depth.
pub const max_nesting = 800

// Every store begins with some whole numbers and then the letters, so they needn't be looked up.
const lowest_preset = -128
const preset_numbers = 384
pub const preset_count = preset_numbers + ('z' - 'A') + 1

type Presets { nodes: List<Node> }
  claim @nodes.size == preset_count
  claim every at, node in @nodes { is_preset(node, at) }

fn Presets.new() -> Presets {
  Presets { nodes: List.filled_by(preset_count, at => preset(at)) }
}

fn preset(at: Int) -> Node {
  require 0 <= at < preset_count
  claim is_preset(result, at)

  if at < preset_numbers {
    small_node(Ratio { top: lowest_preset + at, bottom: 1 }, Term(u32(at)))
  } else {
    letter_node(u8('A' + (at - preset_numbers)), Term(u32(at)))
  }
}

const presets = Presets()

pub type Store {
  nodes: List<Node> = [],
  links: List<Term> = [],
  large_numbers: List<Fraction> = [],
  large_digit_count: Int = 0,
  slots: Slots,
  used_links: ProofOnly<List<Term>> = proof_only([]),
}
  claim presets.nodes.is_prefix_of(@nodes) and @used_links.is_prefix_of(@links)
  claim are_all_linked(@nodes, @used_links)
  claim are_all_filed(@nodes, @used_links, @slots)
  claim are_leaves_sound(@nodes, @large_numbers)
  claim are_compounds_sound(@nodes, @used_links)

  // A term never changes once it has been made.
  claim every method except [reset_to] { @extends(old self) }

pub fn Store.new() -> Store { Store { nodes: presets.nodes, slots: Slots(min_slots) } }

pub fn Store.node_count(self) -> Size { @nodes.size }

pub const node_bytes = 32

pub fn Store.reserve(edit self, term_count: Int) {
  @nodes.reserve(term_count)
  @links.reserve(3 * term_count)
}

// Gives a rough measure of the memory that the terms take.
pub fn Store.byte_count(self) -> Int {
  @nodes.size * node_bytes + @links.size * 4 + @large_digit_count
}

// Makes this a copy of `other`, in the memory that it already has.
pub fn Store.reset_to(edit self, other: Store) {
  @nodes.truncate(preset_count)
  @nodes.extend(other.nodes[preset_count..])
  @links.clear()
  @links.extend(other.links)
  @used_links = other.used_links
  @large_numbers = other.large_numbers
  @large_digit_count = other.large_digit_count

  // A table that has grown is kept, unless it's so large that emptying it would be slow.
  if @slots.size() <= other.slots.size() or @slots.size() > max_kept_slots {
    @slots = other.slots
  } else {
    @slots.clear()
    file_all(edit @slots, @nodes, @links)
  }
}

inline fn Store.node(self, term: Term) -> read Node { @nodes[Int(term)] }

pub fn Store.kind(self, term: Term) -> Kind { @node(term).kind }

pub fn Store.shape(self, term: Term) -> Shape { @node(term).shape }

// -3xy and 3yx are alike but for their sign, and -3xy and yx are alike but for numbers.
pub type Likeness = but_for_sign | but_for_numbers

// Returns a word with one bit set. Terms that are alike have the same mark, and others seldom do.
pub inline fn Store.mark(self, term: Term, likeness: Likeness) -> u64 {
  node = @node(term)
  u64(1) << ((if likeness is :but_for_sign { node.sign_mark } else { node.number_mark }) % 64)
}

pub inline fn Store.children(self, term: Term) -> [Term] {
  claim result == @parts(term)

  node = @node(term)
  if node.depth == 0 { return @links[..0] }
  @links[node.payload..Int(node.payload) + node.count]
}

// The term has to have a part at that position.
pub fn Store.child(self, term: Term, position: Size) -> Term {
  claim if position < @parts(term).size { result == @parts(term)[position] }

  @links[@node(term).payload + position]
}

pub fn Store.child_count(self, term: Term) -> Int { @children(term).size }

// Lists the equations that `or` joins, or else just the term.
pub fn Store.alternatives(self, term: Term) -> List<Term> {
  if @kind(term) is :alternatives { @children(term) } else { [term] }
}

// Lists the term and everything inside it, in written order and with repeats.
pub fn Store.subterms(self, term: Term) -> List<Term> {
  var found: List<Term> = [term]

  // allow(deep-input): it's given rules' terms, which are at most `max_nesting` deep
  for child in @children(term) { found.append(@subterms(child)) }
  found
}

// Returns none unless the term is a number.
pub fn Store.value(self, term: Term) -> Fraction? {
  if @small_value(term) is some(value) { return Fraction.from_small(value) }
  if @kind(term) is :number { @large_numbers[@node(term).payload] } else { none }
}

// Returns none unless the term is a small number.
pub inline fn Store.small_value(self, term: Term) -> Ratio? {
  claim if result is some(value) { ratio.is_reduced(value.top, value.bottom) }

  node = @node(term)
  if node.kind is not :number or node.count == 0 { return none }
  Ratio { top: Int(node.payload) - max_small, bottom: node.count }
}

// Says that the term is a number whose value is top / bottom.
spec fn Store.is_exactly(self, term: Term, top: Int, bottom: Int) -> Bool {
  @value(term) is some(value) and value.equals(top, bottom)
}

pub fn Store.symbol(self, term: Term) -> u8 {
  require @kind(term) is :letter | :register

  u8(@node(term).payload)
}

// Counts the digits, letters and operations in the term as it's written out.
pub fn Store.size(self, term: Term) -> Int { @node(term).size }

// Returns the x of x or of x^n.
pub inline fn Store.base_letter(self, term: Term) -> u8? {
  rank = @node(term).rank
  if constant_rank < rank < last_rank { rank } else { none }
}

pub fn Store.is_whole(self, term: Term) -> Bool { @node(term).has(whole_flag) }

pub fn Store.has_letter(self, term: Term) -> Bool { @node(term).has(letter_flag) }

pub fn Store.depth(self, term: Term) -> Int { @node(term).depth }

pub fn Store.is_too_deep(self, term: Term) -> Bool { @node(term).depth > max_nesting }

// Says whether any part of the term divides by a written 0, or raises one to a number that isn't
// positive. It works nothing out, so 1/(2 - 2) is left for `divisors.has_zero` to find.
pub fn Store.is_undefined(self, term: Term) -> Bool { @node(term).has(undefined_flag) }

// Says whether any part of the term has a possible divisor that's 0 or isn't a number.
pub fn Store.may_divide_by_zero(self, term: Term) -> Bool { @node(term).has(doubtful_divisor_flag) }

// Returns what a term with these parts may divide by: the bottom of a quotient, or the base of a
// power whose exponent isn't a positive number.
pub inline fn Store.possible_divisor(self, kind: Kind, parts: [Term]) -> Term? {
  match kind {
    :quotient => parts[1]
    :power if @shape(parts[1]) is not :one | :larger_whole | :fraction => parts[0]
    else => none
  }
}

// Says whether the term is written with a minus sign in front, as -3, -3x and -(x + 1) are.
pub fn Store.has_minus(self, term: Term) -> Bool { @node(term).has(minus_flag) }

// Terms have the same key if they differ only in the order of their sums and products.
pub fn Store.unordered_key(self, term: Term) -> u32 { u32(@node(term).original) }

// Terms with the same key have the same hash.
pub fn Store.unordered_hash(self, term: Term) -> u32 { @node(term).hash }

pub fn Store.is_same(self, a: Term, b: Term) -> Bool { @unordered_key(a) == @unordered_key(b) }

pub fn Store.number(edit self, value: Fraction) -> Term {
  claim @value(result) == value

  if value.to_small() is some(small) { @small_number(small) } else { @intern_large(value) }
}

pub inline fn Store.small_number(edit self, value: Ratio) -> Term {
  proved require ratio.is_reduced(value.top, value.bottom)
  claim @has(result) and @small_value(result) == value

  at = value.top - lowest_preset
  if value.bottom == 1 and 0 <= at < preset_numbers { Term(u32(at)) } else { @intern_small(value) }
}

pub inline fn Store.whole(edit self, value: Int) -> Term {
  claim @has(result) and @is_exactly(result, value, 1)

  top = ratio.Small.of(value) else return @intern_large(Fraction.whole(value))
  @small_number(Ratio { top, bottom: 1 })
}

pub inline fn Store.letter(self, letter: u8) -> Term {
  require 'A' <= letter <= 'z'

  Term(u32(preset_numbers + Int(letter - 'A')))
}

pub fn Store.register(edit self, register: u8) -> Term { @intern_register(register) }

// Returns this store's term for one that's in another.
pub fn Store.copy_in(edit self, other: Store, term: Term) -> Term {
  match other.kind(term) {
    :letter => term
    :register => @register(other.symbol(term))
    :number => @number(other.value(term) else panic("a number has a value"))
    else => {
      // allow(deep-input): it's given rules' terms, which are at most `max_nesting` deep
      parts = other.children(term).map(part => @copy_in(other, part))
      @build(other.kind(term), parts)
    }
  }
}

// Puts a minus sign in front of the term.
pub fn Store.negate(edit self, term: Term) -> Term {
  if @node(term).has(positive_flag) { return @flip_leading_sign(term) }
  @intern_single(:negation, term)
}

// Takes the minus sign off the front of the term, or returns none if it has none.
pub fn Store.without_minus(edit self, term: Term) -> Term? {
  if not @has_minus(term) { return none }
  if @kind(term) is :negation { @child(term, 0) } else { @flip_leading_sign(term) }
}

fn Store.flip_leading_sign(edit self, term: Term) -> Term {
  if @kind(term) is :number { return @negated_number(term) }

  first = @negated_number(@child(term, 0))
  if @node(term).count == 2 { return @join(:product, first, @child(term, 1)) }

  draft = @begin()
  @add(:product, term)
  @links[draft.start] = first
  @intern_draft(:product, draft)
}

inline fn Store.negated_number(edit self, number: Term) -> Term {
  claim if (old self).has(number) and (old self).value(number) is some(value) {
    @is_exactly(result, -value.top(), value.bottom())
  }

  if @small_value(number) is some(value) { return @small_number(value.negated()) }

  @number(@large_numbers[@node(number).payload].negated())
}

// Returns the top and bottom of a quotient, or of a number that isn't whole.
pub inline fn Store.split_quotient(edit self, term: Term) -> (Term, Term)? {
  if @kind(term) is :quotient { return (@child(term, 0), @child(term, 1)) }
  if @kind(term) is not :number or @is_whole(term) { return none }
  if @small_value(term) is some(value) { return (@whole(value.top), @whole(value.bottom)) }
  @split_large(term)
}

fn Store.split_large(edit self, number: Term) -> (Term, Term) {
  (top, bottom) = @large_numbers[@node(number).payload].split()
  (@number(top), @number(bottom))
}

// Builds any term that isn't a leaf.
pub fn Store.build(edit self, kind: Kind, parts: [Term]) -> Term {
  require kind is :alternatives or not parts.is_empty()

  if kind.is_unordered {
    draft = @begin()
    for part in parts { @add(kind, part) }
    return @end(kind, draft)
  }

  if kind is :negation { return @negate(parts[0]) }
  if parts is [only] { @intern_single(kind, only) } else { @join(kind, parts[0], parts[1]) }
}

// Returns the term that has just these parts, so none of a sum's may be a sum.
pub fn Store.assemble(edit self, kind: Kind, parts: [Term]) -> Term {
  claim @is_made_of(result, kind, parts)

  draft = @begin()
  @links.extend(parts)
  @intern_draft(kind, draft)
}

// Builds a term, and puts a product in the usual order.
pub fn Store.build_tidily(edit self, kind: Kind, parts: [Term]) -> Term {
  @tidy(@build(kind, parts))
}

// Builds the term again with one part changed, and puts a product in the usual order.
pub inline fn Store.replace_part(edit self, term: Term, position: Size, part: Term) -> Term {
  (kind, count) = (@kind(term), @node(term).count)
  if kind is :negation { return @tidy(@negate(part)) }
  if count == 2 {
    other = @child(term, 1 - position)
    (first, second) = if position == 0 { (part, other) } else { (other, part) }
    return @tidy(@join(kind, first, second))
  }

  draft = @begin()
  @add_parts(term, 0, position)
  @add(kind, part)
  @add_parts(term, position + 1, count)
  @tidy(@intern_draft(kind, draft))
}

// Builds a sum or a product again, with `part` in place of the earlier of two and without the
// later.
pub inline fn Store.replace_pair(
  edit self,
  term: Term,
  earlier: Size,
  later: Size,
  part: Term,
) -> Term {
  (kind, count) = (@kind(term), @node(term).count)
  if count == 2 { return part }

  draft = @begin()
  @add_parts(term, 0, earlier)
  @add(kind, part)
  @add_parts(term, earlier + 1, later)
  @add_parts(term, later + 1, count)
  @tidy(@intern_draft(kind, draft))
}

// Returns the sum or the product of all the parts but the one at `position`, in the usual order.
pub inline fn Store.build_without(edit self, kind: Kind, parts: [Term], position: Size) -> Term {
  if parts.size == 2 { return parts[1 - position] }

  draft = @begin()
  for at, part in parts {
    if at != position { @links.push(part) }
  }

  @tidy(@intern_draft(kind, draft))
}

// Returns the sum or the product of one's parts but the one at `position`, in the usual order.
pub inline fn Store.without_part(edit self, term: Term, position: Size) -> Term {
  (kind, count) = (@kind(term), @node(term).count)
  if count == 2 { return @child(term, 1 - position) }

  draft = @begin()
  @add_parts(term, 0, position)
  @add_parts(term, position + 1, count)
  @tidy(@intern_draft(kind, draft))
}

// Does the same without two of its parts. It has to have at least three.
pub fn Store.without_pair(edit self, term: Term, earlier: Size, later: Size) -> Term {
  (kind, count) = (@kind(term), @node(term).count)
  if count == 3 { return @child(term, 3 - earlier - later) }

  draft = @begin()
  @add_parts(term, 0, earlier)
  @add_parts(term, earlier + 1, later)
  @add_parts(term, later + 1, count)
  @tidy(@intern_draft(kind, draft))
}

// Builds a term that has two parts.
pub fn Store.join(edit self, kind: Kind, first: Term, second: Term) -> Term {
  match kind {
    :sum if @kind(first) is not :sum and @kind(second) is not :sum =>
      @intern_pair(:sum, first, second)
    :product if @kind(first) is not :product and @kind(second) is not :product =>
      @intern_pair(:product, first, second)
    :sum | :product => @join_flat(kind, first, second)
    :quotient => @fraction_of(first, second) else @intern_pair(:quotient, first, second)
    :power => @intern_pair(:power, first, second)
    :equation => @intern_pair(:equation, first, second)
    :alternatives => @join_flat(kind, first, second)
    else => @intern_other_pair(kind, first, second)
  }
}

fn Store.join_flat(edit self, kind: Kind, first: Term, second: Term) -> Term {
  draft = @begin()
  @add(kind, first)
  @add(kind, second)
  @end(kind, draft)
}

// 3/4 is a number, but 6/8 and 3/1 are divisions that a rule still has to carry out.
inline fn Store.fraction_of(edit self, top: Term, bottom: Term) -> Term? {
  claim if result is some(term)
      and (old self).value(top) is some(above)
      and (old self).value(bottom) is some(below) {
    @is_exactly(term, above.top(), below.top())
  }

  if not @is_whole(top) or not @is_whole(bottom) { return none }
  if @small_value(top) is some(above) and @small_value(bottom) is some(below) {
    if below.top <= 1 or ratio.gcd(above.top, below.top) != 1 { return none }
    return @intern_small(Ratio { top: above.top, bottom: below.top })
  }

  @large_fraction_of(top, bottom)
}

fn Store.large_fraction_of(edit self, top: Term, bottom: Term) -> Term? {
  numerator = try @value(top)
  denominator = try @value(bottom)
  one = Fraction.whole(1)
  if denominator.compare(one) <= 0 or numerator.gcd(denominator) != one { return none }
  @number(try numerator.divided_by(denominator))
}

// A sum or a product that's being put together, at the end of the store's own list of parts. So
// nothing else may be built between `begin` and `end`.
type Draft { start: Size }

fn Store.begin(self) -> Draft { Draft { start: @links.size } }

// Adds a term to the draft. One of the draft's own kind is flattened, so `no solution` vanishes.
inline fn Store.add(edit self, kind: Kind, part: Term) {
  claim @has_same_terms(old self) and (old @links).is_prefix_of(@links)

  if @kind(part) != kind { return @links.push(part) }
  @add_parts(part, 0, @node(part).count)
}

// Adds some of a term's parts to the draft.
inline fn Store.add_parts(edit self, term: Term, from: Size, to: Size) {
  claim @has_same_terms(old self) and (old @links).is_prefix_of(@links)

  first = Int(@node(term).payload)
  for at in first + from..first + to { @links.push(@links[at]) }
}

inline fn Store.end(edit self, kind: Kind, draft: Draft) -> Term {
  proved require draft.start >= @used_links.size

  if @links.size != draft.start + 1 { return @intern_draft(kind, draft) }
  @links.pop() else panic("a draft has a part")
}

// Puts a product in the usual order, as in 3xy(x + 1). One with several constants is left alone,
// since 2x * 3x shows where its factors came from.
pub inline fn Store.tidy(edit self, term: Term) -> Term {
  if @node(term).has(untidy_flag) { @sort_factors(term) } else { term }
}

fn Store.sort_factors(edit self, product: Term) -> Term {
  draft = @begin()
  @add(:product, product)
  @links[draft.start..].sort_by(factor => @nodes[Int(factor)].rank)
  @intern_draft(:product, draft)
}

// Equal subexpressions are stored once: two terms with the same kind and parts are one term.
pub proof fn equal_terms_are_one(store: Store, a: Term, b: Term, kind: Kind, parts: [Term]) {
  require store.is_made_of(a, kind, parts), store.is_made_of(b, kind, parts)
  claim a == b
}

// So are two numbers with the same numerator and denominator.
pub proof fn equal_numbers_are_one(store: Store, a: Term, b: Term) {
  require store.has(a), store.has(b)
  claim if store.value(a) is some(value) and store.value(b) == value { a == b }
}

// Two terms have the same key exactly when their parts' keys are the same, in any order in a sum or
// a product. A number or a letter has a key of its own.
pub proof fn keys_ignore_only_order(store: Store, a: Term, b: Term) {
  require store.has(a), store.has(b)

  spec kind = store.kind_of(a)
  claim (store.key_of(a) == store.key_of(b))
    == if kind.is_leaf {
      a == b
    } else {
      kind == store.kind_of(b) and store.are_alike(kind, store.parts(a), store.parts(b))
    }

  claim store.is_same(a, b) == (store.key_of(a) == store.key_of(b))

  (nodes, links) = (store.nodes, store.used_links)
  (left, right) = (store.parts(a), store.parts(b))
  if not kind.is_leaf and not store.kind_of(b).is_leaf {
    original = store.parts(nodes[Int(a)].original)
    originals_stand_for_all(store, kind, right)
    alike_is_transitive(nodes, kind, original, left, right)
  }
}

// The store of expressions. Equal subexpressions are stored once, so comparing two takes one test.
//
// A sum or a product keeps its written order, so that a pupil never sees terms jump around. To
// ignore that order, each node also links to the sorted form of itself.
//
// The constructors do no algebra. They only make two ways of writing one thing into one node.
import ./fraction { Fraction }

pub type Term = distinct u32

pub table Kind | is_unordered: Bool {
  number       | false
  letter       | false
  sum          | true
  product      | true
  negation     | false
  quotient     | false
  power        | false
  equation     | false
  // The rest appear only in rules.
  calculation  | false
  gcd          | false
  lcm          | false
  register     | false  // A compiled rule has one of these in place of each letter.
}

// Terms are walked by recursion, so whatever reads or rewrites them keeps them within this depth.
pub const max_nesting = 800

data Node {
  kind: Kind,
  is_undefined: Bool = false,
  has_letter: Bool = false,
  // This is the number's index, the letter's code, the register, or the index of the first child.
  payload: u32,
  child_count: u32 = 0,
  hash: u32,
  sorted: Term = Term(0),
  depth: u32 = 0,
  size: Int = 1,
}

const empty_slot: u32 = u32.max_value()

pub type Store {
  nodes: List<Node> = [],
  links: List<Term> = [],
  numbers: List<Fraction> = [],
  // An open-addressed table of node indexes. Its size is a power of two, and it's under half full.
  slots: List<u32>,
}

pub fn Store.new() -> Store { Store { slots: List.filled(64, empty_slot) } }

pub fn Store.node_count(self) -> Size { @nodes.size }

fn Store.node(self, term: Term) -> read Node { @nodes[Int(term)] }

pub fn Store.kind(self, term: Term) -> Kind { @node(term).kind }

pub fn Store.children(self, term: Term) -> [Term] {
  node = @node(term)
  if node.child_count == 0 { return @links[..0] }
  @links[node.payload..node.payload + node.child_count]
}

pub fn Store.child(self, term: Term, position: Int) -> Term { @children(term)[position] }

pub fn Store.child_count(self, term: Term) -> Int { @node(term).child_count }

// Lists the term and everything inside it, in written order and with repeats.
pub fn Store.subterms(self, term: Term) -> List<Term> {
  var found: List<Term> = [term]
  for child in @children(term) { found.append(@subterms(child)) }
  found
}

// Returns none unless the term is a number.
pub fn Store.value(self, term: Term) -> read Fraction? {
  if @kind(term) is not :number { return none }
  @numbers[@node(term).payload]
}

pub fn Store.symbol(self, term: Term) -> u8 {
  require @kind(term) is :letter | :register

  u8(@node(term).payload)
}

// Counts the digits, letters and operations in the term as it's written out.
pub fn Store.size(self, term: Term) -> Int { @node(term).size }

pub fn Store.has_letter(self, term: Term) -> Bool { @node(term).has_letter }

pub fn Store.is_too_deep(self, term: Term) -> Bool { @node(term).depth > max_nesting }

// Says whether any part of the term divides by 0, or raises 0 to a power that isn't positive.
pub fn Store.is_undefined(self, term: Term) -> Bool { @node(term).is_undefined }

// Terms have the same key if they differ only in the order of their sums and products.
pub fn Store.unordered_key(self, term: Term) -> u32 { u32(@node(term).sorted) }

pub fn Store.is_same(self, a: Term, b: Term) -> Bool { @unordered_key(a) == @unordered_key(b) }

// Says whether the term is written with a minus sign in front, as -3, -3x and -(x + 1) are.
pub fn Store.has_minus(self, term: Term) -> Bool {
  @kind(term) is :negation or @leading_sign(term) == -1
}

// Returns the sign of a number, or of the number that a product begins with.
fn Store.leading_sign(self, term: Term) -> Int? {
  @value(if @kind(term) is :product { @child(term, 0) } else { term })?.sign()
}

pub fn Store.number(edit self, value: Fraction) -> Term {
  hash = finish_hash(mix(0, value.fingerprint()))
  slot = @probe(hash, term => @value(term) == value)
  if @slots[slot] != empty_slot { return Term(@slots[slot]) }

  payload = u32(@numbers.size)
  @numbers.push(value)
  @insert(slot, Node { kind: :number, payload, hash, size: value.digit_count() })
}

pub fn Store.letter(edit self, letter: u8) -> Term { @leaf(:letter, letter) }

pub fn Store.register(edit self, register: u8) -> Term { @leaf(:register, register) }

// Puts a minus sign in front of the term.
pub fn Store.negate(edit self, term: Term) -> Term {
  if @leading_sign(term) == 1 { @flip_leading_sign(term) } else { @branch(:negation, [term]) }
}

// Takes the minus sign off the front of the term, or returns none if it has none.
pub fn Store.without_minus(edit self, term: Term) -> Term? {
  if @kind(term) is :negation { return @child(term, 0) }
  if @leading_sign(term) == -1 { @flip_leading_sign(term) } else { none }
}

fn Store.flip_leading_sign(edit self, term: Term) -> Term {
  if @value(term) is some(value) { return @number(value.negated()) }

  var factors = copy @children(term)
  factors[0] = @flip_leading_sign(factors[0])
  @branch(:product, factors)
}

// Returns the top and bottom of a quotient, or of a number that isn't whole.
pub fn Store.split_quotient(edit self, term: Term) -> (Term, Term)? {
  if @kind(term) is :quotient { return (@child(term, 0), @child(term, 1)) }

  value = try @value(term)
  if value.is_whole() { return none }
  (top, bottom) = value.split()
  (@number(top), @number(bottom))
}

// Builds any term that has parts.
pub fn Store.build(edit self, kind: Kind, parts: [Term]) -> Term {
  require not parts.is_empty()

  match kind {
    :sum | :product => @flatten(kind, parts)
    :negation => @negate(parts[0])
    :quotient if @fraction_of(parts[0], parts[1]) is some(value) => @number(value)
    else => @branch(kind, parts)
  }
}

// 3/4 is a number, but 6/8 and 3/1 are divisions that a rule still has to carry out.
fn Store.fraction_of(self, top: Term, bottom: Term) -> Fraction? {
  numerator = try @value(top)
  denominator = try @value(bottom)
  one = Fraction.whole(1)
  if denominator.compare(one) <= 0 or numerator.gcd(denominator) != one { return none }
  numerator.divided_by(denominator)
}

fn Store.flatten(edit self, kind: Kind, parts: [Term]) -> Term {
  if parts is [only] { return only }
  if not parts.any(part => @kind(part) == kind) { return @branch(kind, parts) }

  var flat = List<Term>()
  for part in parts {
    if @kind(part) == kind { flat.extend(@children(part)) } else { flat.push(part) }
  }

  @branch(kind, flat)
}

fn Store.leaf(edit self, kind: Kind, payload: u8) -> Term {
  hash = finish_hash(mix(seed(kind), payload))
  slot = @probe(hash, term => @kind(term) == kind and @node(term).payload == payload)
  if @slots[slot] != empty_slot { return Term(@slots[slot]) }
  @insert(slot, Node { kind, payload, hash, has_letter: kind is :letter })
}

fn Store.branch(edit self, kind: Kind, parts: [Term]) -> Term {
  var state = seed(kind)
  for part in parts { state = mix(state, u32(part)) }
  hash = finish_hash(state)
  slot = @probe(hash, term => @kind(term) == kind and @children(term) == parts)
  if @slots[slot] != empty_slot { return Term(@slots[slot]) }

  var node = Node { kind, payload: u32(@links.size), child_count: u32(parts.size), hash }
  node.is_undefined = @lacks_value(kind, parts)
  for part in parts {
    node.is_undefined |= @is_undefined(part)
    node.has_letter |= @has_letter(part)
    node.depth = max(node.depth, @node(part).depth + 1)
    node.size += @size(part)
  }

  @links.extend(parts)
  term = @insert(slot, node)
  @link_to_sorted(term, kind, parts)
  term
}

fn Store.lacks_value(self, kind: Kind, parts: [Term]) -> Bool {
  match kind {
    :quotient => @value(parts[1])?.sign() == 0
    :power => @value(parts[0])?.sign() == 0 and @value(parts[1])?.sign() is some(-1 | 0)
    else => false
  }
}

fn Store.link_to_sorted(edit self, term: Term, kind: Kind, parts: [Term]) {
  is_in_order = not kind.is_unordered or parts.is_sorted()
  if is_in_order and parts.all(part => @node(part).sorted == part) { return }

  var sorted_parts = parts.map(part => @node(part).sorted)
  if kind.is_unordered { sorted_parts.sort() }
  sorted = @branch(kind, sorted_parts)
  @nodes[Int(term)].sorted = sorted
}

// Returns the slot that holds the wanted term, or else the empty slot where it belongs.
inline fn Store.probe(self, hash: u32, is_wanted: fn(Term) -> Bool) -> Int {
  mask = @slots.size - 1
  var slot = Int(hash) & mask
  loop {
    index = @slots[slot]
    if index == empty_slot or (@nodes[index].hash == hash and is_wanted(Term(index))) {
      return slot
    }

    slot = (slot + 1) & mask
  }
}

fn Store.insert(edit self, slot: Int, node: Node) -> Term {
  index = u32(@nodes.size)
  @nodes.push(Node { ..node, sorted: Term(index) })
  @slots[slot] = index
  if @nodes.size * 2 >= @slots.size { @grow() }
  Term(index)
}

fn Store.grow(edit self) {
  @slots = List.filled(@slots.size * 2, empty_slot)
  for index in 0..@nodes.size {
    slot = @probe(@nodes[index].hash, _ => false)
    @slots[slot] = u32(index)
  }
}

fn seed(kind: Kind) -> u64 { mix(0, u64(Int(kind))) }

fn mix(state: u64, word: u64) -> u64 { (state.rotate_left(26) ^ word) *% 0x9e3779b97f4a7c15 }

fn finish_hash(state: u64) -> u32 { u32(state >> 32) }

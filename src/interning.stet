// Finds a term's node in the hash table, or adds it, with all that's often asked about it.
//
// A node's hash ignores the order of sums and products, so looking for a term also finds its
// original. A term that isn't its own original is filed under a second hash, which follows its
// order.
part of terms

data Node {
  size: Int = 1,
  hash: u32,
  original: Term,
  // For a small number, these are its top plus `max_small`, and its bottom. For a large one,
  // they're its index and 0. A letter or a register has its code, and any other term has a run of
  // links.
  payload: u32,
  count: u32 = 0,
  depth: u16 = 0,
  // These are hashes that ignore a sign, and numbers too. A product's are the sums of its factors'.
  sign_mark: u8 = 0,
  number_mark: u8 = 0,
  kind: Kind,
  shape: Shape,
  flags: u8 = 0,
  // This is its place in a product. Constants come first, then letters and their powers in
  // alphabetical order, and then the rest.
  rank: u8 = constant_rank,
}

const constant_rank: u8 = 0
const last_rank: u8 = 255

// A term has these if any part of it does.
const letter_flag: u8 = 1
const undefined_flag: u8 = 2
const doubtful_divisor_flag: u8 = 4
const inherited_flags = letter_flag | undefined_flag | doubtful_divisor_flag

// These say that it's written with a minus sign in front, or that it begins with a positive number.
const minus_flag: u8 = 8
const positive_flag: u8 = 16

const whole_flag: u8 = 32
const untidy_flag: u8 = 64
const number_flag: u8 = 128

inline fn Node.has(self, flag: u8) -> Bool { (@flags & flag) != 0 }

inline fn flag_if(condition: Bool, flag: u8) -> u8 { u8(Int(condition)) * flag }

const zero = Term(u32(-lowest_preset))

const min_slots = 256
const max_kept_slots = 32_768

// Most terms that are looked for are new, and in a sparse table their first slot is usually empty.
const slots_per_node = 4

// `magnitude` is a hash that ignores the sign.
inline fn number_node(hash: u32, magnitude: u8, shape: Shape, term: Term) -> Node {
  Node {
    kind: :number,
    shape,
    hash,
    original: term,
    payload: 0,
    sign_mark: magnitude,
    flags: number_flags[Int(shape)],
  }
}

const number_flags: List<u8> = Shape.all.map(shape => {
  number_flag
    | flag_if(shape.sign == -1, minus_flag)
    | flag_if(shape.sign == 1, positive_flag)
    | flag_if(shapes.has(shapes.wholes, shape), whole_flag)
})

// Any whole number that's further from 0 than 2 has the shape of 2 or -2.
inline fn number_shape(top: Int, is_whole: Bool) -> Shape {
  number_shapes[Int(is_whole)][top.clamp(-2, 2) + 2]
}

const number_shapes: [[Shape; 5]; 2] = [
  [:negative_fraction, :negative_fraction, :zero, :fraction, :fraction],
  [:lesser_whole, :minus_one, :zero, :one, :larger_whole],
]

inline fn small_hash(value: Ratio) -> u32 {
  scramble(:number, u64(value.top + max_small) | (u64(value.bottom) << 32))
}

inline fn small_node(value: Ratio, term: Term) -> Node {
  magnitude = u8.wrap(value.top.abs() + 23 * (value.bottom - 1))
  Node {
    ..number_node(small_hash(value), magnitude, number_shape(value.top, value.bottom == 1), term),
    size: value.digit_count(),
    payload: u32(value.top + max_small),
    count: u32(value.bottom),
  }
}

fn Store.intern_small(edit self, value: Ratio) -> Term {
  proved require ratio.is_reduced(value.top, value.bottom)
  proved require not is_preset_number(value.top, value.bottom)
  claim @has(result) and @small_value(result) == value

  (slot, found) = @probe(small_hash(value), node => {
    node.kind is :number and node.payload == value.top + max_small and node.count == value.bottom
  })

  found else @insert(slot, small_node(value, @next_term()))
}

fn Store.intern_large(edit self, value: Fraction) -> Term {
  proved require value.to_small() is none
  claim @has(result) and @value(result) == value

  hash = scramble(:number, value.fingerprint())
  (slot, found) = @probe(hash, node => {
    node.kind is :number and node.count == 0 and @large_numbers[node.payload] == value
  })

  if found is some(term) { return term }

  (payload, size) = (u32(@large_numbers.size), value.digit_count())
  node =
    number_node(hash, u8.wrap(size), number_shape(2 * value.sign(), value.is_whole()), @next_term())
  @large_numbers.push(value)
  @large_digit_count += size
  @insert(slot, Node { ..node, payload, size })
}

fn letter_node(letter: u8, term: Term) -> Node {
  mark = letter *% 13
  Node {
    hash: scramble(:letter, letter),
    original: term,
    payload: letter,
    sign_mark: mark,
    number_mark: mark,
    kind: :letter,
    shape: :letter,
    flags: letter_flag,
    rank: letter,
  }
}

fn Store.intern_register(edit self, register: u8) -> Term {
  hash = scramble(:register, register)
  (slot, found) = @probe(hash, node => node.kind is :register and node.payload == register)
  found else @insert(slot, Node {
    hash,
    original: @next_term(),
    payload: register,
    kind: :register,
    shape: :other,
  })
}

fn Store.intern_single(edit self, kind: Kind, part: Term) -> Term {
  draft = @begin()
  @links.push(part)
  @intern_draft(kind, draft)
}

// Most terms have two parts, so this has no loops, and is copied for each kind.
inline fn Store.intern_pair(edit self, kind: Kind, first: Term, second: Term) -> Term {
  require not kind.is_leaf
  claim @is_made_of(result, kind, [first, second])

  hash = @hash_of(kind, [first, second])
  (slot, found) = @probe(hash, node => node.hash == hash)
  proof originals_stand_for_all(self, kind, [first, second])
  if found is some(term) {
    if @kind(term) == kind and @has_parts(term, [first, second]) { return term }
    return @intern_other_pair(kind, first, second)
  }

  node = @describe(kind, hash, @links.size, [first, second], @next_term())
  @links.extend([first, second])
  @insert(slot, node)
}

fn Store.intern_other_pair(edit self, kind: Kind, first: Term, second: Term) -> Term {
  draft = @begin()
  @links.extend([first, second])
  @intern_draft(kind, draft)
}

fn Store.intern_draft(edit self, kind: Kind, draft: Draft) -> Term {
  require not kind.is_leaf
  proved require draft.start >= @used_links.size
  claim @is_made_of(result, kind, (old @links)[draft.start..])

  parts = @links[draft.start..]
  hash = @hash_of(kind, parts)
  var (slot, found) = @probe(hash, node => node.hash == hash and node.kind == kind)
  var original: Term? = none
  proof originals_stand_for_all(self, kind, parts)
  if found is some(term) and not @has_parts(term, parts) {
    (slot, found, original) = @find_reordered(kind, hash, parts)
  }

  if found is some(term) {
    @links.truncate(draft.start)
    return term
  }

  prove is_missing(@nodes, @used_links, kind, parts, original)

  @insert(slot, @describe(kind, hash, draft.start, parts, original else @next_term()))
}

inline fn Store.hash_of(self, kind: Kind, parts: [Term]) -> u32 {
  claim result == @hash_for(kind, parts) and @has_all(parts)

  var total: u64 = 0
  for at, part in parts {
    invariant total == parts[..at].sum(each => @hash_at(each)).floor_mod(1 << 64)

    total +%= @node(part).hash
  }

  @hash_from_total(kind, parts, total)
}

// Returns the hash that a term with these parts has, or would have, given the total of theirs.
pub inline fn Store.hash_from_total(self, kind: Kind, parts: [Term], total: u64) -> u32 {
  proved require total == parts.sum(part => @hash_at(part)).floor_mod(1 << 64)
  claim result == @hash_for(kind, parts)

  // Counting the first part again tells a/b from b/a.
  first = if kind is :sum | :product | :alternatives { 0 } else { u64(@node(parts[0]).hash) << 32 }
  scramble(kind, first +% total)
}

// Makes the node for a term whose parts will be the links from `start` on.
inline fn Store.describe(
  self,
  kind: Kind,
  hash: u32,
  start: Size,
  parts: [Term],
  original: Term,
) -> Node {
  claim result.kind == kind and result.hash == hash and result.original == original
  claim result.payload == start and result.count == parts.size and result.depth > 0
  claim every part in parts { @has(part) and @depth(part) < result.depth }

  var size = 1, depth: u16 = 0, flags: u8 = 0
  for part in parts {
    inner = @node(part)
    size += inner.size
    depth = max(depth, inner.depth)
    flags |= inner.flags
  }

  has_letter = (flags & letter_flag) != 0
  var node = Node {
    size,
    hash,
    original,
    payload: u32(start),
    count: u32(parts.size),
    depth: depth + 1,
    sign_mark: u8(hash >> 24),
    number_mark: u8(hash >> 24),
    kind,
    shape: usual_shapes[Int(kind)][Int(has_letter)],
    flags: flags & inherited_flags,
    rank: flag_if(has_letter, last_rank),
  }

  match kind {
    :product => @describe_product(edit node, parts, (flags & number_flag) != 0)
    :negation => {
      node.flags |= minus_flag
      (node.sign_mark, node.number_mark) = (@node(parts[0]).sign_mark, @node(parts[0]).number_mark)
      if parts[0] == zero { node.shape = :negated_zero }
    }
    :quotient | :power => {
      if kind is :power and @kind(parts[0]) is :letter { node.rank = @node(parts[0]).rank }
      if @possible_divisor(kind, parts) is some(divisor) {
        node.flags |= flag_if(divisor == zero and @kind(parts[1]) is :number, undefined_flag)
        node.flags |= flag_if(
          divisor == zero or @kind(divisor) is not :number,
          doubtful_divisor_flag,
        )
      }
    }
    else => {}
  }

  node
}

// For each kind, these are the first shapes that are listed for it, without letters and with them.
const usual_shapes: List<[Shape; 2]> =
  Kind.all.map(kind => [first_shape(kind, false), first_shape(kind, true)])

fn first_shape(kind: Kind, has_letter: Bool) -> Shape {
  Shape.all.first_where(shape => shape.kind == kind and shape.has_letter == has_letter) else :other
}

const product_shapes: [[Shape; 2]; 3] = [
  [:constant_product, :product],
  [:constant_multiple, :multiple],
  [:negative_constant_multiple, :negative_multiple],
]

inline fn Store.describe_product(self, edit node: Node, factors: [Term], has_number: Bool) {
  var constants = 0, is_in_order = true, previous = constant_rank
  (node.sign_mark, node.number_mark) = (0, 0)
  for factor in factors {
    inner = @node(factor)
    constants += Int(inner.rank == constant_rank)
    is_in_order &= previous <= inner.rank
    previous = inner.rank
    node.sign_mark +%= inner.sign_mark
    node.number_mark +%= inner.number_mark
  }

  first = @node(factors[0])
  node.flags |= first.flags & flag_if(first.has(number_flag), minus_flag | positive_flag)
  node.flags |= flag_if((constants <= 1) & (not is_in_order), untidy_flag)
  node.shape =
    product_shapes[Int(has_number) + Int(node.has(minus_flag))][Int(node.has(letter_flag))]
}

inline fn Store.has_parts(self, term: Term, parts: [Term]) -> Bool {
  proved require @has(term) and @nodes[Int(term)].depth > 0
  claim result == (@parts(term) == parts)

  node = @node(term)
  if node.count != parts.size { return false }

  own = @links[node.payload..node.payload + parts.size]
  for at, part in parts {
    if own[at] != part { return false }
  }

  true
}

// Returns the slot for a term whose hash is also another's, the term if it's there, and its
// original.
fn Store.find_reordered(self, kind: Kind, hash: u32, parts: [Term]) -> (Size, Term?, Term?) {
  proved require not kind.is_leaf
    and are_in(@nodes, parts)
    and hash == hash_for(@nodes, kind, parts)
  claim if result.1 is some(term) { @is_made_of(term, kind, parts) }
  claim if result.1 is none { is_missing(@nodes, @used_links, kind, parts, result.2) }
  claim if result.1 is none {
    @slots.is_next_for(if result.2 is none { hash } else { ordered_hash(kind, parts) }, result.0)
  }

  (free_slot, similar) = @probe(hash, node => {
    node.hash == hash and node.kind == kind and @is_reordering(kind, node.original, parts)
  })

  proof originals_stand_for_all(self, kind, parts)
  prove if similar is none {
    every index in 0..@nodes.size { not is_original_for(@nodes, @used_links, index, kind, parts) }
  }

  original = @node(similar else return (free_slot, none, none)).original
  prove is_original_for(@nodes, @used_links, Int(original), kind, parts)
  if @has_parts(original, parts) { return (free_slot, original, original) }

  (slot, found) = @probe(ordered_hash(kind, parts), node => {
    node.hash == hash and node.kind == kind and @links[node.payload..][..node.count] == parts
  })

  (slot, found, original)
}

fn Store.is_reordering(self, kind: Kind, term: Term, parts: [Term]) -> Bool {
  require Int(term) < @nodes.size, every part in parts { Int(part) < @nodes.size }
  claim result == are_alike(@nodes, kind, @parts(term), parts)
  claim never panics
  claim terminates

  own = @children(term)
  prove own == @parts(term) and are_in(@nodes, own)
  if own.size != parts.size { return false }

  var same_start = 0
  while same_start < own.size and @is_same(own[same_start], parts[same_start]) {
    invariant 0 <= same_start <= own.size
    invariant every at in 0..same_start { key_of(@nodes, own[at]) == key_of(@nodes, parts[at]) }

    same_start += 1
  }

  proof alike_after_same_start(@nodes, kind, own, parts, same_start)
  if same_start == own.size or not kind.is_unordered { return same_start == own.size }

  (left, right) = (own[same_start..], parts[same_start..])
  if left is [a, b] and right is [c, d] {
    proof pairs_in_any_order(keys_of(@nodes, left), keys_of(@nodes, right))
    return @is_same(a, d) and @is_same(b, c)
  }

  proof sorting_tells_permutations(keys_of(@nodes, left), keys_of(@nodes, right))
  @sorted_keys(left) == @sorted_keys(right)
}

fn Store.sorted_keys(self, parts: [Term]) -> List<u32> {
  claim result == keys_of(@nodes, parts).sorted()

  parts.map(part => @unordered_key(part)).sorted()
}

// Returns the slot that holds the wanted term, and the term, or else the empty slot where it
// belongs.
inline fn Store.probe(self, hash: u32, is_wanted: fn(Node) -> Bool) -> (Size, Term?) {
  claim if result.1 is some(term) { @has(term) and is_wanted(@nodes[Int(term)]) }
  claim if result.1 is none {
    @slots.is_next_for(hash, result.0) and every index in preset_count..@nodes.size {
      if filing_hash(@nodes[index], index, @used_links) == hash { not is_wanted(@nodes[index]) }
    }
  }

  (slot, index) = @slots.probe(hash, index => is_wanted(@nodes[index]))
  (slot, index.map(found => Term(found)))
}

inline fn Store.next_term(self) -> Term { Term(u32(@nodes.size)) }

// The node's parts have to be in the list already.
inline fn Store.insert(edit self, slot: Size, node: Node) -> Term {
  proved require is_linked(node, @nodes.size, @links)
  proved require are_leaves_sound(@nodes + [node], @large_numbers)
  proved require node.depth == 0
    or is_new_compound(@nodes, @used_links, node, parts_of(node, @links))
  proved require @slots.is_next_for(filing_hash(node, @nodes.size, @links), slot)
  claim Int(result) == old @nodes.size and @nodes == old @nodes + [node]
  claim @links == old @links and @used_links == @links and @large_numbers == old @large_numbers

  proof adding_keeps_compounds_sound(@nodes, @used_links, node, @links)
  term = @next_term()
  @nodes.push(node)
  @used_links = proof_only(@links)
  @slots.put(slot, u32(term))
  if (@nodes.size - preset_count) * slots_per_node > @slots.size() {
    grow(edit @slots, @nodes, @links)
  }

  term
}

fn grow(edit table: Slots, nodes: [Node], links: [Term]) {
  claim if are_all_linked(nodes, links) { are_all_filed(nodes, links, table) }

  table = Slots(table.size() * 2)
  file_all(edit table, nodes, links)
}

fn file_all(edit table: Slots, nodes: [Node], links: [Term]) {
  claim if are_all_linked(nodes, links) { are_all_filed(nodes, links, table) }

  for index in preset_count..nodes.size {
    node = nodes[index]
    hash = if Int(node.original) == index {
      node.hash
    } else {
      ordered_hash(node.kind, links[node.payload..][..node.count])
    }

    table.put(table.probe(hash, _ => false).0, u32(index))
  }
}

const multiplier: u64 = 0x9e3779b97f4a7c15

// A sum's hash is made from the total of its parts', so this mustn't be linear.
inline fn scramble(kind: Kind, word: u64) -> u32 {
  salted = word ^ ((u64(Int(kind)) + 1) *% 0xd6e8feb86659fd93)
  u32.wrap(salted.mul_high(multiplier) ^ (salted *% multiplier))
}

fn ordered_hash(kind: Kind, parts: [Term]) -> u32 {
  var state: u64 = 0
  for part in parts { state = (state.rotate_left(26) ^ u32(part)) *% multiplier }
  scramble(kind, state)
}

// A line of a solution is a whole expression. It changes at every step and is seldom seen again. So
// an equation or a short sum is kept as a row of parts, and only those go into the store.
part proofs/lines

import ./terms { Kind, Store, Term }

const max_parts = 16

pub type Position = Int where 0 <= it < max_parts
type Count = Int where 1 <= it <= max_parts

// A line with one part is just that term, whatever its kind. An expression always has the same
// form.
pub data Line { slots: [Term; max_parts], count: Count, kind: Kind }

pub inline fn Line.new(store: Store, term: Term) -> Line {
  var line = Line { slots: [term; max_parts], count: 1, kind: store.kind(term) }
  line.set(store, term)
  line
}

pub inline fn Line.set(edit self, store: Store, term: Term) {
  (@slots[0], @count, @kind) = (term, 1, store.kind(term))
  if @kind is :sum | :equation and Count.of(store.child_count(term)) is some(count) {
    for at, part in store.children(term) { @slots[at] = part }
    @count = count
  }
}

pub inline fn Line.parts(self) -> [Term] { @slots[..@count] }

pub fn Line.to_term(self, edit store: Store) -> Term {
  claim store.extends(old store)
  claim @is_term(store, result)

  if @count == 1 { @slots[0] } else { store.assemble(@kind, @parts()) }
}

pub spec fn Line.is_in(self, store: Store) -> Bool { store.has_all(@slots[..@count]) }

pub spec fn Line.is_term(self, store: Store, term: Term) -> Bool {
  if @count == 1 { term == @slots[0] } else { store.is_made_of(term, @kind, @slots[..@count]) }
}

// These give the kind and the parts of the line's expression, in either form.
spec fn Line.whole_kind(self, store: Store) -> Kind {
  if @count == 1 { store.kind_of(@slots[0]) } else { @kind }
}

spec fn Line.whole_parts(self, store: Store) -> [Term] {
  if @count == 1 { store.parts(@slots[0]) } else { @slots[..@count] }
}

// Says whether two lines show one expression, apart from the order of its sums and products.
pub spec fn Line.is_same(self, store: Store, other: Line) -> Bool {
  opaque
  kind = @whole_kind(store)
  kind == other.whole_kind(store)
    and if kind.is_leaf {
      @count == 1 and other.count == 1 and @slots[0] == other.slots[0]
    } else {
      store.are_alike(kind, @whole_parts(store), other.whole_parts(store))
    }
}

pub spec fn Line.hash(self, store: Store) -> u32 {
  opaque
  if @count == 1 { store.hash_at(@slots[0]) } else { store.hash_for(@kind, @slots[..@count]) }
}

// Puts `part` in the place of the one at `position`. The line has to have several.
pub inline fn Line.replace(edit self, edit store: Store, position: Position, part: Term) {
  claim store.extends(old store)

  @slots[position] = part
  if @kind is :sum and store.kind(part) is :sum { @flatten(edit store, position) }
}

fn Line.flatten(edit self, edit store: Store, position: Position) {
  inner = store.children(@slots[position])
  count = Count.of(@count + inner.size - 1) else {
    term = store.build(:sum, @parts())
    return @set(store, term)
  }

  for at in reverse position + 1..@count { @slots[at + inner.size - 1] = @slots[at] }
  for at, part in inner { @slots[position + at] = part }
  @count = count
}

// Puts `part` in the place of the earlier of a sum's two parts, and removes the later.
pub inline fn Line.replace_pair(
  edit self,
  edit store: Store,
  earlier: Position,
  later: Position,
  part: Term,
) {
  claim store.extends(old store)

  if @count == 2 { return @set(store, part) }

  for at in later + 1..@count { @slots[at - 1] = @slots[at] }
  @count -= 1
  @replace(edit store, earlier, part)
}

// This says of a line what the store would say of its term.
pub data Summary { size: Int, hash: u32, is_too_deep: Bool, is_undefined: Bool }

pub inline fn Line.summary(self, store: Store) -> Summary {
  claim @is_in(store) and result.hash == @hash(store)

  around = Int(@count > 1)
  var size = around, total: u64 = 0, depth = 0, is_undefined = false
  for at, part in @parts() {
    invariant total == @slots[..at].sum(each => store.hash_at(each)).floor_mod(1 << 64)

    size += store.size(part)
    total +%= store.unordered_hash(part)
    depth = max(depth, store.depth(part))
    is_undefined |= store.is_undefined(part)
  }

  hash = if @count == 1 { u32.wrap(total) } else { store.hash_from_total(@kind, @parts(), total) }
  Summary { size, hash, is_too_deep: depth + around > terms.max_nesting, is_undefined }
}

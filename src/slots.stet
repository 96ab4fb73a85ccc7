// An open-addressed hash table of indexes. The caller keeps the items, and says which one it wants.

const empty: u32 = u32.max_value()

pub type Index = u32 where it < empty

// Its size is a power of two.
pub type Slots { cells: List<u32> }
  claim @cells.size > 0

pub fn Slots.new(size: Size) -> Slots {
  require size > 0

  Slots { cells: List.filled(size, empty) }
}

pub fn Slots.size(self) -> Size { @cells.size }

pub fn Slots.clear(edit self) { @cells.fill(empty) }

// Says whether a search that begins at `home` passes `slot` on its way to `end`.
spec fn is_on_way(home: Int, slot: Int, end: Int) -> Bool {
  if home <= end { home <= slot < end } else { home <= slot or slot < end }
}

spec fn Slots.home(self, hash: u32) -> Int { Int(hash) & (@cells.size - 1) }

// Says whether a search for this hash gets as far as `end` without meeting an empty slot.
spec fn Slots.reaches(self, hash: u32, end: Int) -> Bool {
  every slot in 0..@cells.size {
    if is_on_way(@home(hash), slot, end) { @cells[slot] != empty }
  }
}

// Says whether the index is filed where a search for this hash will find it.
pub spec fn Slots.has(self, hash: u32, index: Int) -> Bool {
  opaque
  any slot in 0..@cells.size {
    @cells[slot] == index and index != empty and @reaches(hash, slot)
  }
}

// Says whether this is the slot for the next index that has this hash.
pub spec fn Slots.is_next_for(self, hash: u32, slot: Int) -> Bool {
  opaque
  0 <= slot < @cells.size and @cells[slot] == empty and @reaches(hash, slot)
}

// Returns a wanted index and its slot, or else the empty slot where one belongs.
pub inline fn Slots.probe(self, hash: u32, is_wanted: fn(u32) -> Bool) -> (Size, u32?) {
  claim if result.1 is some(index) { is_wanted(index) }
  claim if result.1 is none {
    @is_next_for(hash, result.0) and every index: u32 {
      if @has(hash, index) { not is_wanted(index) }
    }
  }

  last = @cells.size - 1
  var slot = Int(hash) & last
  loop {
    invariant 0 <= slot <= last
    invariant every passed in 0..@cells.size {
      if is_on_way(@home(hash), passed, slot) {
        @cells[passed] != empty and not is_wanted(@cells[passed])
      }
    }

    index = @cells[slot]
    if index == empty { return (slot, none) }
    if is_wanted(index) { return (slot, index) }
    slot = if slot == last { 0 } else { slot + 1 }
  }
}

// Files an index in the empty slot that `probe` found for it.
pub inline fn Slots.put(edit self, slot: Size, index: Index) {
  claim every hash: u32 {
    if (old self).is_next_for(hash, slot) { @has(hash, index) and @has_all(old self) }
  }

  @cells[slot] = index
}

pub spec fn Slots.has_all(self, other: Slots) -> Bool {
  every hash: u32 {
    every index: u32 {
      if other.has(hash, index) { @has(hash, index) }
    }
  }
}

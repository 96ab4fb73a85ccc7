// Writes expressions in school notation. Different terms are always written differently, so a
// step always changes what the pupil sees.
//
// A step changes little of its line, so a term that has been written before is copied from there.
import ./buffer { Buffer, put, put_if, put_number, put_run }
import ./reading
import ./shapes
import ./terms { Kind, Store, Term }

pub fn to_text(store: Store, term: Term) -> Text {
  var writer = Writer()
  writer.append(store, term)
  "{if store.has_minus(term) { "-" } else { "" }}{writer.text.written().utf8_lossy()}"
}

// This is a run of bytes.
pub data Span { start: Size = 0, size: Size = 0 }

// For each term, `earlier` says where in `text` it was written, without its minus sign. The size is
// 0 if it hasn't been.
pub type Writer { pub readonly text: Buffer = Buffer(), earlier: List<Span> = [] }

pub fn Writer.new() -> Writer { Writer {} }

pub fn Writer.reserve(edit self, term_count: Int, byte_count: Int) {
  @earlier.reserve(term_count)
  @text.bytes.reserve(byte_count)
}

// Call this before using each store, if there will be several.
pub fn Writer.forget(edit self, store: Store) {
  // What every store begins with is written first, and kept.
  if @earlier.is_empty() {
    @catch_up(store)
    for index in 0..terms.preset_count { @append(store, Term(u32(index))) }
  }

  @earlier.truncate(terms.preset_count)
  last = @earlier[terms.preset_count - 1]
  @text.size = last.start + last.size
}

// Call this after adding terms to the store, and before measuring any.
pub inline fn Writer.catch_up(edit self, store: Store) {
  if @earlier.size < store.node_count() { @earlier.grow_to(store.node_count() + 64, Span {}) }
}

// Gets ready to write a sum or an equation with these parts, or just the part if there's only one.
// Returns how many bytes that will take.
pub inline fn Writer.measure(edit self, store: Store, kind: Kind, parts: [Term]) -> Size {
  var size = Int(store.has_minus(parts[0])) - 3
  for part in parts {
    if @earlier[Int(part)].size == 0 { @append(store, part) }
    size += 3 + @earlier[Int(part)].size
  }

  if kind is :equation and parts is [_, right] { size += Int(store.has_minus(right)) }
  size
}

// Writes what has been measured at `start`, and returns where it ended.
pub inline fn Writer.put_parts(
  self,
  store: Store,
  kind: Kind,
  parts: [Term],
  edit out: [u8],
  start: Size,
) -> Size {
  var at = @put_part(parts[0], edit out, put_if(edit out, start, store.has_minus(parts[0]), '-'))
  if kind is :equation and parts is [_, right] {
    at = put(edit out, at, " = ")
    return @put_part(right, edit out, put_if(edit out, at, store.has_minus(right), '-'))
  }

  for part in parts[1..] {
    at = @put_part(part, edit out, put_sign(edit out, at, store.has_minus(part)))
  }

  at
}

inline fn Writer.put_part(self, part: Term, edit out: [u8], at: Size) -> Size {
  span = @earlier[Int(part)]
  put_run(edit out, at, @text.bytes, span.start, span.size)
}

// With its signs and parentheses, no symbol takes more than this.
const max_symbol_bytes = 12

inline fn Writer.append(edit self, store: Store, term: Term) {
  @text.make_room(store.size(term) * max_symbol_bytes)

  // allow(deep-input): rules and a solution's lines are at most `max_nesting` deep
  @text.size = @compose(store, term, @text.size)
}

// Each of these writes at `at`, and returns where it ended.
inline fn Writer.signed(edit self, store: Store, term: Term, at: Size) -> Size {
  @unsigned(store, term, put_if(edit @text.bytes, at, store.has_minus(term), '-'))
}

// Writes the term without the minus sign in front, if it has one.
inline fn Writer.unsigned(edit self, store: Store, term: Term, at: Size) -> Size {
  earlier = @earlier.get(Int(term)) else Span {}
  if earlier.size == 0 { return @compose(store, term, at) }

  if earlier.size <= 32 {
    @text.bytes.copy32(earlier.start, at)
  } else {
    @text.bytes.copy_items(earlier.start, at, earlier.size)
  }

  at + earlier.size
}

inline fn Writer.operand(edit self, store: Store, term: Term, is_bare: Bool, at: Size) -> Size {
  if is_bare { return @unsigned(store, term, at) }  // A term with a minus sign is never bare.
  @bracketed(store, term, at)
}

fn Writer.bracketed(edit self, store: Store, term: Term, at: Size) -> Size {
  end = @signed(store, term, put(edit @text.bytes, at, "("))
  put(edit @text.bytes, end, ")")
}

const plus_sign = " +  ".bytes.load_le32(0)
const minus_sign = " -  ".bytes.load_le32(0)

inline fn put_sign(edit out: [u8], at: Size, has_minus: Bool) -> Size {
  out.store_le32(at, plus_sign + u32(Int(has_minus)) * (minus_sign - plus_sign))
  at + 3
}

simd fn Writer.compose(edit self, store: Store, term: Term, start: Size) -> Size {
  parts = store.children(term)
  var at = start
  match store.kind(term) {
    :sum => {
      at = @signed(store, parts[0], at)
      for part in parts[1..] {
        at = @unsigned(store, part, put_sign(edit @text.bytes, at, store.has_minus(part)))
      }
    }
    :product => at = @product(store, parts, at)
    :number if store.small_value(term) is some(value) => {
      at = put_number(edit @text.bytes, at, value.top.abs())
      if value.bottom != 1 {
        at = put(edit @text.bytes, at, "/")
        at = put_number(edit @text.bytes, at, value.bottom)
      }
    }
    :negation => {
      is_bare = store.kind(parts[0]) is not :sum and not store.has_minus(parts[0])
      at = @operand(store, parts[0], is_bare, at)
    }
    :quotient => {
      at = @operand(store, parts[0], is_monomial(store, parts[0]), at)
      at = put(edit @text.bytes, at, "/")
      at = @operand(store, parts[1], is_atom_or_power(store, parts[1]), at)
    }
    :power => {
      at = @operand(store, parts[0], is_atom(store, parts[0]), at)
      at = put(edit @text.bytes, at, "^")
      at = @operand(store, parts[1], is_atom(store, parts[1]), at)
    }
    :equation => {
      at = @signed(store, parts[0], at)
      at = put(edit @text.bytes, at, " = ")
      at = @signed(store, parts[1], at)
    }
    :alternatives => {
      if parts.is_empty() { at = put(edit @text.bytes, at, "no solution") }
      for position, part in parts {
        if position > 0 { at = put(edit @text.bytes, at, " or ") }
        at = @unsigned(store, part, at)
      }
    }
    :letter => at = put(edit @text.bytes, at, [store.symbol(term)])
    :number | :register | :calculation | :gcd | :lcm | :sqrt =>
      at = put(edit @text.bytes, at, rare_text(store, term))
  }

  if Int(term) < @earlier.size { @earlier[Int(term)] = Span { start, size: at - start } }
  at
}

// Writes a large number, or something that only a rule has.
fn rare_text(store: Store, term: Term) -> Text {
  if store.value(term) is some(value) { return value.text().trim_prefix("-") }

  inside = store.children(term).map(part => to_text(store, part)).join(", ")
  match store.kind(term) {
    :register => "r{store.symbol(term)}"
    :calculation => "[{inside}]"
    else => "{store.kind(term).name}({inside})"
  }
}

inline fn Writer.product(edit self, store: Store, factors: [Term], start: Size) -> Size {
  var at = start, factor = factors[0]
  for position in 1..factors.size {
    next = factors[position]
    touches_next = can_touch(store, factor, next)
    shape = store.shape(factor)
    if position == 1 and shapes.has(shapes.numbers, shape) {
      // A first number's minus sign is the product's, which has been written already.
      if touches_next and not store.is_whole(factor) {
        at = @unsigned(store, factor, put(edit @text.bytes, at, "("))
        at = put(edit @text.bytes, at, ")")
      } else {
        at = @unsigned(store, factor, at)
      }
    } else {
      at = @operand(
        store,
        factor,
        shapes.has(if touches_next { tight } else { tight | fractions }, shape),
        at,
      )
    }

    // A space ends an exponent, as in x^2 y, and keeps l n from being a logarithm.
    breaks_word = shape is :letter
      and store.base_letter(next) is some(letter)
      and reading.would_spell_word(@text.bytes[start..at], letter)
    _ = put(edit @text.bytes, at, " *  ")
    at += if touches_next { Int(shapes.has(powers, shape) or breaks_word) } else { 3 }
    factor = next
  }

  @operand(store, factor, shapes.has(tight | fractions, store.shape(factor)), at)
}

// Says whether two factors are written with no sign between them, as in 2x but not in x * x.
inline fn can_touch(store: Store, left: Term, right: Term) -> Bool {
  if store.base_letter(right) is some(letter) { return store.base_letter(left) != letter }
  store.kind(if store.kind(right) is :power { store.child(right, 0) } else { right }) is :sum
}

// An atom needs no parentheses anywhere, and a power needs none except in another power.
const atoms = shapes.of([:zero, :one, :larger_whole, :letter, :other])
const powers = shapes.of([:constant_power, :power])
const tight = atoms | powers
const fractions = shapes.of([:fraction, :constant_quotient, :quotient])

inline fn is_atom(store: Store, term: Term) -> Bool { shapes.has(atoms, store.shape(term)) }

inline fn is_atom_or_power(store: Store, term: Term) -> Bool {
  shapes.has(tight, store.shape(term))
}

// Says whether the term is written with no sign in it, outside of parentheses.
inline fn is_monomial(store: Store, term: Term) -> Bool {
  if store.kind(term) is not :product { return is_atom_or_power(store, term) }

  factors = store.children(term)
  for at in 1..factors.size {
    if not can_touch(store, factors[at - 1], factors[at]) { return false }
  }

  not store.has_minus(term)
}

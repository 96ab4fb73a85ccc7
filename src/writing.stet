// Writes expressions in school notation. Different terms are always written differently, so a
// step always changes what the pupil sees.
//
// A step changes little of its line, so a term that has been written before is copied from there.
import hint
import ./buffer { Buffer, put, put_first, put_if, put_number }
import ./terms { Kind, Store, Term }

pub fn to_text(store: Store, term: Term) -> Text {
  var writer = Writer()
  _ = writer.append(store, term)
  "{if store.has_minus(term) { "-" } else { "" }}{writer.text.written().utf8_lossy()}"
}

// This is a run of a writer's bytes.
pub data Span { start: Size, size: Size }

// This is where a term was written, without its minus sign. The size is 0 if it hasn't been.
data Earlier { start: u32 = 0, size: u32 = 0 }

// `earlier` is indexed by term.
pub type Writer { pub readonly text: Buffer = Buffer(), earlier: List<Earlier> = [] }

pub fn Writer.new() -> Writer { Writer {} }

// Call this before using another store.
pub fn Writer.forget(edit self) {
  @text.size = 0
  @earlier.clear()
}

// Returns where in `text` the term is, without the minus sign in front, if it has one.
pub inline fn Writer.find(edit self, store: Store, term: Term) -> Span {
  if @earlier.get(Int(term)) is some(earlier) and earlier.size != 0 {
    return Span { start: earlier.start, size: earlier.size }
  }

  if @earlier.size < store.node_count() { @earlier.grow_to(store.node_count() + 256, Earlier {}) }
  @append(store, term)
}

// With its signs and parentheses, no symbol takes more than this.
const max_symbol_bytes = 12

inline fn Writer.append(edit self, store: Store, term: Term) -> Span {
  start = @text.size
  @text.make_room(store.size(term) * max_symbol_bytes)
  @text.size = @compose(store, term, start)
  Span { start, size: @text.size - start }
}

// Adds a sum or an equation with these parts to `out`, or just the part if there's only one.
pub inline fn Writer.write_parts(
  edit self,
  store: Store,
  kind: Kind,
  parts: [Term],
  edit out: Buffer,
) {
  for position, part in parts {
    span = @find(store, part)
    out.make_room(span.size + 4)
    (has_minus, is_first) = (store.has_minus(part), position == 0)
    var at = out.size
    if kind is :sum and not is_first {
      at = put_sign(edit out.bytes, at, has_minus)
    } else {
      if not is_first { at = put(edit out.bytes, at, " = ") }
      at = put_if(edit out.bytes, at, has_minus, '-')
    }

    out.size = put_first(edit out.bytes, at, @text.bytes[span.start..], span.size)
  }
}

// Each of these writes at `at`, and returns where it ended.
inline fn Writer.signed(edit self, store: Store, term: Term, at: Size) -> Size {
  @unsigned(store, term, put_if(edit @text.bytes, at, store.has_minus(term), '-'))
}

// Writes the term without the minus sign in front, if it has one.
inline fn Writer.unsigned(edit self, store: Store, term: Term, at: Size) -> Size {
  earlier = @earlier.get(Int(term)) else Earlier {}
  if earlier.size == 0 { return @compose(store, term, at) }

  if earlier.size <= 32 {
    @text.bytes.copy32(earlier.start, at)
  } else {
    @text.bytes.copy_items(earlier.start, at, earlier.size)
  }

  at + earlier.size
}

inline fn Writer.operand(edit self, store: Store, term: Term, is_bare: Bool, at: Size) -> Size {
  end = @signed(store, term, put_if(edit @text.bytes, at, not is_bare, '('))
  put_if(edit @text.bytes, end, not is_bare, ')')
}

const plus_sign = " +  ".bytes.load_le32(0)
const minus_sign = " -  ".bytes.load_le32(0)

inline fn put_sign(edit out: [u8], at: Size, has_minus: Bool) -> Size {
  out.store_le32(at, plus_sign + u32(Int(has_minus)) * (minus_sign - plus_sign))
  at + 3
}

fn Writer.compose(edit self, store: Store, term: Term, start: Size) -> Size {
  parts = store.children(term)
  var at = start
  match store.kind(term) {
    :sum => {
      at = @signed(store, parts[0], at)
      for part in parts[1..] {
        at = @unsigned(store, part, put_sign(edit @text.bytes, at, store.has_minus(part)))
      }
    }
    :product => at = @product(store, parts, at)
    :number if store.small_value(term) is some(value) => {
      at = put_number(edit @text.bytes, at, value.top.abs())
      if value.bottom != 1 {
        at = put(edit @text.bytes, at, "/")
        at = put_number(edit @text.bytes, at, value.bottom)
      }
    }
    :negation => {
      is_bare = store.kind(parts[0]) is not :sum and not store.has_minus(parts[0])
      at = @operand(store, parts[0], is_bare, at)
    }
    :quotient => {
      at = @operand(store, parts[0], is_monomial(store, parts[0]), at)
      at = put(edit @text.bytes, at, "/")
      at = @operand(store, parts[1], is_atom_or_power(store, parts[1]), at)
    }
    :power => {
      at = @operand(store, parts[0], is_atom(store, parts[0]), at)
      at = put(edit @text.bytes, at, "^")
      at = @operand(store, parts[1], is_atom(store, parts[1]), at)
    }
    :equation => {
      at = @signed(store, parts[0], at)
      at = put(edit @text.bytes, at, " = ")
      at = @signed(store, parts[1], at)
    }
    :letter => at = put(edit @text.bytes, at, [store.symbol(term)])
    :number | :register | :calculation | :gcd | :lcm =>
      at = put(edit @text.bytes, at, rare_text(store, term))
  }

  if Int(term) < @earlier.size and at <= u32.max_value() {
    @earlier[Int(term)] = Earlier { start: u32(start), size: u32(at - start) }
  }

  at
}

// Writes a large number, or something that only a rule has.
fn rare_text(store: Store, term: Term) -> Text {
  hint.no_inline()

  if store.value(term) is some(value) { return value.text().trim_prefix("-") }

  inside = store.children(term).map(part => to_text(store, part)).join(", ")
  match store.kind(term) {
    :register => "r{store.symbol(term)}"
    :calculation => "[{inside}]"
    else => "{store.kind(term).name}({inside})"
  }
}

inline fn Writer.product(edit self, store: Store, factors: [Term], start: Size) -> Size {
  var at = start
  for position, factor in factors {
    is_last = position + 1 == factors.size
    touches_next = not is_last and can_touch(store, factor, factors[position + 1])
    if position == 0 and store.kind(factor) is :number {
      // A first number's minus sign is the product's, which has been written already.
      is_bracketed = touches_next & (not store.is_whole(factor))
      at = put_if(edit @text.bytes, at, is_bracketed, '(')
      at = @unsigned(store, factor, at)
      at = put_if(edit @text.bytes, at, is_bracketed, ')')
    } else {
      is_bare = is_atom_or_power(store, factor)
        or (is_fraction(store, factor) and not touches_next and not store.has_minus(factor))
      at = @operand(store, factor, is_bare, at)
    }

    if touches_next {
      // A space ends an exponent, as in x^2 y.
      at = put_if(edit @text.bytes, at, store.kind(factor) is :power, ' ')
    } else if not is_last {
      at = put(edit @text.bytes, at, " * ")
    }
  }

  at
}

// Says whether two factors are written with no sign between them, as in 2x but not in x * x.
fn can_touch(store: Store, left: Term, right: Term) -> Bool {
  base = base_of(store, right)
  match store.kind(base) {
    :sum => true
    :letter => base != base_of(store, left)
    else => false
  }
}

// Returns the base of a power, or else the term itself.
fn base_of(store: Store, term: Term) -> Term {
  if store.kind(term) is :power { store.child(term, 0) } else { term }
}

fn is_fraction(store: Store, term: Term) -> Bool {
  store.kind(term) is :quotient or (store.kind(term) is :number and not store.is_whole(term))
}

fn is_atom(store: Store, term: Term) -> Bool {
  if store.is_whole(term) { return not store.has_minus(term) }
  store.kind(term) is :letter | :register | :calculation | :gcd | :lcm
}

fn is_atom_or_power(store: Store, term: Term) -> Bool {
  store.kind(term) is :power or is_atom(store, term)
}

// Says whether the term is written with no sign in it, outside of parentheses.
fn is_monomial(store: Store, term: Term) -> Bool {
  if store.kind(term) is not :product { return is_atom_or_power(store, term) }

  factors = store.children(term)
  for at in 1..factors.size {
    if not can_touch(store, factors[at - 1], factors[at]) { return false }
  }

  not store.has_minus(term)
}

// Rules packed into a compact byte file, which can't be changed by accident.
//
//     file      = magic, version: u8, rule..., the CRC-32 of all that: le32
//     rule      = name: bytes, lowest grade: u8, highest grade: u8, pattern: term,
//                 replacement: term, count: varint, condition...
//     condition = 0, term, property: u8, is wanted: u8 | 1, term, relation: u8, term
//               | 2 (nothing else applies)
//     term      = 0, is negative: u8, numerator: bytes, denominator: bytes
//               | 1, letter: u8
//               | kind: u8, count: varint (only in a sum, a product or alternatives), term...
//     bytes     = size: varint, u8...
//
// Numbers are big-endian. A kind, a property or a relation is its position in a list below.
import big { Integer, Nat }
import crc
import cursor { Cursor }
import leb128
import ./fraction { Fraction }
import ./rules { Book, Condition, Grades, Property, Relation, Rule }
import ./terms { Kind, Store, Term }

// No UTF-8 text begins with this first byte.
pub const magic: [u8; 4] = [0x89, 'A', 'L', 'G']
const version: u8 = 1
const checksum_size = 4

// Saved files depend on these orders, so add only at the ends.
const kinds: List<Kind> = [
  :number,
  :letter,
  :sum,
  :product,
  :negation,
  :quotient,
  :power,
  :equation,
  :calculation,
  :gcd,
  :lcm,
  :sqrt,
  :alternatives,
]

const properties: List<Property> = [:number, :whole, :letter, :constant]
const relations: List<Relation> = [:less, :at_most, :equal, :unequal, :at_least, :greater]
const flags = [false, true]

pub table Problem | message: Str {
  damaged         | "this packed rule file is damaged"
  unknown_version | "these rules were packed by another version of the program"
}

pub fn is_packed(contents: [u8]) -> Bool { contents.starts_with(magic) }

pub fn pack(book: Book) -> List<u8> {
  var out = List<u8>()
  out.extend(magic)
  out.push(version)
  for rule in book.rules { put_rule(edit out, book.store, rule) }
  out.put_le32(crc.crc32(0, out))
  out
}

pub fn unpack(contents: [u8]) -> Book {
  body_size = contents.size - checksum_size
  if not is_packed(contents) or body_size <= magic.size { fail Problem.damaged }

  body = contents[..body_size]
  if contents.le32(body_size) != crc.crc32(0, body) { fail Problem.damaged }
  if body[magic.size] != version { fail Problem.unknown_version }

  // `pack` never writes a rule that's cut short, nested too deeply or flawed.
  var input = cursor.new(body[magic.size + 1..]), book = Book()
  while not input.is_at_end() {
    book.add(read_rule(edit input, edit book.store)) catch _ { fail Problem.damaged }
  }

  book
}

fn put_choice<T: Equal>(edit out: List<u8>, choices: [T], choice: T) {
  out.push(u8(choices.find(choice) else panic("the format has a code for every part of a rule")))
}

fn read_choice<T: Copy>(edit input: Cursor, choices: [T]) -> T {
  choices.get(input.u8()) else fail Problem.damaged
}

fn put_rule(edit out: List<u8>, store: Store, rule: Rule) {
  cursor.put_length_prefixed(edit out, rule.name)
  out.extend([rule.grades.lowest, rule.grades.highest])
  put_term(edit out, store, rule.pattern)
  put_term(edit out, store, rule.replacement)
  leb128.put(edit out, u64(rule.conditions.size))
  for condition in rule.conditions { put_condition(edit out, store, condition) }
}

fn read_rule(edit input: Cursor, edit store: Store) -> Rule {
  name = input.length_prefixed().utf8() else fail Problem.damaged
  grades = Grades { lowest: input.u8(), highest: input.u8() }
  pattern = read_term(edit input, edit store)
  replacement = read_term(edit input, edit store)
  var conditions = List<Condition>()
  for _ in 0..input.varint_size() { conditions.push(read_condition(edit input, edit store)) }
  Rule { name, grades, pattern, replacement, conditions }
}

fn put_condition(edit out: List<u8>, store: Store, condition: Condition) {
  match condition {
    :has(subject, property, is_wanted) => {
      out.push(0)
      put_term(edit out, store, subject)
      put_choice(edit out, properties, property)
      put_choice(edit out, flags, is_wanted)
    }
    :compares(left, relation, right) => {
      out.push(1)
      put_term(edit out, store, left)
      put_choice(edit out, relations, relation)
      put_term(edit out, store, right)
    }
    :nothing_else_applies => out.push(2)
  }
}

fn read_condition(edit input: Cursor, edit store: Store) -> Condition {
  match input.u8() {
    0 => {
      subject = read_term(edit input, edit store)
      :has(subject, read_choice(edit input, properties), read_choice(edit input, flags))
    }
    1 => {
      left = read_term(edit input, edit store)
      :compares(left, read_choice(edit input, relations), read_term(edit input, edit store))
    }
    2 => :nothing_else_applies
    else => fail Problem.damaged
  }
}

fn put_term(edit out: List<u8>, store: Store, term: Term) {
  kind = store.kind(term)
  put_choice(edit out, kinds, kind)
  if store.value(term) is some(value) {
    put_choice(edit out, flags, value.sign() < 0)
    cursor.put_length_prefixed(edit out, value.numerator().magnitude.bytes())
    cursor.put_length_prefixed(edit out, value.denominator().magnitude.bytes())
  }

  if kind is :letter { out.push(store.symbol(term)) }
  if kind.is_unordered { leb128.put(edit out, u64(store.child_count(term))) }

  // allow(deep-input): a rule's terms are at most `max_nesting` deep
  for child in store.children(term) { put_term(edit out, store, child) }
}

fn read_term(edit input: Cursor, edit store: Store) -> Term {
  max_depth terms.max_nesting + 1

  kind = read_choice(edit input, kinds)
  if kind is :number { return store.number(read_number(edit input)) }
  if kind is :letter {
    letter = input.u8()
    return if letter.is_letter() { store.letter(letter) } else { fail Problem.damaged }
  }

  count = match kind {
    :sum | :product | :alternatives => input.varint_size()
    :negation | :calculation | :sqrt => 1
    else => 2
  }

  if count == 0 and kind is not :alternatives { fail Problem.damaged }
  var parts = List<Term>()
  for _ in 0..count { parts.push(read_term(edit input, edit store)) }
  store.build(kind, parts)
}

fn read_number(edit input: Cursor) -> Fraction {
  is_negative = read_choice(edit input, flags)
  numerator = Integer.from_sign_and_magnitude(is_negative, Nat.from_bytes(input.length_prefixed()))
  denominator = Nat.from_bytes(input.length_prefixed()).to_integer()
  Fraction.ratio(numerator, denominator) else fail Problem.damaged
}

// A plain way to write expressions and lay out steps, to compare the real one with.
import ./terms { Store, Term }

pub fn to_text(store: Store, term: Term) -> Text {
  var out = ""
  write(store, term, edit out)
  out
}

// Lists the exercise and its steps, given each step's term and the name of its rule.
pub fn steps(store: Store, exercise: Term, taken: [(Term, Text)]) -> Text {
  lines = taken.map(step => to_text(store, step.0))
  width = lines.map(line => line.size).filter(size => size <= 60).max() else 0

  var out = "      {to_text(store, exercise)}\n"
  for at, (_, name) in taken {
    number = "{at + 1}".pad_start(4)
    out.add("{number}. {lines[at].pad_end(width)}   [{name}]\n")
  }

  out
}

fn write(store: Store, term: Term, edit out: Text) {
  if store.has_minus(term) { out.push('-') }
  write_unsigned(store, term, edit out)
}

// Writes the term without the minus sign in front, if it has one.
fn write_unsigned(store: Store, term: Term, edit out: Text) {
  parts = store.children(term)
  match store.kind(term) {
    :number => {
      value = store.value(term) else panic("a number has a value")
      if value.sign() < 0 { value.negated().write(edit out) } else { value.write(edit out) }
    }
    :letter => out.push_char(Char(store.symbol(term)))
    :register => out.add("r{store.symbol(term)}")
    :sum => {
      write(store, parts[0], edit out)
      for part in parts[1..] {
        out.add(if store.has_minus(part) { " - " } else { " + " })
        write_unsigned(store, part, edit out)
      }
    }
    :product => write_product(store, parts, edit out)
    :negation => {
      is_bare = store.kind(parts[0]) is not :sum and not store.has_minus(parts[0])
      write_operand(store, parts[0], is_bare, edit out)
    }
    :quotient => {
      write_operand(store, parts[0], is_monomial(store, parts[0]), edit out)
      out.push('/')
      write_operand(store, parts[1], is_atom_or_power(store, parts[1]), edit out)
    }
    :power => {
      write_operand(store, parts[0], is_atom(store, parts[0]), edit out)
      out.push('^')
      write_operand(store, parts[1], is_atom(store, parts[1]), edit out)
    }
    :equation => {
      write(store, parts[0], edit out)
      out.add(" = ")
      write(store, parts[1], edit out)
    }
    :alternatives if parts.is_empty() => out.add("no solution")
    :alternatives => out.add(parts.map(part => to_text(store, part)).join(" or "))
    :calculation => out.add("[{to_text(store, parts[0])}]")
    :sqrt => out.add("sqrt({to_text(store, parts[0])})")
    :gcd | :lcm => {
      out.add("{store.kind(term).name}({to_text(store, parts[0])}, {to_text(store, parts[1])})")
    }
  }
}

fn write_operand(store: Store, term: Term, is_bare: Bool, edit out: Text) {
  if not is_bare { out.push('(') }
  write(store, term, edit out)
  if not is_bare { out.push(')') }
}

fn write_product(store: Store, factors: [Term], edit out: Text) {
  for at, factor in factors {
    touches_next = at + 1 < factors.size and can_touch(store, factor, factors[at + 1])
    if at == 0 and store.kind(factor) is :number {
      // A first number's minus sign is the product's, which has been written already.
      is_bare = not (touches_next and is_fraction(store, factor))
      if not is_bare { out.push('(') }
      write_unsigned(store, factor, edit out)
      if not is_bare { out.push(')') }
    } else {
      is_bare = is_atom_or_power(store, factor)
        or (is_fraction(store, factor) and not touches_next and not store.has_minus(factor))
      write_operand(store, factor, is_bare, edit out)
    }

    if touches_next {
      if store.kind(factor) is :power { out.push(' ') }  // This ends the exponent, as in x^2 y.
    } else if at + 1 < factors.size {
      out.add(" * ")
    }
  }
}

// Says whether two factors are written with no sign between them, as in 2x but not in x * x.
fn can_touch(store: Store, left: Term, right: Term) -> Bool {
  base = base_of(store, right)
  match store.kind(base) {
    :sum => true
    :letter => base != base_of(store, left)
    else => false
  }
}

// Returns the base of a power, or else the term itself.
fn base_of(store: Store, term: Term) -> Term {
  if store.kind(term) is :power { store.child(term, 0) } else { term }
}

fn is_fraction(store: Store, term: Term) -> Bool {
  store.kind(term) is :quotient or store.value(term)?.is_whole() == false
}

fn is_atom(store: Store, term: Term) -> Bool {
  if store.value(term) is some(value) { return value.is_whole() and value.sign() >= 0 }
  store.kind(term) is :letter | :register | :calculation | :gcd | :lcm | :sqrt
}

fn is_atom_or_power(store: Store, term: Term) -> Bool {
  store.kind(term) is :power or is_atom(store, term)
}

// Says whether the term is written with no sign in it, outside of parentheses.
fn is_monomial(store: Store, term: Term) -> Bool {
  if store.kind(term) is not :product { return is_atom_or_power(store, term) }

  factors = store.children(term)
  for at in 1..factors.size {
    if not can_touch(store, factors[at - 1], factors[at]) { return false }
  }

  not store.has_minus(term)
}

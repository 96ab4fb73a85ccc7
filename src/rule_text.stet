// Rules as a teacher writes them, one to a line:
//
//     subtract (grades 1-5): a - b -> [a - b] if a is whole, a >= b
import scan { ParseError, Scanner }
import ./reading { Reader, letters }
import ./rules { Book, Condition, Grade, Grades, Property, Relation, Rule }
import ./terms { Store, Term }
import ./writing { to_text }

const digits = ascii_set("0123456789")

pub fn parse(text: Str) -> Book {
  var book = Book(), at: Size = 0, line_number = 0
  while at < text.size {
    line = reading.next_line(text, edit at).utf8_lossy()
    line_number += 1
    read_line(line, edit book) catch e { fail ParseError { ..e, line: line_number } }
  }

  book
}

// Teachers' files may already have `or` for o times r, so that reading is tried first.
fn read_line(line: Str, edit book: Book) {
  read_rule(line, edit book, has_alternatives: false) catch _ {
    read_rule(line, edit book, has_alternatives: true)
  }
}

fn read_rule(line: Str, edit book: Book, has_alternatives: Bool) {
  var reader = Reader(line, is_rule: true)
  if reader.input.skip_to_token() is none { return }

  name = reader.input.eat_until('(').trim()
  grades = read_grades(edit reader.input)
  reader.input.expect_token(":")
  pattern = reader.statement(edit book.store)
  reader.input.expect_token("->")
  replacement = if has_alternatives {
    reader.alternatives(edit book.store)
  } else {
    reader.statement(edit book.store)
  }

  var conditions = List<Condition>()
  if reader.input.eat_keyword("if", letters) {
    conditions.push(read_condition(edit reader, edit book.store))
    while reader.input.eat_token(",") {
      conditions.push(read_condition(edit reader, edit book.store))
    }
  }

  reader.expect_end()
  book.add(Rule { name, grades, pattern, replacement, conditions }) catch flaw {
    fail reader.input.error_at(0, flaw.message)
  }
}

fn read_grades(edit input: Scanner) -> Grades {
  if not (input.eat_token("(") and (input.eat_token("grades") or input.eat_token("grade"))) {
    fail input.error("expected the rule's grades, as in (grade 3), (grades 3-5) or (grades 3+)")
  }

  lowest = read_grade(edit input)
  highest = if input.eat_token("+") {
    rules.top_grade
  } else if input.eat_token("-") {
    read_grade(edit input)
  } else {
    lowest
  }

  input.expect_token(")")
  Grades { lowest, highest }
}

pub fn read_grade(edit input: Scanner) -> Grade {
  _ = input.skip_to_token()
  start = input.offset()
  if input.eat_word(digits).to_int() is some(number) and u8.of(number) is some(grade) {
    return grade
  }

  fail input.error_at(start, "expected a grade from 0 to {rules.top_grade}")
}

fn read_condition(edit reader: Reader, edit store: Store) -> Condition {
  if reader.input.eat_keyword("nothing else applies", letters) { return :nothing_else_applies }

  subject = reader.expression(edit store)
  if reader.input.eat_keyword("is", letters) {
    is_wanted = not reader.input.eat_keyword("not", letters)
    for property in Property.all {
      if reader.input.eat_keyword(property.name, letters) {
        return :has(subject, property, is_wanted)
      }
    }

    fail reader.input.error("expected number, whole, letter or constant")
  }

  for relation in Relation.all {
    if reader.input.eat_token(relation.symbol) {
      return :compares(subject, relation, reader.expression(edit store))
    }
  }

  fail reader.input.error("expected `is` or a comparison")
}

pub fn write_book(book: Book) -> Text {
  book.rules.map(rule => write_rule(book.store, rule) + "\n").join("")
}

pub fn write_rule(store: Store, rule: Rule) -> Text {
  var out = "{rule.name} ({write_grades(rule.grades)}): "
  out.add("{to_text(store, rule.pattern)} -> {write_replacement(store, rule.replacement)}")
  for at, condition in rule.conditions {
    out.add(if at == 0 { " if " } else { ", " })
    out.add(write_condition(store, condition))
  }

  out
}

// Among alternatives, o times r is written with a space, so that it reads back.
fn write_replacement(store: Store, replacement: Term) -> Text {
  equations = store.children(replacement)
  if store.kind(replacement) is not :alternatives or equations.is_empty() {
    return to_text(store, replacement)
  }

  equations.map(equation => to_text(store, equation).replace("or", "o r")).join(" or ")
}

fn write_grades(grades: Grades) -> Text {
  if grades.lowest == grades.highest { return "grade {grades.lowest}" }
  if grades.highest == rules.top_grade { return "grades {grades.lowest}+" }
  "grades {grades.lowest}-{grades.highest}"
}

pub fn write_condition(store: Store, condition: Condition) -> Text {
  match condition {
    :has(subject, property, true) => "{to_text(store, subject)} is {property.name}"
    :has(subject, property, false) => "{to_text(store, subject)} is not {property.name}"
    :compares(left, relation, right) =>
      "{to_text(store, left)} {relation.symbol} {to_text(store, right)}"
    :nothing_else_applies => "nothing else applies"
  }
}

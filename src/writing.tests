import random
import ./lines { Line }
import ./plain_writing
import ./reading
import ./samples

test "the usual notation is kept" {
  text = each(
    "2x - 3y = -4",
    "5 - (-3) - 0",
    "-(x + 1) - (-x)",
    "2/3 * 3/4 * (-1/2)",
    "-(1/2)x + 3x/4",
    "2x * 3x * x",
    "(x + 1)(x - 1)^2",
    "(-2)^2 - 2^2 + (2/3)^(-1)",
    "x^2 y/(2z)",
  )
  var store = Store()
  term = reading.parse(text, edit store)
  expect to_text(store, term) == text
}

test "what's written reads back as the same term" (seed: u32) {
  var rng = random.new(seed), store = Store()
  for _ in 0..10 {
    term = reading.parse(samples.algebra(edit rng, 4), edit store)
    expect reading.parse(to_text(store, term), edit store) == term
  }
}

test "a term reads back even if it's as deep as any can be" {
  var store = Store()
  (kind, is_on_left) = (each(Kind.negation, :power, :quotient), each(true, false))
  var term = store.negate(store.build(:quotient, [store.whole(3), store.whole(4)]))
  while store.depth(term) < terms.max_nesting {
    other = store.letter('x')
    term =
      store.build(kind, if is_on_left or kind is :negation { [term, other] } else { [other, term] })
  }

  expect reading.parse(to_text(store, term), edit store) == term
}

test "copying from earlier lines gives what the plain writer does" (seed: u32) {
  var rng = random.new(seed), store = Store(), writer = Writer()
  leaves: List<Str> = [
    "x", "y", "-x", "0", "12", "-1000", "-2/3", "-98765432109/2", "1234567890123",
  ]
  for depth in [1, 2, 3, 4, 3, 2, 1] {
    other_side = if rng.chance(0.3) { "= {samples.expression(edit rng, leaves, 1)}" } else { "" }
    term = reading.parse(samples.expression(edit rng, leaves, depth) + other_side, edit store)
    line = Line(store, term)
    var out = Buffer()
    writer.catch_up(store)
    size = writer.measure(store, line.kind, line.parts())
    out.make_room(size)
    out.size = writer.put_parts(store, line.kind, line.parts(), edit out.bytes, 0)
    expect out.size == size
    expect out.written().utf8() == plain_writing.to_text(store, term)
  }
}

test "a product never spells a function, in any capitals" {
  var store = Store()
  (name, form) = (each(reading.function_names), each("_", "2 * _^2", "y * _ * z", "_/(x + 1)"))
  for word in samples.in_any_capitals(name) {
    factors = word.char_list().map(letter => "{letter}").join(" * ")
    term = reading.parse(form.replace("_", factors), edit store)
    written = to_text(store, term)
    expect (written, written.lower_ascii().contains(name)) == (written, false)
    expect reading.parse(written, edit store) == term
  }
}

import random
import ./reading
import ./samples

test "a line changes as its term does" (seed: u32) {
  var rng = random.new(seed), store = Store()
  sum = List.filled_by(2 + rng.below(max_parts), _ => samples.algebra(edit rng, 0)).join(" + ")
  var term = reading.parse(if rng.chance(0.2) { "{sum} = 1/0" } else { sum }, edit store)
  var line = Line(store, term)
  while line.count > 1 {
    part = reading.parse(samples.algebra(edit rng, 1), edit store)
    (earlier, later) = (rng.below(line.count), rng.below(line.count))
    if line.kind is :sum and earlier < later {
      line.replace_pair(edit store, earlier, later, part)
      term = store.replace_pair(term, earlier, later, part)
    } else {
      line.replace(edit store, earlier, part)
      term = store.replace_part(term, earlier, part)
    }

    expect line.to_term(edit store) == term and line.parts() == Line(store, term).parts()
    summary = line.summary(store)
    expect summary.size == store.size(term) and summary.is_undefined == store.is_undefined(term)
    expect summary.hash == store.unordered_hash(term)
    if rng.chance(0.1) { break }
  }
}

test "a line is too deep when its term is" {
  var store = Store()
  x = store.letter('x')
  var deep = x
  for _ in 0..terms.max_nesting + 1 {
    for term in [deep, store.join(:sum, x, deep), store.join(:equation, deep, x)] {
      expect Line(store, term).summary(store).is_too_deep == store.is_too_deep(term)
    }

    deep = store.join(:power, x, deep)
  }
}

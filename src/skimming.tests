import random
import ./samples

// Returns whether the line was skimmed.
fn compare(line: Str) -> Bool {
  var store = Store(), pending = List<Term>()
  term = skim(line, edit store, edit pending) else return false
  expect (line, reading.parse(line, edit store)) == (line, term)
  true
}

test "ordinary exercises are skimmed" {
  expect compare(
    each(
      "20 - (2 + 3) × 12 ÷ 4",
      " 2/3 ÷ 4/9 - 0.25  # harder \r + 1",
      "1/2 / -3/4 * -2x",
      "-2(x+3)=5x - -4",
      "12x^5 y/(8x^-2y³)",
      "2147483647(a - b)²",
    )
  )
}

test "what's skimmed is what the reader reads" (seed: u32) {
  var rng = random.new(seed)
  expect compare(samples.algebra(edit rng, 3))

  operands: List<Str> = [
    "1", "20", "0.50", "x", "y", "3x", "(x - 1)", "(2)", "2147483648", "l", "n",
  ]
  joints: List<Str> = [
    "+", "-", " - ", "*", " × ", "/", " / ", "/ ", " /", "÷", "^", "²", "", " ", "=",
  ]
  oddities: List<Str> = ["-", "-", "-", "(", ")", "[", ".", "\t", "#", ">", "·", "−", " "]
  for _ in 0..100 {
    var line = samples.pick(edit rng, operands)
    for _ in 0..rng.below(5) {
      for choices in [oddities, joints, oddities, operands] {
        if choices != oddities or rng.chance(0.1) { line += samples.pick(edit rng, choices) }
      }
    }

    _ = compare(line)
  }
}

test "any text is skimmed rightly or not at all" (line: Text) { _ = compare(line) }

test "text after a comment's line is left to the reader" { expect not compare("a#\na") }

test "deep nesting is left to the reader" {
  expect not compare(each("(", "-", "2^", "2/", "2 / ", "2*-(").repeat(70_000) + "1")
}

import random { Rng }
import ./samples

// Returns the grade of an exercise below the line, where grade 9 was set above it.
fn grade_after(line: Str) -> Grade? {
  var position = Position { grade: 9 }
  _ = position.pass(line) catch _ { none }
  position.pass("3 - 5") catch _ { none }
}

// Makes at most one slip of the fingers, and types some letters as capitals.
fn mistyped(edit rng: Rng, word: Str) -> Text {
  var typed = word.char_list()
  strays = "abdegrsxz4 -ä".char_list()
  (at, stray) = (rng.below(typed.size), strays[rng.below(strays.size)])
  match rng.below(5) {
    0 => _ = typed.remove(at)
    1 => typed.insert(at, stray)
    2 => typed[at] = stray
    3 if at > 0 => typed.swap(at - 1, at)
    else => {}
  }

  typed.map(c => if rng.chance(0.2) { "{c}".upper_ascii() } else { "{c}" }).join("")
}

test "a line that's meant to set the grade sets it, or leaves none" (seed: u32) {
  var rng = random.new(seed)
  forms: List<Str> = [
    "_ 1",
    "_1",
    "  _ 1: # easy",
    "1st _",
    "First _",
    "(_ 1)",
    "- _ 1",
    "\u{feff}_ 1",
    "\u{a0}_ 1",
  ]
  for form in forms {
    line = form.replace("_", mistyped(edit rng, "grade"))
    expect (line, grade_after(line)) is (_, none | some(1))
  }
}

test "any other line leaves the grade as it was" (seed: u32) {
  var rng = random.new(seed)
  exercise = samples.expression(edit rng, ["g", "r", "2gr", "ade", "rad", "R^2"], 2)
  for line in ["", "# grade 1", exercise, "{exercise} +", "{exercise} # from grade 1"] {
    expect (line, grade_after(line)) == (line, 9)
  }
}

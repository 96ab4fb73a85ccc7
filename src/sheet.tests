import random { Rng }
import unicode
import ./samples

// Returns the grade of an exercise below the line, where grade 9 was set above it.
fn grade_after(line: Str) -> Grade? {
  var position = SheetPosition { grade: 9 }
  _ = position.pass(line) catch _ { none }
  position.pass("3 - 5") catch _ { none }
}

// Makes at most one slip of the fingers, and types some letters as capitals.
fn mistyped(edit rng: Rng, word: Str) -> Text {
  var typed = word.char_list()
  strays = "abdegrsxz4 -ä".char_list()
  (at, stray) = (rng.below(typed.size), strays[rng.below(strays.size)])
  match rng.below(5) {
    0 => _ = typed.remove(at)
    1 => typed.insert(at, stray)
    2 => typed[at] = stray
    3 if at > 0 => typed.swap(at - 1, at)
    else => {}
  }

  typed.map(c => if rng.chance(0.2) { "{c}".upper_ascii() } else { "{c}" }).join("")
}

test "a line that's meant to set the grade sets it, or leaves none" (seed: u32) {
  var rng = random.new(seed)
  forms: List<Str> = [
    "_ 1",
    "_1",
    "  _ 1: # easy",
    "1st _",
    "First _",
    "(_ 1)",
    "- _ 1",
    "\u{feff}_ 1",
    "\u{a0}_ 1",
  ]
  for form in forms {
    line = form.replace("_", mistyped(edit rng, "grade"))
    expect (line, grade_after(line)) is (_, none | some(1))
  }
}

test "any other line leaves the grade as it was" (seed: u32) {
  var rng = random.new(seed)
  exercise = samples.expression(edit rng, ["g", "r", "2gr", "ade", "rad", "R^2"], 2)
  for line in ["", "# grade 1", exercise, "{exercise} +", "{exercise} # from grade 1"] {
    expect (line, grade_after(line)) == (line, 9)
  }
}

test "a line is a heading just if it begins with four letters that no bracket follows" (seed: u32) {
  var rng = random.new(seed)
  letters = ["x", "y", "K", "x", "y", "K", "g", "R", "é", "Ж", "\u{308}", "\u{93e}"]
  indent = samples.pick(edit rng, ["", "", "", "  ", "\t", "\u{a0}", "\u{feff}"])
  for count in 0..=7 {
    word = List.filled_by(count, _ => samples.pick(edit rng, letters)).join("")
    for ending in [" 3", "3", ":", " + 1", "²", "×y", " (x)", "2abcd", "(x)", "[x]", "(x)yyyy"] {
      line = indent + word + ending
      var position = SheetPosition { grade: 9 }
      is_reported = {
        _ = position.pass(line)
        false
      } catch _ {
        true
      }

      is_heading = count >= 4 and ending[0] is not '(' | '['
      expect (line, is_reported, position.exercise_count, position.grade)
        == if is_heading { (line, true, 0, none) } else { (line, false, 1, 9) }
    }
  }
}

test "a word of any alphabet's letters and marks ends the grade, however it's stored" (seed: u32) {
  var rng = random.new(seed)
  word = List
    .filled_by(4 + rng.below(3), _ => {
      category = samples.pick(edit rng, ["Lu", "Ll", "Lo", "Mn", "Mc", "Me"])
      ranges = unicode.category_ranges(category) else panic("it's a category")
      at = 2 * rng.below(ranges.size / 2)
      code = ranges[at] + rng.below(ranges[at + 1] - ranges[at] + 1)
      "{Char.of(u32(code)) else panic("it's a character")}"
    })
    .join("")

  for line in [word, unicode.nfd(word), "{word} 3"] {
    expect (line, grade_after(line)) == (line, none)
  }
}

test "a mistyped grade line keeps its own message, though it begins as a heading does" {
  (line, message) = each(
    ("Garde 1", "to set the grade, write a line such as `grade 7`"),
    ("First grade", "to set the grade, write a line such as `grade 7`"),
    ("grade one", "expected a grade from 0 to 255"),
    ("Grade 1 fractions", "a grade goes on a line of its own"),
  )
  var position = SheetPosition { grade: 9 }
  _ = position.pass(line) catch e {
    expect e.message == message
    return
  }

  panic("the line wasn't reported")
}

expect grade_after("abcd + 1") is none
expect grade_after("Yr 3") == 9

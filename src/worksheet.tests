import random
import ./fraction { Fraction }
import ./reading
import ./samples
import ./sheet { Sheet }
import ./solving { Pupil }
import ./starter

test "a line is worked the same way, whatever its worksheet did before" (seed: u32) {
  var rng = random.new(seed)
  grades = List.filled_by(2, _ => "grade {3 + rng.below(7)}")
  others: List<Str> = [grades[0], grades[1], grades[0], grades[1], "grade x", "", " # 1", "1 +"]
  lines = List.filled_by(30, _ => {
    if rng.chance(0.3) { samples.pick(edit rng, others) } else { samples.algebra(edit rng, 2) }
  })

  limits = Limits { max_steps: 40, max_size: 80 }
  var alone = Sheet(starter.book(), 9), together = copy alone
  expected = lines.map(line => {
    var fresh = Worksheet(limits)
    solving.printed(edit fresh, alone.jobs("{line}\n"))
  })

  jobs = together.jobs(lines.join("\r\n") + "\n")
  for room in [Room {}, Room { store_bytes: rng.below(5000), printed_bytes: rng.below(2000) }] {
    var worksheet = Worksheet(limits, room)
    expect solving.printed(edit worksheet, jobs) == expected.join("")
  }
}

test "a function is refused in the same way in any capitals" {
  // Square brackets are too unusual to be skimmed, so this tries both readers.
  (name, form) = (each(reading.function_names), each("_(4)", "2_ x", "1 + y_(x)", "[1 + _(x)]"))
  refusal = Pupil(starter.book(), 3).solution(form.replace("_", name))
  expect refusal.starts_with("functions such as {name} aren't supported")
  for word in samples.in_any_capitals(name) {
    expect Pupil(starter.book(), 3).solution(form.replace("_", word)) == refusal
  }
}

test "only a result that's a single number, with a decimal that ends, is written as one" {
  (grade, exercise, result) = each(
    (5, "0.1 ÷ 0.3", "1/3"),
    (6, "-0.5/3", "-1/6"),
    (5, "0.5 - 0.5", "0"),
    (8, "0.1^12", "0.000000000001"),
    (5, "12345678901234567890.5 + 1", "12345678901234567891.5"),
    (8, "(x - 0.5)/(x - 0.5) - 0.5", "0.5, provided that x - 1/2 isn't 0"),
    (6, "0.5 + 0.25 + x", "3/4 + x"),
    (5, "0.5 + 0.25 = 0.75", "3/4 = 3/4"),
    (7, "x + 0y = 0.5", "x = 1/2"),
    (3, "2.0/4", "2/4, since no rule for grade 3 applies"),
    (5, "0.5/0", "undefined, because it divides by 0 or has 0^0"),
  )
  expect Pupil(starter.book(), u8(grade)).ending(exercise) == "Result: {result}"
}

test "a decimal that's far longer than its working is written in full" {
  decimal = Pupil(starter.book(), 8).ending("0.5^4000").trim_prefix("Result: ")
  expect decimal.size == 4002 and decimal.starts_with("0.000") and decimal.ends_with("625")
}

// Returns a solution's lines from below its heading, with each answer's decimals as fractions.
fn in_fractions(printed: Str) -> List<Text> {
  printed.trim().lines()[1..].map(line => {
    if not line.starts_with("  Re") and not line.starts_with("  Stopped: x") { return "{line}" }
    line.split(' ')
      .map(word => {
        number = word.trim_prefix("-").trim_suffix(",")
        value = Fraction.from_decimal(number) else return "{word}"
        word.replace(number, value.text())
      })
      .join(" ")
  })
}

test "typing decimals changes nothing but how an answer's numbers are written" (seed: u32) {
  var rng = random.new(seed)
  var pupil = Pupil(starter.book(), u8(rng.below(10)), Limits { max_steps: 40, max_size: 80 })
  for _ in 0..10 {
    leaves: List<Str> = ["x", "0", "3", "-2", "1/2", "-5/4", "1/3"]
    sides = List.filled_by(1 + rng.below(2), at => samples.expression(edit rng, leaves, 2 - at))
    exercise = sides.join(" = ")
    typed = exercise.replace("1/2", "0.5").replace("5/4", "1.250").replace("(3)", "(3.0)")

    plain = pupil.solution("{exercise} # 0.5")
    decimal = pupil.solution(typed)
    expect in_fractions(decimal).join("\n") == plain.trim().lines()[1..].join("\n")
  }
}

import random
import ./reading
import ./samples
import ./sheet { Sheet }
import ./solving
import ./starter

test "a line is worked the same way, whatever its worksheet did before" (seed: u32) {
  var rng = random.new(seed)
  grades = List.filled_by(2, _ => "grade {3 + rng.below(7)}")
  others: List<Str> = [grades[0], grades[1], grades[0], grades[1], "grade x", "", " # 1", "1 +"]
  lines = List.filled_by(30, _ => {
    if rng.chance(0.3) { samples.pick(edit rng, others) } else { samples.algebra(edit rng, 2) }
  })

  limits = Limits { max_steps: 40, max_size: 80 }
  var alone = Sheet(starter.book(), 9), together = copy alone
  expected = lines.map(line => {
    var fresh = Worksheet(limits)
    solving.printed(edit fresh, alone.jobs("{line}\n"))
  })

  jobs = together.jobs(lines.join("\r\n") + "\n")
  for room in [Room {}, Room { store_bytes: rng.below(5000), printed_bytes: rng.below(2000) }] {
    var worksheet = Worksheet(limits, room)
    expect solving.printed(edit worksheet, jobs) == expected.join("")
  }
}

fn printed(line: Str) -> Text {
  var lines = Sheet(starter.book(), 3), worksheet = Worksheet(Limits {})
  solving.printed(edit worksheet, lines.jobs(line))
}

test "a function is refused in the same way in any capitals" {
  // Square brackets are too unusual to be skimmed, so this tries both readers.
  (name, form) = (each(reading.function_names), each("_(4)", "2_ x", "1 + y_(x)", "[1 + _(x)]"))
  refusal = printed(form.replace("_", name))
  expect refusal.starts_with("functions such as {name} aren't supported")
  for word in samples.in_any_capitals(name) { expect printed(form.replace("_", word)) == refusal }
}

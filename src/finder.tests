import random { Rng }
import ./compiler
import ./reading
import ./rule_text
import ./samples

// Returns the name of the rule for the expression's first step.
fn first_rule(listed: [Text], expression: Str) -> Text? {
  machine = compiler.compile(rule_text.parse(listed.join("\n")), 1)
  var store = copy machine.store, search = Finder(100)
  search.forget(machine)
  term = reading.parse(expression, edit store)
  var line = Line(store, term)
  :stepped(rule) = search.step(machine, edit store, edit line) else return none
  machine.rules[rule].name
}

fn some_parts(edit rng: Rng, choices: [Str], count: Int) -> List<Text> {
  List.filled_by(count, _ => "({samples.pick(edit rng, choices)})")
}

// This asks nothing of the plain solver. Patterns of three parts need the whole machine, and over
// 64 rules need a second screen. A sum of over 16 terms isn't kept as a row.
test "the earliest rule that matches alone wins, in any order of the terms" (seed: u32) {
  var rng = random.new(seed)
  joint = samples.pick(edit rng, [" + ", " * "])
  (wanted, offered): (List<Str>, List<Str>) = if joint == " + " {
    (
      ["a", "-a", "2a", "ab", "a/c", "b/c", "a^2", "1"],
      ["x", "-x", "2x", "-2x", "3xy", "y * 2", "x^2", "1", "1/3", "x/3"],
    )
  } else {
    (
      ["a", "a", "-a", "a^b", "a + b", "a - b", "2"],
      ["x", "y", "-x", "x^2", "x + 1", "1 + x", "x - 1", "2", "3"],
    )
  }

  listed = List.filled_by(6, at => {
    pattern = some_parts(edit rng, wanted, if rng.chance(0.15) { 3 } else { 2 }).join(joint)
    samples.rule("{pattern} -> 7", "rule {at}")
  })

  unused = List.filled_by(
    [0, 0, 58, 59][rng.below(4)],
    at => samples.rule("a{joint}{100 + at} -> 7", "unused"),
  )
  padding = List.filled_by([0, 0, 12][rng.below(3)], at => "{Char(u8('A' + at))}")
  var parts = some_parts(edit rng, offered, 2 + rng.below(5)) + padding
  earliest = listed.filter_map(rule => first_rule([rule], parts.join(joint))).first()
  for _ in 0..3 {
    rng.shuffle(edit parts)
    expect (listed, parts, first_rule(unused + listed, parts.join(joint)))
      == (listed, parts, earliest)
  }
}

test "the last of many rules is found" {
  count = each(63, 64, 65)
  listed = List.filled_by(count, at => samples.rule("a + {at} -> a", "rule {at}"))
  expect first_rule(listed, "x + {count - 1}") == "rule {count - 1}"
  expect first_rule(listed, "{count - 1} + x + {count - 2}") == "rule {count - 2}"
}

// This asks nothing of the plain solver either, which stores a minus sign as the program does.
test "a rule that applies to a product that's added applies to it when it's subtracted" (
  seed: u32,
) {
  var rng = random.new(seed)
  wanted: List<Str> = ["a", "b", "-b", "b/c", "b^c", "b + c", "1", "2", "1/2", "-2"]
  offered: List<Str> = ["x", "-x", "2^x", "x + 1", "0", "1", "2", "7", "1/2", "-2", "12345678901"]
  conditions: List<Str> = ["a >= 0", "a > 1", "a < 0", "a is whole", "nothing else applies"]
  for _ in 0..30 {
    pattern = "a * {some_parts(edit rng, wanted, 1 + rng.below(2)).join(" * ")}"
    replacement = samples.pick(edit rng, ["a", "0", "[a + 1]", "[sqrt(a)]"])
    condition: Text = if rng.chance(0.3) { "" } else { "if {samples.pick(edit rng, conditions)}" }
    rule = samples.rule("{pattern} -> {replacement} {condition}")
    product = some_parts(edit rng, offered, 2 + rng.below(3)).join(" * ")
    if first_rule([rule], "20 + {product}") is none { continue }

    for form in ["20 - _", "20 - (_)", "-_ + 20", "y = 1/(20 - _)"] {
      exercise = form.replace("_", product)
      expect (rule, exercise, first_rule([rule], exercise)) == (rule, exercise, "r")
    }
  }
}

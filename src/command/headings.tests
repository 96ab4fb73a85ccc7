// Headings and mistyped `grade` lines, which end the grade above them.
import random
import server/scenarios { CommandResult, run_command }
import ../main { with_tool }
import ../samples

test "no exercise below a heading is worked until a grade line says whose it is" with scenarios {
  input = "grade 7\n5 - 8\nKindergarten\n5 - 8\ngrade 0\n5 - 3\n"
  stdout = """
    Exercise 1 (grade 7): 5 - 8
          5 - 8
       1. -3   [add signed numbers]
      Result: -3

    Exercise 3 (grade 0): 5 - 3
          5 - 3
       1. 2   [subtract]
      Result: 2

    """
  stderr = """
    algebra: standard input, line 3, column 1: this looks like a heading, but a title begins with `#`, and kindergarten is `grade 0`
    algebra: standard input, line 4, column 1: this has no grade, so put a line such as `grade 7` above it

    """
  with_tool(() => {
    expect run_command("solve", input: input) == CommandResult { exit_code: 1, stdout, stderr }
  })
}

test "a heading ends the grade that --grade gave" with scenarios {
  input = "2^3\n  YEAR 3 - times tables\n2^3\n4 + 4\ngrade 3\n2 * 3\n"
  stdout = """
    Exercise 1 (grade 9): 2^3
          2^3
       1. 8   [work out the power]
      Result: 8

    Exercise 4 (grade 3): 2 * 3
          2 * 3
       1. 6   [multiply]
      Result: 6

    """
  with_tool(() => {
    outcome = run_command("solve --grade 9", input: input)
    expect (outcome.exit_code, outcome.stdout) == (1, stdout)
    expect outcome.stderr.contains("line 2, column 3: this looks like a heading")
  })
}

test "products of letters and comments aren't headings" with scenarios {
  input = "Grade 8\n# Products\nxyz\n2abcd\na b c d + 1\n2 + 3  # Kindergarten could do this\n"
  stdout = """
    Exercise 1 (grade 8): xyz
          xyz
      Result: xyz, since no rule for grade 8 applies

    Exercise 2 (grade 8): 2abcd
          2abcd
      Result: 2abcd, since no rule for grade 8 applies

    Exercise 3 (grade 8): a b c d + 1
          abcd + 1
      Result: abcd + 1, since no rule for grade 8 applies

    Exercise 4 (grade 8): 2 + 3
          2 + 3
       1. 5   [add]
      Result: 5

    """
  with_tool(() => {
    expect run_command("solve", input: input) == CommandResult { stdout }
  })
}

test "each exercise is worked at the grade above it, unless a heading is nearer" (seed: u32)
    with scenarios {
  var rng = random.new(seed)
  var input = "", expected = List<Text>(), grade: Int? = 9, number = 0
  for _ in 0..rng.below(60) {
    match rng.below(5) {
      0 => {
        stated = rng.below(10)
        input.add("grade {stated}\n")
        grade = stated
      }
      1 => {
        input.add(samples.pick(edit rng, ["Kindergarten\n", " Year 3\n", "Sums\n", "Zählen:\n"]))
        grade = none
      }
      2 => input.add("# Fractions {"-".repeat(rng.below(3000))}\n")  // This may begin a new batch.
      else => {
        input.add("5 - 8\n")
        number += 1
        if grade is some(own) { expected.push("Exercise {number} (grade {own}): 5 - 8") }
      }
    }
  }

  with_tool(() => {
    printed = run_command("solve --grade 9", input: input).stdout
    expect printed.lines().filter(line => line.starts_with("Exercise")).join("\n")
      == expected.join("\n")
  })
}

test "a heading with a combining mark ends the grade" with scenarios {
  input = "grade 9\n2 + 3\nU\u{308}bungen\n3 - 5\ngrade 9\nअभ्यास\n3 - 5\ngrade 1\n2 + 2\n"
  stdout = """
    Exercise 1 (grade 9): 2 + 3
          2 + 3
       1. 5   [add]
      Result: 5

    Exercise 4 (grade 1): 2 + 2
          2 + 2
       1. 4   [add]
      Result: 4

    """
  with_tool(() => {
    outcome = run_command("solve", input: input)
    expect (outcome.exit_code, outcome.stdout) == (1, stdout)
    expect outcome.stderr.count("this looks like a heading") == 2
  })
}

test "no exercise is worked at the old grade after a misspelled grade line" with scenarios {
  line = each("Garde 1", "gRADE 1", "1st grade", "\u{feff}grade 1")
  with_tool(() => {
    outcome = run_command("solve", input: "grade 9\n{line}\n3 - 5\n")
    expect (outcome.exit_code, outcome.stdout) == (1, "")
  })
}

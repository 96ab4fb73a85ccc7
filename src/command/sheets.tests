// Reading a sheet, line by line.
import random
import server/scenarios { CommandResult, run_command }
import ../main { with_tool }
import ../samples

test "each exercise is worked with its own grade's rules" with scenarios {
  stdout = """
    Exercise 1 (grade 1): 2 × 3
          2 * 3
      Result: 2 * 3, since no rule for grade 1 applies

    Exercise 2 (grade 3): 2 × 3 + 0.5 * 2
          2 * 3 + 1/2 * 2
       1. 6 + 1/2 * 2   [multiply]
      Result: 6 + 1/2 * 2

    """
  with_tool(() => {
    expect run_command("solve sheet --grade 9") == CommandResult { stdout }
  })
}

test "a mistyped line is reported, and no grade is guessed" with scenarios {
  stderr = """
    algebra: standard input, line 2, column 4: expected a number, a letter or a parenthesis
    algebra: standard input, line 4, column 7: expected a grade from 0 to 255
    algebra: standard input, line 5, column 1: this has no grade, so put a line such as `grade 7` above it

    """
  stdout = "\nExercise 2 (grade 9): 7\n      7\n  Result: 7, since no rule for grade 9 applies\n"
  with_tool(() => {
    expect run_command("solve", input: "grade 9\n1 +\n7\ngrade one\n3 - 5\n")
      == CommandResult { exit_code: 1, stdout, stderr }
  })
}

test "an exercise that's refused keeps its number, and the rest of the file is worked"
    with scenarios {
  typed = "# Monday\r\ngrade 3\r\n6 × 7\r\n1/2x\r\nGarde 1\r\n6 × 7\r\ngrade 1\r\n9 - 4\r\n"
  stdout = """
    Exercise 1 (grade 3): 6 × 7
          6 * 7
       1. 42   [multiply]
      Result: 42

    Exercise 4 (grade 1): 9 - 4
          9 - 4
       1. 5   [subtract]
      Result: 5

    """
  with_tool(() => {
    scenarios.write_file("sheet.txt", typed)
    outcome = run_command("solve sheet.txt")
    expect (outcome.exit_code, outcome.stdout) == (1, stdout)
    expect outcome.stderr.contains("parentheses")
  })
}

test "a function with a capital letter is refused" with scenarios {
  stdout = """
    Exercise 1 (grade 9): 2 + 3
          2 + 3
       1. 5   [add]
      Result: 5

    Exercise 4 (grade 9): 4 + 4
          4 + 4
       1. 8   [add]
      Result: 8

    """
  stderr = """
    algebra: standard input, line 3, column 1: functions such as sqrt aren't supported
    algebra: standard input, line 4, column 2: functions such as sin aren't supported

    """
  with_tool(() => {
    expect run_command("solve", input: "grade 9\n2 + 3\nSqrt(4)\n2SIN(x)\n4 + 4\n")
      == CommandResult { exit_code: 1, stdout, stderr }
  })
}

test "a long sheet is printed in order, though several cores work on it" with scenarios {
  var input = "", stdout = "", stderr = ""
  for number in 1..=400 {
    grade = 1 + number % 3
    exercise = if number % 70 == 0 { "{number} +" } else { "{number} + 1" }
    input.add("grade {grade}\n{exercise}\n#{"-".repeat(if number == 300 { 9000 } else { 50 })}\n")
    if number % 70 == 0 {
      stderr.add("algebra: standard input, line {3 * number - 1}, column {exercise.size + 1}: ")
      stderr.add("expected a number, a letter or a parenthesis\n")
    } else {
      stdout.add("\nExercise {number} (grade {grade}): {exercise}\n      {exercise}\n")
      stdout.add("   1. {number + 1}   [add]\n  Result: {number + 1}\n")
    }
  }

  with_tool(() => {
    expect run_command("solve", input: input)
      == CommandResult { exit_code: 1, stdout: stdout[1..], stderr }
  })
}

test "lines that end in a lone CR are neither joined nor lost" with scenarios {
  with_tool(() => {
    outcome = run_command("solve --grade 6", input: "1 + 1\r-2 + 3 # easy\r4 + 4\r")
    expect outcome.stdout.lines().filter_map(line => line.strip_prefix("  Result: ")).join(" ")
      == "2 1 8"

    scenarios.write_file("from-a-mac", "# Mine\radd (grades 1+): a + b -> [a + b]\r")
    expect run_command("rules --rules from-a-mac").stdout == "add (grades 1+): a + b -> [a + b]\n"
  })
}

test "a file means the same however its lines end" (seed: u32) with scenarios {
  var rng = random.new(seed)
  (arguments, choices): (Str, List<Str>) = if rng.chance(0.5) {
    ("solve lines --grade 6", ["", "# Mine", "grade 1", "3 - 5", "-2 + 3 # easy", "1 +"])
  } else {
    ("rules --rules lines", ["", "# Mine", "r (grade 1): a + 0 -> a", "r (grade 2): a -> b"])
  }

  lines = List.filled_by(rng.below(8), _ => samples.pick(edit rng, choices))
  with_tool(() => {
    outcomes = ["\n", "\r\n", "\r"].map(ending => {
      scenarios.write_file("lines", lines.join(ending))
      run_command(arguments)
    })

    expect outcomes[1] == outcomes[0]
    expect outcomes[2] == outcomes[0]
  })
}

// Solutions that loop, or that reach `--max-steps` or `--max-size`.
import server/scenarios { CommandResult, run_command }
import ../main { with_tool }
import ../solver

test "a loop is stopped and named, and the next exercise is still worked" with scenarios {
  stdout = """
    Exercise 1 (grade 9): (1 + 1)(x + y)
          (1 + 1)(x + y)
       1. 2(x + y)   [add]
       2. 2x + 2y    [expand]
       3. 2(x + y)   [factor]
      Stopped: step 3 returns to step 1. Looping rules:
          expand (grades 6+): a(b + c) -> ab + ac
          factor (grade 9): ab + ac -> a(b + c)

    Exercise 2 (grade 8): 2(x + y)
          2(x + y)
       1. 2x + 2y   [expand]
      Result: 2x + 2y

    """
  with_tool(() => {
    input = "(1 + 1)(x + y)\ngrade 8\n2(x + y)"
    expect run_command("solve --rules circular --grade 9", input: input)
      == CommandResult { exit_code: 1, stdout }
  })
}

test "a loop back to the exercise or to a step lists its rules with their grades" with scenarios {
  mine = """
    expand (grades 6+): a(b + c) -> ab + ac
    add (grades 1+): a + b -> [a + b]
    factor (grade 9): ab + ac -> a(b + c)
    swap (grade 2): a + b -> b + a
    """
  input = "grade 9\n(1 + 2)(m + n)\ngrade 8\n(1 + 2)(m + n)\ngrade 2\nm + n\n"
  stdout = """
    Exercise 1 (grade 9): (1 + 2)(m + n)
          (1 + 2)(m + n)
       1. 3(m + n)   [add]
       2. 3m + 3n    [expand]
       3. 3(m + n)   [factor]
      Stopped: step 3 returns to step 1. Looping rules:
          expand (grades 6+): a(b + c) -> ab + ac
          factor (grade 9): ab + ac -> a(b + c)

    Exercise 2 (grade 8): (1 + 2)(m + n)
          (1 + 2)(m + n)
       1. 3(m + n)   [add]
       2. 3m + 3n    [expand]
      Result: 3m + 3n

    Exercise 3 (grade 2): m + n
          m + n
       1. n + m   [swap]
      Stopped: step 1 returns to the exercise. Looping rules:
          swap (grade 2): a + b -> b + a

    """
  with_tool(() => {
    scenarios.write_file("mine.rules", mine)
    expect run_command("solve --rules mine.rules", input: input)
      == CommandResult { exit_code: 1, stdout }
  })
}

test "each other ending says what happened" with scenarios {
  (arguments, input, exit_code, ending) = each(
    ("", "1/(x - x)", 0, "Result: undefined, because it divides by 0 or has 0^0\n"),
    ("--max-steps 1", "1 + 2 + 3", 1, "Stopped: still not finished after 1 step.\n"),
    (
      "--max-size 3",
      "2^10",
      1,
      "Stopped: the next step, [work out the power], is too large to write.\n",
    ),
  )
  with_tool(() => {
    outcome = run_command("solve --grade 8 {arguments}", input: input)
    expect outcome.exit_code == exit_code and outcome.stdout.ends_with(ending)
  })
}

test "a limit stops only the solutions that pass it" with scenarios {
  input = "1 + 2 + 3 + 4\n1 + 2 + 3\n2^40\n5/(3 - 3)\n"
  stdout = """
    Exercise 1 (grade 5): 1 + 2 + 3 + 4
          1 + 2 + 3 + 4
       1. 3 + 3 + 4   [add]
       2. 6 + 4       [add]
      Stopped: still not finished after 2 steps.

    Exercise 2 (grade 5): 1 + 2 + 3
          1 + 2 + 3
       1. 3 + 3   [add]
       2. 6       [add]
      Result: 6

    Exercise 3 (grade 5): 2^40
          2^40
      Stopped: the next step, [work out the power], is too large to write.

    Exercise 4 (grade 5): 5/(3 - 3)
          5/(3 - 3)
       1. 5/0   [subtract]
      Result: undefined, because it divides by 0 or has 0^0

    """
  with_tool(() => {
    expect run_command("solve --grade 5 --max-steps 2 --max-size 9", input: input)
      == CommandResult { exit_code: 1, stdout }
  })
}

test "a --max-size that's out of range is refused, with the range" with scenarios {
  size = each("9000000000000000000", "90000000000000000000", "100001", "0")
  stderr = "algebra: --max-size must be 1 to 100000 (see --help)\n"
  with_tool(() => {
    input = "grade 1\n2 + 3\nx^2 = 1\n4 + 4\n"
    expect run_command("solve --rules growing --max-size {size}", input: input)
      == CommandResult { exit_code: 2, stderr }
  })
}

test "a --max-size of 100,000 is accepted" with scenarios {
  stdout = "Exercise 1 (grade 1): 2 + 3\n      2 + 3\n   1. 5   [add]\n  Result: 5\n"
  with_tool(() => {
    expect run_command("solve --max-size 100000", input: "grade 1\n2 + 3\n")
      == CommandResult { stdout }
  })
}

test "at any --max-size that's accepted, a solution that keeps doubling stops alone"
    with scenarios {
  (rule, exercise) = each(
    ("a^2 -> (a/a)^2", "x^2 = 1"),
    ("a^2 -> (a^a)^2", "x^2"),
    ("a = b -> a + a = b + b", "x = y"),
    ("a = b -> a * a = b", "x + 1 = y"),
    ("x = a -> x = [a * a]", "x = 3"),
    ("x = a -> x = [a^a]", "x = 3"),
  )
  size = each(1, 100, solver.largest_max_size, solver.largest_max_size + 1, Int.max_value())
  with_tool(() => {
    scenarios.write_file("doubling", "add (grade 1): a + b -> [a + b]\ngrow (grade 1): {rule}")
    input = "grade 1\n2 + 3\n{exercise}\n4 + 4\n"
    outcome = run_command("solve --rules doubling --max-size {size}", input: input)
    endings = outcome.stdout.lines().filter(line => {
      line.starts_with("  Result") or line.starts_with("  Stopped")
    })

    stopped = "  Stopped: the next step, [grow], is too large to write."
    expect (outcome.exit_code, endings.join("\n"))
      == if size > 100_000 { (2, "") } else { (1, "  Result: 5\n{stopped}\n  Result: 8") }
  })
}

// What a result says about dividing by 0.
import server/scenarios { CommandResult, run_command }
import ../main { with_tool }

test "a result names what it assumes isn't zero" with scenarios {
  with_tool(() => {
    outcome = run_command("solve --grade 8", input: "x^2/x + y^0 = 2/2")
    expect outcome.stdout.ends_with("Result: x = 0, provided that x isn't 0 and y isn't 0\n")
  })
}

test "a result's proviso goes by an exponent's value, and not by how it's written" with scenarios {
  (input, result) = each(
    ("x^(-(-1)) = 0", "x = 0"),
    ("x^(-2 * -1)", "x^2"),
    ("x^(-n) * y^n + 0", "x^(-n) y^n, provided that x isn't 0"),
    ("x^(1 - 1)", "1, provided that x isn't 0"),
    ("x^(2 - 3) * x^2 = 0", "no solution"),
    ("x^(2 - 3) * x^2 = 0y", "x = 0, provided that x isn't 0"),
  )
  with_tool(() => {
    expect run_command("solve --grade 8", input: input).stdout.lines().last()
      == "  Result: {result}"
  })
}

test "a result has all of its provisos and digits, and is never rounded" with scenarios {
  input = "grade 8\nx/x + y/y\n2^64\n0.5^10\ngrade 5\n0.1 ÷ 0.3\n"
  stdout = """
    Exercise 1 (grade 8): x/x + y/y
          x/x + y/y
       1. 1 + y/y   [cancel a nonzero factor]
       2. 1 + 1     [cancel a nonzero factor]
       3. 2         [add]
      Result: 2, provided that x isn't 0 and y isn't 0

    Exercise 2 (grade 8): 2^64
          2^64
       1. 18446744073709551616   [work out the power]
      Result: 18446744073709551616

    Exercise 3 (grade 8): 0.5^10
          (1/2)^10
       1. 1/1024   [work out the power]
      Result: 0.0009765625

    Exercise 4 (grade 5): 0.1 ÷ 0.3
          (1/10)/(3/10)
       1. 1/10 * 10/3         [multiply by the reciprocal]
       2. (1 * 10)/(10 * 3)   [multiply tops and bottoms]
       3. 10/(10 * 3)         [multiply]
       4. 10/30               [multiply]
       5. 1/3                 [simplify the fraction]
      Result: 1/3

    """
  with_tool(() => {
    expect run_command("solve", input: input) == CommandResult { stdout }
  })
}

test "an exercise that hides a division by 0 ends as undefined" with scenarios {
  input = """
    grade 5
    0 × (6 ÷ (5^0 - 1))
    0 × (6 ÷ (5^0 + 1))
    0 × (6 ÷ (5^0 - 1)) = 0
    x + 0 × (6 ÷ (5^0 - 1)) = 2
    grade 7
    (2^(-1) - 0.5)^0 + 1/x
    grade 3
    6 ÷ (1/2 - 1/2)
    """
  stdout = """
    Exercise 1 (grade 5): 0 × (6 ÷ (5^0 - 1))
          0 * 6/(5^0 - 1)
       1. 0   [multiplying by 0 gives 0]
      Result: undefined, because it divides by 0 or has 0^0

    Exercise 2 (grade 5): 0 × (6 ÷ (5^0 + 1))
          0 * 6/(5^0 + 1)
       1. 0   [multiplying by 0 gives 0]
      Result: 0

    Exercise 3 (grade 5): 0 × (6 ÷ (5^0 - 1)) = 0
          0 * 6/(5^0 - 1) = 0
       1. 0 = 0   [multiplying by 0 gives 0]
      Result: undefined, because it divides by 0 or has 0^0

    Exercise 4 (grade 5): x + 0 × (6 ÷ (5^0 - 1)) = 2
          x + 0 * 6/(5^0 - 1) = 2
       1. x + 0 = 2   [multiplying by 0 gives 0]
       2. x = 2       [adding 0 changes nothing]
      Rejected: x = 2, since the exercise is undefined there.
      Result: no solution

    Exercise 5 (grade 7): (2^(-1) - 0.5)^0 + 1/x
          (2^(-1) - 1/2)^0 + 1/x
       1. 1 + 1/x   [a nonzero base to the power 0 is 1]
      Result: undefined, because it divides by 0 or has 0^0

    Exercise 6 (grade 3): 6 ÷ (1/2 - 1/2)
          6/(1/2 - 1/2)
      Result: undefined, because it divides by 0 or has 0^0

    """
  with_tool(() => {
    expect run_command("solve", input: input) == CommandResult { stdout }
  })
}

test "a hidden 0 leaves Not solved as it is, and isn't looked for in a root" with scenarios {
  input = "grade 0\nx + y = 1/(2 × 3 - 6)\nx = 1/(2 × 3 - 6)\n(2 × 3 - 6)^0\ngrade 5\n0 × (6 ÷ (4^(1/2) - 2))\n"
  stdout = """
    Exercise 1 (grade 0): x + y = 1/(2 × 3 - 6)
          x + y = 1/(2 * 3 - 6)
      Result: undefined, because it divides by 0 or has 0^0

    Exercise 2 (grade 0): x = 1/(2 × 3 - 6)
          x = 1/(2 * 3 - 6)
      Not solved: no rule for grade 0 goes further.

    Exercise 3 (grade 0): (2 × 3 - 6)^0
          (2 * 3 - 6)^0
      Result: undefined, because it divides by 0 or has 0^0

    Exercise 4 (grade 5): 0 × (6 ÷ (4^(1/2) - 2))
          0 * 6/(4^(1/2) - 2)
       1. 0   [multiplying by 0 gives 0]
      Result: 0

    """
  with_tool(() => {
    expect run_command("solve", input: input) == CommandResult { stdout }
  })
}

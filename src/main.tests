// These tests run the real main on a simulated machine.
import server/scenarios { CommandResult, run_command }

pub const circular = """
  expand (grades 6+): a(b + c) -> ab + ac
  add (grades 1+): a + b -> [a + b]
  factor (grade 9): ab + ac -> a(b + c)

  """

const fractions = """
  combine the numerators (grades 4+): a/c + b/c -> (a + b)/c if a > 0, c is whole, a + b >= 0
  simplify the fraction (grades 4+): a/b -> [a/b] if a is whole, b is whole
  """

pub fn with_tool(scene: fn()) {
  files: List<(Str, Str)> = [
    ("circular", circular),
    ("from-notepad", "\u{feff}add (grades 1+): a + b -> [a + b]\r\n"),
    ("fractions", fractions),
    ("growing", "grow (grades 0+): a^2 -> (a/a)^2\n"),
    ("mistaken", "# Mine\nadd (grade 1): a + b -> c\n"),
    ("sheet", "\u{feff}Grade 1:\r\n2 × 3\r\n\r\ngrade 3\r\n2 × 3 + 0.5 * 2 # harder\r\n"),
  ]
  scenarios.run(main, autostart: false, files: files.map(x => (x.0, x.1.bytes)), scene)
}

test "grade 4 combines numerators before it simplifies" with scenarios {
  input = "grade 4\n3/8 + 2/8\n5/6 - 2/6\n5/8 - 3/8 - 1/8\n2/6 + 3/6\n6/8 - (1/8 + 2/8)\n"
  stdout = """
    Exercise 1 (grade 4): 3/8 + 2/8
          3/8 + 2/8
       1. (3 + 2)/8   [combine the numerators]
       2. 5/8         [add]
      Result: 5/8

    Exercise 2 (grade 4): 5/6 - 2/6
          5/6 - 2/6
       1. (5 - 2)/6   [combine the numerators]
       2. 3/6         [subtract]
       3. 1/2         [simplify the fraction]
      Result: 1/2

    Exercise 3 (grade 4): 5/8 - 3/8 - 1/8
          5/8 - 3/8 - 1/8
       1. (5 - 3)/8 - 1/8   [combine the numerators]
       2. 2/8 - 1/8         [subtract]
       3. (2 - 1)/8         [combine the numerators]
       4. 1/8               [subtract]
      Result: 1/8

    Exercise 4 (grade 4): 2/6 + 3/6
          2/6 + 3/6
       1. (2 + 3)/6   [combine the numerators]
       2. 5/6         [add]
      Result: 5/6

    Exercise 5 (grade 4): 6/8 - (1/8 + 2/8)
          6/8 - (1/8 + 2/8)
       1. 6/8 - (1 + 2)/8   [combine the numerators]
       2. 6/8 - 3/8         [add]
       3. (6 - 3)/8         [combine the numerators]
       4. 3/8               [subtract]
      Result: 3/8

    """
  with_tool(() => {
    expect run_command("solve", input: input) == CommandResult { stdout }
  })
}

test "grade 4 simplifies fractions that it can't combine" with scenarios {
  input = "grade 4\n1/2 + 1/3\n6/8\n2/4 + 1/2\ngrade 5\n1/2 + 1/3\n"
  stdout = """
    Exercise 1 (grade 4): 1/2 + 1/3
          1/2 + 1/3
      Result: 1/2 + 1/3, since no rule for grade 4 applies

    Exercise 2 (grade 4): 6/8
          6/8
       1. 3/4   [simplify the fraction]
      Result: 3/4

    Exercise 3 (grade 4): 2/4 + 1/2
          2/4 + 1/2
       1. 1/2 + 1/2   [simplify the fraction]
       2. (1 + 1)/2   [combine the numerators]
       3. 2/2         [add]
       4. 1           [divide]
      Result: 1

    Exercise 4 (grade 5): 1/2 + 1/3
          1/2 + 1/3
       1. (3 + 2)/6   [use a common denominator]
       2. 5/6         [add]
      Result: 5/6

    """
  with_tool(() => {
    expect run_command("solve", input: input) == CommandResult { stdout }
  })
}

test "a teacher's own rule for simplifying doesn't wait unless it says so" with scenarios {
  with_tool(() => {
    outcome = run_command("solve --grade 4 --rules fractions", input: "3/8 + 2/8")
    expect outcome.stdout.ends_with("Result: 3/8 + 1/4\n")
  })
}

test "grade 6 takes away a bracket, and grade 5 doesn't" with scenarios {
  input = "grade 6\n3x - (x + 1) = 5\n10 - (x - 3)\ngrade 5\n10 - (x - 3)\n"
  stdout = """
    Exercise 1 (grade 6): 3x - (x + 1) = 5
          3x - (x + 1) = 5
       1. 3x - x - 1 = 5     [change the sign of each term]
       2. (3 - 1)x - 1 = 5   [collect like terms]
       3. 2x - 1 = 5         [subtract]
       4. 2x = 5 + 1         [add to both sides]
       5. 2x = 6             [add]
       6. x = 6/2            [divide both sides]
       7. x = 3              [divide]
      Result: x = 3

    Exercise 2 (grade 6): 10 - (x - 3)
          10 - (x - 3)
       1. 10 - x - (-3)   [change the sign of each term]
       2. 10 - x + 3      [two minus signs make a plus]
       3. 13 - x          [add]
      Result: 13 - x

    Exercise 3 (grade 5): 10 - (x - 3)
          10 - (x - 3)
      Result: 10 - (x - 3), since no rule for grade 5 applies

    """
  with_tool(() => {
    expect run_command("solve", input: input) == CommandResult { stdout }
  })
}

test "grade 9 factors a quadratic, and doesn't expand one that's factored" with scenarios {
  input = "grade 9\nx^2 + 5x + 6 = 0\n(x - 2)(x + 3) = 0\n"
  stdout = """
    Exercise 1 (grade 9): x^2 + 5x + 6 = 0
          x^2 + 5x + 6 = 0
       1. (x + 2)(x + 3) = 0       [factor]
       2. x + 2 = 0 or x + 3 = 0   [set each factor to 0]
       3. x = 0 - 2 or x + 3 = 0   [subtract from both sides]
       4. x = -2 or x + 3 = 0      [adding 0 changes nothing]
       5. x = -2 or x = 0 - 3      [subtract from both sides]
       6. x = -2 or x = -3         [adding 0 changes nothing]
      Result: x = -3 or x = -2

    Exercise 2 (grade 9): (x - 2)(x + 3) = 0
          (x - 2)(x + 3) = 0
       1. x - 2 = 0 or x + 3 = 0   [set each factor to 0]
       2. x = 0 + 2 or x + 3 = 0   [add to both sides]
       3. x = 2 or x + 3 = 0       [adding 0 changes nothing]
       4. x = 2 or x = 0 - 3       [subtract from both sides]
       5. x = 2 or x = -3          [adding 0 changes nothing]
      Result: x = -3 or x = 2

    """
  with_tool(() => {
    expect run_command("solve", input: input) == CommandResult { stdout }
  })
}

test "grade 9 takes square roots, and says when there's no solution or no rule" with scenarios {
  input = "grade 9\n(x - 1)^2 = 4\nx^2 = -4\nx^2 + x + 1 = 0\nx^2 = 2\ngrade 8\nx^2 = 9\n"
  stdout = """
    Exercise 1 (grade 9): (x - 1)^2 = 4
          (x - 1)^2 = 4
       1. x - 1 = 2 or x - 1 = -2   [take square roots]
       2. x = 2 + 1 or x - 1 = -2   [add to both sides]
       3. x = 3 or x - 1 = -2       [add]
       4. x = 3 or x = -2 + 1       [add to both sides]
       5. x = 3 or x = -1           [add signed numbers]
      Result: x = -1 or x = 3

    Exercise 2 (grade 9): x^2 = -4
          x^2 = -4
       1. no solution   [a square is never negative]
      Result: no solution

    Exercise 3 (grade 9): x^2 + x + 1 = 0
          x^2 + x + 1 = 0
       1. no solution   [the discriminant is negative]
      Result: no solution

    Exercise 4 (grade 9): x^2 = 2
          x^2 = 2
      Not solved: no rule for grade 9 goes further.

    Exercise 5 (grade 8): x^2 = 9
          x^2 = 9
      Not solved: no rule for grade 8 goes further.

    """
  with_tool(() => {
    expect run_command("solve", input: input) == CommandResult { stdout }
  })
}

test "grade 9 clears a denominator, and rejects a value that makes it 0" with scenarios {
  input = "grade 9\n(3x - 3)/(x - 1) = 2\n5/(x + 2) = 3/(x - 2)\n"
  stdout = """
    Exercise 1 (grade 9): (3x - 3)/(x - 1) = 2
          (3x - 3)/(x - 1) = 2
       1. 3x - 3 = 2(x - 1)        [multiply both sides by the denominator]
       2. 3x - 3 = 2x + 2 * (-1)   [distribute]
       3. 3x - 3 = 2x - 2          [multiply]
       4. 3x - 3 - 2x = -2         [subtract from both sides]
       5. (3 - 2)x - 3 = -2        [collect like terms]
       6. 1x - 3 = -2              [subtract]
       7. x - 3 = -2               [multiplying by 1 changes nothing]
       8. x = -2 + 3               [add to both sides]
       9. x = 1                    [subtract]
      Rejected: x = 1, since the exercise is undefined there.
      Result: no solution

    Exercise 2 (grade 9): 5/(x + 2) = 3/(x - 2)
          5/(x + 2) = 3/(x - 2)
       1. 5(x - 2) = 3(x + 2)        [cross-multiply]
       2. 5x + 5 * (-2) = 3(x + 2)   [distribute]
       3. 5x - 10 = 3(x + 2)         [multiply]
       4. 5x - 10 = 3x + 3 * 2       [distribute]
       5. 5x - 10 = 3x + 6           [multiply]
       6. 5x - 10 - 3x = 6           [subtract from both sides]
       7. (5 - 3)x - 10 = 6          [collect like terms]
       8. 2x - 10 = 6                [subtract]
       9. 2x = 6 + 10                [add to both sides]
      10. 2x = 16                    [add]
      11. x = 16/2                   [divide both sides]
      12. x = 8                      [divide]
      Result: x = 8

    """
  with_tool(() => {
    expect run_command("solve", input: input) == CommandResult { stdout }
  })
}

test "a decimal exercise is worked in fractions, and answered in decimals" with scenarios {
  input = "grade 5\n1.25 + 0.5\n12.99 * 3\n3.6 ÷ 0.4\n"
  stdout = """
    Exercise 1 (grade 5): 1.25 + 0.5
          5/4 + 1/2
       1. (5 + 2)/4   [use a common denominator]
       2. 7/4         [add]
      Result: 1.75

    Exercise 2 (grade 5): 12.99 * 3
          1299/100 * 3
       1. (3 * 1299)/100   [multiply the numerator]
       2. 3897/100         [multiply]
      Result: 38.97

    Exercise 3 (grade 5): 3.6 ÷ 0.4
          (18/5)/(2/5)
       1. 18/5 * 5/2         [multiply by the reciprocal]
       2. (18 * 5)/(5 * 2)   [multiply tops and bottoms]
       3. 90/(5 * 2)         [multiply]
       4. 90/10              [multiply]
       5. 9                  [divide]
      Result: 9

    """
  with_tool(() => {
    expect run_command("solve", input: input) == CommandResult { stdout }
  })
}

test "any decimal counts, even 2.0 or one beside a fraction" with scenarios {
  input = "grade 6\n0.2 - 0.25\n.5 + 1/4\n2.0 + 1/2\n10.50\n"
  stdout = """
    Exercise 1 (grade 6): 0.2 - 0.25
          1/5 - 1/4
       1. (4 - 5)/20   [use a common denominator]
       2. -1/20        [add signed numbers]
      Result: -0.05

    Exercise 2 (grade 6): .5 + 1/4
          1/2 + 1/4
       1. (2 + 1)/4   [use a common denominator]
       2. 3/4         [add]
      Result: 0.75

    Exercise 3 (grade 6): 2.0 + 1/2
          2 + 1/2
       1. (4 + 1)/2   [use a common denominator]
       2. 5/2         [add]
      Result: 2.5

    Exercise 4 (grade 6): 10.50
          21/2
      Result: 10.5, since no rule for grade 6 applies

    """
  with_tool(() => {
    expect run_command("solve", input: input) == CommandResult { stdout }
  })
}

test "other results stay in fractions, and a decimal in a comment doesn't count" with scenarios {
  input =
    "grade 4\n0.3 + 0.25\ngrade 6\n0.5x + 0.25x\n0.5 + 0.25\n1/2 + 1/4  # the same as 0.5 + 0.25\n"
  stdout = """
    Exercise 1 (grade 4): 0.3 + 0.25
          3/10 + 1/4
      Result: 3/10 + 1/4, since no rule for grade 4 applies

    Exercise 2 (grade 6): 0.5x + 0.25x
          (1/2)x + (1/4)x
       1. (1/2 + 1/4)x   [collect like terms]
       2. ((2 + 1)/4)x   [use a common denominator]
       3. (3/4)x         [add]
      Result: (3/4)x

    Exercise 3 (grade 6): 0.5 + 0.25
          1/2 + 1/4
       1. (2 + 1)/4   [use a common denominator]
       2. 3/4         [add]
      Result: 0.75

    Exercise 4 (grade 6): 1/2 + 1/4
          1/2 + 1/4
       1. (2 + 1)/4   [use a common denominator]
       2. 3/4         [add]
      Result: 3/4

    """
  with_tool(() => {
    expect run_command("solve", input: input) == CommandResult { stdout }
  })
}

test "a decimal equation's checked result is in decimals" with scenarios {
  input = "grade 7\n0.4x + 1.2 = 3\ngrade 9\nx^2 = 2.25\n"
  stdout = """
    Exercise 1 (grade 7): 0.4x + 1.2 = 3
          (2/5)x + 6/5 = 3
       1. (2/5)x = 3 - 6/5      [subtract from both sides]
       2. (2/5)x = (15 - 6)/5   [use a common denominator]
       3. (2/5)x = 9/5          [subtract]
       4. x = 9/5 * 5/2         [multiply both sides by the reciprocal]
       5. x = (9 * 5)/(5 * 2)   [multiply tops and bottoms]
       6. x = 45/(5 * 2)        [multiply]
       7. x = 45/10             [multiply]
       8. x = 9/2               [simplify the fraction]
      Result: x = 4.5

    Exercise 2 (grade 9): x^2 = 2.25
          x^2 = 9/4
       1. x = 3/2 or x = -3/2   [take square roots]
      Result: x = -1.5 or x = 1.5

    """
  with_tool(() => {
    expect run_command("solve", input: input) == CommandResult { stdout }
  })
}

test "a rejected value is a decimal, and a result keeps its proviso" with scenarios {
  input = "grade 8\n0.5x/x\ngrade 9\n(2x - 1)/(x - 0.5) = 1\n"
  stdout = """
    Exercise 1 (grade 8): 0.5x/x
          (1/2)x/x
       1. 1/2   [cancel a nonzero factor]
      Result: 0.5, provided that x isn't 0

    Exercise 2 (grade 9): (2x - 1)/(x - 0.5) = 1
          (2x - 1)/(x - 1/2) = 1
       1. 2x - 1 = 1(x - 1/2)   [multiply both sides by the denominator]
       2. 2x - 1 = x - 1/2      [multiplying by 1 changes nothing]
       3. 2x - 1 - x = -1/2     [subtract from both sides]
       4. (2 - 1)x - 1 = -1/2   [collect like terms]
       5. 1x - 1 = -1/2         [subtract]
       6. x - 1 = -1/2          [multiplying by 1 changes nothing]
       7. x = -1/2 + 1          [add to both sides]
       8. x = (2 - 1)/2         [use a common denominator]
       9. x = 1/2               [subtract]
      Rejected: x = 0.5, since the exercise is undefined there.
      Result: no solution

    """
  with_tool(() => {
    expect run_command("solve", input: input) == CommandResult { stdout }
  })
}

test "a value that doesn't fit is a decimal, and a rule's decimal doesn't count" with scenarios {
  mine = """
    slip (grades 0+): ax = b -> x = [b - a]
    halve (grades 0+): a + b -> [0.5 * (a + b)]
    """
  input = "grade 6\n2x = 4.5\n3 + 4\n"
  stdout = """
    Exercise 1 (grade 6): 2x = 4.5
          2x = 9/2
       1. x = 5/2   [slip]
      Stopped: x = 2.5 doesn't fit the exercise.

    Exercise 2 (grade 6): 3 + 4
          3 + 4
       1. 7/2   [halve]
      Result: 7/2

    """
  with_tool(() => {
    scenarios.write_file("mine.rules", mine)
    expect run_command("solve --rules mine.rules", input: input)
      == CommandResult { exit_code: 1, stdout }
  })
}

test "a rule with limits applies to a subtracted product, and keeps its limits" with scenarios {
  mine = "times tables (grades 3+): ab -> [ab] if a >= 0, a <= 10, b >= 0, b <= 10\n"
  input = "grade 3\n20 - (2 × 7)\n100 - 25 × 3\n100 - 3 × 25\n"
  stdout = """
    Exercise 1 (grade 3): 20 - (2 × 7)
          20 - 2 * 7
       1. 20 - 14   [times tables]
      Result: 20 - 14

    Exercise 2 (grade 3): 100 - 25 × 3
          100 - 25 * 3
      Result: 100 - 25 * 3, since no rule for grade 3 applies

    Exercise 3 (grade 3): 100 - 3 × 25
          100 - 3 * 25
      Result: 100 - 3 * 25, since no rule for grade 3 applies

    """
  with_tool(() => {
    scenarios.write_file("mine.rules", mine)
    expect run_command("solve --rules mine.rules", input: input) == CommandResult { stdout }
  })
}

test "the earliest packed rule wins, with a product's sign or without" with scenarios {
  mine = "double (grades 3+): 2a -> a + a\nmultiply (grades 3+): ab -> [ab]\n"
  input = "grade 3\n20 - 2 × 7\n20 - 7 × 2\n20 - 3 × 5\n"
  stdout = """
    Exercise 1 (grade 3): 20 - 2 × 7
          20 - 2 * 7
       1. 20 - (7 + 7)   [double]
      Result: 20 - (7 + 7)

    Exercise 2 (grade 3): 20 - 7 × 2
          20 - 7 * 2
       1. 20 - 7 - 7   [double]
      Result: 20 - 7 - 7

    Exercise 3 (grade 3): 20 - 3 × 5
          20 - 3 * 5
       1. 20 - 15   [multiply]
      Result: 20 - 15

    """
  with_tool(() => {
    scenarios.write_file("mine.rules", mine)
    scenarios.write_file("mine.bin", "")
    expect run_command("pack --rules mine.rules --out mine.bin") == CommandResult {}
    expect run_command("solve --rules mine.bin", input: input) == CommandResult { stdout }
  })
}

test "from grade 6, a sign goes with its number unless a rule needs it left off" with scenarios {
  input = "grade 6\n5 - 2(x + 3)\n(-2) × (-7)\ngrade 8\n5 - 2 × 2^n\n"
  stdout = """
    Exercise 1 (grade 6): 5 - 2(x + 3)
          5 - 2(x + 3)
       1. 5 - 2x - 2 * 3   [distribute]
       2. 5 - 2x - 6       [multiply]
       3. -1 - 2x          [add signed numbers]
      Result: -1 - 2x

    Exercise 2 (grade 6): (-2) × (-7)
          -2 * (-7)
       1. 14   [multiply]
      Result: 14

    Exercise 3 (grade 8): 5 - 2 × 2^n
          5 - 2 * 2^n
       1. 5 - 2^(n + 1)   [add the exponents]
      Result: 5 - 2^(n + 1)

    """
  with_tool(() => {
    expect run_command("solve", input: input) == CommandResult { stdout }
  })
}

test "grades 4 and 5 keep a subtraction's sign in front of the product" with scenarios {
  input = """
    grade 5
    10 - 3 × 1.25
    10 - 1.5 × 2
    3 - 1/2 × 1/4
    5 - 1 × x
    grade 4
    7/8 - 2 × 2/8
    """
  stdout = """
    Exercise 1 (grade 5): 10 - 3 × 1.25
          10 - 3 * 5/4
       1. 10 - (3 * 5)/4   [multiply the numerator]
       2. 10 - 15/4        [multiply]
       3. (40 - 15)/4      [use a common denominator]
       4. 25/4             [subtract]
      Result: 6.25

    Exercise 2 (grade 5): 10 - 1.5 × 2
          10 - 3/2 * 2
       1. 10 - (2 * 3)/2   [multiply the numerator]
       2. 10 - 6/2         [multiply]
       3. 10 - 3           [divide]
       4. 7                [subtract]
      Result: 7

    Exercise 3 (grade 5): 3 - 1/2 × 1/4
          3 - 1/2 * 1/4
       1. 3 - (1 * 1)/(2 * 4)   [multiply tops and bottoms]
       2. 3 - 1/(2 * 4)         [multiply]
       3. 3 - 1/8               [multiply]
       4. (24 - 1)/8            [use a common denominator]
       5. 23/8                  [subtract]
      Result: 23/8

    Exercise 4 (grade 5): 5 - 1 × x
          5 - 1x
       1. 5 - x   [multiplying by 1 changes nothing]
      Result: 5 - x

    Exercise 5 (grade 4): 7/8 - 2 × 2/8
          7/8 - 2 * 2/8
       1. 7/8 - (2 * 2)/8   [multiply the numerator]
       2. 7/8 - 4/8         [multiply]
       3. (7 - 4)/8         [combine the numerators]
       4. 3/8               [subtract]
      Result: 3/8

    """
  with_tool(() => {
    expect run_command("solve", input: input) == CommandResult { stdout }
  })
}

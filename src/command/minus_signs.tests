// Rules for a product that has a minus sign in front.
import server/scenarios { CommandResult, run_command }
import ../main { with_tool }

test "a rule with limits applies to a subtracted product, and keeps its limits" with scenarios {
  mine = "times tables (grades 3+): ab -> [ab] if a >= 0, a <= 10, b >= 0, b <= 10\n"
  input = "grade 3\n20 - (2 × 7)\n100 - 25 × 3\n100 - 3 × 25\n"
  stdout = """
    Exercise 1 (grade 3): 20 - (2 × 7)
          20 - 2 * 7
       1. 20 - 14   [times tables]
      Result: 20 - 14

    Exercise 2 (grade 3): 100 - 25 × 3
          100 - 25 * 3
      Result: 100 - 25 * 3, since no rule for grade 3 applies

    Exercise 3 (grade 3): 100 - 3 × 25
          100 - 3 * 25
      Result: 100 - 3 * 25, since no rule for grade 3 applies

    """
  with_tool(() => {
    scenarios.write_file("mine.rules", mine)
    expect run_command("solve --rules mine.rules", input: input) == CommandResult { stdout }
  })
}

test "the earliest packed rule wins, with a product's sign or without" with scenarios {
  mine = "double (grades 3+): 2a -> a + a\nmultiply (grades 3+): ab -> [ab]\n"
  input = "grade 3\n20 - 2 × 7\n20 - 7 × 2\n20 - 3 × 5\n"
  stdout = """
    Exercise 1 (grade 3): 20 - 2 × 7
          20 - 2 * 7
       1. 20 - (7 + 7)   [double]
      Result: 20 - (7 + 7)

    Exercise 2 (grade 3): 20 - 7 × 2
          20 - 7 * 2
       1. 20 - 7 - 7   [double]
      Result: 20 - 7 - 7

    Exercise 3 (grade 3): 20 - 3 × 5
          20 - 3 * 5
       1. 20 - 15   [multiply]
      Result: 20 - 15

    """
  with_tool(() => {
    scenarios.write_file("mine.rules", mine)
    scenarios.write_file("mine.bin", "")
    expect run_command("pack --rules mine.rules --out mine.bin") == CommandResult {}
    expect run_command("solve --rules mine.bin", input: input) == CommandResult { stdout }
  })
}

test "from grade 6, a sign goes with its number unless a rule needs it left off" with scenarios {
  input = "grade 6\n5 - 2(x + 3)\n(-2) × (-7)\ngrade 8\n5 - 2 × 2^n\n"
  stdout = """
    Exercise 1 (grade 6): 5 - 2(x + 3)
          5 - 2(x + 3)
       1. 5 - 2x - 2 * 3   [distribute]
       2. 5 - 2x - 6       [multiply]
       3. -1 - 2x          [add signed numbers]
      Result: -1 - 2x

    Exercise 2 (grade 6): (-2) × (-7)
          -2 * (-7)
       1. 14   [multiply]
      Result: 14

    Exercise 3 (grade 8): 5 - 2 × 2^n
          5 - 2 * 2^n
       1. 5 - 2^(n + 1)   [add the exponents]
      Result: 5 - 2^(n + 1)

    """
  with_tool(() => {
    expect run_command("solve", input: input) == CommandResult { stdout }
  })
}

test "grades 4 and 5 keep a subtraction's sign in front of the product" with scenarios {
  input = """
    grade 5
    10 - 3 × 1.25
    10 - 1.5 × 2
    3 - 1/2 × 1/4
    5 - 1 × x
    grade 4
    7/8 - 2 × 2/8
    """
  stdout = """
    Exercise 1 (grade 5): 10 - 3 × 1.25
          10 - 3 * 5/4
       1. 10 - (3 * 5)/4   [multiply the numerator]
       2. 10 - 15/4        [multiply]
       3. (40 - 15)/4      [use a common denominator]
       4. 25/4             [subtract]
      Result: 6.25

    Exercise 2 (grade 5): 10 - 1.5 × 2
          10 - 3/2 * 2
       1. 10 - (2 * 3)/2   [multiply the numerator]
       2. 10 - 6/2         [multiply]
       3. 10 - 3           [divide]
       4. 7                [subtract]
      Result: 7

    Exercise 3 (grade 5): 3 - 1/2 × 1/4
          3 - 1/2 * 1/4
       1. 3 - (1 * 1)/(2 * 4)   [multiply tops and bottoms]
       2. 3 - 1/(2 * 4)         [multiply]
       3. 3 - 1/8               [multiply]
       4. (24 - 1)/8            [use a common denominator]
       5. 23/8                  [subtract]
      Result: 23/8

    Exercise 4 (grade 5): 5 - 1 × x
          5 - 1x
       1. 5 - x   [multiplying by 1 changes nothing]
      Result: 5 - x

    Exercise 5 (grade 4): 7/8 - 2 × 2/8
          7/8 - 2 * 2/8
       1. 7/8 - (2 * 2)/8   [multiply the numerator]
       2. 7/8 - 4/8         [multiply]
       3. (7 - 4)/8         [combine the numerators]
       4. 3/8               [subtract]
      Result: 3/8

    """
  with_tool(() => {
    expect run_command("solve", input: input) == CommandResult { stdout }
  })
}

// Exercises that are typed with a decimal.
import server/scenarios { CommandResult, run_command }
import ../main { with_tool }

test "a decimal exercise is worked in fractions, and answered in decimals" with scenarios {
  input = "grade 5\n1.25 + 0.5\n12.99 * 3\n3.6 ÷ 0.4\n"
  stdout = """
    Exercise 1 (grade 5): 1.25 + 0.5
          5/4 + 1/2
       1. (5 + 2)/4   [use a common denominator]
       2. 7/4         [add]
      Result: 1.75

    Exercise 2 (grade 5): 12.99 * 3
          1299/100 * 3
       1. (3 * 1299)/100   [multiply the numerator]
       2. 3897/100         [multiply]
      Result: 38.97

    Exercise 3 (grade 5): 3.6 ÷ 0.4
          (18/5)/(2/5)
       1. 18/5 * 5/2         [multiply by the reciprocal]
       2. (18 * 5)/(5 * 2)   [multiply tops and bottoms]
       3. 90/(5 * 2)         [multiply]
       4. 90/10              [multiply]
       5. 9                  [divide]
      Result: 9

    """
  with_tool(() => {
    expect run_command("solve", input: input) == CommandResult { stdout }
  })
}

test "any decimal counts, even 2.0 or one beside a fraction" with scenarios {
  input = "grade 6\n0.2 - 0.25\n.5 + 1/4\n2.0 + 1/2\n10.50\n"
  stdout = """
    Exercise 1 (grade 6): 0.2 - 0.25
          1/5 - 1/4
       1. (4 - 5)/20   [use a common denominator]
       2. -1/20        [add signed numbers]
      Result: -0.05

    Exercise 2 (grade 6): .5 + 1/4
          1/2 + 1/4
       1. (2 + 1)/4   [use a common denominator]
       2. 3/4         [add]
      Result: 0.75

    Exercise 3 (grade 6): 2.0 + 1/2
          2 + 1/2
       1. (4 + 1)/2   [use a common denominator]
       2. 5/2         [add]
      Result: 2.5

    Exercise 4 (grade 6): 10.50
          21/2
      Result: 10.5, since no rule for grade 6 applies

    """
  with_tool(() => {
    expect run_command("solve", input: input) == CommandResult { stdout }
  })
}

test "other results stay in fractions, and a decimal in a comment doesn't count" with scenarios {
  input =
    "grade 4\n0.3 + 0.25\ngrade 6\n0.5x + 0.25x\n0.5 + 0.25\n1/2 + 1/4  # the same as 0.5 + 0.25\n"
  stdout = """
    Exercise 1 (grade 4): 0.3 + 0.25
          3/10 + 1/4
      Result: 3/10 + 1/4, since no rule for grade 4 applies

    Exercise 2 (grade 6): 0.5x + 0.25x
          (1/2)x + (1/4)x
       1. (1/2 + 1/4)x   [collect like terms]
       2. ((2 + 1)/4)x   [use a common denominator]
       3. (3/4)x         [add]
      Result: (3/4)x

    Exercise 3 (grade 6): 0.5 + 0.25
          1/2 + 1/4
       1. (2 + 1)/4   [use a common denominator]
       2. 3/4         [add]
      Result: 0.75

    Exercise 4 (grade 6): 1/2 + 1/4
          1/2 + 1/4
       1. (2 + 1)/4   [use a common denominator]
       2. 3/4         [add]
      Result: 3/4

    """
  with_tool(() => {
    expect run_command("solve", input: input) == CommandResult { stdout }
  })
}

test "a decimal equation's checked result is in decimals" with scenarios {
  input = "grade 7\n0.4x + 1.2 = 3\ngrade 9\nx^2 = 2.25\n"
  stdout = """
    Exercise 1 (grade 7): 0.4x + 1.2 = 3
          (2/5)x + 6/5 = 3
       1. (2/5)x = 3 - 6/5      [subtract from both sides]
       2. (2/5)x = (15 - 6)/5   [use a common denominator]
       3. (2/5)x = 9/5          [subtract]
       4. x = 9/5 * 5/2         [multiply both sides by the reciprocal]
       5. x = (9 * 5)/(5 * 2)   [multiply tops and bottoms]
       6. x = 45/(5 * 2)        [multiply]
       7. x = 45/10             [multiply]
       8. x = 9/2               [simplify the fraction]
      Result: x = 4.5

    Exercise 2 (grade 9): x^2 = 2.25
          x^2 = 9/4
       1. x = 3/2 or x = -3/2   [take square roots]
      Result: x = -1.5 or x = 1.5

    """
  with_tool(() => {
    expect run_command("solve", input: input) == CommandResult { stdout }
  })
}

test "a rejected value is a decimal, and a result keeps its proviso" with scenarios {
  input = "grade 8\n0.5x/x\ngrade 9\n(2x - 1)/(x - 0.5) = 1\n"
  stdout = """
    Exercise 1 (grade 8): 0.5x/x
          (1/2)x/x
       1. 1/2   [cancel a nonzero factor]
      Result: 0.5, provided that x isn't 0

    Exercise 2 (grade 9): (2x - 1)/(x - 0.5) = 1
          (2x - 1)/(x - 1/2) = 1
       1. 2x - 1 = 1(x - 1/2)   [multiply both sides by the denominator]
       2. 2x - 1 = x - 1/2      [multiplying by 1 changes nothing]
       3. 2x - 1 - x = -1/2     [subtract from both sides]
       4. (2 - 1)x - 1 = -1/2   [collect like terms]
       5. 1x - 1 = -1/2         [subtract]
       6. x - 1 = -1/2          [multiplying by 1 changes nothing]
       7. x = -1/2 + 1          [add to both sides]
       8. x = (2 - 1)/2         [use a common denominator]
       9. x = 1/2               [subtract]
      Rejected: x = 0.5, since the exercise is undefined there.
      Result: no solution

    """
  with_tool(() => {
    expect run_command("solve", input: input) == CommandResult { stdout }
  })
}

test "a value that doesn't fit is a decimal, and a rule's decimal doesn't count" with scenarios {
  mine = """
    slip (grades 0+): ax = b -> x = [b - a]
    halve (grades 0+): a + b -> [0.5 * (a + b)]
    """
  input = "grade 6\n2x = 4.5\n3 + 4\n"
  stdout = """
    Exercise 1 (grade 6): 2x = 4.5
          2x = 9/2
       1. x = 5/2   [slip]
      Stopped: x = 2.5 doesn't fit the exercise.

    Exercise 2 (grade 6): 3 + 4
          3 + 4
       1. 7/2   [halve]
      Result: 7/2

    """
  with_tool(() => {
    scenarios.write_file("mine.rules", mine)
    expect run_command("solve --rules mine.rules", input: input)
      == CommandResult { exit_code: 1, stdout }
  })
}

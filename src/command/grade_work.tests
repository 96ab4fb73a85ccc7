// The steps that the starter rules show at grades 4, 6 and 9.
import server/scenarios { CommandResult, run_command }
import ../main { with_tool }

test "grade 4 combines numerators before it simplifies" with scenarios {
  input = "grade 4\n3/8 + 2/8\n5/6 - 2/6\n5/8 - 3/8 - 1/8\n2/6 + 3/6\n6/8 - (1/8 + 2/8)\n"
  stdout = """
    Exercise 1 (grade 4): 3/8 + 2/8
          3/8 + 2/8
       1. (3 + 2)/8   [combine the numerators]
       2. 5/8         [add]
      Result: 5/8

    Exercise 2 (grade 4): 5/6 - 2/6
          5/6 - 2/6
       1. (5 - 2)/6   [combine the numerators]
       2. 3/6         [subtract]
       3. 1/2         [simplify the fraction]
      Result: 1/2

    Exercise 3 (grade 4): 5/8 - 3/8 - 1/8
          5/8 - 3/8 - 1/8
       1. (5 - 3)/8 - 1/8   [combine the numerators]
       2. 2/8 - 1/8         [subtract]
       3. (2 - 1)/8         [combine the numerators]
       4. 1/8               [subtract]
      Result: 1/8

    Exercise 4 (grade 4): 2/6 + 3/6
          2/6 + 3/6
       1. (2 + 3)/6   [combine the numerators]
       2. 5/6         [add]
      Result: 5/6

    Exercise 5 (grade 4): 6/8 - (1/8 + 2/8)
          6/8 - (1/8 + 2/8)
       1. 6/8 - (1 + 2)/8   [combine the numerators]
       2. 6/8 - 3/8         [add]
       3. (6 - 3)/8         [combine the numerators]
       4. 3/8               [subtract]
      Result: 3/8

    """
  with_tool(() => {
    expect run_command("solve", input: input) == CommandResult { stdout }
  })
}

test "grade 4 simplifies fractions that it can't combine" with scenarios {
  input = "grade 4\n1/2 + 1/3\n6/8\n2/4 + 1/2\ngrade 5\n1/2 + 1/3\n"
  stdout = """
    Exercise 1 (grade 4): 1/2 + 1/3
          1/2 + 1/3
      Result: 1/2 + 1/3, since no rule for grade 4 applies

    Exercise 2 (grade 4): 6/8
          6/8
       1. 3/4   [simplify the fraction]
      Result: 3/4

    Exercise 3 (grade 4): 2/4 + 1/2
          2/4 + 1/2
       1. 1/2 + 1/2   [simplify the fraction]
       2. (1 + 1)/2   [combine the numerators]
       3. 2/2         [add]
       4. 1           [divide]
      Result: 1

    Exercise 4 (grade 5): 1/2 + 1/3
          1/2 + 1/3
       1. (3 + 2)/6   [use a common denominator]
       2. 5/6         [add]
      Result: 5/6

    """
  with_tool(() => {
    expect run_command("solve", input: input) == CommandResult { stdout }
  })
}

test "a teacher's own rule for simplifying doesn't wait unless it says so" with scenarios {
  with_tool(() => {
    outcome = run_command("solve --grade 4 --rules fractions", input: "3/8 + 2/8")
    expect outcome.stdout.ends_with("Result: 3/8 + 1/4\n")
  })
}

test "grade 6 takes away a bracket, and grade 5 doesn't" with scenarios {
  input = "grade 6\n3x - (x + 1) = 5\n10 - (x - 3)\ngrade 5\n10 - (x - 3)\n"
  stdout = """
    Exercise 1 (grade 6): 3x - (x + 1) = 5
          3x - (x + 1) = 5
       1. 3x - x - 1 = 5     [change the sign of each term]
       2. (3 - 1)x - 1 = 5   [collect like terms]
       3. 2x - 1 = 5         [subtract]
       4. 2x = 5 + 1         [add to both sides]
       5. 2x = 6             [add]
       6. x = 6/2            [divide both sides]
       7. x = 3              [divide]
      Result: x = 3

    Exercise 2 (grade 6): 10 - (x - 3)
          10 - (x - 3)
       1. 10 - x - (-3)   [change the sign of each term]
       2. 10 - x + 3      [two minus signs make a plus]
       3. 13 - x          [add]
      Result: 13 - x

    Exercise 3 (grade 5): 10 - (x - 3)
          10 - (x - 3)
      Result: 10 - (x - 3), since no rule for grade 5 applies

    """
  with_tool(() => {
    expect run_command("solve", input: input) == CommandResult { stdout }
  })
}

test "grade 9 factors a quadratic, and doesn't expand one that's factored" with scenarios {
  input = "grade 9\nx^2 + 5x + 6 = 0\n(x - 2)(x + 3) = 0\n"
  stdout = """
    Exercise 1 (grade 9): x^2 + 5x + 6 = 0
          x^2 + 5x + 6 = 0
       1. (x + 2)(x + 3) = 0       [factor]
       2. x + 2 = 0 or x + 3 = 0   [set each factor to 0]
       3. x = 0 - 2 or x + 3 = 0   [subtract from both sides]
       4. x = -2 or x + 3 = 0      [adding 0 changes nothing]
       5. x = -2 or x = 0 - 3      [subtract from both sides]
       6. x = -2 or x = -3         [adding 0 changes nothing]
      Result: x = -3 or x = -2

    Exercise 2 (grade 9): (x - 2)(x + 3) = 0
          (x - 2)(x + 3) = 0
       1. x - 2 = 0 or x + 3 = 0   [set each factor to 0]
       2. x = 0 + 2 or x + 3 = 0   [add to both sides]
       3. x = 2 or x + 3 = 0       [adding 0 changes nothing]
       4. x = 2 or x = 0 - 3       [subtract from both sides]
       5. x = 2 or x = -3          [adding 0 changes nothing]
      Result: x = -3 or x = 2

    """
  with_tool(() => {
    expect run_command("solve", input: input) == CommandResult { stdout }
  })
}

test "grade 9 takes square roots, and says when there's no solution or no rule" with scenarios {
  input = "grade 9\n(x - 1)^2 = 4\nx^2 = -4\nx^2 + x + 1 = 0\nx^2 = 2\ngrade 8\nx^2 = 9\n"
  stdout = """
    Exercise 1 (grade 9): (x - 1)^2 = 4
          (x - 1)^2 = 4
       1. x - 1 = 2 or x - 1 = -2   [take square roots]
       2. x = 2 + 1 or x - 1 = -2   [add to both sides]
       3. x = 3 or x - 1 = -2       [add]
       4. x = 3 or x = -2 + 1       [add to both sides]
       5. x = 3 or x = -1           [add signed numbers]
      Result: x = -1 or x = 3

    Exercise 2 (grade 9): x^2 = -4
          x^2 = -4
       1. no solution   [a square is never negative]
      Result: no solution

    Exercise 3 (grade 9): x^2 + x + 1 = 0
          x^2 + x + 1 = 0
       1. no solution   [the discriminant is negative]
      Result: no solution

    Exercise 4 (grade 9): x^2 = 2
          x^2 = 2
      Not solved: no rule for grade 9 goes further.

    Exercise 5 (grade 8): x^2 = 9
          x^2 = 9
      Not solved: no rule for grade 8 goes further.

    """
  with_tool(() => {
    expect run_command("solve", input: input) == CommandResult { stdout }
  })
}

test "grade 9 clears a denominator, and rejects a value that makes it 0" with scenarios {
  input = "grade 9\n(3x - 3)/(x - 1) = 2\n5/(x + 2) = 3/(x - 2)\n"
  stdout = """
    Exercise 1 (grade 9): (3x - 3)/(x - 1) = 2
          (3x - 3)/(x - 1) = 2
       1. 3x - 3 = 2(x - 1)        [multiply both sides by the denominator]
       2. 3x - 3 = 2x + 2 * (-1)   [distribute]
       3. 3x - 3 = 2x - 2          [multiply]
       4. 3x - 3 - 2x = -2         [subtract from both sides]
       5. (3 - 2)x - 3 = -2        [collect like terms]
       6. 1x - 3 = -2              [subtract]
       7. x - 3 = -2               [multiplying by 1 changes nothing]
       8. x = -2 + 3               [add to both sides]
       9. x = 1                    [subtract]
      Rejected: x = 1, since the exercise is undefined there.
      Result: no solution

    Exercise 2 (grade 9): 5/(x + 2) = 3/(x - 2)
          5/(x + 2) = 3/(x - 2)
       1. 5(x - 2) = 3(x + 2)        [cross-multiply]
       2. 5x + 5 * (-2) = 3(x + 2)   [distribute]
       3. 5x - 10 = 3(x + 2)         [multiply]
       4. 5x - 10 = 3x + 3 * 2       [distribute]
       5. 5x - 10 = 3x + 6           [multiply]
       6. 5x - 10 - 3x = 6           [subtract from both sides]
       7. (5 - 3)x - 10 = 6          [collect like terms]
       8. 2x - 10 = 6                [subtract]
       9. 2x = 6 + 10                [add to both sides]
      10. 2x = 16                    [add]
      11. x = 16/2                   [divide both sides]
      12. x = 8                      [divide]
      Result: x = 8

    """
  with_tool(() => {
    expect run_command("solve", input: input) == CommandResult { stdout }
  })
}

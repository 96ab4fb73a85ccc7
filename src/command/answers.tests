// How an equation ends, and the check of its answers.
import server/scenarios { CommandResult, run_command }
import ../main { with_tool }

test "an equation in one letter ends in a checked answer, at any grade" with scenarios {
  input = """
    grade 1
    2 + 3 = n
    grade 7
    2(x + 1) = 2x + 5
    6/x = 2
    3 + 4 = 8
    2x + y = 6
    grade 8
    x^2/x = 0
    y/y = 1
    """
  stdout = """
    Exercise 1 (grade 1): 2 + 3 = n
          2 + 3 = n
       1. 5 = n   [add]
      Result: n = 5

    Exercise 2 (grade 7): 2(x + 1) = 2x + 5
          2(x + 1) = 2x + 5
       1. 2x + 2 * 1 = 2x + 5   [distribute]
       2. 2x + 2 = 2x + 5       [multiply]
       3. 2x + 2 - 2x = 5       [subtract from both sides]
       4. 0 + 2 = 5             [opposites cancel]
       5. 2 = 5                 [adding 0 changes nothing]
      Result: no solution

    Exercise 3 (grade 7): 6/x = 2
          6/x = 2
       1. 6 = 2x    [multiply both sides by the denominator]
       2. 2x = 6    [swap the sides]
       3. x = 6/2   [divide both sides]
       4. x = 3     [divide]
      Result: x = 3

    Exercise 4 (grade 7): 3 + 4 = 8
          3 + 4 = 8
       1. 7 = 8   [add]
      Result: 7 = 8

    Exercise 5 (grade 7): 2x + y = 6
          2x + y = 6
      Result: 2x + y = 6, since no rule for grade 7 applies

    Exercise 6 (grade 8): x^2/x = 0
          x^2/x = 0
       1. x^(2 - 1) = 0   [subtract the exponents]
       2. x^1 = 0         [subtract]
       3. x = 0           [the power 1 changes nothing]
      Rejected: x = 0, since the exercise is undefined there.
      Result: no solution

    Exercise 7 (grade 8): y/y = 1
          y/y = 1
       1. 1 = 1   [cancel a nonzero factor]
      Result: every y is a solution, provided that y isn't 0

    """
  with_tool(() => {
    expect run_command("solve", input: input) == CommandResult { stdout }
  })
}

test "a value that doesn't fit the exercise stops its solution" with scenarios {
  mine = """
    slip (grades 0+): ax = b -> x = [b - a]
    """
  input = "grade 6\n2x = 6\n2x = 4\n"
  stdout = """
    Exercise 1 (grade 6): 2x = 6
          2x = 6
       1. x = 4   [slip]
      Stopped: x = 4 doesn't fit the exercise.

    Exercise 2 (grade 6): 2x = 4
          2x = 4
       1. x = 2   [slip]
      Result: x = 2

    """
  with_tool(() => {
    scenarios.write_file("mine.rules", mine)
    expect run_command("solve --rules mine.rules", input: input)
      == CommandResult { exit_code: 1, stdout }
  })
}

test "packed rules can split an equation, take roots and find no solution" with scenarios {
  mine = """
    split (grades 0+): ab = 0 -> a = 0 or b = 0
    root (grades 0+): x^2 = a -> x = [sqrt(a)] or x = [-sqrt(a)]
    negative (grades 0+): x^2 = a -> no solution if a < 0
    move (grades 0+): x + a = 0 -> x = [-a]
    clear (grades 0+): a/b = 0 -> a = 0
    """
  input = """
    grade 5
    y(y^2 + 1)(y - 1) = 0
    x^2 = 9/4
    x^2 = 0
    (x^2 - 1)/(x - 1) = 0
    x(x^2 - 2) = 0
    """
  stdout = """
    Exercise 1 (grade 5): y(y^2 + 1)(y - 1) = 0
          y(y^2 + 1)(y - 1) = 0
       1. y = 0 or (y^2 + 1)(y - 1) = 0       [split]
       2. y = 0 or y^2 + 1 = 0 or y - 1 = 0   [split]
       3. y = 0 or y^2 = -1 or y - 1 = 0      [move]
       4. y = 0 or y - 1 = 0                  [negative]
       5. y = 0 or y = 1                      [move]
      Result: y = 0 or y = 1

    Exercise 2 (grade 5): x^2 = 9/4
          x^2 = 9/4
       1. x = 3/2 or x = -3/2   [root]
      Result: x = -3/2 or x = 3/2

    Exercise 3 (grade 5): x^2 = 0
          x^2 = 0
       1. x = 0 or x = 0   [root]
      Result: x = 0

    Exercise 4 (grade 5): (x^2 - 1)/(x - 1) = 0
          (x^2 - 1)/(x - 1) = 0
       1. x^2 - 1 = 0       [clear]
       2. x^2 = 1           [move]
       3. x = 1 or x = -1   [root]
      Rejected: x = 1, since the exercise is undefined there.
      Result: x = -1

    Exercise 5 (grade 5): x(x^2 - 2) = 0
          x(x^2 - 2) = 0
       1. x = 0 or x^2 - 2 = 0   [split]
       2. x = 0 or x^2 = 2       [move]
      Not solved: no rule for grade 5 goes further.

    """
  with_tool(() => {
    scenarios.write_file("mine.rules", mine)
    expect run_command("pack --rules mine.rules --out mine.bin") == CommandResult {}
    expect run_command("solve --rules mine.bin", input: input) == CommandResult { stdout }
  })
}

test "a root or a second letter leaves the last line as the result" with scenarios {
  mine = """
    root (grades 0+): x^2 = a -> x = a^(1/2) or x = -a^(1/2)
    split (grades 0+): ab = 0 -> a = 0 or b = 0
    """
  input = "grade 9\nx^2 = 2\nxy = 0\n"
  stdout = """
    Exercise 1 (grade 9): x^2 = 2
          x^2 = 2
       1. x = 2^(1/2) or x = -2^(1/2)   [root]
      Result: x = 2^(1/2) or x = -2^(1/2)

    Exercise 2 (grade 9): xy = 0
          xy = 0
       1. x = 0 or y = 0   [split]
      Result: x = 0 or y = 0

    """
  with_tool(() => {
    scenarios.write_file("mine.rules", mine)
    expect run_command("solve --rules mine.rules", input: input) == CommandResult { stdout }
  })
}

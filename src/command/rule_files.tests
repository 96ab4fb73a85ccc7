// Reading and printing a teacher's rules.
import server/scenarios { CommandResult, run_command }
import ../main { with_tool }
import ../starter

test "the rules and their bytecode can be printed" with scenarios {
  with_tool(() => {
    expect run_command("rules") == CommandResult { stdout: starter.text }
    expect run_command("rules --rules from-notepad").stdout == "add (grades 1+): a + b -> [a + b]\n"
    expect run_command("bytecode 1 --rules circular").stdout.ends_with("4  accept add: [r1 + r2]\n")
  })
}

test "a teacher's rules are printed tidily, and share their bytecode" with scenarios {
  mine = """
    # Mine
      add(grades 1+):p+q->[p+q]   # sums
    drop zero (grades 2-5): n+0 -> n if n is number
    square (grade 7): a^2 -> a*a
    """
  tidied = """
    add (grades 1+): p + q -> [p + q]
    drop zero (grades 2-5): n + 0 -> n if n is number
    square (grade 7): a^2 -> a * a

    """
  listing = """
    sum:
        0  pick   r0 -> r1
        1  test   r1 is number
        2  pick   r0 -> r2
        3  fork   6
        4  test   r2 is number
        5  accept add: [r1 + r2]
        6  test   r2 is 0
        7  accept drop zero: r1

    """
  with_tool(() => {
    scenarios.write_file("mine.rules", mine)
    expect run_command("rules --rules mine.rules") == CommandResult { stdout: tidied }
    expect run_command("bytecode 2 --rules mine.rules") == CommandResult { stdout: listing }
  })
}

test "letters that are multiplied aren't printed as a word that means something else"
    with scenarios {
  with_tool(() => {
    expect run_command("solve --grade 3", input: "1 * l * n").stdout.ends_with("Result: l n\n")

    scenarios.write_file("spelling", "r (grade 1): 2 * i * f -> f")
    scenarios.write_file("printed", run_command("rules --rules spelling").stdout)
    expect run_command("rules --rules printed")
      == CommandResult { stdout: "r (grade 1): 2i f -> f\n" }
  })
}

test "nothing is solved with a file that can't be used" with scenarios {
  (arguments, message) = each(
    ("missing", "missing: no such file or folder"),
    ("sheet --rules missing", "missing: no such file or folder"),
    (
      "sheet --rules mistaken",
      "mistaken, line 2, column 1: every letter of a rule has to be in its pattern",
    ),
  )
  with_tool(() => {
    expect run_command("solve {arguments}")
      == CommandResult { exit_code: 2, stderr: "algebra: {message}\n" }
  })
}

test "a bad rule refuses its file, even if it's for another grade" with scenarios {
  mine = "add (grades 1+): a + b -> [a + b]\nslip (grade 9): a + 0 -> c\n"
  with_tool(() => {
    scenarios.write_file("mine.rules", mine)
    outcome = run_command("solve --grade 1 --rules mine.rules", input: "2 + 3\n")
    expect (outcome.exit_code, outcome.stdout) == (2, "")
    expect outcome.stderr.contains("pattern")
  })
}

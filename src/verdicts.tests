import ./samples
import ./solving { Pupil }

// Returns what's printed after a rule has turned the exercise into `last`, which may use its
// first term as a. The exercise has to be a sum that equals 7.
fn after_leap(exercise: Str, last: Str) -> Text {
  var pupil = Pupil(samples.book(["a + b = 7 -> {last}"]), 1)
  pupil.solution(exercise).lines()[3..].map(line => line.trim()).join("\n")
}

const not_solved = "Not solved: no rule for grade 1 goes further."

test "the first ending that fits is the one that's printed" {
  (last, expected) = each(
    ("a = 5 or 1 = 1 or a = a", not_solved),
    ("a = 6/2", not_solved),
    ("-a = 5", not_solved),
    ("a = 9 or 1/2 = 1/2", "Result: every x is a solution"),
    ("a = 9 or a = 5 or -1/2 = a or a = 0", "Stopped: x = -1/2 doesn't fit the exercise."),
    ("5 = a or 1 = 2 or a = 5", "Result: x = 5"),
    ("1 = 2", "Result: no solution"),
    ("no solution", "Result: no solution"),
  )
  expect after_leap("x + 2 = 7", last) == expected
}

test "rejected values and solutions both ascend, without repeats" {
  expect after_leap(
    "n + 0/(n(n + 1)) + n^2 - n + 3 = 7",
    "a = 2 or a = 0 or a = -2 or a = -1 or a = 0",
  ) == """
    Rejected: n = -1, since the exercise is undefined there.
    Rejected: n = 0, since the exercise is undefined there.
    Result: n = -2 or n = 2
    """
}

test "a decimal exercise's values are decimals, unless they never end" {
  (exercise, last, expected) = each(
    ("x + (x - 0.5)(3x - 1) - x + 7 = 7", "a = 1/2 or a = 1/3", "Result: x = 1/3 or x = 0.5"),
    ("x + (x - 9.5)(x - 10) - x + 7 = 7", "a = 10 or a = 19/2", "Result: x = 9.5 or x = 10"),
    ("x + 2.0 = 7", "a = 5 or a = -1/3", "Stopped: x = -1/3 doesn't fit the exercise."),
    (
      "x + 0.1/((3x - 1)(4x + 1)) = 7",
      "a = 1/3 or a = -1/4",
      """
        Rejected: x = -0.25, since the exercise is undefined there.
        Rejected: x = 1/3, since the exercise is undefined there.
        Result: no solution
        """,
    ),
  )
  expect after_leap(exercise, last) == expected
}

test "a proviso or an unchecked result stays in fractions" {
  expect after_leap("x + 1/(x - 0.5) = 7", "0 = 0")
    == "Result: every x is a solution, provided that x - 1/2 isn't 0"
  expect after_leap("x + 4^0.5 = 7", "a = 0.5") == "Result: x = 1/2"
}

test "0 to a power that isn't positive is undefined" {
  expect after_leap("x + {each("x^0", "x^(-1)", "x^x", "0^x")} = 7", "a = 0")
    == "Rejected: x = 0, since the exercise is undefined there.\nResult: no solution"
}

test "a value that doesn't fit goes before one that's rejected" {
  expect after_leap("x + 1/x = 7", "a = 0 or a = 1") == "Stopped: x = 1 doesn't fit the exercise."
}

test "the last line stays the result if it can't be checked" {
  (exercise, last, expected) = each(
    ("x + X = 7", "a = 1", "x = 1"),
    ("x + y = 7", "no solution", "no solution"),
    ("3 + 4 = 7", "a = 3", "3 = 3"),
    ("x + 2 = 7", "a = 25^(1/2)", "x = 25^(1/2)"),
    ("x + 2 = 7", "1 = 1 or a^(1 - 2/4) = 5", "1 = 1 or x^(1 - 2/4) = 5"),
    ("x + 4^x = 7", "a = 0 or a = 1/2", "x = 0 or x = 1/2"),
    ("x + 1/x + 2^(1/2) = 7", "a = 0", "x = 0, provided that x isn't 0"),
    ("x + 9^x = 7", "a = 99999", "x = 99999"),
  )
  expect after_leap(exercise, last) == "Result: {expected}"
}

expect after_leap("x + 2 = 7", "a^(4/2) = 2^(a/2)") == not_solved

test "every x isn't a solution of an exercise that never has a value" {
  expect after_leap("x + {each("x/(1 - 1)", "2^(1/2) * x * (1 - 1)^0")} = 7", "0 = 0")
    == "Result: undefined, because it divides by 0 or has 0^0"
}

test "every x has the right proviso, even if an exponent has a long power in it" {
  (exponent, proviso) = each(("0 * 10^30", ", provided that x isn't 0"), ("-(1 - 10^30)", ""))
  expect after_leap("x + x^({exponent}) = 7", "0 = 0") == "Result: every x is a solution{proviso}"
}

const undefined = "Result: undefined, because it divides by 0 or has 0^0"

test "a hidden division by 0 takes the place of an unchecked result, and of no other ending" {
  (exercise, last, expected) = each(
    ("x + 1/(1 - 1) = 7", "a = 2^(1/2)", undefined),
    ("x + 2^(1/2)/(1 - 1) = 7", "a = 1", undefined),
    ("x + y/(1 - 1) = 7", "no solution", undefined),
    ("x + 1/(1 - 1) = 7", "no solution", "Result: no solution"),
    ("x + 1/(1 - 1) = 7", "-a = 5", not_solved),
  )
  expect after_leap(exercise, last) == expected
}

test "0 to a power that isn't positive is undefined, however either is written" {
  part = each("(1 - 1)^(-1/2)", "0^(1 - 2)", "(-0)^(-0)", "(0^2)^(-(10^30))", "2^(1/2 + 0^(1 - 1))")
  expect after_leap("3 + {part} = 7", "0 = 0") == undefined
}

test "a divisor is worked out from all the divisions inside it" {
  (inside, total) = each(
    ("1/(1 + 1) + 1/(1 + 3)", "3/4"),
    ("1/(1 + 1) + 1/(1 + 1)", "1"),
    ("1/(1/(1 + 1)) + (1 + 2)^(-1) + 1/(1 + 1)", "17/6"),
  )
  expect after_leap("3 + 1/({inside} - {total}) = 7", "0 = 0") == undefined
  expect after_leap("3 + 1/({inside} + {total}) = 7", "0 = 0") == "Result: 0 = 0"
}

test "a part with a root, too large a power or a letter is taken not to be 0" {
  part = each("1/(4^(1/2) - 2)", "(0^(1/2))^0", "1/(0 * 9^99999)", "0^(2 - 1)", "0^(4^(1/2) - 2)")
  expect after_leap("3 + {part} = 7", "0 = 0") == "Result: 0 = 0"
  expect after_leap("y + {part}/(0x) = 7", "0 = 0").starts_with("Result: 0 = 0, provided that ")
}

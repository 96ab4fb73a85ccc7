import ./samples
import ./solving

// Returns the expression after each step, and how the solution ended.
fn steps_by(bodies: [Text], exercise: Str, limits: Limits = Limits {}) -> (Text, Ending) {
  worked = solving.work(samples.machine(bodies), exercise, limits)
  (worked.steps().join("; "), worked.ending)
}

const add = "a + b -> [a + b]"
const multiply = "ab -> [ab]"

test "the innermost place comes before the earliest rule" {
  expect steps_by(["a(b + c) -> ab + ac", add], "x(1 + 2)") == ("3x", :finished)
  expect steps_by([multiply, add], "2 * 3 + 4(5 + 6)")
    == ("2 * 3 + 4 * 11; 6 + 4 * 11; 6 + 44; 50", :finished)
  expect steps_by(["a/b -> [a/b]"], "6/2 - 8/4") == ("3 - 8/4; 3 - 2", :finished)
}

test "a rule can wait until nothing else applies" {
  (exercise, steps) = each(
    // It waits for steps beside it and around it.
    ("6/2 + 2 * 2 + 1", "6/2 + 4 + 1; 6/2 + 5; 3 + 5; 8"),
    ("6/2 * 2 * 2", "6/2 * 4; 3 * 4; 12"),
    // It doesn't wait for any outside its own sum.
    ("2 * 2 * (6/2 + 1)", "2 * 2(3 + 1); 2 * 2 * 4; 4 * 4; 16"),
    // Of the places that wait, the innermost goes first, and then the leftmost.
    ("6/2 + 8/2 + x^(4/2)", "6/2 + 8/2 + x^2; 3 + 8/2 + x^2; 3 + 4 + x^2; 7 + x^2"),
  )
  expect steps_by(["a/b -> [a/b] if nothing else applies", add, multiply], exercise)
    == (steps, :finished)
}

test "a step changes one copy of a shared term" {
  expect steps_by([add], "(1 + 2)^(1 + 2)") == ("3^(1 + 2); 3^3", :finished)
}

test "a product that a step only moves keeps its written order" {
  expect steps_by(["a + a -> a"], "x * 2 + x * 2") == ("x * 2", :finished)
  expect steps_by(["a + a -> a"], "(x * 2 + x * 2)^3") == ("(x * 2)^3", :finished)
  expect steps_by(["a + a + a -> a"], "x * 2 + x * 2 + x * 2") == ("x * 2", :finished)
}

const split = "ab = 0 -> a = 0 or b = 0"

test "new alternatives go where their equation was, and the deepest place in the line is next" {
  expect steps_by([split], "(xy)^2 * yz = 0").0
    == "(xy)^2 = 0 or yz = 0; (xy)^2 = 0 or y = 0 or z = 0"
  expect steps_by(["x = 4 -> 2x = 0 or x = 1 + 2 or x = 2 + 3", split, add], "x = 4").0
      .split_text("; ")
      .list()[1..]
    == [
      "2x = 0 or x = 3 or x = 2 + 3",
      "2x = 0 or x = 3 or x = 5",
      "2 = 0 or x = 0 or x = 3 or x = 5",
    ]
}

test "no solution vanishes beside another alternative" {
  expect steps_by([split, "a = 0 -> no solution if a is letter"], "xyz = 0")
    == ("x = 0 or yz = 0; yz = 0; y = 0 or z = 0; z = 0; no solution", :finished)
}

test "a return to the same alternatives is a loop" {
  expect steps_by([split, "x = 0 -> x = 1", "x = 1 -> x = 0"], "xy = 0").1
    == :looped(Loop { back_to_step: 1, rules: [1, 2] })
}

test "a loop names only its own rules" {
  expect steps_by(["a(b + c) -> ab + ac", add, "ab + ac -> a(b + c)"], "(1 + 1)(x + y)")
    == ("2(x + y); 2x + 2y; 2(x + y)", :looped(Loop { back_to_step: 1, rules: [0, 2] }))
}

test "the same terms in another order are a return" {
  back_to_start: Ending = :looped(Loop { back_to_step: 0, rules: [0] })
  expect steps_by(["a + b -> b + a"], "x + y") == ("y + x", back_to_start)
  expect steps_by(["a -> a"], "x") == ("x", back_to_start)
  expect steps_by(["a = b -> b = a"], "x = 1") == ("1 = x; x = 1", back_to_start)
}

test "a return is noticed after any number of steps, in a sum of any length" {
  (count, padding) = (each(3, 40, 1500), " + y".repeat(each(0, 1, 15, 16)))
  (_, ending) = steps_by(["a -> [a + 1] if a < {count}", "{count} -> 2"], "0{padding}")
  expect ending == :looped(Loop { back_to_step: 2, rules: [0, 1] })
}

test "a division by zero isn't hidden" {
  expect steps_by(["0a -> 0", add], "0 * 5/(2 - 2)") == ("0 * 5/0", :undefined)
  expect steps_by(["a^0 -> 1"], "0^0") == ("", :undefined)
}

test "rules that run away are stopped" {
  expect steps_by(["a -> [a + 1]"], "0", Limits { max_steps: 3 }) == ("1; 2; 3", :too_many_steps)
  expect steps_by([add], "1 + 2 + 3", Limits { max_steps: 2 }) == ("3 + 3; 6", :finished)
  expect steps_by(["a -> [10a]"], "1", Limits { max_size: 3 }) == ("10; 100", :too_large(0))
  expect steps_by(["a^b -> [a^b]"], "9^9^9") == ("9^387420489", :too_large(0))
  expect steps_by(["a^b -> [a^b]"], each("-9^99999", "2x * 9^99999")) == ("", :too_large(0))
  expect steps_by(["a = b -> a^a = b"], "x = 1").1 == :too_large(0)
  expect steps_by(["a = b -> a^b = b"], "x = 2").1 == :too_large(0)
  expect steps_by(["a = b -> a = b or a = b"], "x = 2", Limits { max_size: 99 }).1 == :too_large(0)
}

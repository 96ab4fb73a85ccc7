import ./rule_text
import ./samples

const sample = """
  add (grades 1+): a + b -> [a + b]
  square (grades 6-7): a^2 -> a * a
  spend (grade 7): n - x -> n if n > 0
  drop zero (grades 2+): p + 0 -> p if p is number
  """

test "rules share the tests that they begin with, whatever their letters" {
  expect compile(rule_text.parse(sample), 7).listing() == """
    sum:
        0  pick   r0 -> r1
        1  test   r1 is number
        2  fork   9
        3  pick   r0 -> r2
        4  fork   7
        5  test   r2 is number
        6  accept add: [r1 + r2]
        7  test   r2 is 0
        8  accept drop zero: r1
        9  check  r1 > 0
       10  pick   r0 -> r2
       11  unsign r2 -> r3
       12  accept spend: r1
    power:
       13  open   r0 -> r1, r2
       14  test   r2 is 2
       15  accept square: r1 * r1

    """
}

test "a machine has just the rules for its grade" {
  (grade, names) = each(
    (0, ""),
    (1, "add"),
    (6, "add, square, drop zero"),
    (7, "add, square, spend, drop zero"),
    (8, "add, drop zero"),
  )
  machine = compile(rule_text.parse(sample), u8(grade))
  expect machine.rules.map(rule => rule.name).join(", ") == names
}

test "the largest pattern fits in the registers" {
  book = samples.book(["{"a + ".repeat(252)}b^c -> a"])
  expect compile(book, 1).listing().contains("-> r254, r255")
}

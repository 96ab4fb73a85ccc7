// Runs the real main on a simulated machine, for the tests in command/, which has a file for each
// feature.
import server/scenarios

pub const circular = """
  expand (grades 6+): a(b + c) -> ab + ac
  add (grades 1+): a + b -> [a + b]
  factor (grade 9): ab + ac -> a(b + c)

  """

const fractions = """
  combine the numerators (grades 4+): a/c + b/c -> (a + b)/c if a > 0, c is whole, a + b >= 0
  simplify the fraction (grades 4+): a/b -> [a/b] if a is whole, b is whole
  """

pub fn with_tool(scene: fn()) {
  files: List<(Str, Str)> = [
    ("circular", circular),
    ("from-notepad", "\u{feff}add (grades 1+): a + b -> [a + b]\r\n"),
    ("fractions", fractions),
    ("growing", "grow (grades 0+): a^2 -> (a/a)^2\n"),
    ("mistaken", "# Mine\nadd (grade 1): a + b -> c\n"),
    ("sheet", "\u{feff}Grade 1:\r\n2 × 3\r\n\r\ngrade 3\r\n2 × 3 + 0.5 * 2 # harder\r\n"),
  ]
  scenarios.run(main, autostart: false, files: files.map(x => (x.0, x.1.bytes)), scene)
}

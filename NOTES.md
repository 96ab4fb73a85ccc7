# Notes

## Open questions

- **Is the "byte file" of rules a binary format, or just a file?** Both are accepted. A teacher
  writes rules as text, and can pack them into a compact binary file.
- **Which place is innermost when rules apply in separate parts of an expression?** The one that's
  nested deepest, and of those the leftmost. So brackets are worked out first, as in school.
- **Is `y + x` a return to `x + y`?** Yes, since sums and products are handled in any order.
- **What if rules go on for ever without repeating an expression?** The spec doesn't say. The
  solution stops at a limit on its steps or its size, and says so. Options raise both limits.

## Rules that must always hold

1. Each printed step applies exactly one rule, and is labeled with that rule.
2. A pupil is never shown a rule that isn't allowed for their grade.
3. Every number is an exact fraction. Nothing is rounded, and nothing overflows.
4. The earliest listed rule wins, at the innermost place where any applies.
5. A rule finds its terms anywhere in a sum or a product, in any order.
6. Returning to an earlier expression stops the solution and names the looping rules.
7. The starter rules never change an exercise's value, wherever it has one.

## Other rules that a user would notice

- A change of notation isn't a step. `0.5` is `1/2`, `3 ÷ 4` is the number `3/4`, `5 + (-3)` is
  `5 - 3`, and `(a + b) + c` is `a + b + c`. The heading shows the exercise as it was typed, and the
  line below shows how it was read. Reducing `6/8` is a step.
- A slash with no space beside it is a fraction bar, and binds tighter than `*`, `÷` or a spaced
  slash. So `1/2 / 3/4` divides one half by three quarters.
- Terms keep their written order, and a replacement goes where its leftmost term was. But a product
  that a step changes is put in the usual order, as in `3xy(x + 1)`, unless it has several constants.
- If a rule matches one place in several ways, its first part takes the leftmost term that works,
  and so on.
- A minus sign doesn't make a place deeper, so `6/2 - 8/4` is worked from the left.
- A solution ends as "undefined" once it shows a division by 0, or 0 to a power that isn't positive.
  That's an answer, so the exit code is still 0.
- If an exercise divides by letters, its worked result adds "provided that x isn't 0". The pupil
  still has to check that, and so reject the `x = 0` that `x^2/x = 0` ends in.
- `--grade` applies only until the first `grade` line. After a mistyped `grade` line, exercises are
  refused until the next good one.
- One bad rule refuses the whole rule file. Rules may share a name.
- A grade is at most 255, a pattern has at most 256 parts, and an expression nests at most 800 deep.

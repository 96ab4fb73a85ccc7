# Notes

## Open questions

- **Is the "byte file" of rules a binary format, or just a file?** Both are accepted. A teacher
  writes rules as text, and can pack them into a compact binary file.
- **Which place is innermost when rules apply in separate parts of an expression?** The one that's
  nested deepest, and of those the leftmost. So brackets are worked out first, as in school.
- **Is `y + x` a return to `x + y`?** Yes, since sums and products are handled in any order.
- **What if rules go on for ever without repeating an expression?** The spec doesn't say. The
  solution stops at a limit on its steps or its size, and says so. Options raise both limits.

## Rules that must always hold

1. Each printed step applies exactly one rule, and is labeled with that rule.
2. A pupil is never shown a rule that isn't allowed for their grade.
3. Every number is an exact fraction. Nothing is rounded, and nothing overflows.
4. The earliest listed rule wins, at the innermost place where any applies.
5. A rule finds its terms anywhere in a sum or a product, in any order.
6. Returning to an earlier expression stops the solution and names the looping rules.
7. The starter rules never give a wrong answer.

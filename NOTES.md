# Notes

## Open questions

None.

## Rules that must always hold

1. Each printed step applies exactly one rule that's allowed for the pupil's grade, and is labeled
   with that rule.
2. Every number is an exact fraction. Nothing is rounded, and nothing overflows.
3. The earliest listed rule wins, at the innermost place where any applies.
4. A rule finds its terms anywhere in a sum or a product, in any order. A rule for a product that
   applies where the product is added also applies where it's subtracted.
5. Returning to an earlier expression stops the solution and names the looping rules.
6. Equal subexpressions are stored once.
7. No exercise below a heading is worked until a `grade` line says whose it is.
8. At any `--max-size` that's accepted, a solution that keeps doubling stops alone, and the others
   are printed.
9. With any rules, every value in a checked result fits the exercise exactly.
10. An expression with no letters, whole exponents and no value never gets a number as its result,
    unless a power in it is too large to work out.
11. The working stays in fractions, so typing a number as a decimal changes no step or label. Only an
    exercise that's typed with a decimal is ever answered in decimals.
12. `pack` never overwrites a file of the teacher's own text.

With the starter rules, these hold too:

13. No step changes an exercise's value, wherever it has one.
14. With whole exponents, a checked result or "every x" gives all of the equation's real solutions,
    and no others. The one exception is an "every x" whose "provided that" can't be worked out, as in
    `x^(x - x) = 1`.
15. Each grade finishes its own work, and that of the grades below. Before grade 6, that leaves out an
    exercise that's negative or has a bracket that is.
    - Grade 0 adds and subtracts whole numbers.
    - Grade 3 multiplies them, and divides where it comes out even.
    - Grade 4 adds and subtracts whole numbers and fractions with one denominator, and ends in one
      number in lowest terms. At this grade, their numerators are combined before "simplify the
      fraction" is used.
    - Grade 5 works with any fractions and decimals.
    - Grade 6 works with negative numbers, collects like terms, and solves a linear equation with x on
      one side, whatever its brackets.
    - Grade 9 solves every quadratic equation, and every equation whose sides are each linear, or a
      number or linear expression over a linear one, unless its solutions are irrational.
16. Below grade 6, a subtraction's minus sign is never moved onto a number inside the product that's
    subtracted.

## Other rules that a user would notice

### Reading a sheet

- A change of notation isn't a step. `0.5` is `1/2`, `3 ÷ 4` is the number `3/4`, `5 + (-3)` is
  `5 - 3`, and `(a + b) + c` is `a + b + c`. A solution's first line shows the exercise as it was
  typed, and the line below shows how it was read. Reducing `6/8` is a step.
- A slash with no space beside it is a fraction bar, and binds tighter than `*`, `÷` or a spaced
  slash. So `1/2 / 3/4` divides one half by three quarters.
- `--grade` applies only until the first `grade` line. After a mistyped `grade` line, exercises are
  refused until the next good one. That's any line with "grade" in it outside a comment, in any
  capitals and with up to one slip, as in `Garde 3` or `3rd grade`.
- A heading's letters may be of any alphabet, so `Übungen` and `अभ्यास` are headings.
- A line of a sheet or a rule file may end in LF, CR LF or CR.
- An exercise isn't refused for its length, though a very long one is slow. At grade 4, a sum of 1,000
  unlike fractions that all have to be simplified takes about 30 seconds. So does setting 1,000
  factors to 0.
- A grade is at most 255, a pattern has at most 256 parts, and an expression nests at most 800 deep.

### Rule files

- One bad rule refuses the whole rule file. Rules may share a name.
- Letters in a rule file are a product if they spell a function's name with a capital in it, such as
  `Ln`. So are `or` and `no solution` in a line that makes sense that way, and in any exercise.
- `pack` knows its own files by their first four bytes, so it replaces one that's damaged. It refuses a
  file that it can't read, and the one that `--rules` names.

### Steps

- A minus sign doesn't make a place deeper, so `6/2 - 8/4` is worked from the left.
- If a rule matches one place in several ways, its first part takes the leftmost term that works,
  and so on.
- A product that begins with a negative number has a minus sign in front, even as `(-2) × 7`. So
  `-1x` becomes `-x` by "multiplying by 1 changes nothing", which is listed before the rule for -1.
- Terms keep their written order, and a replacement goes where its leftmost term was. But a product
  that a step changes is put in the usual order, as in `3xy(x + 1)`, unless it has several constants.
- Letters that would spell `if`, `is` or a function in any capitals are printed with a space, as in
  `l n` and `L n`.

### Endings

- No step is taken after a line that shows a division by 0, or 0 to a power that isn't positive.
- In looking for a hidden division by 0, a divisor or an exponent with a letter isn't worked out, even
  `0x`. An exponent with a root or too large a power is taken to be positive.
- If an exercise divides by letters, a worked result that isn't checked adds "provided that x isn't
  0", and so does "every x". A power divides by its base if its exponent works out to 0 or less. An
  exponent that can't be worked out, because it has a letter, a root or a power of over 20 digits
  (`--max-size` for "every x"), counts only if it has a minus sign in front.
- An exponent is fractional if it has no letters and works out to a number that isn't whole. In a
  check, any such power is a root, even `4^(1/2)`, and a power is too large past `--max-size` digits.
  If checking any value meets one, nothing is checked, whatever else is undefined or doesn't fit.
- A decimal answer has a digit before its point and no zeros at its end, and a whole number has no
  point. It's written in full, however long, since `--max-size` only measures the working.
- A division that's still to be done isn't a single number, so `2.0/4` ends in `2/4` at grade 3.

### The starter rules

- At grade 4, a fraction that's whole is divided at once, so `8/8 - 2/8` goes by way of `1 - 2/8`.
  Like fractions are combined even where that leaves unlike ones, so `2/6 + 1/6 + 2/3` ends in
  `1/2 + 2/3`. Those that can't be combined are still simplified, so `2/8 - 6/8` ends in `1/4 - 3/4`.
- At grades 4 and 5, multiplying with a fraction cancels two minus signs in the same step, so
  `10 - 2 × (-3/4)` goes to `10 + (2 * 3)/4`.
- Before "factor", grade 9 clears a quadratic's fractions, divides out its common factor and moves
  every term to the left. A double root is factored as `(x - 1)(x - 1)`. With no x term, it takes
  square roots instead. If the roots are irrational, the number is left on the right.
- From grade 9, canceling and the rules for powers go before multiplying letters out, so
  `x(x + 1)/x` ends in `x + 1`, and `(x(x + 1))^(-1)` in `x^(-1) (x + 1)^(-1)`.
- From grade 9, a bracket with letters times a later bracket with a root, as in
  `(x + 1)(2^(1/2) + 1) = 3`, is multiplied out by the terms of the later one.

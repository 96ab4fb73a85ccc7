# Reviews

## 2027-01-08, at 832dcf0

One small bug was found.

**Tried,** against exact arithmetic in Python:

- 210,000 random expressions and equations at grades 3 to 9, for wrong results, provisos and loops.
- 120,000 linear, quadratic and fraction equations against their known solutions, some with decimals
  and numbers of over 20 digits.
- 80,000 arithmetic exercises that a grade should finish, with their decimal answers.
- 1,500 random rule files, as text, packed, printed back, forced through the whole machine, and with
  the sheet reversed. All five ways gave the same solutions.
- Odd notation and headings, line endings, one core and four, typing a line at a time, sums of 2,000
  terms, a decimal of a million digits and huge powers. Nothing crashed, or took over 3 seconds.
- A packed file cut short, packing over the rules through a link, a full disk, and piping the output
  back in.

### Bug: an expression that divides by 0 can get a number as its result

It was seen where the grade can't work out the part that's 0. With the starter rules:

| Grade | Exercise | The program's result |
|-|-|-|
| 4 | `0 × (6 ÷ (1/2 + 1/4 - 3/4))` | `0` |
| 5 | `0 × (6 ÷ (5^0 - 1))` | `0` |
| 7 | `(2^(-1) - 0.5)^0` | `1` |
| 7 | `(2^(-1) - 0.5)^0 + 1/x` | `1 + 1/x, provided that x isn't 0` |
| 3 | `0 * x/(1/2 - 1/2)` | `0` |

None of these has a value, since each divides by 0 or has 0^0, so each should end in "undefined". The
pupil gets no warning, and the exit code is 0. README.md allows a result with no value only for a
fractional exponent, and says that with whole ones a "provided that" holds just where the exercise has
a value. The program itself says "undefined" for the second at grade 6, for the third at grade 8, and
for `0 * x/(1/2 - 1/2) = 0` at grade 3.

### For the owner to decide

README.md or NOTES.md names each of these gaps, but they could hurt a pupil.

1. **A short heading leaves the last grade in force.** After `grade 9`, the line `Pre-K`, `KG`,
   `1st class` or `The little ones` is worked as algebra, with no error. Then `3 - 5` below it gets
   grade 9's `-2`. So it does below the comment `# Grade 1`. `Gr 3` and `**Kindergarten**` are reported,
   but don't end the grade either.
2. **An unchecked result looks just like a checked one.** At grade 9, `(x^(1/2))^2 = -4` ends in
   `Result: x = -4`, though it has no real solution. `x^(1/2) - x^(1/2) = 0` ends in "every x", though no
   negative x fits.
3. **The check can't notice a lost solution.** With the teacher's rule `x^2 = a -> x = [sqrt(a)]`,
   `x^2 = 4` ends in `x = 2`. With `ax = bx -> a = b`, `2x = 3x` ends in `no solution`, though 0 fits.
4. **A letter in an exponent can hide a proviso.** At grade 9, `x^(n - 1) * x` ends in `x^n` with none,
   and `x^(x - x) = 1` in "every x". The owner has already accepted the second.
5. **Some decimal exercises still end in fractions.** `0.1 ÷ 0.3` ends in `1/3`, which is the open
   question in NOTES.md. The unchecked `(x^0.5)^2 = 1.5` ends in `x = 3/2`. Grade 4 leaves `0.3 + 0.4` as
   `3/10 + 2/5`, though it finishes `3/10 + 4/10`.

These two aren't named anywhere, and aren't wrong, but may surprise:

6. At grade 9, `3/x + 1/x` ends in `4/x`, but no rule applies to `3/x - 1/x` or `3x/y - x/y`. So
   `3/x - 1/x = 1` is "Not solved", while `2/x + 3/x = 1` is solved.
7. At grade 7, `1.25 + 0.5 = 1.75` ends in `Result: 7 = 7`, since its denominator is cleared.

## 2027-01-08, second review, at c661948

Two bugs were found, and neither gives a wrong number. No code has changed since the review above, so
its bug is still open.

**Tried,** where that review didn't look:

- Every step, and not just the result, of 100,000 random exercises at grades 4 to 9, with up to four
  letters, letters in exponents and repeated parts. All 500,000 steps were read back in Python, and
  none changed a value or a solution at the points tried. None looped.
- 200,000 linear, quadratic and fraction equations in deeply nested forms. All got the right solutions.
- Teachers' rules with a fixed number or a limit in them, on the same terms in other orders.
- Sheets of 15,000 lines with headings, mistakes and mixed line endings, piped in a few bytes at a
  time. Each solution, its number and each error's line were right. Typing after a long paste works.
- Thirty heavy exercises, such as `(x + 1)^1000`, compound interest and 500 unlike fractions. The
  slowest took 3 seconds, and the largest 182 MB.
- Textbook notation, headings in other scripts, and wrong or swapped files and options.

### Bug 1: a rule misses a subtracted product, depending on the order of its factors

It was seen with a teacher's rules, at grade 3:

| Rule | Exercise | The right first step | The program |
|-|-|-|-|
| `2a -> a + a` | `20 - 2 × 7` | Double the 7, as it does in `20 - 7 × 2` | No rule applies |
| `ab -> [ab] if a >= 0, b >= 0` | `20 - (2 × 7)` | `20 - 14` | No rule applies |
| `ab -> [ab] if a <= 10, b <= 10` | `100 - 25 × 3` | None, as for `100 - 3 × 25` | `100 - 75` |

SPEC.md and NOTES.md's rule 5 say that a rule finds its terms anywhere in a product, in any order. In
the second row, the rule does apply to `20 + (2 × 7)`. In the third, the pupil is shown a step that the
teacher's limit rules out. The exit code is 0 each time.

The starter rules show it too. At grade 5, `5 - x × 1` ends in `5 - x`, but `5 - 1 × x` gets "no rule
for grade 5 applies".

### Bug 2: a heading with a combining mark leaves the last grade in force

The input has `Übungen` with its dots stored as a separate character, as text pasted from a PDF may:

    printf 'grade 9\nU\314\210bungen\n3 - 5\n' | tmp/main solve

NOTES.md says that `Übungen` is a heading, in "any alphabet", so by rule 11 `3 - 5` should be refused.
It is refused if the `Ü` is one character, which looks the same. Here the heading is reported as a
mistyped exercise, with exit code 1, and `3 - 5` gets grade 9's `-2`. The ordinary words for "exercise"
in Hindi (`अभ्यास`), Bengali and Tamil leave the grade in force too.

### For the owner to decide

1. **Grades 4 and 5 are shown negative numbers** when a product with a fraction is subtracted. At
   grade 5, `10 - 1.5 × 2` goes by way of `10 + (2 * (-3))/2` and `10 + (-6)/2`. The result is right,
   but signed numbers otherwise begin at grade 6.
2. **Only ten functions' names are refused,** and README.md doesn't say so. Any other is a product of
   letters, with no warning: `sec(0)` ends in `0`, `cbrt(8) + cbrt(27)` in `35bcrt`, and `f(2) + f(3)`
   in `5f`.
3. **Some worksheet notation is worked as algebra,** with no warning. The numbered `(2) x + 3 = 7` ends
   in `x = 2`, `3 x (4 + 2)` in `18x`, and `2e-3 + 1e-3` in `3e - 6`.
4. **`pack --out mine.rules`, with `--rules` forgotten, replaces the teacher's text rules** with the
   packed starter set, and says nothing. It refuses only when `--rules` names the same file.
5. At grades 6 and 7, `x^2 * x^2` ends in `(x^2)^2`, though `x * x * x * x` ends in `x^4`. So
   `x^2 * x^2 + x^4` isn't collected.

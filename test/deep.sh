#!/bin/sh
# Takes each shape of exercise and rule to the nesting limit and past it, on every core. That limit
# is all that keeps the recursions over terms within the stack.
set -e

repeat() {
  awk -v text="$1" -v count="$2" 'BEGIN { while (count--) printf "%s", text }'
}

# Prints an opening $4 times, a middle, and a closing as often.
nest() {
  echo "$(repeat "$1" "$4")$2$(repeat "$3" "$4")"
}

# Solves enough copies of an exercise for every core to get some, and expects one exit code and one
# last line for them all. Any further arguments are options.
check() {
  exercise=$1 expected_code=$2 ending=$3
  shift 3
  for _ in $(seq 24); do echo "$exercise # $(repeat - 4000)"; done > sheet
  code=0
  "$PROGRAM" solve --grade 9 "$@" sheet > printed 2> mistakes || code=$?
  grep -E '^  (Result|Stopped|Not solved):' printed | cat - mistakes | sed 's/^algebra: [^:]*:/ /' > endings
  test "$code" = "$expected_code"
  for _ in $(seq 24); do echo "  $ending"; done | cmp - endings
}

# The starter rules work this shape out when it's nested $4 times, and refuse it any deeper.
check_shape() {
  check "$(nest "$1" "$2" "$3" "$4")" 0 "Result: $5"
  for count in $(($4 + 1)) 20000; do
    check "$(nest "$1" "$2" "$3" "$count")" 1 'this is nested too deeply'
  done
}

check_shape '(' '1 + 1' ')' 1601 2
check_shape '-' 'x' '' 800 x
check_shape '1^' '2' '' 800 1
check_shape '1^-' '1' '' 400 1
check_shape '(' '2' ')^1' 800 2
check_shape '' '2' '/1' 800 2
check_shape '' '2' ' ÷ 1' 800 2
check_shape '1/(' '1' ')' 800 1
check_shape '1(0 + ' 'x' ')' 400 x
check_shape '1 - (' '1' ')' 400 1

# This takes all three of the reader's recursions to their limits at once.
check "$(nest '-1*-1^-(' 1 ')' 20000)" 1 'this is nested too deeply'

# Each of these rules is as deep as it can be, and is used at the bottom of a deep exercise.
tower=$(repeat 'x^' 797)
check_rule() {
  echo "r (grade 9): $1" > deep.rules
  "$PROGRAM" pack --rules deep.rules --out deep.bin
  "$PROGRAM" rules --rules deep.bin > unpacked.rules
  "$PROGRAM" bytecode 9 --rules unpacked.rules > /dev/null
  check "${tower}x^(1 + 1)" "$2" "$3" --rules deep.bin
}

worked="Result: $(nest 'x^(' 'x^2' ')' 797)"
check_rule "a + b -> $(nest '[' 'a + b' ']' 799)" 0 "$worked"
check_rule "a + b -> [$(nest '' '(a + b)' '/b' 798)]" 0 "$worked"
check_rule "a + b -> 2 if $(nest 'gcd(a, ' 'b' ')' 799) > 0" 0 "$worked"
check_rule "a + b -> $(nest 'a^' 'b' '' 799)" 1 'Stopped: the next step, [r], is too large to write.'

# Every level of this one has a divisor for the result to name.
echo 'r (grade 9): a + b -> [a + b]' > add.rules
quotient=$(nest '' '(1 + 1)' '/x' 799)
check "$quotient" 0 "Result: $(nest '(' '2/x' ')/x' 798), provided that x isn't 0" --rules add.rules

# No step shows the 0 at the bottom of these, and every level is a divisor to work out.
undefined='Result: undefined, because it divides by 0 or has 0^0'
check "$(nest '1/(' '2 * 3 - 6' ')' 798)" 0 "$undefined" --rules add.rules
check "$(nest '(' '2 * 3 - 6' ')^(-1)' 798)" 0 "$undefined" --rules add.rules

# An equation's answer is checked at every level, and so are the sides that came out equal.
check "$(nest '(' 'x' ')^1' 799) = 1" 0 'Result: x = 1'
check "$(nest '' 'x' '/1' 799) = x" 0 'Result: every x is a solution'
echo 'r (grade 9): a = 0 -> a = 1 or a = 2' > split.rules
check "${tower}x^x^2 = 0" 1 'Stopped: the next step, [r], is too large to write.' --rules split.rules
check "${tower}x^2 = 0" 0 'Not solved: no rule for grade 9 goes further.' --rules split.rules

# A rule that's too deep refuses its file.
echo "r (grade 9): a -> $(nest '' a '/a' 801)" > deep.rules
code=0
"$PROGRAM" rules --rules deep.rules 2> mistakes || code=$?
test "$code" = 2
grep -q 'this is nested too deeply' mistakes

#!/bin/sh
# Checks every answer to a sheet of 30,000 exercises, and to very long and very deep ones.
set -e

awk 'BEGIN {
  print "grade 9" > "sheet"
  for (n = 1; n <= 10000; n++) {
    printf "3(x + %d) = 5x - %d\n", n, n > "sheet"
    printf "x = %d\n", 2 * n > "expected"
    printf "1/%d - 1/%d\n", n, n + 1 > "sheet"
    printf "1/%d\n", n * (n + 1) > "expected"
  }

  for (n = 1; n <= 5000; n++) {
    printf "x^2 + %d = %dx\n", n * (n + 7), 2 * n + 7 > "sheet"
    printf "x = %d or x = %d\n", n, n + 7 > "expected"
    printf "x/(x - %d) = %d/(x - %d)\n", n, n, n > "sheet"
    print "no solution" > "expected"
  }

  # This has 300 alternatives.
  for (n = 300; n >= 1; n--) printf "(x - %d)", n > "sheet"
  print " = 0" > "sheet"
  for (n = 1; n < 300; n++) printf "x = %d or ", n > "expected"
  print "x = 300" > "expected"

  # The discriminant has 6,000 digits.
  for (n = 0; n < 3000; n++) zeros = zeros "0"
  print "x^2 + x = 1" zeros "x + 1" zeros > "sheet"
  print "x = -1 or x = 1" zeros > "expected"

  for (n = 1; n < 2000; n++) printf "%d + ", n > "sheet"
  print 2000 > "sheet"
  print 2001000 > "expected"

  # There are enough of these for every core to get some.
  for (line = 0; line < 40; line++) {
    for (n = 0; n < 700; n++) printf "1^" > "sheet"
    print 2 > "sheet"
    print 1 > "expected"
  }

  print "grade 4" > "sheet"
  for (n = 0; n < 495; n++) printf "6/10000 - 2/10000 + " > "sheet"
  print 1 > "sheet"
  print "599/500" > "expected"
}'

"$PROGRAM" solve sheet > solutions
sed -n 's/^  Result: //p' solutions | cmp - expected

# These short lines print so much that their jobs are set aside partway, and finished in turn.
echo 'count (grades 0+): a -> [a + 1]' > count.rules
awk 'BEGIN { for (n = 1; n <= 600; n++) printf "grade %d\n%d # padding\n", n % 2, n }' > sheet
"$PROGRAM" solve --rules count.rules --max-steps 500 sheet > solutions || test $? = 1
seq 501 1100 > expected
awk '$1 == "500." { print $2 }' solutions | cmp - expected

# A rule's instructions make one long path through the compiler's trie.
awk 'BEGIN {
  printf "add (grade 1): a + b -> [a + b] if b > 0"
  for (n = 0; n < 1000000; n++) printf ", a > 0"
  print ""
}' > long.rules
echo '1 + 2' | "$PROGRAM" solve --rules long.rules --grade 1 > solutions
grep -qx '  Result: 3' solutions

# At the largest --max-size, solutions that keep doubling stop alone, on every core.
printf 'grow (grade 1): a^2 -> (a/a)^2\nadd (grade 1): a + b -> [a + b]\n' > grow.rules
awk 'BEGIN { for (n = 1; n <= 40; n++) printf "x^2 = %d # %1000s\n%d + 1\n", n, "", n }' > sheet
code=0
"$PROGRAM" solve --rules grow.rules --grade 1 --max-size 100000 sheet > solutions || code=$?
test "$code" = 1
test "$(grep -c '^  Stopped: the next step, \[grow\], is too large' solutions)" = 40
seq 2 41 > expected
sed -n 's/^  Result: //p' solutions | cmp - expected

# At the largest --max-size, a decimal is written in full, and reads back as the working's fraction.
echo '0.5^330000' | "$PROGRAM" solve --grade 8 --max-size 100000 > solutions
sed -n 's/^  Result: //p' solutions > decimal
test "$(wc -c < decimal)" -eq 330003
awk '$1 == "1." { print $2 }' solutions > expected
"$PROGRAM" solve --grade 0 decimal | awk 'NR == 2 { print $1 }' | cmp - expected

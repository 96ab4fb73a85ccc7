#!/bin/sh
# Takes the starter rules through text and a packed file, on the built program.
set -e

printf 'grade 7\n2(x + 3) = 5x - 4\ngrade 4\n3/8 + 2/8\n' > sheet
"$PROGRAM" solve sheet > expected
grep -qx '  Result: x = 10/3' expected
grep -qx '  Result: 5/8' expected

"$PROGRAM" rules > mine.rules
"$PROGRAM" solve --rules mine.rules sheet > printed
diff expected printed
"$PROGRAM" pack --rules mine.rules --out mine.bin
"$PROGRAM" solve --rules mine.bin < sheet > packed
diff expected packed

echo 'swap (grades 0+): a + b -> b + a' > loop.rules
code=0
"$PROGRAM" solve --rules loop.rules sheet > looped || code=$?
test "$code" = 1
grep -q 'step 1 returns to the exercise' looped
grep -qF 'swap (grades 0+)' looped

# A solution is printed without waiting for the next line, at the start and after a long sheet.
for count in 0 5000; do
  rm -f typed
  : > answers
  mkfifo typed
  "$PROGRAM" solve --grade 3 < typed > answers &
  {
    yes '1 + 1' | head -n "$count"
    echo '6 * 7'
    tries=0
    until grep -qx '  Result: 42' answers; do
      test $((tries += 1)) -lt 600
      sleep 0.1
    done
  } > typed
  wait $!
done

# Packing refuses to overwrite text, even through a link, but still writes to a device or a pipe.
cp mine.rules kept.rules
ln -s mine.rules link
for out in mine.rules link; do
  code=0
  "$PROGRAM" pack --out "$out" 2> mistakes || code=$?
  test "$code" = 2
  grep -qF -- --out mistakes
  cmp mine.rules kept.rules
done
"$PROGRAM" pack --out /dev/null
"$PROGRAM" pack --out /dev/stdout | cmp - mine.bin

#!/bin/sh
# Solves a whole room's sheet of 300,000 exercises, from a file and from a pipe.
#
# Tuning mustn't change the checksums. They only change with the starter rules, the way that a
# solution is written or room.awk.
set -e

awk -v count=300000 -f "$(dirname "$0")/room.awk" > sheet
expected='1176341903 129857796'

"$PROGRAM" solve sheet > solutions
test "$(cksum < solutions)" = "$expected"

# All but the results of decimal exercises is as it was when those were fractions too.
awk '/^Exercise/ { is_decimal = /\./ } !(is_decimal && /^  Result/)' solutions > rest
test "$(cksum < rest)" = '1946201732 129443286'
rm solutions rest

test "$(cat sheet | "$PROGRAM" solve | cksum)" = "$expected"

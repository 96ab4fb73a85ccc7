#!/bin/sh
# Solves a whole room's sheet of 300,000 exercises, from a file and from a pipe.
#
# Tuning mustn't change the checksums. They only change with the starter rules, what a rule
# matches, the way that a solution is written or room.awk.
set -e

awk -v count=300000 -f "$(dirname "$0")/room.awk" > sheet
expected='1947230734 129821625'

"$PROGRAM" solve sheet > solutions
test "$(cksum < solutions)" = "$expected"

# This one leaves out decimal exercises' results, so it doesn't change with how those are written.
awk '/^Exercise/ { is_decimal = /\./ } !(is_decimal && /^  Result/)' solutions > rest
test "$(cksum < rest)" = '2122881308 129407115'
rm solutions rest

test "$(cat sheet | "$PROGRAM" solve | cksum)" = "$expected"

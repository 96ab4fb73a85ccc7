#!/bin/sh
# Solves a whole room's sheet of 300,000 exercises, from a file and from a pipe.
#
# Tuning mustn't change the checksum. It only changes with the starter rules, what a rule
# matches, the way that a solution is written or room.awk.
set -e

awk -v count=300000 -f "$(dirname "$0")/room.awk" > sheet
expected='1947230734 129821625'

"$PROGRAM" solve sheet > solutions
test "$(cksum < solutions)" = "$expected"
rm solutions

test "$(cat sheet | "$PROGRAM" solve | cksum)" = "$expected"

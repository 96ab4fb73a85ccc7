#!/bin/sh
# Solves a whole room's sheet of 300,000 exercises, from a file and from a pipe.
#
# The checksum is of what the program printed before it was tuned. It only changes with the starter
# rules, the layout of a solution or room.awk.
set -e

awk -v count=300000 -f "$(dirname "$0")/room.awk" > sheet
expected='2650497775 130217815'

"$PROGRAM" solve sheet > solutions
test "$(cksum < solutions)" = "$expected"
rm solutions

test "$(cat sheet | "$PROGRAM" solve | cksum)" = "$expected"

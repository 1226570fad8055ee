#!/bin/sh
# Runs the built program, $PROGRAM, in an empty folder.
set -e

echo 'sauce, pasta' | "$PROGRAM" pack - -o packed
test "$("$PROGRAM" unpack - < packed)" = 'pasta, sauce'

# The report stays out of packed baskets that go down a pipe.
echo 'tea*2' | "$PROGRAM" pack - -o /dev/stdout 2> report | "$PROGRAM" unpack - > unpacked
test "$(cat unpacked)" = 'tea*2'
grep -q '^Packed 1 basket' report

# With --quiet, nothing is printed in its place.
echo 'tea*2' | "$PROGRAM" pack - -o /dev/stdout --quiet 2> report | "$PROGRAM" unpack - > unpacked
test "$(cat unpacked)" = 'tea*2'
test ! -s report

# Baskets that can't be printed are reported.
status=0
"$PROGRAM" unpack packed > /dev/full 2> report || status=$?
test "$status" = 2
test "$(cat report)" = 'baskets: "standard output": the disk is full'

#!/bin/sh
# Runs the built program, $PROGRAM, in an empty folder.
set -e

echo 'sauce, pasta' | "$PROGRAM" pack - -o packed
test "$("$PROGRAM" unpack - < packed)" = 'pasta, sauce'

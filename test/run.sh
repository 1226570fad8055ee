#!/bin/sh
# Runs the built program, $PROGRAM, in an empty folder.
set -e

test "$(echo 'sauce, pasta' | "$PROGRAM" tidy -)" = 'pasta, sauce'

#!/bin/sh
# Runs the built program, $PROGRAM, on two million repeats of 400 fixed baskets of 60 products.
set -e

stet build "$(dirname "$0")/../bench/households.stet" -o households > /dev/null
./households 2000000 400 100 0 60 > baskets
timeout 60 "$PROGRAM" pack baskets -o packed --quiet
"$PROGRAM" unpack packed | cmp - baskets
test "$(wc -c < packed)" -lt 5000000

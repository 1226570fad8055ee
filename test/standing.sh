#!/bin/sh
# Runs the built program, $PROGRAM, on two million repeats of 400 fixed baskets of 60 products.
set -e
. "$(dirname "$0")/common.sh"

build_bench households
./households 2000000 400 100 0 60 > baskets
timeout 60 "$PROGRAM" pack baskets -o packed --quiet
"$PROGRAM" unpack packed | cmp - baskets
test "$(wc -c < packed)" -lt 5000000

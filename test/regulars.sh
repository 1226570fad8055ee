#!/bin/sh
# Runs the built program, $PROGRAM, on regulars who buy much the same long list again and again.
set -e

stet build "$(dirname "$0")/../bench/households.stet" -o households > /dev/null

# The arguments are those of bench/households.stet.
pack() {
  ./households "$@" > baskets
  timeout 60 "$PROGRAM" pack baskets -o packed --quiet
  "$PROGRAM" unpack packed | cmp - baskets
  size=$(wc -c < packed)
  echo "households $*: $size bytes"
}

# Standing orders: two million repeats of 400 fixed baskets of 60 products.
pack 2000000 400 100 0 60
test "$size" -lt 5000000

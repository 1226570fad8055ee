#!/bin/sh
# Runs the built program, $PROGRAM, on regulars who buy much the same long list again and again.
set -e
. "$(dirname "$0")/common.sh"

build_bench households

# The arguments are those of bench/households.stet.
pack() {
  ./households "$@" > baskets
  timeout 60 "$PROGRAM" pack baskets -o packed --quiet
  "$PROGRAM" unpack packed | cmp - baskets
  size=$(wc -c < packed)
  echo "households $*: $size bytes"
}

# However many fixed lists there are, and however long, a repeat takes about one code. The file may
# have 3 bytes for each basket, 4 for each extra, 2 for each product of each list, and the names.
expect_one_code_each() {
  pack "$1" "$2" 100 "$3" "$4" "$5"
  test "$size" -lt $(($1 * (3 + 4 * $3) + 2 * $2 * $4 + 100000))
}

#                    baskets lists extras size products
expect_one_code_each 20000   20    0      1000 30000
expect_one_code_each 100000  50    0      200  30000
expect_one_code_each 500000  4000  0      60   30000
expect_one_code_each 500000  400   2      60   30000
expect_one_code_each 500000  400   0      60   200
expect_one_code_each 500000  8000  0      60   200

# Two million standing orders have a tighter limit of their own.
pack 2000000 400 100 0 60
test "$size" -lt 5000000

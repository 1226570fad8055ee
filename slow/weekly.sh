#!/bin/sh
# Runs the built program, $PROGRAM, on two million big weekly shops. Run it in an empty folder. It
# goes by the processor's time, and households.sh goes by the clock.
set -e
. "$(dirname "$0")/../test/common.sh"

build_bench households
./households 2000000 20000 90 2 100 > baskets

export STET_CORES=4
learning=$(work_of "$PROGRAM" pack baskets -o packed --top 0)
"$PROGRAM" unpack packed | cmp - baskets

# When learning took minutes, the file had 202.7 MB. It may be 5% larger.
test "$(wc -c < packed)" -le 212800000

# Learning takes about 5 times the work of packing with a table, and a minute would be about 8.
covering=$(work_of "$PROGRAM" pack baskets -o again --table packed)
echo "learning took $learning, and covering $covering"
test "$learning" -lt $((8 * covering))

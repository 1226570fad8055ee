#!/bin/sh
# Runs the built program, $PROGRAM, on households that rebuy their shopping, which have hundreds of
# thousands of bundles. It shares the cores with other scripts, so it goes by the processor's time.
# slow/households.sh goes by the clock.
set -e
. "$(dirname "$0")/common.sh"

build_bench households
./households 2000000 40000 75 2 > baskets

export STET_CORES=4
learning=$(work_of "$PROGRAM" pack baskets -o packed --top 0)
"$PROGRAM" unpack packed | cmp - baskets

# When learning never hurried, the file had 46,807,084 bytes. It may be 5% larger.
test "$(wc -c < packed)" -le 49147438

# Learning takes about 10 times the work of packing with a table, and a minute would be about 18.
covering=$(work_of "$PROGRAM" pack baskets -o again --table packed)
echo "learning took $learning, and covering $covering"
test "$learning" -lt $((18 * covering))

#!/bin/sh
# Runs the built program, $PROGRAM, on a chain's baskets, which have tens of thousands of bundles.
set -e
. "$(dirname "$0")/common.sh"

build_bench month
./month 2000000 1 > baskets

export STET_CORES=4
learning=$(work_of timeout 60 "$PROGRAM" pack baskets -o packed --top 0)
grep -q '^35,222 bundles saved 50,328,797 bits' report
"$PROGRAM" unpack packed > sorted

# A minute would let a fast machine get many times slower. So learning is also measured against
# packing with a table, which covers each basket once. It takes about seven times as much work.
covering=$(work_of "$PROGRAM" pack sorted -o again --table packed)
echo "learning took $learning, and covering $covering"
test "$learning" -lt $((15 * covering))
"$PROGRAM" unpack again --table packed | cmp - sorted

# The lines come in no order, so Python puts some from each end into the standard one.
for end in head tail; do
  $end -n 50000 baskets | python3 -c '
import sys
for line in sys.stdin:
    print(", ".join(sorted(line.rstrip("\n").split(", "), key=lambda item: item.split("*")[0])))
' > expected
  $end -n 50000 sorted | cmp - expected
done

# The same baskets give the same file and the same report on any number of cores.
head -n 200000 baskets > first
tail -n 200000 baskets > last
for cores in 1 2 3 7; do
  export STET_CORES=$cores
  mkdir $cores
  "$PROGRAM" pack first -o $cores/first --top 1000000 > $cores/report
  "$PROGRAM" train first -o $cores/table >> $cores/report
  "$PROGRAM" pack last -o $cores/last --table $cores/table >> $cores/report
  "$PROGRAM" unpack $cores/last --table $cores/table > $cores/unpacked
  diff -r 1 $cores
done

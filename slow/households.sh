#!/bin/sh
# Times the built program, $PROGRAM, on households that rebuy their shopping. Run it in an empty
# folder, with four cores to itself. Each run has to take under a minute.
set -e
. "$(dirname "$0")/../test/common.sh"

build_bench households

timed() { /usr/bin/time -f "$1: %e s, %M KB" timeout 60 "$PROGRAM" "$@" --top 0; }

# The arguments are those of bench/households.stet.
expect_quick() {
  echo "households $*"
  ./households "$@" > baskets
  timed pack baskets -o packed
  "$PROGRAM" unpack packed | cmp - baskets
}

# The argument is the size of the file that learning made when it never hurried.
expect_within_5_percent() { test $((100 * $(wc -c < packed))) -le $((105 * $1)); }

expect_quick 2000000 40000 90 0
expect_within_5_percent 34411799
timed train baskets -o table

expect_quick 2000000 40000 75 2
expect_within_5_percent 46807084
timed train baskets -o table

# The minute doesn't depend on how many households or baskets there are, or how loyal they are.
for households in 400 4000 200000; do expect_quick 2000000 $households 90 0; done
expect_quick 2000000 40000 100 0
expect_quick 2000000 40000 50 5
expect_quick 3000000 60000 85 1
expect_quick 5000000 40000 80 2

# Nor on how long their lists are, or how few products the shop has.
expect_quick 3000000 1000 70 1 25 200
expect_quick 3000000 300 60 1 25 100
expect_quick 5000000 40000 90 2 40
for households in 200 1000 20000 1000000; do expect_quick 2000000 $households 90 2 100; done
timed train baskets -o table
expect_quick 2000000 20000 60 10 130
expect_quick 2000000 20000 90 2 150
expect_quick 100000 100 95 0 400
expect_quick 2000 1 95 0 1000

# Each of 20 kinds of shopper picks 12 of its own 40 products, so pruning is most of the work.
python3 > baskets << 'END'
import random
random.seed(1)
kinds = [[f"p{n}" for n in random.sample(range(30_000), 40)] for _ in range(20)]
for _ in range(4_000_000):
    print(",".join(random.sample(random.choice(kinds), 12)))
END
timed pack baskets -o packed

# Learning hurries here too, and the file and the report are the same on any number of cores.
./households 500000 10000 90 0 > baskets
for cores in 4 1 3 7; do
  STET_CORES=$cores "$PROGRAM" pack baskets -o packed.$cores --top 1000000 > report.$cores
  cmp packed.$cores packed.4
  cmp report.$cores report.4
done

#!/bin/sh
# Runs the built program, $PROGRAM, on inputs of real size. The time limit is many times what's
# needed, and is there to catch a recount of every basket for every bundle.
set -e

"$PROGRAM" generate 2000000 > baskets
timeout 120 "$PROGRAM" pack baskets -o packed --top 1 > report
"$PROGRAM" unpack packed | cmp - baskets
grep -q 'parmesan, pasta, tomato sauce$' report

# Without bundles, these take over 14 bytes each.
test "$(wc -c < packed)" -lt 22000000

# Another shop, most of whose products are new, is packed with the first one's table.
"$PROGRAM" generate 200000 --products 20000 --seed 2 > later
"$PROGRAM" pack later -o later.packed --table packed | grep -q 'that training never saw'
"$PROGRAM" unpack later.packed --table packed | cmp - later

# One basket in reverse order, whose line is longer than the program reads at a time.
seq -f 'a product with the number %07.0f' 600000 -1 1 | paste -s -d , > long
seq -f 'a product with the number %07.0f' 1 600000 | paste -s -d , | sed 's/,/, /g' > expected
timeout 120 "$PROGRAM" pack long -o long.packed > report
"$PROGRAM" unpack long.packed | cmp - expected

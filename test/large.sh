#!/bin/sh
# Runs the built program, $PROGRAM, on inputs of real size. Packing has to take under a minute.
set -e

# The checksums are of what the first, plain version of the program wrote. Tuning mustn't change it.
has_checksum() { test "$(cksum < "$1")" = "$2"; }

"$PROGRAM" generate 2000000 > baskets
timeout 60 "$PROGRAM" pack baskets -o packed --top 1 > report
"$PROGRAM" unpack packed | cmp - baskets
grep -q 'parmesan, pasta, tomato sauce$' report
has_checksum packed '4197293203 21070299'

# Without bundles, these take over 14 bytes each.
test "$(wc -c < packed)" -lt 22000000

# Another shop, most of whose products are new, is packed with the first one's table.
"$PROGRAM" generate 200000 --products 20000 --seed 2 > later
"$PROGRAM" pack later -o later.packed --table packed | grep -q 'that training never saw'
"$PROGRAM" unpack later.packed --table packed | cmp - later
has_checksum later.packed '128826021 3319968'

# A shop whose products can't be numbered in 16 bits, with the worth of every bundle.
"$PROGRAM" generate 400000 --products 1000000 --seed 3 > wide
timeout 60 "$PROGRAM" pack wide -o wide.packed --top 1000000 > wide.report
"$PROGRAM" unpack wide.packed | cmp - wide
has_checksum wide.packed '7364318 8242697'
has_checksum wide.report '2327023717 2617525'

# It's the same on one core. month.sh tries other numbers of them.
STET_CORES=1 "$PROGRAM" pack wide -o alone.packed --top 1000000 | cmp - wide.report
cmp alone.packed wide.packed

# One basket in reverse order, whose line is longer than the program reads at a time.
seq -f 'a product with the number %07.0f' 600000 -1 1 | paste -s -d , > long
seq -f 'a product with the number %07.0f' 1 600000 | paste -s -d , | sed 's/,/, /g' > expected
timeout 60 "$PROGRAM" pack long -o long.packed > report
"$PROGRAM" unpack long.packed | cmp - expected

# A bad line's number is right however many pieces and rounds come before it.
status=0
(head -n 1234567 baskets; echo 'tea*0'; head -n 100000 baskets; echo ',') \
  | "$PROGRAM" pack - -o refused 2> report || status=$?
test "$status" = 1
test ! -e refused
grep -q '^baskets: line 1234568: a quantity has to be' report

# A coupon that goes with each of 80,000 products equally often.
awk 'BEGIN { for (i = 0; i < 2400000; i++) print "coupon, p" i % 80000 "\ntea\ntea\ntea\ntea" }' > tied
timeout 60 "$PROGRAM" pack tied -o tied.packed --top 0 > report
"$PROGRAM" unpack tied.packed | cmp - tied

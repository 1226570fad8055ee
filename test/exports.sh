#!/bin/sh
# Runs the built program, $PROGRAM, on a day's till export whose rows are in no order at all. It
# checks what's read, and the errors that only show in an export of many pieces.
set -e
. "$(dirname "$0")/common.sh"

build_bench month tills
./month 100000 1 | ./tills | shuffle_export

# The export gives the same file as its unpacking does, on any number of cores.
"$PROGRAM" pack expected --csv -o again --quiet
"$PROGRAM" unpack again | cmp - expected
for cores in 1 3 7; do
  STET_CORES=$cores "$PROGRAM" pack day --csv -o day.packed --quiet
  cmp day.packed again
done

# A name that a line can't hold is refused before any is printed, however late it comes. Of two in
# different batches, the first is named on any number of cores.
(cat day; echo '9,A,,eggs*6,1'; seq -f '9,%g,,tea,1' 5000; echo '9,B,,"Milk 1,5%",1') \
  | "$PROGRAM" pack - --csv -o misfits --quiet
for cores in 1 3 7; do
  status=0
  STET_CORES=$cores "$PROGRAM" unpack misfits --lines > found 2> report || status=$?
  test "$status" = 1
  test ! -s found
  grep -q '^baskets: receipt A: .* "eggs\*6"' report
done
test "$("$PROGRAM" unpack misfits --lines --receipt 5000)" = tea

# Another card is noticed however many pieces and rounds come before it.
status=0
(head -n 1000000 day; sed -n 2p day | cut -d , -f 1,2 | sed 's/$/,,tea,1/'; echo '"') \
  | "$PROGRAM" pack - --csv -o refused 2> report || status=$?
test "$status" = 1
test ! -e refused
grep -q '^baskets: line 1000001: the card' report

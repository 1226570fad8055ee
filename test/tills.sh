#!/bin/sh
# Runs the built program, $PROGRAM, on a chain's till export of 3 million receipts. It shares the
# cores with other scripts, so it goes by the processor's time. slow/tills.sh goes by the clock.
set -e
. "$(dirname "$0")/common.sh"

build_bench month tills

export STET_CORES=4
./month 3000000 1 > baskets
lines=$(work_of "$PROGRAM" pack baskets -o plain --top 1000000)
tail -n +2 report > bundles
rows=$(./tills < baskets | work_of "$PROGRAM" pack - --csv -o packed --top 1000000)

# An export takes about twice the work of the same baskets as lines. A minute would be about ten.
echo "rows took $rows, and lines $lines"
test "$rows" -lt $((4 * lines))

# The bundles are the same, and the numbers add at most 6 bytes a basket.
tail -n +3 report | cmp - bundles
test $(($(wc -c < packed) - $(wc -c < plain))) -le $((6 * 3000000))

# A lookup gives the rows that a full unpacking has.
last=$("$PROGRAM" unpack packed | tail -n 1)
receipt=$(echo "$last" | cut -d , -f 1)
card=$(echo "$last" | cut -d , -f 2)
"$PROGRAM" unpack packed | grep -F -e receipt,card -e ",$card," > expected
"$PROGRAM" unpack packed --card "$card" | cmp - expected
"$PROGRAM" unpack packed --receipt "$receipt" > found
grep -e ^receipt, -e "^$receipt," expected | cmp - found

# As lines, the month is what its plain file gives, and takes no more work than as CSV.
"$PROGRAM" unpack plain > expected
"$PROGRAM" unpack packed --lines | cmp - expected
as_lines=0 as_rows=0
for _ in 1 2 3; do
  as_lines=$((as_lines + $(work_of "$PROGRAM" unpack packed --lines)))
  as_rows=$((as_rows + $(work_of "$PROGRAM" unpack packed)))
done
echo "printing lines took $as_lines, and rows $as_rows"
test "$as_lines" -le "$as_rows"

# A lookup's lines are its rows, joined up.
"$PROGRAM" unpack packed --card "$card" | python3 -c '
import csv, itertools, sys
for _, rows in itertools.groupby(list(csv.reader(sys.stdin))[1:], lambda row: row[0]):
    print(", ".join(name if count == "1" else f"{name}*{count}" for _, _, name, count in rows))
' > expected
"$PROGRAM" unpack packed --card "$card" --lines | cmp - expected

# A smaller export, with its rows in no order at all, is held against Python's reading of it.
head -n 100000 baskets | ./tills | python3 -c '
import csv, random, sys
header, *rows = sys.stdin
random.Random(1).shuffle(rows)
open("day", "w").writelines([header] + rows)
baskets = {}
for _, receipt, card, product, quantity in csv.reader(rows):
    totals = baskets.setdefault((receipt, card), {})
    totals[product] = totals.get(product, 0) + int(quantity)
print("receipt,card,product,quantity")
for numbers, totals in baskets.items():
    for product, total in sorted(totals.items()):
        if total: print(*numbers, product, total, sep=",")
' > expected

# The two forms gave the same table, so either unpacks what the other has packed.
"$PROGRAM" pack day --csv -o day.packed --table plain --quiet
"$PROGRAM" unpack day.packed --table packed | cmp - expected

# The export gives the same file as its unpacking does, on any number of cores.
"$PROGRAM" pack expected --csv -o again --quiet
for cores in 1 3 7; do
  STET_CORES=$cores "$PROGRAM" pack day --csv -o day.packed --quiet
  cmp day.packed again
done

# A name that a line can't hold is refused before any is printed, however late it comes. Of two in
# different batches, the first is named on any number of cores.
(cat day; echo '9,A,,eggs*6,1'; seq -f '9,%g,,tea,1' 5000; echo '9,B,,"Milk 1,5%",1') \
  | "$PROGRAM" pack - --csv -o misfits --quiet
for cores in 1 3 7; do
  status=0
  STET_CORES=$cores "$PROGRAM" unpack misfits --lines > found 2> report || status=$?
  test "$status" = 1
  test ! -s found
  grep -q '^baskets: receipt A: .* "eggs\*6"' report
done
test "$("$PROGRAM" unpack misfits --lines --receipt 5000)" = tea

# Another card is noticed however many pieces and rounds come before it.
status=0
(head -n 1000000 day; sed -n 2p day | cut -d , -f 1,2 | sed 's/$/,,tea,1/'; echo '"') \
  | "$PROGRAM" pack - --csv -o refused 2> report || status=$?
test "$status" = 1
test ! -e refused
grep -q '^baskets: line 1000001: the card' report

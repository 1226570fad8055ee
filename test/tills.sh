#!/bin/sh
# Runs the built program, $PROGRAM, on a chain's till export of a million receipts, or as many as
# the argument says. It shares the cores with other scripts, so it goes by the processor's time.
# slow/tills.sh goes by the clock, and runs this on 3 million.
set -e
. "$(dirname "$0")/common.sh"

build_bench month tills

export STET_CORES=4
count=${1:-1000000}
./month $count 1 > baskets
lines=$(work_of "$PROGRAM" pack baskets -o plain --top 1000000)
tail -n +2 report > bundles
rows=$(./tills < baskets | work_of "$PROGRAM" pack - --csv -o packed --top 1000000)

# An export takes about twice the work of the same baskets as lines. A minute would be about ten.
echo "rows took $rows, and lines $lines"
test "$rows" -lt $((4 * lines))

# The bundles are the same, and the numbers add at most 6 bytes a basket.
tail -n +3 report | cmp - bundles
test $(($(wc -c < packed) - $(wc -c < plain))) -le $((6 * count))

# A lookup gives the rows that a full unpacking has.
last=$("$PROGRAM" unpack packed | tail -n 1)
receipt=$(echo "$last" | cut -d , -f 1)
card=$(echo "$last" | cut -d , -f 2)
"$PROGRAM" unpack packed | grep -F -e receipt,card -e ",$card," > expected
"$PROGRAM" unpack packed --card "$card" | cmp - expected
"$PROGRAM" unpack packed --receipt "$receipt" > found
grep -e ^receipt, -e "^$receipt," expected | cmp - found

# As lines, the month is what its plain file gives, and takes no more work than as CSV.
"$PROGRAM" unpack plain > expected
"$PROGRAM" unpack packed --lines | cmp - expected
as_lines=0 as_rows=0
for _ in 1 2 3; do
  as_lines=$((as_lines + $(work_of "$PROGRAM" unpack packed --lines)))
  as_rows=$((as_rows + $(work_of "$PROGRAM" unpack packed)))
done
echo "printing lines took $as_lines, and rows $as_rows"
test "$as_lines" -le "$as_rows"

# A lookup's lines are its rows, joined up.
"$PROGRAM" unpack packed --card "$card" | python3 -c '
import csv, itertools, sys
for _, rows in itertools.groupby(list(csv.reader(sys.stdin))[1:], lambda row: row[0]):
    print(", ".join(name if count == "1" else f"{name}*{count}" for _, _, name, count in rows))
' > expected
"$PROGRAM" unpack packed --card "$card" --lines | cmp - expected

# The two forms gave the same table, so either unpacks what the other has packed.
head -n 100000 baskets | ./tills | shuffle_export
"$PROGRAM" pack day --csv -o day.packed --table plain --quiet
"$PROGRAM" unpack day.packed --table packed | cmp - expected

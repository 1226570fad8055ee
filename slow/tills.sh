#!/bin/sh
# Times the built program, $PROGRAM, on till exports of 3 million receipts and 36 million rows. Run
# it in an empty folder with 4 GB free, and four cores to itself. Each has to take under a minute.
set -e
. "$(dirname "$0")/../test/common.sh"

build_bench month households tills

timed() { /usr/bin/time -f "$1 $2: %e s, %M KB" timeout 60 "$PROGRAM" "$@" --csv -o saved --quiet; }

./month 3000000 1 | ./tills > january
timed pack january
timed train january

(head -n 1 january; tail -n +2 january | shuf) > shuffled
timed pack shuffled
rm january shuffled

./households 3000000 60000 48 0 | grep . | ./tills > loyal
timed pack loyal
rm loyal

# At this size, the checks of test/tills.sh take too long for the gate.
sh "$(dirname "$0")/../test/tills.sh" 3000000

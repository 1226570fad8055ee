#!/bin/sh
# Times the built program, tmp/main, on a chain's month of baskets. Run it from the project's top.
set -e

if [ ! -f tmp/february ]; then
  stet build bench/month.stet -o tmp/month
  tmp/month 3000000 1 > tmp/january
  tmp/month 3000000 2 > tmp/february
fi

timed() { /usr/bin/time -f "$1: %e s, %M KB" tmp/main "$@"; }

timed pack tmp/january -o tmp/january.bsk --top 0
timed pack tmp/february -o tmp/february.bsk --table tmp/january.bsk
timed unpack tmp/january.bsk > tmp/unpacked

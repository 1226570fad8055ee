#!/bin/sh
# Takes the profile in src/main.counts again. Run it from the project's top, after renaming or
# rewriting busy code. Counting is many times slower, so the inputs are small, and work that's left
# out of them may be built to run slowly.
set -e

if [ "$1" != counting ]; then
  mkdir -p tmp/profile
  for tool in month households tills; do stet build bench/$tool.stet -o tmp/profile/$tool; done
  exec stet build --profile -- sh "$0" counting
fi

cd tmp/profile
export STET_CORES=1

./month 300000 1 > month.txt
./households 100000 2000 85 2 > loyal.txt
./households 30000 300 90 2 100 > weekly.txt
./households 50000 100 100 0 60 200 > standing.txt
./households 50000 100 60 1 25 100 > crowded.txt
../main generate 300000 > shop.txt
../main generate 100000 --products 1000000 > wide.txt
(head -n 50000 month.txt; ./households 20 20 100 0 3000) > orders.txt

for input in month loyal weekly standing crowded shop wide orders; do
  ../main pack $input.txt -o $input.bsk > /dev/null
  ../main unpack $input.bsk > /dev/null
done

./month 300000 2 | ../main pack - -o next.bsk --table month.bsk --quiet
../main unpack next.bsk --table month.bsk > /dev/null

head -n 150000 month.txt | ./tills > export.csv
../main pack export.csv --csv -o export.bsk --table month.bsk --quiet
for options in '' --lines "--card $(sed -n 2p export.csv | cut -d , -f 3)"; do
  ../main unpack export.bsk --table month.bsk $options > /dev/null
done

# What the shell scripts in test/ and slow/ share.

# Builds these programs from bench/, in the working folder.
build_bench() {
  for tool in "$@"; do
    stet build "$(dirname "$0")/../bench/$tool.stet" -o "$tool" > /dev/null
  done
}

# Prints the whole hundredths of a second that a command kept the processor busy for. Its output
# goes to `report`.
work_of() {
  /usr/bin/time -f '%U %S' -o spent "$@" > report
  awk '{ printf "%d", 100 * ($1 + $2) }' spent
}

# Reads an export from bench/tills.stet. Saves it as `day`, with its rows in no order at all, and
# saves Python's reading of that as `expected`.
shuffle_export() {
  python3 -c '
import csv, random, sys
header, *rows = sys.stdin
random.Random(1).shuffle(rows)
open("day", "w").writelines([header] + rows)
baskets = {}
for _, receipt, card, product, quantity in csv.reader(rows):
    totals = baskets.setdefault((receipt, card), {})
    totals[product] = totals.get(product, 0) + int(quantity)
print("receipt,card,product,quantity")
for numbers, totals in baskets.items():
    for product, total in sorted(totals.items()):
        if total: print(*numbers, product, total, sep=",")
' > expected
}

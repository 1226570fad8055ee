#!/bin/sh
# Runs the built program, $PROGRAM, to see that no command replaces a file that it reads, however
# it's given that file and however --out names it.
set -e

echo 'sauce, pasta' > baskets
"$PROGRAM" train baskets -o table > report
failures=0

# Each command reads `file`, which starts as a copy of the first argument.
expect_kept() {
  for out in file ./file hard soft '/dev/stdout >> file'; do
    rm -f file hard soft
    cp "$1" file
    ln file hard
    ln -s file soft

    status=0
    eval "\"\$PROGRAM\" $2 -o $out" > report 2> errors || status=$?
    if ! cmp -s file "$1" || [ "$status" != 2 ] || ! grep -q 'would overwrite an input' errors; then
      echo "wasn't refused: $2 -o $out"
      failures=$((failures + 1))
    fi
  done
}

for input in file hard soft '/dev/stdin < file' '/dev/fd/3 3< file' '- < file' '- < soft'; do
  expect_kept baskets "train $input"
  expect_kept baskets "pack $input"
  expect_kept baskets "pack $input --table table"
done

for input in file hard soft '/dev/stdin < file' '/dev/fd/3 3< file'; do
  expect_kept table "pack baskets --table $input"
done

test "$failures" = 0

# Another file is still replaced, and so is a device that's both read and written.
"$PROGRAM" pack - -o file < baskets > report
test "$("$PROGRAM" unpack file)" = 'pasta, sauce'
"$PROGRAM" pack - -o /dev/null < /dev/null > report

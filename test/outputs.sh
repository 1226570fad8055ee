#!/bin/sh
# Runs the built program, $PROGRAM, with every kind of --out. One that can't be saved is refused
# with the baskets unread, any other gets the file, and a run that fails changes nothing.
set -e

echo 'sauce, pasta' > baskets
echo 'tea*0' > bad
"$PROGRAM" train baskets -o table > report

mkdir work work/folder
cd work
echo 'old' > file
mkfifo pipe
ln -s folder to_folder
ln -s pipe to_pipe
ln -s nowhere/x to_nowhere
ln -s file to_file
ln -s /dev/null to_null

state() { ls -AR; cksum file; }
untouched=$(state)
failures=0

complain() {
  echo "$command -o $out: $1"
  failures=$((failures + 1))
}

# The command has to exit with the first argument. The second has its redirections.
expect_failure() {
  status=0
  eval "\"\$PROGRAM\" $command -o $out $2" > ../report 2> ../errors || status=$?
  [ "$status" = "$1" ] || complain "exited with $status, and not $1"
  [ ! -s ../report ] || complain 'printed a report'
  [ "$(state)" = "$untouched" ] || complain 'failed, but changed the files'
}

# Nobody may write in /proc or /sys, not even root.
for command in 'pack -' 'pack - --table ../table' 'train -'; do
  for out in folder folder/ . to_folder pipe to_pipe nowhere/x nowhere/ to_nowhere file/x file/ \
    /proc/x /sys/x /dev /dev/pts /dev/nowhere/x /dev/null/x; do
    { expect_failure 2; cat > ../unread; } < ../baskets
    cmp -s ../unread ../baskets || complain 'read the baskets'
    grep -qF "\"$out\"" ../errors || complain "didn't name the path"
  done

  # This is what a shell makes of >(command).
  out=/dev/fd/3
  "$PROGRAM" $command -o $out < ../bad 3>&1 > ../report 2> ../errors | cat
  grep -qF "\"$out\"" ../errors || complain "didn't name the path"

  for out in new folder/new file to_file '/dev/stdout >> file' '/dev/fd/3 3<> file'; do
    expect_failure 1 '< ../bad'
  done

  for out in new file to_file; do
    expect_failure 2 '< ../baskets > /dev/full'
  done

  out=/dev/full
  expect_failure 2 '< ../baskets'
done

test "$failures" = 0

for command in pack train; do
  "$PROGRAM" $command ../baskets -o ../expected > ../report
  for out in 'folder/new && mv folder/new file' file to_file '/dev/stdout > file' \
    '/dev/stdout | cat > file' '/dev/fd/1 | cat > file' '/dev/stderr 2> file' '/dev/fd/3 3> file'; do
    echo 'old' > file
    eval "\"\$PROGRAM\" $command ../baskets -o $out" > ../report 2>&1
    cmp file ../expected
  done

  for out in /dev/null to_null /dev/zero; do
    "$PROGRAM" $command ../baskets -o $out > ../report
  done
done

# Whoever reads the report may stop early, as `head` does. That doesn't fail the run.
echo 'old' > file
exec 4<> pipe 5> pipe 4<&-
"$PROGRAM" train ../baskets -o file >&5
cmp file ../expected

# What the shell scripts in test/ and slow/ share.

# Builds these programs from bench/, in the working folder.
build_bench() {
  for tool in "$@"; do
    stet build "$(dirname "$0")/../bench/$tool.stet" -o "$tool" > /dev/null
  done
}

# Prints the whole hundredths of a second that a command kept the processor busy for. Its output
# goes to `report`.
work_of() {
  /usr/bin/time -f '%U %S' -o spent "$@" > report
  awk '{ printf "%d", 100 * ($1 + $2) }' spent
}

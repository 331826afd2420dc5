# For the scripts in this folder, which run the built program, $PROGRAM. With no #!, it isn't run.

time_limit=0  # The seconds that each run may take. 0 is no limit.

fail() {
  echo "$1: $arguments"
  exit 1
}

# Runs the program with these arguments, and checks its exit code. What it prints goes in the files
# `out` and `err`.
expect_exit() {
  wanted=$1
  shift
  arguments=$*
  code=0
  timeout "$time_limit" "$PROGRAM" "$@" > out 2> err || code=$?
  [ "$code" != 124 ] || fail "too slow"
  [ "$code" = "$wanted" ] || { cat err; fail "exited with $code, and not $wanted"; }
}

# Runs the program quietly, and checks that every rule held, with this many requests.
expect_requests() {
  requests=$1
  shift
  expect_exit 0 --quiet "$@"
  case "$*" in *--ordered*) last=3 ;; *) last=2 ;; esac  # Ordering adds a line to the totals.
  tail -n $last out | grep -q "^$requests requests, " || fail "lost requests"
  [ "$(tail -n 1 out)" = "Every rule held." ] || fail "the summary was cut short"
}

# Checks how many lines that the last run printed match the pattern.
expect_lines() {
  count=$(grep -c -e "$2" out) || true
  [ "$count" = "$1" ] || fail "$count lines match '$2', and not $1"
}

#!/bin/sh
# Reads scripts from a real pipe, and long ones from a file.
set -eu
. "$(dirname "$0")/helpers.sh"

printf 'clients ann\nann append milk\n' | expect_exit 0 play -
grep -qF 'ann#1 append milk: EXECUTED, added at 0' out

printf 'crash n9\n' | expect_exit 2 play -
grep -qF 'line 1: expected a node from n1 to n3' err

# Reads 300,000 copies of each line, which takes well under a second. The last line is wrong, so
# that none of the script is played.
time_limit=20
for line in 'ann append tea' 'ann insert 0 tea' 'ann remove 0' 'wait 1s' 'elect n1' 'crash n1' \
  'restart n1' 'isolate ann' 'deafen n1' 'delay ann 1s' 'partition n1' 'loss 1' 'repeat 1' heal \
  settle 'clock n1 +1ms' 'ordered ann' 'ann close'; do
  { echo 'clients ann'; yes "$line" | head -n 300000; echo 'stop'; } > "$line"
  expect_exit 2 play "$line"
  grep -qF 'line 300002:' err || fail "misread"
  rm "$line"
done

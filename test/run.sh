#!/bin/sh
# Runs the built program, $PROGRAM, on many seeds and at large sizes.
set -eu

# Runs a made-up script, and checks that it settled with every request accounted for.
expect_requests() {
  requests=$1
  shift
  "$PROGRAM" random --quiet "$@" > out || { echo "failed: random $*"; exit 1; }
  case "$*" in *--ordered*) last=3 ;; *) last=2 ;; esac  # Ordering adds a line to the totals.
  tail -n $last out | grep -q "^$requests requests, " || { echo "lost requests: random $*"; exit 1; }
  [ "$(tail -n 1 out)" = "Every rule held." ]
}

for seed in $(seq 1 100); do
  expect_requests 40 --seed "$seed" --nodes $((seed % 7 + 1)) --loss $((seed % 50))
  expect_requests 40 --seed "$seed" --nodes $((seed % 7 + 1)) --loss $((seed % 50)) --ordered
  tail -n 2 out | grep -q '^[0-9]* requests* held: '
done

expect_requests 100,000 --requests 100000 --clients 20 --rounds 20
expect_requests 5,000 --requests 5000 --window 1000
expect_requests 40 --nodes 101
expect_requests 40 --loss 100
expect_requests 40 --repeat 100
expect_requests 40 --timeout 1us

expect_requests 100,000 --ordered --requests 100000 --clients 20 --rounds 20
expect_requests 5,000 --ordered --requests 5000 --window 1000
expect_requests 40 --ordered --loss 100
expect_requests 40 --ordered --repeat 100
expect_requests 40 --ordered --timeout 1us

printf 'clients ann\nann append milk\n' | "$PROGRAM" play - > out
grep -qF 'ann#1 append milk: EXECUTED, added at 0' out

# 100,000 sessions, each with one edit and a close, all given at once.
{ printf 'clients ann\ntimeout 1h\n'; yes 'ann append tea
ann close' | head -n 200000; } | "$PROGRAM" play --quiet - > out
[ "$(grep -c ' closed at [0-9]* on n1 n2 n3$' out)" = 100000 ]
grep -q '^100,000 requests, .*: 100,000 executed, ' out

code=0
printf 'crash n9\n' | "$PROGRAM" play - > out 2> err || code=$?
[ "$code" = 2 ]
grep -qF 'line 1: expected a node from n1 to n3' err

# Reads 300,000 copies of a line, which takes well under a second. The last line is wrong, so that
# none of the script is played.
expect_quick_to_read() {
  { echo 'clients ann'; yes "$1" | head -n 300000; echo 'stop'; } > long
  code=0
  timeout 20 "$PROGRAM" play long > out 2> err || code=$?
  [ "$code" = 2 ] && grep -qF 'line 300002:' err || { echo "too slow, or misread: $1"; exit 1; }
}

for line in 'ann append tea' 'ann insert 0 tea' 'ann remove 0' 'wait 1s' 'elect n1' 'crash n1' \
  'restart n1' 'isolate ann' 'deafen n1' 'delay ann 1s' 'partition n1' 'loss 1' 'repeat 1' heal \
  settle 'clock n1 +1ms' 'ordered ann' 'ann close'; do
  expect_quick_to_read "$line"
done

# One request that's retried for an hour, among 100,000 others. Without it, this prints 7 MB.
{ printf 'clients ann bo\nbo append a\nsettle\ndeafen bo\nbo append b\nwait 1h\n'
  seq -f 'ann append x%g' 100000; } | "$PROGRAM" play --quiet - | head -c 8000000 > out
[ "$(tail -n 1 out)" = "Every rule held." ] || { echo "one long row widened the others"; exit 1; }

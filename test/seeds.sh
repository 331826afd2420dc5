#!/bin/sh
# Plays made-up scripts from many seeds.
set -eu
. "$(dirname "$0")/helpers.sh"

for seed in $(seq 1 100); do
  set -- random --seed "$seed" --nodes $((seed % 7 + 1)) --loss $((seed % 50))
  expect_requests 40 "$@"
  expect_requests 40 "$@" --ordered
  tail -n 2 out | grep -q '^[0-9]* requests* held: ' || fail "no count of held requests"
done

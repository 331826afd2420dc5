#!/bin/sh
# Plays scripts whose last `settle` takes more than a simulated minute, and which aren't stuck.
set -eu

# Plays standard input, and checks that it settled with this many requests.
expect_settles() {
  "$PROGRAM" play --quiet - > out || { echo "failed: $2"; exit 1; }
  tail -n 2 out | grep -q "^$1 requests, " || { echo "lost requests: $2"; exit 1; }
  [ "$(tail -n 1 out)" = "Every rule held." ]
}

{
  echo 'timeout 90s'
  seq -f 'clients c%g' 30
  for i in $(seq 30); do printf 'deafen c%s\nc%s append x\nwait 30ms\n' "$i" "$i"; done
  echo 'wait 90s'
} | expect_settles 30 "spare sessions that go on expiring"

{
  echo 'timeout 70s'
  seq -f 'clients c%g' 5000
  for i in $(seq 5000); do printf 'c%s append x\nwait 15ms\n' "$i"; done
} | expect_settles 5,000 "many clients' sessions that go on expiring"

# Leaves n1 down, with entries from 8,000 terms that no other node has.
stale_replica() {
  echo 'clients ann'
  for _ in $(seq 8000); do
    printf 'delay n2 20ms\ndelay n3 20ms\nelect n1\nwait 11ms\ndeafen n2\ndeafen n3\nwait 32ms\nheal\n'
  done
  echo 'crash n1'
  seq -f 'ann append x%g' 8000
  printf 'wait 100s\nelect n2\nwait 1s\n'
}

stale_replica | expect_settles 8,000 "a replica that's catching up"
{ stale_replica; printf 'restart n1\nwait 75s\nelect n3\n'; } |
  expect_settles 8,000 "a replica whose catching up starts again under a new leader"

#!/bin/sh
# Plays scripts whose last `settle` takes more than a simulated minute, and which aren't stuck.
set -eu
. "$(dirname "$0")/helpers.sh"

{
  echo 'timeout 90s'
  seq -f 'clients c%g' 30
  for i in $(seq 30); do printf 'deafen c%s\nc%s append x\nwait 30ms\n' "$i" "$i"; done
  echo 'wait 90s'
} > spare-sessions-expiring
expect_requests 30 play spare-sessions-expiring

{
  echo 'timeout 70s'
  seq -f 'clients c%g' 5000
  for i in $(seq 5000); do printf 'c%s append x\nwait 15ms\n' "$i"; done
} > many-clients-expiring
expect_requests 5,000 play many-clients-expiring

# Leaves n1 down, with entries from 8,000 terms that no other node has.
stale_replica() {
  echo 'clients ann'
  for _ in $(seq 8000); do
    printf 'delay n2 20ms\ndelay n3 20ms\nelect n1\nwait 11ms\ndeafen n2\ndeafen n3\nwait 32ms\nheal\n'
  done
  echo 'crash n1'
  seq -f 'ann append x%g' 8000
  printf 'wait 100s\nelect n2\nwait 1s\n'
}

stale_replica > catching-up
expect_requests 8,000 play catching-up

{ stale_replica; printf 'restart n1\nwait 75s\nelect n3\n'; } > catching-up-under-a-new-leader
expect_requests 8,000 play catching-up-under-a-new-leader

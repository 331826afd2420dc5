#!/bin/sh
# Plays scripts that keep many sessions live. Each takes a second or two, unless some step of the
# run looks at every session, and then it takes minutes.
set -eu

# Plays standard input, and checks how many sessions end in this state.
expect_quick() {
  timeout 30 "$PROGRAM" play --quiet - > out || { echo "too slow, or failed: $3"; exit 1; }
  count=$(grep -c "  $2" out) || true
  [ "$count" = "$1" ] || { echo "$count sessions are $2, and not $1: $3"; exit 1; }
}

expect_quick 12000 live "three deaf clients" <<END
clients ann bo cy
timeout 1h
deafen ann
deafen bo
deafen cy
ann append milk
bo append eggs
cy append tea
wait 2h
END

# Leaves 100,000 spare sessions, and one more for each of 100 clients. None expires for five minutes.
crowd() {
  echo 'timeout 20m'
  seq -f 'clients c%g' 100
  seq -f 'deafen c%g' 100
  seq -f 'c%g append x' 100
  printf 'wait 900s\nsettle\n'
}

{ crowd; echo 'wait 4m'; } | expect_quick 100100 live "time passing"
{ crowd; seq -f 'c1 append x%g' 20000; } | expect_quick 100100 live "requests"
{ crowd; yes 'c1 append x
c1 close' | head -n 8000; } | expect_quick 4000 closed "closes"
{ crowd; printf 'restart n1\nrestart n2\nrestart n3\n'; } | expect_quick 100100 live "restarts"
{ crowd; echo 'wait 21m'; } | expect_quick 100100 expired "expiries, a few at a time"
{ crowd; printf 'clock n1 +1h\nwait 1s\n'; } | expect_quick 100100 expired "expiries, all at once"

#!/bin/sh
# Plays scripts that keep many sessions live. Each takes a second or two, unless some step of the
# run looks at every session, and then it takes minutes.
set -eu

# Plays standard input, and checks how many sessions end in this state.
expect_quick() {
  timeout 30 "$PROGRAM" play --quiet - > out || { echo "too slow, or failed: $3"; exit 1; }
  count=$(grep -c "  $2" out) || true
  [ "$count" = "$1" ] || { echo "$count sessions are $2, and not $1: $3"; exit 1; }
}

expect_quick 12000 live "three deaf clients" <<END
clients ann bo cy
timeout 1h
deafen ann
deafen bo
deafen cy
ann append milk
bo append eggs
cy append tea
wait 2h
END

#!/bin/sh
# Plays scripts that keep many sessions live. Each takes a second or two, unless some step of the
# run looks at every session, and then it takes minutes.
set -eu
. "$(dirname "$0")/helpers.sh"
time_limit=30

cat > deaf-clients <<END
clients ann bo cy
timeout 1h
deafen ann
deafen bo
deafen cy
ann append milk
bo append eggs
cy append tea
wait 2h
END
expect_requests 3 play deaf-clients
expect_lines 12000 '  live'

# Leaves 100,000 spare sessions, and one more for each of 100 clients. None expires for five minutes.
crowd() {
  echo 'timeout 20m'
  seq -f 'clients c%g' 100
  seq -f 'deafen c%g' 100
  seq -f 'c%g append x' 100
  printf 'wait 900s\nsettle\n'
}

{ crowd; echo 'wait 4m'; } > time-passing
expect_requests 100 play time-passing
expect_lines 100100 '  live'

{ crowd; seq -f 'c1 append x%g' 20000; } > requests
expect_requests 20,100 play requests
expect_lines 100100 '  live'

{ crowd; yes 'c1 append x
c1 close' | head -n 8000; } > closes
expect_requests 4,100 play closes
expect_lines 4000 '  closed'

{ crowd; printf 'restart n1\nrestart n2\nrestart n3\n'; } > restarts
expect_requests 100 play restarts
expect_lines 100100 '  live'

{ crowd; echo 'wait 21m'; } > expiries-a-few-at-a-time
expect_requests 100 play expiries-a-few-at-a-time
expect_lines 100100 '  expired'

{ crowd; printf 'clock n1 +1h\nwait 1s\n'; } > expiries-all-at-once
expect_requests 100 play expiries-all-at-once
expect_lines 100100 '  expired'

#!/bin/sh
# Plays one request that's retried for an hour, among 100,000 others. Without it, this prints 7 MB.
set -eu
. "$(dirname "$0")/helpers.sh"

{
  printf 'clients ann bo\nbo append a\nsettle\ndeafen bo\nbo append b\nwait 1h\n'
  seq -f 'ann append x%g' 100000
} > one-long-row
expect_requests 100,002 play one-long-row
[ "$(wc -c < out)" -le 8000000 ] || fail "one long row widened the others"

#!/bin/sh
# Plays scripts at the largest sizes, and with the most extreme options.
set -eu
. "$(dirname "$0")/helpers.sh"

for order in '' --ordered; do
  expect_requests 100,000 random $order --requests 100000 --clients 20 --rounds 20
  expect_requests 5,000 random $order --requests 5000 --window 1000
  expect_requests 40 random $order --loss 100
  expect_requests 40 random $order --repeat 100
  expect_requests 40 random $order --timeout 1us
done

expect_requests 40 random --nodes 101

# 100,000 sessions, each with one edit and a close, all given at once.
{ printf 'clients ann\ntimeout 1h\n'; yes 'ann append tea
ann close' | head -n 200000; } > closes
expect_requests 100,000 play closes
expect_lines 100000 ' closed at [0-9]* on n1 n2 n3$'
expect_lines 1 '^100,000 requests, .*: 100,000 executed, '

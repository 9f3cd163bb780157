#!/bin/bash
# Checks that the built server keeps a confirmed event through a kill, and stops cleanly on SIGTERM.
source "$(dirname "$0")/helpers.bash"
time_limit=20

start_server
sign_in sender
expect_reply 'ENTER ann e1 2027-01-05T12:00:00Z' OK
kill -9 "$pid"
wait "$pid" 2> /dev/null || true

start_server
sign_in sender
expect_reply 'ENTER bob e1 2027-01-05T12:00:00Z' 'ERR conflict'
stop_server

# It won't start again with one key in both roles.
PLANNER_KEYS=$SENDER_KEYS expect_no_start 2

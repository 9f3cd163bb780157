#!/bin/bash
# Checks that the built server keeps a confirmed event through a kill, and stops cleanly on SIGTERM.
set -e
trap 'kill "$pid" 2> /dev/null || true' EXIT
export SENDER_KEYS=site:sender-key-0123456789 PLANNER_KEYS=pat:planner-key-0123456789
mkfifo ready

start_server() {
  "$PROGRAM" --listen "127.0.0.1:$PORT" > ready &
  pid=$!
  read -r < ready
  exec 3<> "/dev/tcp/127.0.0.1/$PORT"
  ask 'AUTH sender sender-key-0123456789' 'OK'
}

ask() {
  echo "$1" >&3
  read -r -t 20 reply <&3
  [ "$reply" = "$2" ] || { echo "$1: expected $2, but got $reply"; exit 1; }
}

start_server
ask 'ENTER ann e1 2027-01-05T12:00:00Z' 'OK'
kill -9 "$pid"
wait "$pid" 2> /dev/null || true

start_server
ask 'ENTER bob e1 2027-01-05T12:00:00Z' 'ERR conflict'
kill "$pid"
wait "$pid"

# It won't start again with one key in both roles.
code=0
PLANNER_KEYS=$SENDER_KEYS timeout 20 "$PROGRAM" --listen "127.0.0.1:$PORT" || code=$?
[ "$code" = 2 ] || { echo "with a shared key, it exited with $code"; exit 1; }

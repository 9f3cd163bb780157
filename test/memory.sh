#!/bin/bash
# Checks that a report which doesn't fit in memory gets a reply, and that its connection carries on.
set -e -o pipefail
trap 'kill "$pid" 2> /dev/null || true' EXIT
export SENDER_KEYS=site:sender-key-0123456789 PLANNER_KEYS=pat:planner-key-0123456789

mkfifo ready
STET_MEMORY=64M "$PROGRAM" --listen "127.0.0.1:$PORT" > ready &
pid=$!
read -r < ready

# These views fit in the store, but take several times the limit as one entry's steps.
exec 3<> "/dev/tcp/127.0.0.1/$PORT"
{
  echo 'AUTH sender sender-key-0123456789'
  echo 'ENTER bot e1 2027-01-03T00:00:00Z'
  seq -f 'VIEW bot radio 2027-01-01T00:00:00.%06gZ' 600000
} >&3 &
[ "$(head -n 600002 <&3 | grep -cx OK)" = 600002 ]

ask() {
  echo "$1" >&3
  read -r -t 30 reply <&3 || reply=nothing
  [ "$reply" = "$2" ] || { echo "$1: expected $2, but got $reply"; exit 1; }
}

exec 3<> "/dev/tcp/127.0.0.1/$PORT"
ask 'AUTH planner planner-key-0123456789' OK
for query in COMPARE 'RANK first' 'RANK recency' 'UNCLAIMED view-window=1h' 'EXPLAIN e1'; do
  ask "$query" 'ERR out-of-memory'
done
ask UNCLAIMED 'OK 0'
ask 'UNCLAIMED window=1d' 'OK 1'

kill "$pid"
wait "$pid"

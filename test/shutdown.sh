#!/bin/bash
# Checks that a planner whose report is cut off by a shutdown is told to try later.
set -e -o pipefail
trap 'kill "$pid" 2> /dev/null || true' EXIT
export SENDER_KEYS=site:sender-key-0123456789 PLANNER_KEYS=pat:planner-key-0123456789

mkfifo ready
"$PROGRAM" --listen "127.0.0.1:$PORT" > ready &
pid=$!
read -r < ready

# Each of these entries has 50,000 steps, so a report of them all takes minutes.
exec 3<> "/dev/tcp/127.0.0.1/$PORT"
{
  echo 'AUTH sender sender-key-0123456789'
  seq -f 'VIEW bot radio 2027-01-01T00:00:00.%06gZ' 50000
  seq -f 'ENTER bot e%g 2027-01-02T00:00:00Z' 50000
} >&3 &
[ "$(head -n 100001 <&3 | grep -cx OK)" = 100001 ]

exec 3<> "/dev/tcp/127.0.0.1/$PORT"
printf 'AUTH planner planner-key-0123456789\nCOMPARE\n' >&3
read -r <&3
sleep 1
kill "$pid"
diff <(timeout 20 cat <&3) - <<< 'ERR busy'
wait "$pid"

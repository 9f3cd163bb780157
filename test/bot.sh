#!/bin/bash
# Checks that a bot's events outside the window don't hold up the reports.
set -e -o pipefail
trap 'kill "$pid" 2> /dev/null || true' EXIT
export SENDER_KEYS=site:sender-key-0123456789 PLANNER_KEYS=pat:planner-key-0123456789

mkfifo ready
"$PROGRAM" --listen "127.0.0.1:$PORT" > ready &
pid=$!
read -r < ready

awk 'BEGIN {
  print "AUTH sender sender-key-0123456789"
  for (i = 0; i < 1000; i++) print "ENTER bot e" i " 2027-01-01T00:00:00Z"
  for (i = 0; i < 200000; i++) printf "VIEW bot radio 2027-03-01T00:00:00.%06dZ\n", i
}' > events
exec 3<> "/dev/tcp/127.0.0.1/$PORT"
cat events >&3 &
count=$(wc -l < events)
[ "$(head -n "$count" <&3 | grep -cx OK)" = "$count" ]

# Prints a report's lines, and fails unless they begin to come in ten seconds.
ask() {
  exec 3<> "/dev/tcp/127.0.0.1/$PORT"
  printf 'AUTH planner planner-key-0123456789\n%s\n' "$1" >&3
  read -r <&3
  read -r -t 10 _ count <&3 || { echo "$1 took too long" >&2; return 1; }
  head -n "$count" <&3
}

diff <(ask UNCLAIMED | grep -c 'reason=too-late$') - <<< 1000

kill "$pid"
wait "$pid"

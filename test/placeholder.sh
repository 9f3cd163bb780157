#!/bin/bash
# Checks that a planner can find a placeholder token that many visitors share, and get past it.
set -e -o pipefail
trap 'kill "$pid" 2> /dev/null || true' EXIT
export SENDER_KEYS=site:sender-key-0123456789 PLANNER_KEYS=pat:planner-key-0123456789

mkfifo ready
"$PROGRAM" --listen "127.0.0.1:$PORT" > ready &
pid=$!
read -r < ready

exec 3<> "/dev/tcp/127.0.0.1/$PORT"
awk 'BEGIN {
  print "AUTH sender sender-key-0123456789"
  for (i = 0; i < 30000; i++) {
    time = sprintf("%02d:%02d:%02dZ", i / 3600, i / 60 % 60, i % 60)
    print "VIEW null banner 2027-01-01T" time
    print "ENTER null n" i " 2027-01-02T" time
  }
  print "CLICK ann poster 2027-01-02T09:00:00Z"
  print "ENTER ann e1 2027-01-02T09:05:00Z"
}' >&3 &
[ "$(head -n 60003 <&3 | grep -cx OK)" = 60003 ]

exec 3<> "/dev/tcp/127.0.0.1/$PORT"
printf '%s\n' 'AUTH planner planner-key-0123456789' BUSIEST 'RANK last without=null' >&3
diff <(timeout 10 head -n 7 <&3) - << 'END'
OK
OK 2
token null events=60000
token ann events=2
OK 2
total entries=1 unclaimed=0 credit=1000000 left-out=30000
1 poster credit=1000000 percent=100.0 invited=0
END

kill "$pid"
wait "$pid"

#!/bin/bash
# Checks that a planner can find a placeholder token that many visitors share, and get past it.
source "$(dirname "$0")/helpers.bash"
start_server

awk 'BEGIN {
  for (i = 0; i < 30000; i++) {
    time = sprintf("%02d:%02d:%02dZ", i / 3600, i / 60 % 60, i % 60)
    print "VIEW null banner 2027-01-01T" time
    print "ENTER null n" i " 2027-01-02T" time
  }
  print "CLICK ann poster 2027-01-02T09:00:00Z"
  print "ENTER ann e1 2027-01-02T09:05:00Z"
}' | send_events

# The two reports have ten seconds between them.
sign_in planner
printf '%s\n' BUSIEST 'RANK last without=null' >&"$socket"
diff <(timeout 10 head -n 6 <&"$socket") - << 'END'
OK 2
token null events=60000
token ann events=2
OK 2
total entries=1 unclaimed=0 credit=1000000 left-out=30000
1 poster credit=1000000 percent=100.0 invited=0
END

stop_server

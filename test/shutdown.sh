#!/bin/bash
# Checks that a planner whose report is cut off by a shutdown is told to try later.
source "$(dirname "$0")/helpers.bash"
start_server

# Each of these entries has 50,000 steps, so a report of them all takes minutes.
{
  seq -f 'VIEW bot radio 2027-01-01T00:00:00.%06gZ' 50000
  seq -f 'ENTER bot e%g 2027-01-02T00:00:00Z' 50000
} | send_events

sign_in planner
echo COMPARE >&"$socket"
sleep 1
kill "$pid"
diff <(timeout 20 cat <&"$socket") - <<< 'ERR busy'
wait "$pid"

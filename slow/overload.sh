#!/bin/bash
# Overloads the built server with reports that can't finish in their two minutes. It takes just over
# four minutes. After `stet build`, run it from the project's top: slow/overload.sh [PORT]
source "$(dirname "$0")/../test/helpers.bash"
PROGRAM=$PWD/tmp/main PORT=${1:-7401} folder=$(mktemp -d)
trap 'clean_up; rm -r "$folder"' EXIT
cd "$folder"
time_limit=5
DATA=data start_server

# Everyone in a circle of 100,000 enters, and each entry is traced all the way around.
awk 'BEGIN {
  for (i = 0; i < 100000; i++) {
    print "INVITE bot" i " bot" (i + 1) % 100000 " 2027-01-02T00:00:00Z"
    print "ENTER bot" i " e" i " 2027-01-03T00:00:00Z"
  }
}' | send_events

# Four reports run at once. Four of the next five follow them, and the last gives up waiting.
planners=()
for number in 1 2 3 4 5 6 7 8 9; do
  (time_limit=300; sign_in planner; ask COMPARE) > "reply$number" &
  planners+=($!)
  if [ "$number" = 4 ]; then sleep 10; fi
done

sign_in sender
expect_reply 'ENTER ann ann1 2027-01-04T00:00:00Z' OK

for planner in "${planners[@]}"; do wait "$planner"; done
diff <(sort reply? | uniq -c | tr -s ' ') - <<< $' 1 ERR busy\n 8 ERR timed-out'
sign_in planner
expect_count 'COMPARE from=2027-01-04T00:00:00Z' 1 '^OK 4$'

stop_server
echo passed

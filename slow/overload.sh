#!/bin/bash
# Overloads the built server with reports that can't finish in their two minutes. It takes just over
# four minutes. After `stet build`, run it from the project's top: slow/overload.sh [PORT]
set -e -o pipefail
program=$PWD/tmp/main port=${1:-7401} folder=$(mktemp -d)
trap 'kill "$pid" 2> /dev/null || true; rm -r "$folder"' EXIT
export SENDER_KEYS=site:sender-key-0123456789 PLANNER_KEYS=pat:planner-key-0123456789

cd "$folder"
mkfifo ready
DATA=data "$program" --listen "127.0.0.1:$port" > ready &
pid=$!
read -r < ready

# Signs in as $1, sends the line $2, and prints the reply's first line if it comes in $3 seconds.
request() {
  exec 3<> "/dev/tcp/127.0.0.1/$port"
  printf 'AUTH %s %s-key-0123456789\n%s\n' "$1" "$1" "$2" >&3
  timeout "$3" head -n 2 <&3 | tail -n 1
}

# Everyone in a circle of 100,000 enters, and each entry is traced all the way around.
exec 3<> "/dev/tcp/127.0.0.1/$port"
awk 'BEGIN {
  print "AUTH sender sender-key-0123456789"
  for (i = 0; i < 100000; i++) {
    print "INVITE bot" i " bot" (i + 1) % 100000 " 2027-01-02T00:00:00Z"
    print "ENTER bot" i " e" i " 2027-01-03T00:00:00Z"
  }
}' >&3 &
[ "$(head -n 200001 <&3 | grep -cx OK)" = 200001 ]

# Four reports run at once. Four of the next five follow them, and the last gives up waiting.
planners=()
for number in 1 2 3 4 5 6 7 8 9; do
  request planner COMPARE 300 > "reply$number" &
  planners+=($!)
  if [ "$number" = 4 ]; then sleep 10; fi
done

diff <(request sender 'ENTER ann ann1 2027-01-04T00:00:00Z' 5) - <<< OK

for planner in "${planners[@]}"; do wait "$planner"; done
diff <(sort reply? | uniq -c | tr -s ' ') - <<< $' 1 ERR busy\n 8 ERR timed-out'
diff <(request planner 'COMPARE from=2027-01-04T00:00:00Z' 5) - <<< 'OK 4'

kill "$pid"
wait "$pid"
echo passed

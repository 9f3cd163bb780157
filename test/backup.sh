#!/bin/bash
# Backs up and restores a game as README.md says, and checks that DATA_THERE=1 notices a lost folder.
set -e -o pipefail
trap 'kill "$pid" 2> /dev/null || true' EXIT
export SENDER_KEYS=site:sender-key-0123456789 PLANNER_KEYS=pat:planner-key-0123456789
mkfifo ready

start_server() {
  "$PROGRAM" --listen "127.0.0.1:$PORT" > ready &
  pid=$!
  read -r < ready
}

stop_server() {
  kill "$pid"
  wait "$pid"
}

# Sends a view and an entry for each of the people numbered $1 to $2.
send() {
  exec 3<> "/dev/tcp/127.0.0.1/$PORT"
  {
    echo 'AUTH sender sender-key-0123456789'
    for i in $(seq "$1" "$2"); do
      echo "VIEW p$i poster 2027-01-01T00:00:00Z"
      echo "ENTER p$i e$i 2027-01-02T00:00:00Z"
    done
  } >&3 &
  count=$((2 * ($2 - $1 + 1) + 1))
  [ "$(head -n "$count" <&3 | grep -cx OK)" = "$count" ]
}

expect_entries() {
  exec 3<> "/dev/tcp/127.0.0.1/$PORT"
  printf 'AUTH planner planner-key-0123456789\nRANK last\n' >&3
  diff <(head -n 3 <&3 | tail -n 1) - <<< "total entries=$1 unclaimed=0 credit=${1}000000"
}

start_server
send 1 1000
stop_server
tar -cf backup.tar -C data .

export DATA_THERE=1
start_server
send 1001 1500
stop_server

rm -r data
code=0
timeout 20 "$PROGRAM" --listen "127.0.0.1:$PORT" || code=$?
[ "$code" = 2 ] || { echo "with no folder, it exited with $code"; exit 1; }

mkdir -m 700 restored
tar -xf backup.tar -C restored
DATA=restored start_server
expect_entries 1000

# Senders can go back further than they need to.
send 901 1500
expect_entries 1500
stop_server

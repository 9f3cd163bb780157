#!/bin/bash
# Checks that a server with no room for another connection says so, keeps serving the clients that it
# has, and takes a new one when they leave.
set -e
trap 'kill "$pid" 2> /dev/null || true' EXIT
export SENDER_KEYS=site:sender-key-0123456789 PLANNER_KEYS=pat:planner-key-0123456789

mkfifo ready
(ulimit -n 128; exec "$PROGRAM" --listen "127.0.0.1:$PORT") > ready &
pid=$!
read -r < ready

sign_in() {
  exec {socket}<> "/dev/tcp/127.0.0.1/$PORT"
  echo 'AUTH sender sender-key-0123456789' >&"$socket"
  read -r -t 20 reply <&"$socket"
}

expect_reply() { [ "$reply" = "$1" ] || { echo "expected $1, but got $reply"; exit 1; }; }

clients=()
for _ in {1..128}; do
  sign_in
  [ "$reply" = OK ] || break
  clients+=("$socket")
done
expect_reply 'ERR busy'

echo 'ENTER ann e1 2027-01-05T12:00:00Z' >&"${clients[0]}"
read -r -t 20 reply <&"${clients[0]}"
expect_reply OK

# The server may take a moment to notice that they've gone.
for client in "${clients[@]}"; do exec {client}>&-; done
for _ in {1..100}; do
  sign_in
  [ "$reply" = 'ERR busy' ] || break
  sleep 0.2
done
expect_reply OK

kill "$pid"
wait "$pid"

#!/bin/bash
# Checks that a server with no room for another connection says so, keeps serving the clients that it
# has, and takes a new one when they leave.
source "$(dirname "$0")/helpers.bash"
time_limit=20

with_few_files() {
  ulimit -n 128
  exec "$@"
}

try_to_sign_in() {
  connect
  reply=$(ask "$(auth_line sender)")
}

start_server with_few_files

clients=()
for _ in {1..128}; do
  try_to_sign_in
  [ "$reply" = OK ] || break
  clients+=("$socket")
done
[ "$reply" = 'ERR busy' ] || fail "the last client got $reply"

socket=${clients[0]}
expect_reply 'ENTER ann e1 2027-01-05T12:00:00Z' OK

# The server may take a moment to notice that they've gone.
for client in "${clients[@]}"; do exec {client}>&-; done
for _ in {1..100}; do
  try_to_sign_in
  [ "$reply" = 'ERR busy' ] || break
  sleep 0.2
done
[ "$reply" = OK ] || fail "after the others left, a client got $reply"

stop_server

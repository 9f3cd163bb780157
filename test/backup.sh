#!/bin/bash
# Backs up and restores a game as README.md says, and checks that DATA_THERE=1 notices a lost folder.
source "$(dirname "$0")/helpers.bash"

# Prints a view and an entry for each of the people numbered $1 to $2.
print_visits() {
  for i in $(seq "$1" "$2"); do
    echo "VIEW p$i poster 2027-01-01T00:00:00Z"
    echo "ENTER p$i e$i 2027-01-02T00:00:00Z"
  done
}

start_server
print_visits 1 1000 | send_events
stop_server
tar -cf backup.tar -C data .

export DATA_THERE=1
start_server
print_visits 1001 1500 | send_events
stop_server

rm -r data
expect_no_start 2

mkdir -m 700 restored
tar -xf backup.tar -C restored
DATA=restored start_server
sign_in planner
expect_first_line 'RANK last' 'total entries=1000 unclaimed=0 credit=1000000000'

# Senders can go back further than they need to.
print_visits 901 1500 | send_events
expect_first_line 'RANK last' 'total entries=1500 unclaimed=0 credit=1500000000'
stop_server

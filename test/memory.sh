#!/bin/bash
# Checks that a report which doesn't fit in memory gets a reply, and that its connection carries on.
source "$(dirname "$0")/helpers.bash"
time_limit=30
STET_MEMORY=64M start_server

# These views fit in the store, but take several times the limit as one entry's steps.
{
  echo 'ENTER bot e1 2027-01-03T00:00:00Z'
  seq -f 'VIEW bot radio 2027-01-01T00:00:00.%06gZ' 600000
} | send_events

sign_in planner
for query in COMPARE 'RANK first' 'RANK recency' 'UNCLAIMED view-window=1h' 'EXPLAIN e1'; do
  expect_reply "$query" 'ERR out-of-memory'
done
expect_reply UNCLAIMED 'OK 0'
expect_reply 'UNCLAIMED window=1d' << 'END'
OK 1
enter bot e1 2027-01-03T00:00:00Z reason=too-old
END

stop_server

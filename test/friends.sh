#!/bin/bash
# Checks that UNCLAIMED is quick on a game with no bots, in which 5,000 players see an ad and enter
# every day, and invite their friends. Tens of thousands of steps are behind each of the last entries.
source "$(dirname "$0")/helpers.bash"
time_limit=10
start_server

awk 'BEGIN { srand(1); for (d = 1; d <= 28; d++) for (p = 0; p < 5000; p++) {
  t = sprintf("2027-01-%02dT%02d:", d, rand() * 24)
  print "VIEW p" p " c" p % 10, t "00:00Z"
  print "ENTER p" p " e" p "-" d, t "05:00Z"
  friend = rand() < 0.8 ? p - p % 25 + int(rand() * 25) : int(rand() * 5000)
  if (rand() < 0.5) print "INVITE p" p " p" friend, t "10:00Z" } }' | send_events
sign_in planner
expect_reply UNCLAIMED 'OK 0'

send_events << 'END'
INVITE p0 guest 2027-01-29T12:00:00Z
ENTER guest g1 2027-01-29T12:00:00Z
ENTER zed z1 2027-01-29T12:00:00Z
END
expect_reply UNCLAIMED << 'END'
OK 1
enter zed z1 2027-01-29T12:00:00Z reason=no-contact
END
expect_reply 'UNCLAIMED view-window=1h' << 'END'
OK 2
enter guest g1 2027-01-29T12:00:00Z reason=old-view
enter zed z1 2027-01-29T12:00:00Z reason=no-contact
END

# No view is this fresh, so all that's behind each entry has to be ruled out.
expect_count 'UNCLAIMED view-window=1m from=2027-01-28T00:00:00Z' 1000 'reason=old-view$'

stop_server

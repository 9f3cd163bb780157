#!/bin/bash
# Sends the built server 800,000 events from several senders at once, and checks the reports. They
# include a circle of 100,000 invitations, and one token with 100,000 views.
source "$(dirname "$0")/helpers.bash"
start_server

# Each visitor sees a poster, invites a friend, clicks a banner a week later, and both enter.
awk 'BEGIN { for (i = 0; i < 100000; i++) {
  print "ENTER friend" i " f" i " 2027-01-10T00:00:00Z"
  print "ENTER visitor" i " v" i " 2027-01-10T00:00:00Z"
} }' > entries
awk 'BEGIN { for (i = 0; i < 100000; i++) {
  print "VIEW visitor" i " poster 2027-01-01T00:00:00Z"
  print "INVITE visitor" i " friend" i " 2027-01-02T00:00:00Z"
  print "CLICK visitor" i " banner 2027-01-08T00:00:00Z"
} }' > contacts
awk 'BEGIN {
  for (i = 0; i < 100000; i++) print "INVITE ring" i " ring" (i + 1) % 100000 " 2027-01-02T00:00:00Z"
  print "VIEW ring1 radio 2027-01-01T00:00:00Z\nENTER ring0 circle 2027-01-03T00:00:00Z"
}' > circle
awk 'BEGIN {
  for (i = 0; i < 100000; i++) printf "VIEW bot radio 2027-01-01T00:00:00.%06dZ\n", i
  print "ENTER bot late 2027-01-02T00:00:00Z\nENTER bot early 2026-12-31T00:00:00Z"
}' > bot

senders=()
for file in entries contacts circle bot; do
  send_events < "$file" &
  senders+=($!)
done
for sender in "${senders[@]}"; do wait "$sender"; done

sign_in planner
expect_reply COMPARE << 'END'
OK 7
total entries=200003 unclaimed=1 credit=200002000000
moved first last credit=100000000000 percent=50.0
moved first recency credit=66666700000 percent=33.3
moved last recency credit=33333300000 percent=16.7
campaign banner claims=100000 first=0 last=100000000000 recency=66666700000 places=3/1/2 swing=100000000000
campaign poster claims=200000 first=200000000000 last=100000000000 recency=133333300000 places=1/1/1 swing=100000000000
campaign radio claims=2 first=2000000 last=2000000 recency=2000000 places=2/3/3 swing=0
END
expect_reply UNCLAIMED << 'END'
OK 1
enter bot early 2026-12-31T00:00:00Z reason=too-late
END
diff <(ask 'RANK last' | tail -n 1) - <<< '3 radio credit=2000000 percent=0.0 invited=1000000'
expect_count 'EXPLAIN circle' 99999 '^invite'
expect_count 'EXPLAIN late' 100000 'recency=10$'

# The poster is too old for these windows. The view behind the circle is exactly two days old.
expect_reply 'VIEWS recency view-window=2d view-weight=25' << 'END'
OK 5
total entries=200003 unclaimed=100001 credit=100002000000
dropped entries=100000
campaign poster clicked=0 viewed=0 plain=133333300000 change=-133333300000
campaign radio clicked=0 viewed=2000000 plain=2000000 change=0
campaign banner clicked=100000000000 viewed=0 plain=66666700000 change=33333300000
END
expect_count 'UNCLAIMED view-window=1d' 999 'reason=old-view$'
expect_reply 'EXPLAIN circle view-window=1d' << 'END'
OK 1
enter ring0 circle 2027-01-03T00:00:00Z unclaimed=1000000
END
expect_count 'RANK first prefer=clicks' 2 '^1 .* credit=100000000000 '
expect_count 'EXPLAIN late view-weight=99' 100000 'recency=10$'

# Each of the bot's views is worth far less than a unit, and yet its entry is shared in full.
expect_reply 'RANK recency decimals=1' << 'END'
OK 4
total entries=200003 unclaimed=1 credit=200002000000
1 poster credit=130000000000 percent=65.0 invited=100000000000
2 banner credit=70000000000 percent=35.0 invited=0
3 radio credit=2000000 percent=0.0 invited=1000000
END
expect_count 'EXPLAIN late decimals=2' 100 'recency=10000$'
expect_count 'EXPLAIN late decimals=0' 99999 'recency=0$'

stop_server

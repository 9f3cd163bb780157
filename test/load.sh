#!/bin/bash
# Sends the built server 800,000 events from several senders at once, and checks the reports. They
# include a circle of 100,000 invitations, and one token with 100,000 views.
set -e -o pipefail
trap 'kill "$pid" 2> /dev/null || true' EXIT
export SENDER_KEYS=site:sender-key-0123456789 PLANNER_KEYS=pat:planner-key-0123456789

mkfifo ready
"$PROGRAM" --listen "127.0.0.1:$PORT" > ready &
pid=$!
read -r < ready

# Each visitor sees a poster, invites a friend, clicks a banner a week later, and both enter.
awk 'BEGIN { for (i = 0; i < 100000; i++) {
  print "ENTER friend" i " f" i " 2027-01-10T00:00:00Z"
  print "ENTER visitor" i " v" i " 2027-01-10T00:00:00Z"
} }' > entries
awk 'BEGIN { for (i = 0; i < 100000; i++) {
  print "VIEW visitor" i " poster 2027-01-01T00:00:00Z"
  print "INVITE visitor" i " friend" i " 2027-01-02T00:00:00Z"
  print "CLICK visitor" i " banner 2027-01-08T00:00:00Z"
} }' > contacts
awk 'BEGIN {
  for (i = 0; i < 100000; i++) print "INVITE ring" i " ring" (i + 1) % 100000 " 2027-01-02T00:00:00Z"
  print "VIEW ring1 radio 2027-01-01T00:00:00Z\nENTER ring0 circle 2027-01-03T00:00:00Z"
}' > circle
awk 'BEGIN {
  for (i = 0; i < 100000; i++) printf "VIEW bot radio 2027-01-01T00:00:00.%06dZ\n", i
  print "ENTER bot late 2027-01-02T00:00:00Z\nENTER bot early 2026-12-31T00:00:00Z"
}' > bot

# Sends a file's lines while it reads the replies, and fails unless they're all OK.
send() {
  exec 3<> "/dev/tcp/127.0.0.1/$PORT"
  { echo 'AUTH sender sender-key-0123456789'; cat "$1"; } >&3 &
  count=$(($(wc -l < "$1") + 1))
  [ "$(head -n "$count" <&3 | grep -cx OK)" = "$count" ]
}

senders=()
for file in entries contacts circle bot; do
  send "$file" &
  senders+=($!)
done
for sender in "${senders[@]}"; do wait "$sender"; done

ask() {
  exec 3<> "/dev/tcp/127.0.0.1/$PORT"
  printf 'AUTH planner planner-key-0123456789\n%s\n' "$1" >&3
  read -r <&3
  read -r _ count <&3
  head -n "$count" <&3
}

diff <(ask COMPARE) - << 'END'
total entries=200003 unclaimed=1 credit=200002000000
moved first last credit=100000000000 percent=50.0
moved first recency credit=66666700000 percent=33.3
moved last recency credit=33333300000 percent=16.7
campaign banner claims=100000 first=0 last=100000000000 recency=66666700000 places=3/1/2 swing=100000000000
campaign poster claims=200000 first=200000000000 last=100000000000 recency=133333300000 places=1/1/1 swing=100000000000
campaign radio claims=2 first=2000000 last=2000000 recency=2000000 places=2/3/3 swing=0
END
diff <(ask UNCLAIMED) - <<< 'enter bot early 2026-12-31T00:00:00Z reason=too-late'
diff <(ask 'RANK last' | tail -n 1) - <<< '3 radio credit=2000000 percent=0.0 invited=1000000'
diff <(ask 'EXPLAIN circle' | grep -c '^invite') - <<< 99999
diff <(ask 'EXPLAIN late' | grep -c 'recency=10$') - <<< 100000

# The poster is too old for these windows. The view behind the circle is exactly two days old.
diff <(ask 'VIEWS recency view-window=2d view-weight=25') - << 'END'
total entries=200003 unclaimed=100001 credit=100002000000
dropped entries=100000
campaign poster clicked=0 viewed=0 plain=133333300000 change=-133333300000
campaign radio clicked=0 viewed=2000000 plain=2000000 change=0
campaign banner clicked=100000000000 viewed=0 plain=66666700000 change=33333300000
END
diff <(ask 'UNCLAIMED view-window=1d' | grep -c 'reason=old-view$') - <<< 999
diff <(ask 'EXPLAIN circle view-window=1d') - <<< 'enter ring0 circle 2027-01-03T00:00:00Z unclaimed=1000000'
diff <(ask 'RANK first prefer=clicks' | grep -c '^1 .* credit=100000000000 ') - <<< 2
diff <(ask 'EXPLAIN late view-weight=99' | grep -c 'recency=10$') - <<< 100000

# Each of the bot's views is worth far less than a unit, and yet its entry is shared in full.
diff <(ask 'RANK recency decimals=1') - << 'END'
total entries=200003 unclaimed=1 credit=200002000000
1 poster credit=130000000000 percent=65.0 invited=100000000000
2 banner credit=70000000000 percent=35.0 invited=0
3 radio credit=2000000 percent=0.0 invited=1000000
END
diff <(ask 'EXPLAIN late decimals=2' | grep -c 'recency=10000$') - <<< 100
diff <(ask 'EXPLAIN late decimals=0' | grep -c 'recency=0$') - <<< 99999

kill "$pid"
wait "$pid"

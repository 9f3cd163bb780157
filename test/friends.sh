#!/bin/bash
# Checks that UNCLAIMED is quick on a game with no bots, in which 5,000 players see an ad and enter
# every day, and invite their friends. Tens of thousands of steps are behind each of the last entries.
set -e -o pipefail
trap 'kill "$pid" 2> /dev/null || true' EXIT
export SENDER_KEYS=site:sender-key-0123456789 PLANNER_KEYS=pat:planner-key-0123456789

mkfifo ready
"$PROGRAM" --listen "127.0.0.1:$PORT" > ready &
pid=$!
read -r < ready

# Sends its input's lines, and fails unless the replies are all OK.
send() {
  { echo 'AUTH sender sender-key-0123456789'; cat; } > events
  exec 3<> "/dev/tcp/127.0.0.1/$PORT"
  cat events >&3 &
  count=$(wc -l < events)
  [ "$(head -n "$count" <&3 | grep -cx OK)" = "$count" ]
}

# Prints a report, unless it takes over ten seconds to begin.
ask() {
  exec 3<> "/dev/tcp/127.0.0.1/$PORT"
  printf 'AUTH planner planner-key-0123456789\n%s\n' "$1" >&3
  read -r <&3
  read -r -t 10 status count <&3 || { echo "$1 took too long"; return; }
  echo "$status $count"
  head -n "$count" <&3
}

awk 'BEGIN { srand(1); for (d = 1; d <= 28; d++) for (p = 0; p < 5000; p++) {
  t = sprintf("2027-01-%02dT%02d:", d, rand() * 24)
  print "VIEW p" p " c" p % 10, t "00:00Z"
  print "ENTER p" p " e" p "-" d, t "05:00Z"
  friend = rand() < 0.8 ? p - p % 25 + int(rand() * 25) : int(rand() * 5000)
  if (rand() < 0.5) print "INVITE p" p " p" friend, t "10:00Z" } }' | send
diff <(ask UNCLAIMED) - <<< 'OK 0'

send << 'END'
INVITE p0 guest 2027-01-29T12:00:00Z
ENTER guest g1 2027-01-29T12:00:00Z
ENTER zed z1 2027-01-29T12:00:00Z
END
diff <(ask UNCLAIMED) - << 'END'
OK 1
enter zed z1 2027-01-29T12:00:00Z reason=no-contact
END
diff <(ask 'UNCLAIMED view-window=1h') - << 'END'
OK 2
enter guest g1 2027-01-29T12:00:00Z reason=old-view
enter zed z1 2027-01-29T12:00:00Z reason=no-contact
END

# No view is this fresh, so all that's behind each entry has to be ruled out.
diff <(ask 'UNCLAIMED view-window=1m from=2027-01-28T00:00:00Z' | grep -c 'reason=old-view$') - <<< 1000

kill "$pid"
wait "$pid"

#!/bin/bash
# Checks that no kind of event outside the window holds up the reports, however many a bot sends.
set -e -o pipefail
trap 'kill "$pid" 2> /dev/null || true' EXIT
export SENDER_KEYS=site:sender-key-0123456789 PLANNER_KEYS=pat:planner-key-0123456789

mkfifo ready
"$PROGRAM" --listen "127.0.0.1:$PORT" > ready &
pid=$!
read -r < ready

# Each bot enters 1,000 times in January, and has 200,000 events of one kind in another month. Each
# enters on a day of its own, so that it can have a page of UNCLAIMED to itself.
echo 'AUTH sender sender-key-0123456789' > events
day=10
for month in 2026-11 2027-03; do
  for event in 'VIEW BOT radio' 'INVITE friend BOT' 'INVITE BOT BOT'; do
    day=$((day + 1))
    seq -f "ENTER bot$day e$day-%g 2027-01-${day}T00:00:00Z" 1000
    seq -f "${event//BOT/bot$day} $month-01T00:00:00.%06gZ" 200000
  done
done >> events

exec 3<> "/dev/tcp/127.0.0.1/$PORT"
cat events >&3 &
count=$(wc -l < events)
[ "$(head -n "$count" <&3 | grep -cx OK)" = "$count" ]

# Prints a report's lines, and fails unless they begin to come in five seconds.
ask() {
  exec 3<> "/dev/tcp/127.0.0.1/$PORT"
  printf 'AUTH planner planner-key-0123456789\n%s\n' "$1" >&3
  read -r <&3
  read -r -t 5 _ count <&3 || { echo "$1 took too long" >&2; return 1; }
  head -n "$count" <&3
}

day=10
for reason in too-old too-old no-contact too-late too-late no-contact; do
  day=$((day + 1))
  diff <(ask "UNCLAIMED from=2027-01-${day}T00:00:00Z" | grep -c "reason=$reason$") - <<< 1000
done

for query in COMPARE 'RANK recency'; do
  diff <(ask "$query" | grep ^total) - <<< 'total entries=6000 unclaimed=6000 credit=0'
done

# That still holds if a token that's left out has sent the bots many invitations.
exec 3<> "/dev/tcp/127.0.0.1/$PORT"
echo 'AUTH sender sender-key-0123456789' >&3
printf 'INVITE pest %s\n' bot{11..16}\ 2027-01-10T00:00:{10..59}Z >&3
[ "$(head -n 301 <&3 | grep -cx OK)" = 301 ]
diff <(ask 'RANK last without=pest') - <<< 'total entries=6000 unclaimed=6000 credit=0 left-out=0'

kill "$pid"
wait "$pid"

#!/bin/bash
# Checks that no kind of event outside the window holds up the reports, however many a bot sends.
source "$(dirname "$0")/helpers.bash"
time_limit=5
start_server

# Each bot enters 1,000 times in January, and has 200,000 events of one kind in another month. Each
# enters on a day of its own, so that it can have a page of UNCLAIMED to itself.
day=10
for month in 2026-11 2027-03; do
  for event in 'VIEW BOT radio' 'INVITE friend BOT' 'INVITE BOT BOT'; do
    day=$((day + 1))
    seq -f "ENTER bot$day e$day-%g 2027-01-${day}T00:00:00Z" 1000
    seq -f "${event//BOT/bot$day} $month-01T00:00:00.%06gZ" 200000
  done
done | send_events

sign_in planner
day=10
for reason in too-old too-old no-contact too-late too-late no-contact; do
  day=$((day + 1))
  expect_count "UNCLAIMED from=2027-01-${day}T00:00:00Z" 1000 "reason=$reason$"
done

for query in COMPARE 'RANK recency'; do
  expect_first_line "$query" 'total entries=6000 unclaimed=6000 credit=0'
done

# That still holds if a token that's left out has sent the bots many invitations.
printf 'INVITE pest %s\n' bot{11..16}\ 2027-01-10T00:00:{10..59}Z | send_events
expect_reply 'RANK last without=pest' << 'END'
OK 1
total entries=6000 unclaimed=6000 credit=0 left-out=0
END

stop_server

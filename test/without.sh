#!/bin/bash
# Checks that whatever kind of event a token has too many of, a planner can find it, and that once
# it's left out, no report is held up or runs out of memory.
set -e -o pipefail
trap 'kill "$pid" 2> /dev/null || true' EXIT
export SENDER_KEYS=site:sender-key-0123456789 PLANNER_KEYS=pat:planner-key-0123456789
mkfifo ready

# Prints $1 lines like $2, with a different number for the # in each.
repeat() {
  awk -v count="$1" -v form="$2" 'BEGIN {
    split(form, parts, "#")
    for (i = 0; i < count; i++) printf "%s%06d%s\n", parts[1], i, parts[2]
  }'
}

# Fails unless the reply to $1 begins to come in ten seconds, and its first line is $2.
expect_reply() {
  echo "$1" >&3
  read -r -t 10 status count <&3 || { echo "$flood: $1 took too long"; exit 1; }
  [ "$status" = OK ] || { echo "$flood: $1 gave $status $count"; exit 1; }
  diff <(head -n "$count" <&3 | sed -n 1p) - <<< "$2"
}

for flood in \
  'VIEW _bot junk 2027-01-02T00:00:00.#Z' \
  'CLICK _bot junk# 2027-01-02T00:00:00Z' \
  'ENTER _bot a# 2027-01-05T00:00:00Z' \
  'INVITE _bot _bot 2027-01-02T00:00:00.#Z' \
  'INVITE fan# _bot 2027-01-02T00:00:00Z' \
  'INVITE _bot guest# 2027-01-02T00:00:00Z' \
  'INVITE _bot ann 2027-01-02T00:00:00.#Z' \
  'INVITE _bot bob 2027-01-02T00:00:00.#Z' \
  'INVITE _bot cy 2027-01-02T00:00:00.#Z'
do
  STET_MEMORY=64M "$PROGRAM" --listen "127.0.0.1:$PORT" > ready &
  pid=$!
  read -r < ready

  # Ann's entries are claimed through Bob, and Cy's aren't claimed. The bot invited them both.
  {
    echo 'AUTH sender sender-key-0123456789'
    echo 'VIEW bob poster 2027-01-01T00:00:00Z'
    printf 'INVITE %s 2027-01-03T00:00:00Z\n' 'bob ann' '_bot ann' '_bot cy'
    repeat 5000 'ENTER ann ann# 2027-01-05T00:00:00Z'
    repeat 5000 'ENTER cy cy# 2027-01-05T00:00:00Z'
    repeat 6000 'ENTER _bot bot# 2027-01-05T00:00:00Z'
    repeat 400000 "$flood"
  } > events
  exec 3<> "/dev/tcp/127.0.0.1/$PORT"
  cat events >&3 &
  count=$(wc -l < events)
  [ "$(head -n "$count" <&3 | grep -cx OK)" = "$count" ]

  exec 3<> "/dev/tcp/127.0.0.1/$PORT"
  echo 'AUTH planner planner-key-0123456789' >&3
  read -r <&3
  total="total entries=10000 unclaimed=5000 credit=5000000000 left-out=$(grep -c '^ENTER _bot' events)"
  expect_reply BUSIEST 'token _bot events=406002'
  expect_reply 'COMPARE without=_bot' "$total"
  expect_reply 'RANK recency without=_bot' "$total"
  expect_reply 'VIEWS recency prefer=clicks without=_bot' "$total"
  expect_reply 'UNCLAIMED without=_bot' 'enter cy cy000000 2027-01-05T00:00:00Z reason=no-contact'
  expect_reply 'EXPLAIN ann000000 without=_bot' \
    'view bob poster 2027-01-01T00:00:00Z first=1000000 last=1000000 recency=1000000'

  kill "$pid"
  wait "$pid"
  rm -r data
done

#!/bin/bash
# Checks that whatever kind of event a token has too many of, a planner can find it, and that once
# it's left out, no report is held up or runs out of memory.
source "$(dirname "$0")/helpers.bash"
time_limit=10

# Prints $1 lines like $2, with a different number for the # in each.
repeat() {
  awk -v count="$1" -v form="$2" 'BEGIN {
    split(form, parts, "#")
    for (i = 0; i < count; i++) printf "%s%06d%s\n", parts[1], i, parts[2]
  }'
}

for flood in \
  'VIEW _bot junk 2027-01-02T00:00:00.#Z' \
  'CLICK _bot junk# 2027-01-02T00:00:00Z' \
  'ENTER _bot a# 2027-01-05T00:00:00Z' \
  'INVITE _bot _bot 2027-01-02T00:00:00.#Z' \
  'INVITE fan# _bot 2027-01-02T00:00:00Z' \
  'INVITE _bot guest# 2027-01-02T00:00:00Z' \
  'INVITE _bot ann 2027-01-02T00:00:00.#Z' \
  'INVITE _bot bob 2027-01-02T00:00:00.#Z' \
  'INVITE _bot cy 2027-01-02T00:00:00.#Z'
do
  trying=$flood
  STET_MEMORY=64M start_server

  # Ann's entries are claimed through Bob, and Cy's aren't claimed. The bot invited them both.
  {
    echo 'VIEW bob poster 2027-01-01T00:00:00Z'
    printf 'INVITE %s 2027-01-03T00:00:00Z\n' 'bob ann' '_bot ann' '_bot cy'
    repeat 5000 'ENTER ann ann# 2027-01-05T00:00:00Z'
    repeat 5000 'ENTER cy cy# 2027-01-05T00:00:00Z'
    repeat 6000 'ENTER _bot bot# 2027-01-05T00:00:00Z'
    repeat 400000 "$flood"
  } > events
  send_events < events

  sign_in planner
  total="total entries=10000 unclaimed=5000 credit=5000000000 left-out=$(grep -c '^ENTER _bot' events)"
  expect_first_line BUSIEST 'token _bot events=406002'
  expect_first_line 'COMPARE without=_bot' "$total"
  expect_first_line 'RANK recency without=_bot' "$total"
  expect_first_line 'VIEWS recency prefer=clicks without=_bot' "$total"
  expect_first_line 'UNCLAIMED without=_bot' \
    'enter cy cy000000 2027-01-05T00:00:00Z reason=no-contact'
  expect_first_line 'EXPLAIN ann000000 without=_bot' \
    'view bob poster 2027-01-01T00:00:00Z first=1000000 last=1000000 recency=1000000'

  stop_server
  rm -r data
done

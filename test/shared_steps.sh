#!/bin/bash
# Checks that UNCLAIMED's time doesn't go by the entries times the steps that they share, whatever
# shape the invitations have, and whatever is at their source.
set -e -o pipefail
trap 'kill "$pid" 2> /dev/null || true' EXIT
export SENDER_KEYS=site:sender-key-0123456789 PLANNER_KEYS=pat:planner-key-0123456789
mkfifo ready

# Prints a game of shape $1, whose 20,000 entries all lead back to t0. Only t0 has contacts, of kind
# $2, and they're two days old. The entries at the far end of a chain have the first ids.
print_game() {
  awk -v shape="$1" -v kind="$2" 'BEGIN {
    print "AUTH sender sender-key-0123456789"
    n = 20000
    for (i = 1; i <= n; i++) {
      micros = sprintf("T00:00:00.%06dZ", i)
      rising = "2027-01-02" micros
      later = "2027-01-02T12:00:00Z"
      if (kind != "none" && (i == 1 || shape == "flood")) print kind, "t0 poster 2027-01-01" micros
      if (shape == "chain") print "INVITE t" i - 1, "t" i, rising
      if (shape == "circle") print "INVITE t" i - 1, "t" i, later "\nINVITE t" i, "t" i - 1, later
      if (shape == "hub") print "INVITE fan" i, "t0", rising
      if (shape == "pair") print "INVITE pal t0", rising "\nINVITE t0 pal", rising
      if (shape ~ /hub|pair|flood/) print "INVITE t0 t" i, later
      printf "ENTER t%d e%05d 2027-01-03%s\n", i, n - i, micros
    }
  }'
}

# Fails unless the reply to $1 begins to come in ten seconds, and has a full page of entries with
# the reason $2, or with no $2 is empty.
expect_page() {
  echo "$1" >&3
  read -r -t 10 status count <&3 || { echo "$shape, $kind: $1 took too long"; exit 1; }
  found="$status $count $(head -n "$count" <&3 | grep -c " reason=$2$" || true)"
  if [ "$2" ]; then wanted='OK 1001 1000'; else wanted='OK 0 0'; fi
  [ "$found" = "$wanted" ] || { echo "$shape, $kind: $1 gave $found"; exit 1; }
}

for shape in chain circle hub pair flood; do
  for kind in none VIEW CLICK; do
    "$PROGRAM" --listen "127.0.0.1:$PORT" > ready &
    pid=$!
    read -r < ready

    print_game "$shape" "$kind" > events
    exec 3<> "/dev/tcp/127.0.0.1/$PORT"
    cat events >&3 &
    count=$(wc -l < events)
    [ "$(head -n "$count" <&3 | grep -cx OK)" = "$count" ]

    exec 3<> "/dev/tcp/127.0.0.1/$PORT"
    echo 'AUTH planner planner-key-0123456789' >&3
    read -r <&3
    case $kind in
      none) plain=word-of-mouth discounted=word-of-mouth ;;
      VIEW) plain='' discounted=old-view ;;
      CLICK) plain='' discounted='' ;;
    esac
    expect_page UNCLAIMED "$plain"
    expect_page 'UNCLAIMED view-window=1d' "$discounted"

    kill "$pid"
    wait "$pid"
    rm -r data
  done
done

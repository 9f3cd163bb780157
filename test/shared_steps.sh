#!/bin/bash
# Checks that UNCLAIMED's time doesn't go by the entries times the steps that they share, whatever
# shape the invitations have, and whatever is at their source.
source "$(dirname "$0")/helpers.bash"
time_limit=10

# Prints a game of shape $1, whose 20,000 entries all lead back to t0. Only t0 has contacts, of kind
# $2, and they're two days old. The entries at the far end of a chain have the first ids.
print_game() {
  awk -v shape="$1" -v kind="$2" 'BEGIN {
    n = 20000
    for (i = 1; i <= n; i++) {
      micros = sprintf("T00:00:00.%06dZ", i)
      rising = "2027-01-02" micros
      later = "2027-01-02T12:00:00Z"
      if (kind != "none" && (i == 1 || shape == "flood")) print kind, "t0 poster 2027-01-01" micros
      if (shape == "chain") print "INVITE t" i - 1, "t" i, rising
      if (shape == "circle") print "INVITE t" i - 1, "t" i, later "\nINVITE t" i, "t" i - 1, later
      if (shape == "hub") print "INVITE fan" i, "t0", rising
      if (shape == "pair") print "INVITE pal t0", rising "\nINVITE t0 pal", rising
      if (shape ~ /hub|pair|flood/) print "INVITE t0 t" i, later
      printf "ENTER t%d e%05d 2027-01-03%s\n", i, n - i, micros
    }
  }'
}

# Fails unless the reply to $1 is a full page of entries with the reason $2, or with no $2 is empty.
expect_page() {
  ask "$1" > page
  found="$(head -n 1 page) $(grep -c " reason=$2$" page || true)"
  if [ "$2" ]; then wanted='OK 1001 1000'; else wanted='OK 0 0'; fi
  [ "$found" = "$wanted" ] || fail "$1 gave $found"
}

for shape in chain circle hub pair flood; do
  for kind in none VIEW CLICK; do
    trying="$shape, $kind"
    start_server
    print_game "$shape" "$kind" | send_events

    case $kind in
      none) plain=word-of-mouth discounted=word-of-mouth ;;
      VIEW) plain='' discounted=old-view ;;
      CLICK) plain='' discounted='' ;;
    esac
    sign_in planner
    expect_page UNCLAIMED "$plain"
    expect_page 'UNCLAIMED view-window=1d' "$discounted"

    stop_server
    rm -r data
  done
done

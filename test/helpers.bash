# What the scripts share. Each runs in an empty folder, with the built server in PROGRAM and a free
# port in PORT. This file has no #! line, so `stet test --scripts` doesn't run it.
set -e -o pipefail
export SENDER_KEYS=site:sender-key-0123456789 PLANNER_KEYS=pat:planner-key-0123456789

clean_up() { kill "$pid" 2> /dev/null || true; }
trap clean_up EXIT

# A script that tries several games can name the current one in `trying`.
fail() {
  echo "${trying:+$trying: }$*" >&2
  exit 1
}

# ## The server

# Returns once it's listening, with its process id in `pid`. Any arguments are a command that runs it.
start_server() {
  [ -p ready ] || mkfifo ready
  "$@" "$PROGRAM" --listen "127.0.0.1:$PORT" > ready &
  pid=$!
  read -r < ready
}

# Fails unless it stops cleanly.
stop_server() {
  kill "$pid"
  wait "$pid"
}

# Fails unless the server exits with status $1 instead of starting.
expect_no_start() {
  local status=0
  timeout 20 "$PROGRAM" --listen "127.0.0.1:$PORT" || status=$?
  [ "$status" = "$1" ] || fail "expected the server to exit with $1, but got $status"
}

# ## Clients

# Prints the line that signs in the role $1.
auth_line() { echo "AUTH $1 $1-key-0123456789"; }

# Opens a connection as `socket`, which `ask` then uses.
connect() { exec {socket}<> "/dev/tcp/127.0.0.1/$PORT"; }

sign_in() {
  connect
  expect_reply "$(auth_line "$1")" OK
}

# Sends the events on its input while it reads the replies, and fails unless they're all OK. It has a
# connection of its own, so several can run at once.
send_events() {
  local socket lines count
  lines=$(mktemp lines.XXXXXX)
  { auth_line sender; cat; } > "$lines"
  count=$(wc -l < "$lines")
  connect
  cat "$lines" >&"$socket" &
  [ "$(head -n "$count" <&"$socket" | grep -cx OK)" = "$count" ] || fail "an event wasn't confirmed"
  exec {socket}>&-
  rm "$lines"
}

# Sends the line $1, and prints its whole reply. If `time_limit` is set, it fails unless the reply
# begins to come in that many seconds.
ask() {
  local first
  echo "$1" >&"$socket"
  read -r ${time_limit:+-t "$time_limit"} first <&"$socket" || fail "$1: no reply came in time"
  echo "$first"
  if [[ $first = 'OK '* ]]; then head -n "${first#OK }" <&"$socket"; fi
}

# Fails unless the reply to the line $1 is $2, or with no $2, is this function's input.
expect_reply() {
  local expected=${2-$(cat)} reply
  reply=$(ask "$1")
  diff <(echo "$reply") - <<< "$expected" || fail "$1: the reply was wrong"
}

# Fails unless the reply to the line $1 has just $2 lines that match the pattern $3.
expect_count() {
  local reply count
  reply=$(ask "$1")
  count=$(grep -c -e "$3" <<< "$reply" || true)
  [ "$count" = "$2" ] || fail "$1: expected $2 lines like '$3', but got $count in ${reply%%$'\n'*}"
}

# Fails unless the reply to the line $1 is a report, whose first line after the `OK` is $2.
expect_first_line() {
  local reply
  reply=$(ask "$1")
  [ "$(sed -n 2p <<< "$reply")" = "$2" ] || fail "$1: expected $2, but got $(head -n 2 <<< "$reply")"
}

// How a connection's lines are read and answered, and when it's closed.
import server/fakes
import server/scenarios { checkpoint, send_sigterm, write_bytes }
import ../harness { ask, planner_key, send, sender_key, with_events, with_server }

with scenarios

test "a bad line doesn't stop a sender's later lines" {
  with_server(() => {
    expect send("HELLO\nENTER ann e1 2027-01-05T12:00:00Z") == "ERR unknown-command\nOK"
  })
}

test "any blanks separate words, but commands are in capitals and a role can't be changed" {
  lines = """
    ENTER\tann  e1 2027-01-05T12:00:00Z\r
    enter bob e2 2027-01-05T12:00:00Z
    AUTH planner {planner_key}
    BUSIEST
    """
  with_server(() => {
    expect send(lines) == "OK\nERR unknown-command\nERR unknown-command\nERR forbidden"
  })
}

// protocol.tests lists the requests that are malformed.
test "a planner is told what's wrong with a request" {
  with_server(() => {
    expect ask("VIEWS") == "ERR bad-arguments"
    expect ask("VIEWS best") == "ERR bad-rule"
    expect ask("COMPARE decimals=7") == "ERR bad-option"
  })
}

test "each line of a batch gets its own reply, even if a later line ends the connection" {
  lines = """
    ENTER ann e1 2027-01-05T12:00:00Z
    ENTER bob e1 2027-01-05T12:00:00Z
    VIEW ann poster yesterday
    VIEW ann poster 2027-01-04T12:00:00Z
    {"x".repeat(1_025)}
    """
  with_server(() => {
    expect send(lines) == "OK\nERR conflict\nERR bad-time\nOK\nERR too-long"
    expect ask("RANK first").contains("total entries=1 unclaimed=0 ")
  })
}

test "a line that's too long closes the connection" {
  with_server(() => {
    reply = write_bytes("site", "x".repeat(1_025) + "\n", 1s)
    expect reply.bytes() == "ERR too-long\n"
    expect reply.is_closed()
  })
}

test "a planner that closes its sending side gets its replies, and then the connection closes" {
  with_events("ENTER ann e1 2027-01-05T12:00:00Z", () => {
    request = "AUTH planner {planner_key}\nBUSIEST\nUNCLAIMED\n"
    sent_at = Clock.monotonic()
    (reply, closed_at) = fakes.send_request(8090, request, half_close: true, read_delay_ms: 0)
    expect reply == """
      OK
      OK 1
      token ann events=1
      OK 1
      enter ann e1 2027-01-05T12:00:00Z reason=no-contact

      """
    expect closed_at - sent_at < 1s
  })
}

test "a silent connection is closed after 30 seconds, or five minutes once it has signed in" {
  (greeting, limit) = each((Text(""), 30s), ("AUTH planner {planner_key}\n", 5m))
  with_server(() => {
    _ = write_bytes("idle", greeting, 100ms)
    expect not write_bytes("idle", "", limit - 2s).is_closed()
    expect write_bytes("idle", "", 4s).is_closed()
  })
}

test "a shutdown doesn't wait for an idle client" {
  with_server(() => {
    expect write_bytes("idle", "AUTH sender {sender_key}\n", 1s).bytes() == "OK\n"
    since = checkpoint()
    send_sigterm()
    expect since.exit_codes() == [0]
    expect checkpoint().at - since.at < 1000
  })
}

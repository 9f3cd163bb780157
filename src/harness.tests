// Runs the real main on a simulated network, disk and clock, and talks to it as its clients do.
import server/scenarios { close, write_bytes_until }
import ./main

pub const sender_key = "sender-key-0123456789"
pub const planner_key = "planner-key-0123456789"

pub fn with_server(scenario: fn()) {
  scenarios.run(
    main.main,
    settings: [
      "--listen",
      "127.0.0.1:8090",
      "SENDER_KEYS=site:{sender_key}",
      "PLANNER_KEYS=pat:{planner_key}",
    ],
    scenario,
  )
}

// Starts the server, and sends it these events.
pub fn with_events(lines: Str, scenario: fn()) {
  with_server(() => {
    expect send(lines).lines() == lines.lines().map(_ => "OK")
    scenario()
  })
}

// Signs in on a new connection, sends the lines, and returns the replies to them. Clients that act
// at the same time need different connection names.
pub fn exchange(connection: Str, credentials: Str, lines: Str) -> Text {
  request = "AUTH {credentials}\n{lines}\n"
  count = request.count("\n")
  reply = write_bytes_until(connection, request, 10s, so_far => has_replies(so_far.bytes(), count))
  close(connection)
  reply.bytes().utf8_lossy().trim_prefix("OK\n").trim_end()
}

// A slow disk can pause the replies, so a client has to count them to know that it has them all.
fn has_replies(received: [u8], count: Int) -> Bool {
  text = received.utf8_lossy()
  report_lines = text.lines().filter_map(line => line.strip_prefix("OK ")?.to_int()).sum()
  text.count("\n") >= count + report_lines
}

pub fn send(lines: Str, connection: Str = "sender") -> Text {
  exchange(connection, "sender {sender_key}", lines)
}

pub fn ask(lines: Str) -> Text { exchange("planner", "planner {planner_key}", lines) }

// The lines for someone who sees a poster and then enters.
pub fn visit(name: Str) -> Text {
  "VIEW {name} poster 2027-01-04T12:00:00Z\nENTER {name} e-{name} 2027-01-05T12:00:00Z"
}

// The contacts' shares under the recency rule, in the order that EXPLAIN lists them.
pub fn recency_shares(explanation: Str) -> List<Int> {
  explanation.words().filter_map(word => word.strip_prefix("recency=")?.to_int())
}

// Handles one connection. An event is confirmed only once it's on disk.
import error
import net
import server/listener
import server/rules
import ./events { Entry, EntryId }
import ./protocol
import ./rejection { Rejection }
import ./state { database }

const max_line_size = 1_024

pub const options: listener.Options = listener.Options {
  idle_timeout: 5m,
  request_read_timeout: 30s,
  shutdown_timeout: 4s,
}

pub fn handle_connection(edit connection: listener.Connection) {
  loop {
    connection.mark_idle()
    line = connection.read_line(max_line_size)
    reply = respond(line) catch reason {
      if reason.closes_connection { return connection.send("ERR {reason.code}\n") }
      "ERR {reason.code}\n"
    }

    connection.send(reply)
  }
}

fn respond(line: [u8]) -> Text {
  match protocol.parse(line) {
    :enter(id, entry) => save(id, entry)
  }

  "OK\n"
}

fn save(id: EntryId, entry: Entry) {
  database.change(
    rules.no_caller(),
    (state, _) => state.add_entry(id, entry),
  ) catch error.Error(e) {
    Log.line("can't save an event: {e}")
    fail if e.had_no_effect() { Rejection.not_saved } else { Rejection.maybe_saved }
  }
}

pub fn send_goodbye(socket: net.Conn, reason: listener.EndReason) {
  match reason {
    :full => _ = Net.write(socket, "ERR busy\n")
    :too_long => _ = Net.write(socket, "ERR too-long\n")
    :draining | :idle | :stopped(_) | :closed | :aborted => {}
  }
}

// Handles one connection. An event is confirmed only once it's on disk.
import cores
import error
import net
import tasks
import server/listener
import server/rules
import server/slots
import ./access { AccessKeys, Role }
import ./events { Event }
import ./protocol
import ./rejection { Rejection }
import ./replies
import ./state { database }

const max_line_size = 1_024
const max_running_reports = 4
const report_time_limit = 2m

pub const options: listener.Options = listener.Options {
  idle_timeout: 30s,  // A client gets longer once it has signed in.
  request_read_timeout: 30s,
  shutdown_timeout: 4s,
}

// The first line signs the client in, and its role decides which loop serves the rest.
pub fn handle_connection(edit connection: listener.Connection, keys: AccessKeys) {
  line = next_line(edit connection)
  role = sign_in(connection.socket, keys, line) catch reason {
    return connection.send(reason.reply())
  }

  connection.idle_timeout = 5m
  connection.send("OK\n")
  match role {
    :sender => serve_sender(edit connection)
    :planner => serve_planner(edit connection)
  }
}

fn next_line(edit connection: listener.Connection) -> List<u8> {
  connection.mark_idle()
  connection.read_line(max_line_size)
}

fn sign_in(socket: net.Conn, keys: AccessKeys, line: [u8]) -> Role {
  (role, key) = protocol.parse_sign_in(line) else fail Rejection.sign_in_first
  keys.verify(socket, role, key)
  role
}

fn serve_sender(edit connection: listener.Connection) {
  loop {
    line = next_line(edit connection)
    connection.send(record(line) catch reason { reason.reply() })
  }
}

fn serve_planner(edit connection: listener.Connection) {
  loop {
    line = next_line(edit connection)
    connection.send(report(line) catch reason { reason.reply() })
  }
}

fn record(line: [u8]) -> Text {
  save(protocol.parse_event(line))
  "OK\n"
}

fn save(event: Event) {
  database.change(rules.no_caller(), (state, _) => state.add(event)) catch error.Error(e) {
    Log.line("can't save an event: {e}")
    fail if e.had_no_effect() { Rejection.not_saved } else { Rejection.maybe_saved }
  }
}

// A report reads one snapshot, so it adds up even though senders are served while it runs.
fn report(line: [u8]) -> Text {
  query = protocol.parse_query(line)
  slots.run_when_free("reports", () => max_running_reports, report_time_limit, () => {
    snapshot = database.state()
    tasks.limit_waits(report_time_limit, () => cores.compute(() => replies.answer(snapshot, query)))
      else fail Rejection.timed_out
  }) else fail Rejection.busy
}

pub fn send_goodbye(socket: net.Conn, reason: listener.EndReason) {
  match reason {
    :full => _ = Net.write(socket, Rejection.busy.reply())
    :too_long => _ = Net.write(socket, Rejection.too_long.reply())
    :draining | :idle | :stopped(_) | :closed | :aborted => {}
  }
}

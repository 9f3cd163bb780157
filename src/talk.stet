// Handles one connection. An event is confirmed only once it's on disk.
import cores
import net
import tasks
import server/listener
import server/rules
import server/slots
import ./access { AccessKeys, Role }
import ./events { Event }
import ./protocol
import ./queries { Query }
import ./rejection { Rejection }
import ./replies
import ./state { database, State }

const max_line_size = 1_024
const max_batch_size = 1_000
const max_running_reports = 4
const report_time_limit = 2m

pub const options: listener.Options = listener.Options {
  idle_timeout: 30s,  // A client gets longer once it has signed in.
  request_read_timeout: 30s,
  shutdown_timeout: 4s,
}

// The first line signs the client in, and its role decides which loop serves the rest.
pub fn handle_connection(edit connection: listener.Connection, keys: AccessKeys) {
  // Only a sender's key lets a client add events, and only a planner's lets it read reports.
  claim before save(_) { AccessKeys.verify(role: :sender) returned _ }
  claim before report(_) { AccessKeys.verify(role: :planner) returned _ }

  line = next_line(edit connection)
  role = sign_in(connection.socket, keys, line) catch reason {
    return connection.send(reason.reply())
  }

  connection.idle_timeout = 5m
  connection.send("OK\n")
  match role {
    :sender => serve_sender(edit connection)
    :planner => serve_planner(edit connection)
  }
}

fn next_line(edit connection: listener.Connection) -> List<u8> {
  connection.mark_idle()
  connection.read_line(max_line_size)
}

fn sign_in(socket: net.Conn, keys: AccessKeys, line: [u8]) -> Role {
  (role, key) = protocol.parse_sign_in(line) else fail Rejection.sign_in_first
  keys.verify(socket, role, key)
  role
}

// ## Senders

// Lines that have arrived together are saved in one change, so they share one wait for the disk.
fn serve_sender(edit connection: listener.Connection) {
  loop {
    var batch: List<SenderLine> = [parse_sender_line(next_line(edit connection))]
    while batch.size < max_batch_size and has_whole_line(connection) {
      batch.push(parse_sender_line(connection.read_line(max_line_size)))
    }

    connection.flush()
    connection.send(save(batch))
  }
}

// A line that's too long doesn't count, so that those before it are answered before it ends the
// connection.
fn has_whole_line(connection: listener.Connection) -> Bool {
  connection.buffered().first_items(max_line_size).has('\n')
}

type SenderLine = event(Event) | rejected(Rejection)

fn parse_sender_line(line: [u8]) -> SenderLine {
  SenderLine.event(protocol.parse_event(line)) catch reason { SenderLine.rejected(reason) }
}

// Returns a reply for each line.
fn save(batch: [SenderLine]) -> Text {
  database.change(rules.no_caller(), (state, _) => add_each(edit state, batch)) catch e {
    Log.line("can't save events: {e}")
    reason: Rejection = if e.had_no_effect() { :not_saved } else { :maybe_saved }
    reply_to_each(batch, _ => fail reason)
  }
}

fn add_each(edit state: State, batch: [SenderLine]) -> Text {
  claim state.keeps_rows_of(old state)

  reply_to_each(batch, event => state.add(event))
}

fn reply_to_each(batch: [SenderLine], add: fn(Event) fails Rejection) -> Text {
  var reply = ""
  for line in batch {
    reply.add(match line {
      :rejected(reason) => reason.reply()
      :event(event) => {
        add(event)
        Text("OK\n")
      } catch reason {
        reason.reply()
      }
    })
  }

  reply
}

// ## Planners

fn serve_planner(edit connection: listener.Connection) {
  loop {
    line = next_line(edit connection)
    connection.flush()
    connection.send(report(line) catch reason { reason.reply() })
  }
}

fn report(line: [u8]) -> Text {
  query = protocol.parse_query(line)
  run_in_turn(() => compute_answer(query))
}

// A report reads one snapshot, so it adds up even though senders are served while it runs.
fn compute_answer(query: Query) -> Text? {
  snapshot = database.state()
  cores.compute(() => replies.answer(snapshot, query))
}

// `work` has to give up and return none at its deadline.
fn run_in_turn(work: concurrent fn() -> Text? fails Rejection) -> Text {
  slots.run_when_free("reports", () => max_running_reports, report_time_limit, () => {
    tasks.limit_waits(report_time_limit, () => run_isolated(work) else fail reason_for_giving_up())
  }) else fail Rejection.busy
}

fn reason_for_giving_up() -> Rejection {
  if tasks.cancel_reason() is some(:timed_out) { :timed_out } else { :busy }
}

// A report that's stopped doesn't take its connection with it.
fn run_isolated(work: concurrent fn() -> Text? fails Rejection) -> Text? {
  tasks.isolated(work) catch tasks.StopReport(stop) {
    match stop.reason {
      :memory => fail Rejection.out_of_memory
      :panic | :cpu => fail Rejection.failed
      :canceled | :shutdown => none
    }
  }
}

pub fn send_goodbye(socket: net.Conn, reason: listener.EndReason) {
  match reason {
    :full => _ = Net.write(socket, Rejection.busy.reply())
    :too_long => _ = Net.write(socket, Rejection.too_long.reply())
    :draining | :idle | :stopped(_) | :closed | :aborted => {}
  }
}

// SENDER_KEYS=NAME:KEY,… PLANNER_KEYS=NAME:KEY,… [DATA=FOLDER] splitter --listen HOST:PORT
//
// Collects ad contacts and game entries, and shares each entry's credit among campaigns. README.md
// has the protocol.
import cli
import net
import system
import tasks
import server/listener
import server/saved_state
import ./access { AccessKeys }
import ./replies
import ./state { database }
import ./talk

// No code saves or reads events except for a connection that has passed that role's key check.
claim before saved_state.Database.change(_, _, _) inside talk.handle_connection {
  AccessKeys.verify(role: :sender) returned _
}

claim before saved_state.Database.state(_) inside talk.handle_connection {
  AccessKeys.verify(role: :planner) returned _
}

claim never uses saved_state.Database.watch

// No report skips the queue and its time limit.
claim before replies.answer(_, _) inside talk.run_in_turn { true }

data Options is cli.Cli {
  listen: net.Address,  // where senders and planners connect
}

fn serve(address: net.Address, keys: AccessKeys) {
  has_listened = listener.serve(
    address.host,
    address.port,
    talk.options,
    port => Console.line("listening on {address.line_with_port(port)}"),
    connection => talk.handle_connection(edit connection, keys),
    talk.send_goodbye,
  )
  if not has_listened { tasks.quit(1) }
}

fn main() {
  system.private_file_modes()  // so that this machine's other users can't read the events
  options = cli.read<Options>("splitter")
  keys = AccessKeys.from_env()
  with saved_state.Store = database.open() {
    database.upkeep().run(() => serve(options.listen, keys))
  }
}

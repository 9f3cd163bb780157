// SENDER_KEYS=NAME:KEY,… PLANNER_KEYS=NAME:KEY,… [DATA=FOLDER] splitter --listen HOST:PORT
//
// Collects ad contacts and game entries, and shares each entry's credit among campaigns. README.md
// has the protocol.
import cli
import net
import system
import tasks
import server/listener
import server/saved_state
import ./access { AccessKeys }
import ./state { database }
import ./talk

data Options is cli.Cli {
  listen: net.Address,  // where senders and planners connect
}

fn serve(address: net.Address, keys: AccessKeys) {
  has_listened = listener.serve(
    address.host,
    address.port,
    talk.options,
    port => Console.line("listening on {address.line_with_port(port)}"),
    connection => talk.handle_connection(edit connection, keys),
    talk.send_goodbye,
  )
  if not has_listened { tasks.quit(1) }
}

fn main() {
  system.private_file_modes()  // so that this machine's other users can't read the events
  options = cli.read<Options>("splitter")
  keys = AccessKeys.from_env()
  with saved_state.Store = database.open() {
    database.upkeep().run(() => serve(options.listen, keys))
  }
}

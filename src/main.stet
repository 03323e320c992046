// haggle --listen HOST:PORT
//
// A bargaining relay between one seller and several buyers. README.md describes the protocol.
import cli
import net
import system
import tasks
import server/listener
import server/saved_state
import ./login
import ./privacy  // Nothing calls it. The import has it proved.
import ./queries
import ./state { database }
import ./talk

// Requests reach the State only through talk.respond, which checks the sender's key.
claim never uses saved_state.Database.change except [talk.respond]
claim never uses queries.run except [talk.respond]

data Options is cli.Cli {
  listen: net.Address,  // where the seller and the buyers connect
}

fn run_listener(address: net.Address, seller_key: login.KeyHash) {
  has_listened = listener.serve(
    address.host,
    address.port,
    talk.options,
    port => Console.line("listening on {address.line_with_port(port)}"),
    connection => talk.handle_connection(edit connection, seller_key),
    talk.send_goodbye,
  )
  if not has_listened { tasks.quit(1) }
}

// The exit code is 2 for a bad setting, 3 if the data is in use, 4 if it's damaged, and 1 for any
// other failure.
fn main() {
  system.private_file_modes()  // The saved chats are private.
  options = cli.read<Options>("haggle")
  seller_key = login.read_seller_key()
  with saved_state.Store = database.open() {
    database.upkeep().run(() => run_listener(options.listen, seller_key))
  }
}

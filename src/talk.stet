// Handles one connection. A write gets its reply only once it's on disk, and a read sees only
// what's on disk.
import error
import net
import server/listener
import server/rules
import ./commands
import ./login { KeyHash }
import ./protocol
import ./queries
import ./refusal { Refusal }
import ./state { database }

const max_line_size = 2_048

pub const options: listener.Options = listener.Options {
  request_read_timeout: 60s,
  shutdown_timeout: 4s,
}

pub fn handle_connection(edit connection: listener.Connection, seller_key: KeyHash) {
  connection.mark_idle()
  key = protocol.parse_hello(connection.read_line(max_line_size))
    else return connection.send("BYE expected HELLO key\n")
  match login.sign_in(connection.socket, key, seller_key) {
    :valid(_) => converse(edit connection)
    :invalid => connection.send("BYE wrong key\n")
    :try_later => connection.send("BYE try later\n")
  }
}

fn converse(edit connection: listener.Connection) {
  connection.send("OK seller\n")
  loop {
    connection.mark_idle()
    line = connection.read_line(max_line_size)
    connection.send("{reply_to(line)}\n")
  }
}

fn reply_to(line: [u8]) -> Text {
  respond(line) catch e {
    match e {
      Refusal(refusal) => "ERR {refusal.words()}"
      error.Error(failure) => {
        Log.line("can't save a change: {failure}")
        if failure.had_no_effect() { "ERR unsaved" } else { "ERR unsure" }
      }
    }
  }
}

fn respond(line: [u8]) -> Text {
  match protocol.parse(line) {
    :query(query) => queries.run(database.state(), query)
    :command(command) =>
      database.change(rules.no_caller(), (state, _) => commands.run(edit state, command))
  }
}

pub fn send_goodbye(socket: net.Conn, reason: listener.EndReason) {
  match reason {
    :full => _ = Net.write(socket, "BYE try later\n")
    :draining => _ = Net.write(socket, "BYE shutting down\n")
    :idle => _ = Net.write(socket, "BYE too slow\n")
    :too_long => _ = Net.write(socket, "BYE line too long\n")
    :stopped(_) | :closed | :aborted => {}
  }
}

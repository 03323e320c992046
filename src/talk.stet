// Handles one connection. A write gets its reply only once it's on disk, and a read sees only
// what's on disk.
import error
import net
import server/listener
import server/rules
import ./commands
import ./login { KeyHash, Session }
import ./protocol
import ./queries
import ./refusal { Refusal }
import ./state { database }

const max_line_size = 2_048

pub const options: listener.Options = listener.Options {
  request_read_timeout: 60s,
  shutdown_timeout: 4s,
}

pub fn handle_connection(edit connection: listener.Connection, seller_key: KeyHash) {
  connection.mark_idle()
  key = protocol.parse_hello(connection.read_line(max_line_size))
    else return connection.send("BYE expected HELLO key\n")
  match database.state().guests.sign_in(connection.socket, key, seller_key) {
    :valid(session) => converse(edit connection, session)
    :invalid => connection.send("BYE wrong key\n")
    :try_later => connection.send("BYE try later\n")
  }
}

fn converse(edit connection: listener.Connection, session: Session) {
  connection.send("OK {session.party.title()}\n")
  loop {
    if not database.state().guests.admits(session) { return connection.send("BYE key replaced\n") }

    connection.mark_idle()
    line = connection.read_line(max_line_size)
    connection.send("{reply_to(session, line)}\n")
  }
}

fn reply_to(session: Session, line: [u8]) -> Text {
  respond(session, line) catch e {
    match e {
      Refusal(refusal) => "ERR {refusal.words()}"
      error.Error(failure) => {
        Log.line("can't save a change: {failure}")
        if failure.had_no_effect() { "ERR unsaved" } else { "ERR unsure" }
      }
    }
  }
}

fn respond(session: Session, line: [u8]) -> Text {
  match protocol.parse(line) {
    :query(query) => {
      state = database.state()
      if not state.guests.admits(session) { fail Refusal.signed_out }
      queries.run(state, query)
    }
    :command(command) => database.change(rules.no_caller(), (state, _) => {
      if not state.guests.admits(session) { fail Refusal.signed_out }
      commands.run(edit state, session.party, command)
    })
  }
}

pub fn send_goodbye(socket: net.Conn, reason: listener.EndReason) {
  match reason {
    :full => _ = Net.write(socket, "BYE try later\n")
    :draining => _ = Net.write(socket, "BYE shutting down\n")
    :idle => _ = Net.write(socket, "BYE too slow\n")
    :too_long => _ = Net.write(socket, "BYE line too long\n")
    :stopped(_) | :closed | :aborted => {}
  }
}

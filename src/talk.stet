// Handles one connection. A write gets its reply only once it's on disk, and a read sees only
// what's on disk.
import error
import net
import tasks
import server/listener
import server/rules
import server/saved_state
import ./chats { Chats }
import ./commands
import ./login { Guests, KeyHash, Session }
import ./protocol
import ./queries { Reply }
import ./refusal { Refusal }
import ./searcher { Search }
import ./seats
import ./state { database }

const max_hello_size = 512
const max_line_size = 64 << 10  // An ACCEPT may name an offer for every item.
const max_replies_owed = 32
const last_reply_timeout = 100ms

pub const options: listener.Options = listener.Options {
  request_read_timeout: 60s,
  memory_per_connection: 128 << 10,
  shutdown_timeout: 4s,
}

pub fn handle_connection(edit connection: listener.Connection, seller_key: KeyHash) {
  connection.mark_idle()
  hello = protocol.parse_hello(connection.read_line(max_hello_size))
    else return connection.send("BYE expected HELLO key\n")
  match database.state().guests.sign_in(connection.socket, hello.key, seller_key) {
    :valid(session) if session.party is :seller => converse(edit connection, session, hello.seen)
    :valid(session) => {
      _seat = seats.take_seat(session.key) else return connection.send("BYE too many connections\n")
      converse(edit connection, session, hello.seen)
    }
    :invalid => connection.send("BYE wrong key\n")
    :try_later => connection.send("BYE try later\n")
  }
}

// News is read from the saved chats as the client takes it, so a slow client delays nobody and
// misses nothing.
fn converse(edit connection: listener.Connection, session: Session, seen: Int) {
  // A connection is sent its own news, and its requests are made as whoever signed in on it.
  claim before send_news(_, reader, _, _, _) { reader == session }
  claim before respond(sender, _) { sender == session }

  party = session.party
  if seen > database.state().chats.latest_number(party) {
    return connection.send("BYE no such news\n")
  }

  connection.send("OK {party.title()}\n")
  connection.idle_timeout = forever  // A client may only listen. TCP keepalive drops a dead one.

  // REMAINS has no number, so a buyer may have seen a lapse and been cut off before that came. So
  // their news is read from the start, though only what's new to them is sent.
  var bookmark = Bookmark { seen, last_read: if party is :seller { seen } else { 0 } }
  loop {
    update = catch_up(edit connection, session, edit bookmark)
      else return connection.send("BYE key replaced\n")
    connection.mark_idle()
    line = connection.read_line_or(max_line_size, update.key, () => update.is_due()) else continue
    match reply_to(session, line) {
      :ready(text) => connection.send("{text}\n")
      :search(standing) => work_through(edit connection, session, edit bookmark, :search(standing))
    }
  }
}

data Backlog {
  replies: Deque<Reply> = Deque(),  // These wait behind the one that's being worked out.
  end: listener.EndReason? = none,  // The connection ends for this reason once they've been sent.
}

// Sends this reply, and then those of the lines that arrive while any is owed. Searches take turns.
fn work_through(
  edit connection: listener.Connection,
  session: Session,
  edit bookmark: Bookmark,
  take first: Reply,
) {
  var backlog = Backlog {}
  backlog.replies.push_back(first)
  while backlog.replies.pop_front() is some(reply) {
    match reply {
      :ready(text) => send_reply(edit connection, text)
      :search(standing) => with Search = searcher.Progress.new() {
        (_, text) = tasks.all(
          () => carry_on(edit connection, session, edit bookmark, edit backlog),
          () => searcher.run(standing),
        )
        send_reply(edit connection, text)
      }
    }
  }

  connection.mark_idle()
  if backlog.end is some(reason) { fail reason }
}

// Sends news and carries out lines until the search is over. The connection isn't marked idle
// meanwhile, so a shutdown gives the search some time.
fn carry_on(
  edit connection: listener.Connection,
  session: Session,
  edit bookmark: Bookmark,
  edit backlog: Backlog,
) {
  while not Search.is_over() and not tasks.is_canceled() {
    update = catch_up(edit connection, session, edit bookmark)
      else panic("only the seller searches, and her key is never replaced")
    Search.wake_at_end(update.key)
    if backlog.end is none and 1 + backlog.replies.size < max_replies_owed {
      arrival = connection.read_line_or(
        max_line_size,
        update.key,
        () => has_work(update),
      ) catch reason {
        backlog.end = reason
        continue
      }

      if arrival is some(line) { backlog.replies.push_back(reply_to(session, line)) }
    } else {
      connection.flush()
      _ = update.key.wait_until(forever, () => has_work(update))
    }
  }

  if tasks.is_canceled() { backlog.end = :draining }
}

fn has_work(update: saved_state.Watch) -> Bool { update.is_due() or Search.is_over() }

// A shutdown cancels a long search, but the lines behind it were carried out and need their
// replies.
fn send_reply(edit connection: listener.Connection, text: Str) {
  if not tasks.is_canceled() { return connection.send("{text}\n") }
  tasks.uncanceled(last_reply_timeout, () => connection.send("{text}\n"))
}

// How far a connection is through its news. Its client already had the first `seen` at sign-in.
data Bookmark { seen: Int, last_read: Int }

// Sends the news so far, and returns a watch for more, or none if the session's key has been
// replaced.
fn catch_up(
  edit connection: listener.Connection,
  session: Session,
  edit bookmark: Bookmark,
) -> saved_state.Watch? {
  latest = try latest_news_for(session)
  send_news(edit connection, session, bookmark.last_read + 1, latest, bookmark.seen)
  bookmark.last_read = latest

  database.watch(
    later => later.chats.latest_number(session.party) > latest or not later.guests.admits(session)
  ) catch _ {
    fail listener.EndReason.aborted
  }
}

// Returns none if the session's key has been replaced.
fn latest_news_for(session: Session) -> Int? {
  state = database.state()
  if state.guests.admits(session) { state.chats.latest_number(session.party) } else { none }
}

fn send_news(
  edit connection: listener.Connection,
  session: Session,
  first: Int,
  last: Int,
  seen: Int,
) {
  claim before Chats.event_for(_, reader, _) { reader == session.party }

  // **What remains.** A buyer with a lapse anywhere in this news, seen or not, is told that,
  // unless their key has been replaced meanwhile.
  claim if succeeds and session.party is :buyer(_) {
    not was_lapse_read() or queries.remains called or Guests.admits returned false
  }

  claim before queries.remains(state) { state.guests.admits(session) }

  var has_lapsed = false
  for number in first..=last {
    invariant has_lapsed or not was_lapse_read()

    event =
      database.state().chats.event_for(session.party, number) else panic("news is never removed")
    if number > seen { connection.send("#{number} {event.line()}\n") }
    if event is :ended(_, ending) and ending.is_lapse() { has_lapsed = true }
  }

  // This isn't saved with the news, so a buyer who was away hears what remains now.
  if not has_lapsed or session.party is :seller { return }
  state = database.state()
  if state.guests.admits(session) { connection.send("{queries.remains(state)}\n") }
}

// This names the endings itself, so that a slip in `Ending.is_lapse` breaks the proof.
spec fn was_lapse_read() -> Bool {
  any Chats.event_for(_, _, _) returned found {
    found is some(:ended(_, :sold(_, _) | :chose(_) | :unstocked(_)))
  }
}

fn reply_to(session: Session, line: [u8]) -> Reply {
  respond(session, line) catch e {
    match e {
      Refusal(refusal) => :ready("ERR {refusal.words()}")
      error.Error(failure) => {
        Log.line("can't save a change: {failure}")
        :ready(if failure.had_no_effect() { "ERR unsaved" } else { "ERR unsure" })
      }
    }
  }
}

fn respond(session: Session, line: [u8]) -> Reply {
  // A request runs in its sender's name, and only on a State in which their key is still good.
  claim before queries.run(state, party, _) {
    party == session.party and state.guests.admits(session)
  }

  claim before commands.run(state, party, _) {
    party == session.party and state.guests.admits(session)
  }

  match protocol.parse(session.party, line) {
    :query(query) => {
      state = database.state()
      if not state.guests.admits(session) { fail Refusal.signed_out }
      queries.run(state, session.party, query)
    }
    :command(command) => :ready(database.change(rules.no_caller(), (state, _) => {
      if not state.guests.admits(session) { fail Refusal.signed_out }
      commands.run(edit state, session.party, command)
    }))
  }
}

pub fn send_goodbye(socket: net.Conn, reason: listener.EndReason) {
  match reason {
    :full => _ = Net.write(socket, "BYE try later\n")
    :draining => _ = Net.write(socket, "BYE shutting down\n")
    :idle => _ = Net.write(socket, "BYE too slow\n")
    :too_long => _ = Net.write(socket, "BYE line too long\n")
    :stopped(_) | :closed | :aborted => {}
  }
}

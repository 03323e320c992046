// Plays the sale in README.md, so that it goes on running as it's shown.
import server/scenarios { start }
import ./relay { receive, send, with_stopped_server }

with scenarios

const readme: Str = embed "../../README.md"

// A line of the sale, such as "    ann    > ACCEPT 2".
data Turn { person: Text, is_typed: Bool, text: Text }

fn parse_turn(line: Str) -> Turn? {
  (person, rest) = (try line.strip_prefix("    ")).cut(' ')
  (arrow, text) = (try rest).trim().cut(' ')
  if arrow is not ">" | "<" { return none }
  Turn { person, is_typed: arrow == ">", text: try text }
}

// Returns the buyer's key, if this is the reply to an INVITE.
fn key_in(reply: Str) -> Str? {
  key = try reply.strip_prefix("OK ")
  if key.size == 32 and not key.has(' ') { key } else { none }
}

test "everyone in the README's sale gets just the lines that it shows" {
  turns = readme.lines().filter_map(line => parse_turn(line))
  with_stopped_server(turns[0].text.trim_prefix("HELLO "), () => {
    start([])
    var unread = Map<Text, List<Text>>(), real_hellos = Map<Text, Text>()
    for turn in turns {
      edit lines = unread.get_or_insert(turn.person, [])
      arrived = if turn.is_typed {
        send(turn.person, real_hellos.get(turn.text) else turn.text)
      } else {
        receive(turn.person)
      }

      for line in arrived.lines() { lines.push(line) }
      if turn.is_typed { continue }
      next = lines.remove(0)
      if key_in(turn.text) is some(shown) and key_in(next) is some(real) {
        real_hellos["HELLO {shown}"] = "HELLO {real}"
      } else {
        expect next == turn.text
      }
    }

    expect unread.keys() == ["seller", "ann", "bob"]
    for person, lines in unread { expect lines.is_empty() and receive(person) == "" }
  })
}

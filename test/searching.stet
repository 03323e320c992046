// Haggles on the seller's connection during real searches, each of which takes seconds. News that
// she gets ahead of the reply to BEST is known to have come while the search ran.
import exec
import net
import settings
import server/listener { Connection }
import ./harness {
  ask, ask_ok, check, crowd_stall, read_line, read_reply, seller_key, sign_in, start_server,
}

type Stall { seller: Connection, ann: Connection, bob: Connection }

fn with_busy_stall(port: net.Port, folder: Str, haggle: fn(edit Stall) fails listener.EndReason) {
  server = start_server(port, folder)
  sockets = List.filled_by(3, _ => net.connect("127.0.0.1", port))
  var seller = sign_in(sockets[0], seller_key)
  crowd_stall(edit seller, port)
  for item in ["clock", "cups", "teapot"] { _ = ask_ok(edit seller, "STOCK {item}") }
  ann = sign_in(sockets[1], ask_ok(edit seller, "INVITE ann"))
  bob = sign_in(sockets[2], ask_ok(edit seller, "INVITE bob"))

  var stall = Stall { seller, ann, bob }
  haggle(edit stall)
  _ = exec.stop(server, :kill, 10s)
}

// Checks that the very next line is this news.
fn check_news(edit client: Connection, news: Str) {
  line = read_line(edit client)
  check(line.cut(' ').1 == news, "{line.first_bytes(40)} in place of {news}")
}

fn check_suggestion(edit seller: Connection) {
  check(read_reply(edit seller).starts_with("OK good "), "the reply to BEST")
}

fn accept_before_search(edit stall: Stall) {
  _ = ask_ok(edit stall.ann, "OFFER 12 teapot")
  check_news(edit stall.seller, "OFFER ann/1 ann 12.00 teapot")
  check(ask(edit stall.seller, "ACCEPT ann/1\nBEST") == "OK", "the reply to ACCEPT")
  check_news(edit stall.seller, "DEAL ann/1 12.00 teapot")
  _ = ask_ok(edit stall.ann, "SAY Still searching?")
  check_news(edit stall.seller, "SAID ann seller Still searching?")
}

fn withdraw_after_searches(edit stall: Stall, search_count: Size) {
  _ = ask_ok(edit stall.seller, "OFFER bob 5 cups")
  check_news(edit stall.seller, "OFFER bob/1 seller 5.00 cups")
  check_news(edit stall.bob, "OFFER bob/1 seller 5.00 cups")

  stall.seller.send("{"BEST\n".repeat(search_count)}WITHDRAW bob/1\n")
  check_news(edit stall.seller, "ENDED bob/1 withdrawn")
  check_news(edit stall.bob, "ENDED bob/1 withdrawn")
  check(ask(edit stall.bob, "ACCEPT 1") == "ERR late ENDED bob/1 withdrawn", "who was late")
  _ = ask_ok(edit stall.bob, "SAY Still searching?")
  check_news(edit stall.seller, "SAID bob seller Still searching?")

  for _ in 0..search_count { check_suggestion(edit stall.seller) }
  check(read_line(edit stall.seller) == "OK", "the reply to WITHDRAW")
  check(ask(edit stall.seller, "DEALS") == "OK 0", "a deal on a withdrawn offer")
}

fn chat_after_search(edit stall: Stall) {
  stall.seller.send("BEST\n{List.filled_by(100, at => "SAY ann {at + 1}\n").join("")}")
  for number in 1..=31 { check_news(edit stall.seller, "SAID seller ann {number}") }
  for number in 1..=100 { check_news(edit stall.ann, "SAID seller ann {number}") }

  check_suggestion(edit stall.seller)
  for _ in 0..100 {
    check(read_reply(edit stall.seller) == "OK", "the reply to SAY")
  }
}

fn main() {
  port = settings.port("PORT") else panic("PORT isn't set")
  with_busy_stall(port, "withdraw", stall => withdraw_after_searches(edit stall, 1))
  with_busy_stall(port, "twice", stall => withdraw_after_searches(edit stall, 2))
  with_busy_stall(port, "accept", accept_before_search)
  with_busy_stall(port, "chat", chat_after_search)
}

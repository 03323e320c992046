// Haggles on the seller's connection during real searches, each of which takes seconds. News that
// she gets ahead of the reply to BEST is known to have come while the search ran.
import server/listener
import ./harness { Client, check, crowd_stall, welcome, with_seller }

// The buyers whose chats carry on during a search.
type Buyers { ann: Client, bob: Client }

fn with_busy_stall(folder: Str, haggle: fn(edit Client, edit Buyers) fails listener.EndReason) {
  with_seller(folder, seller => {
    crowd_stall(edit seller)
    for item in ["clock", "cups", "teapot"] { _ = seller.ask_ok("STOCK {item}") }
    var buyers = Buyers { ann: welcome(edit seller, "ann"), bob: welcome(edit seller, "bob") }
    haggle(edit seller, edit buyers)
  })
}

// Checks that the very next line is this news.
fn check_news(edit client: Client, news: Str) {
  line = client.read_line()
  check(line.cut(' ').1 == news, "{line.first_bytes(40)} in place of {news}")
}

fn check_suggestion(edit seller: Client) {
  check(seller.read_reply().starts_with("OK good "), "the reply to BEST")
}

fn accept_before_search(edit seller: Client, edit buyers: Buyers) {
  _ = buyers.ann.ask_ok("OFFER 12 teapot")
  check_news(edit seller, "OFFER ann/1 ann 12.00 teapot")
  check(seller.ask("ACCEPT ann/1\nBEST") == "OK", "the reply to ACCEPT")
  check_news(edit seller, "DEAL ann/1 12.00 teapot")
  _ = buyers.ann.ask_ok("SAY Still searching?")
  check_news(edit seller, "SAID ann seller Still searching?")
}

fn withdraw_after_searches(edit seller: Client, edit buyers: Buyers, search_count: Size) {
  _ = seller.ask_ok("OFFER bob 5 cups")
  check_news(edit seller, "OFFER bob/1 seller 5.00 cups")
  check_news(edit buyers.bob, "OFFER bob/1 seller 5.00 cups")

  seller.send("{"BEST\n".repeat(search_count)}WITHDRAW bob/1\n")
  check_news(edit seller, "ENDED bob/1 withdrawn")
  check_news(edit buyers.bob, "ENDED bob/1 withdrawn")
  check(buyers.bob.ask("ACCEPT 1") == "ERR late ENDED bob/1 withdrawn", "who was late")
  _ = buyers.bob.ask_ok("SAY Still searching?")
  check_news(edit seller, "SAID bob seller Still searching?")

  for _ in 0..search_count { check_suggestion(edit seller) }
  check(seller.read_line() == "OK", "the reply to WITHDRAW")
  check(seller.ask("DEALS") == "OK 0", "a deal on a withdrawn offer")
}

fn chat_after_search(edit seller: Client, edit buyers: Buyers) {
  seller.send("BEST\n{List.filled_by(100, at => "SAY ann {at + 1}\n").join("")}")
  for number in 1..=31 { check_news(edit seller, "SAID seller ann {number}") }
  for number in 1..=100 { check_news(edit buyers.ann, "SAID seller ann {number}") }

  check_suggestion(edit seller)
  for _ in 0..100 { check(seller.read_reply() == "OK", "the reply to SAY") }
}

fn main() {
  for search_count in 1..=2 {
    with_busy_stall("withdraw-{search_count}", (seller, buyers) => {
      withdraw_after_searches(edit seller, edit buyers, search_count)
    })
  }

  with_busy_stall("accept", accept_before_search)
  with_busy_stall("chat", chat_after_search)
}

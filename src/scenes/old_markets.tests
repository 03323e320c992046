// Markets that earlier versions saved.
import server/scenarios { power_loss, start, write_file }
import ./relay { ask_afresh, seller_key, send, with_stopped_server }

with scenarios

// Starts the server on a file that an earlier version left when it was killed.
fn with_saved_market(file: [u8], scenario: fn()) {
  with_stopped_server(seller_key, () => {
    write_file("data/state.1", file)
    start([])
    scenario()
  })
}

// This is from the last version that had no choices.
const store_before_choices: [u8] = embed "../../test/data/before-choices.store"

test "a market that was saved before there were choices opens as it was, and can have them" {
  with_saved_market(store_before_choices, () => {
    expect send("ann", "HELLO 480ccdc08406b2b49c49ce58628dde49").lines() == [
      "OK ann",
      "#1 OFFER ann/1 ann 12.00 teapot",
      "#2 OFFER ann/2 ann 15.00 cups teapot",
      "#3 OFFER ann/3 ann 5.00 jug",
      "#4 SAID ann seller Well?",
      "#5 DEAL ann/1 12.00 teapot",
      "#6 ENDED ann/2 sold teapot left cups",
      "#7 OFFER ann/4 seller 7.00 jug",
      "#8 ENDED ann/3 countered by ann/4",
      "REMAINS clock cups jug",
    ]
    expect ask_afresh("OFFERS") == "OK 1\nOFFER ann/4 seller 7.00 jug"
    expect ask_afresh("DEALS") == "OK 1\nDEAL ann/1 12.00 teapot"
    expect send("ann", "COUNTER 4 6 @gift").starts_with("OK ann/5\n")

    power_loss()
    start([])
    expect ask_afresh("OFFERS") == "OK 1\nOFFER ann/5 ann 6.00 jug @gift"
  })
}

// This is from the last version that had no UNSTOCK.
const store_before_unstock: [u8] = embed "../../test/data/before-unstock.store"

test "a market that was saved before there was UNSTOCK opens as it was, and can lose an item" {
  with_saved_market(store_before_unstock, () => {
    expect send("ann", "HELLO 4504f8488f958d2ad94927812bfcc449").lines() == [
      "OK ann",
      "#1 OFFER ann/1 ann 12.00 teapot @gift",
      "#2 OFFER ann/2 ann 10.00 clock @gift",
      "#3 OFFER ann/3 ann 8.00 cups jug @spare",
      "#4 DEAL ann/1 12.00 teapot @gift",
      "#5 ENDED ann/2 chose ann/1",
      "REMAINS clock cups jug",
    ]
    expect ask_afresh("ITEMS") == "OK 3\nITEM clock Runs slow\nITEM cups\nITEM jug"
    expect ask_afresh("OFFERS") == "OK 1\nOFFER ann/3 ann 8.00 cups jug @spare"
    expect ask_afresh("UNSTOCK teapot") == "ERR unavailable teapot"
    expect ask_afresh("UNSTOCK jug") == "OK\n#6 ENDED ann/3 unstocked jug"

    power_loss()
    start([])
    expect ask_afresh("ITEMS") == "OK 2\nITEM clock Runs slow\nITEM cups"
    expect ask_afresh("ACCEPT ann/3") == "ERR late ENDED ann/3 unstocked jug"
  })
}

// This is from the last version that let a late raise stand in no choice, as ann/4 does.
const store_before_raises: [u8] = embed "../../test/data/before-raises.store"

test "a market that was saved with a late raise opens as it was, and its ended offers count" {
  with_saved_market(store_before_raises, () => {
    expect send("ann", "HELLO 965b8301f738667ae40ae4ef6087e4b2 3").lines() == [
      "OK ann",
      "#4 DEAL ann/2 10.00 jug @gift",
      "#5 ENDED ann/1 chose ann/2",
      "#6 ENDED ann/3 chose ann/2",
      "#7 OFFER ann/4 ann 13.00 teapot",
      "REMAINS clock cups teapot",
    ]
    expect ask_afresh("OFFERS") == "OK 1\nOFFER ann/4 ann 13.00 teapot"
    expect send("ann", "OFFER 9 clock") == "ERR late DEAL ann/2 10.00 jug @gift"
    expect send("ann", "OFFER 14 teapot").starts_with("OK ann/5\n#8 OFFER ann/5 ann 14.00 teapot\n")
  })
}

// This is from the last version whose code called the `sold` ending `lapsed`.
const store_with_every_ending: [u8] = embed "../../test/data/every-ending.store"

test "a market that was saved with every kind of ending opens as it was" {
  with_saved_market(store_with_every_ending, () => {
    news = send("ann", "HELLO ec472e83bf43fce336bd18dc46b58ce6").lines()
    expect news.filter(line => not line.contains(" OFFER ")) == [
      "OK ann",
      "#2 ENDED ann/1 withdrawn",
      "#4 ENDED ann/2 declined",
      "#7 ENDED ann/3 countered by ann/4",
      "#10 ENDED ann/5 replaced by ann/6",
      "#11 ENDED ann/6 unstocked jug",
      "#14 DEAL ann/8 12.00 teapot @gift",
      "#15 ENDED ann/7 sold teapot left cups",
      "#16 ENDED ann/4 chose ann/8",
      "REMAINS clock cups",
    ]
    expect ask_afresh("ACCEPT ann/7") == "ERR late ENDED ann/7 sold teapot left cups"
  })
}

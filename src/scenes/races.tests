// Requests that cross in transit, in each order that the server might take them.
import tasks
import server/scenarios
import ./relay { ask_afresh, send, set_up_gift, set_up_haggle, with_server }

with scenarios

// Sends the requests at the same moment, and returns their replies without the news around them.
fn race(requests: [(Str, Str)]) -> List<Text> {
  simulate(only: [], () => tasks.map(requests, ((sender, line)) => {
    lines = send(sender, line).lines().map(each_line => "{each_line}")
    lines.first_where(reply => reply.starts_with("OK") or reply.starts_with("ERR")) else "no reply"
  }))
}

// ## Deals

test "when three people accept offers for one teapot at once, one of them has the deal" {
  with_server(() => {
    set_up_haggle()
    replies = race([("ann", "ACCEPT 1"), ("bob", "ACCEPT 1"), ("seller", "ACCEPT ann/2")])
    winner = replies.find("OK") else panic("nobody won")
    for at, (id, price) in [("ann/1", 20), ("bob/1", 20), ("ann/2", 15)] {
      if at == winner {
        expect ask_afresh("DEALS") == "OK 1\nDEAL {id} {price}.00 teapot"
      } else {
        expect replies[at] == "ERR late ENDED {id} sold teapot"
      }
    }
  })
}

test "when an acceptance and a withdrawal cross, both sides hear the same outcome" {
  with_server(() => {
    set_up_haggle()
    replies = race([("bob", "ACCEPT 1"), ("seller", "WITHDRAW bob/1")])
    if replies[0] == "OK" {
      expect replies[1] == "ERR late DEAL bob/1 20.00 teapot"
      expect ask_afresh("DEALS") == "OK 1\nDEAL bob/1 20.00 teapot"
    } else {
      expect replies == ["ERR late ENDED bob/1 withdrawn", "OK"]
      expect ask_afresh("DEALS") == "OK 0"
    }
  })
}

// ## Choices

test "when each side accepts the other's offer in one choice at once, there's one deal" {
  with_server(() => {
    _ = set_up_gift()
    _ = send("seller", "OFFER ann 10 jug @gift")
    replies = race([("seller", "ACCEPT ann/1"), ("ann", "ACCEPT 2")])
    if replies[0] == "OK" {
      expect replies[1] == "ERR late ENDED ann/2 chose ann/1"
      expect ask_afresh("DEALS") == "OK 1\nDEAL ann/1 12.00 teapot @gift"
    } else {
      expect replies == ["ERR late ENDED ann/1 chose ann/2", "OK"]
      expect ask_afresh("DEALS") == "OK 1\nDEAL ann/2 10.00 jug @gift"
    }
  })
}

test "an offer that crosses with the deal in its choice is ended or refused, and never stands" {
  with_server(() => {
    _ = set_up_gift()
    replies = race([("seller", "ACCEPT ann/1"), ("ann", "OFFER 10 jug @gift")])
    expect replies[0] == "OK"
    expect (replies[1], ask_afresh("ACCEPT ann/2")) is (
      "OK ann/2",
      "ERR late ENDED ann/2 chose ann/1",
    ) | ("ERR late DEAL ann/1 12.00 teapot @gift", "ERR unknown offer ann/2")
  })
}

test "a raise that crosses with the deal in its choice is ended or refused, and never stands" {
  with_server(() => {
    _ = set_up_gift()
    _ = send("ann", "OFFER 10 jug @gift")
    replies = race([("seller", "ACCEPT ann/2"), ("ann", "OFFER 13 teapot")])
    expect replies[0] == "OK"
    expect (replies[1], ask_afresh("ACCEPT ann/3")) is (
      "OK ann/3",
      "ERR late ENDED ann/3 chose ann/2",
    ) | ("ERR late DEAL ann/2 10.00 jug @gift", "ERR unknown offer ann/3")
  })
}

// ## Taking an item off

test "when an acceptance crosses with taking its item off, just one of them works" {
  with_server(() => {
    set_up_haggle()
    replies = race([("bob", "ACCEPT 1"), ("seller", "UNSTOCK teapot")])
    if replies[0] == "OK" {
      expect replies[1] == "ERR unavailable teapot"
      expect ask_afresh("DEALS") == "OK 1\nDEAL bob/1 20.00 teapot"
    } else {
      expect replies == ["ERR late ENDED bob/1 unstocked teapot", "OK"]
      expect ask_afresh("DEALS") == "OK 0"
    }
  })
}

test "an offer that crosses with taking its item off is ended or refused, and never stands" {
  with_server(() => {
    _ = set_up_gift()
    replies = race([("seller", "UNSTOCK jug"), ("bob", "OFFER 10 jug")])
    expect replies[0] == "OK"
    expect ask_afresh("ACCEPT bob/1") == match replies[1] {
      "OK bob/1" => "ERR late ENDED bob/1 unstocked jug"
      "ERR unavailable jug" => "ERR unknown offer bob/1"
      else => panic("it was neither made nor refused")
    }
  })
}

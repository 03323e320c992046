// Starting and stopping. The other tests of the whole server are in scenes/.
import server/scenarios { checkpoint, send_sigterm, start, wait }
import ./scenes/relay { receive, with_server, with_stopped_server }

with scenarios

test "the server doesn't start without a good key for the seller" {
  with_stopped_server(each("", "short", "long enough, but with spaces"), () => {
    since = checkpoint()
    start([])
    expect since.exit_codes() == [2]
  })
}

test "a shutdown doesn't wait for an idle client" {
  with_server(() => {
    since = checkpoint()
    send_sigterm()
    expect since.exit_codes() == [0]
    expect checkpoint().at - since.at < 1000
    expect receive("seller") == "BYE shutting down"
  })
}

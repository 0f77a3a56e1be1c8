// These tests run the real main on a simulated network and clock.
import tasks
import server/scenarios { checkpoint, close, send_sigterm, wait, write_bytes }

fn with_relay(scenario: fn()) {
  scenarios.run(main, settings: ["--listen", "127.0.0.1:8090"], scenario)
}

// Sends text on the named connection, which stays open, and returns what arrives within a second.
fn send(connection: Str, text: Str) -> Text {
  write_bytes(connection, text, 1s).bytes().utf8_lossy()
}

test "a room has one seat for a client and one for a server" with scenarios {
  with_relay(() => {
    expect send("client", "client bank\n") == "ok\n"
    expect send("server", "server bank\n") == "ok\n"
    expect send("second", "client bank\n") == "error that seat is taken\n"
    expect send("elsewhere", "client shop\n") == "ok\n"

    close("client")
    wait(1s)
    expect send("third", "client bank\n") == "ok\n"
  })
}

test "a bad greeting closes the connection" with scenarios {
  with_relay(() => {
    for greeting in ["hello", "client", "client a b", "client b@nk", "client {"a".repeat(65)}"] {
      reply = write_bytes(greeting, "{greeting}\nclient bank\n", 1s)
      expect reply.bytes().starts_with("error begin with")
      expect reply.is_closed()
    }
  })
}

test "of clients that dial in at once, just one gets the seat" with scenarios {
  with_relay(() => {
    replies = simulate(only: [], () => tasks.map_index(3, i => send("c{i}", "client bank\n")))
    expect replies.sorted() == ["error that seat is taken\n", "error that seat is taken\n", "ok\n"]
  })
}

test "a shutdown doesn't wait for an idle program" with scenarios {
  with_relay(() => {
    expect send("client", "client bank\n") == "ok\n"
    since = checkpoint()
    send_sigterm()
    expect since.exit_codes() == [0]
    expect checkpoint().at - since.at < 1000
  })
}

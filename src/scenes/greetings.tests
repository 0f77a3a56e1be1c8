// Greetings, and who gets a seat.
import tasks
import server/scenarios { close, wait, write_bytes }
import ./helpers { dial_in, receive, receive_last, send, with_relay }

test "a room has one seat for a client and one for a server" with scenarios {
  with_relay(() => {
    dial_in()
    expect send("second", "client bank\n") == "error that seat is taken\n"
    expect send("elsewhere", "client shop\n") == "ok\n"

    close("client")
    wait(1s)
    expect send("third", "client bank\n") == "ok\n"
  })
}

test "of clients that dial in at once, just one gets the seat" with scenarios {
  with_relay(() => {
    replies = simulate(only: [], () => tasks.map_index(3, i => send("c{i}", "client bank\n")))
    expect replies.sorted() == ["error that seat is taken\n", "error that seat is taken\n", "ok\n"]
  })
}

test "a bad greeting closes the connection" with scenarios {
  with_relay(() => {
    for greeting in ["hello", "client", "client a b", "client b@nk", "client {"a".repeat(65)}"] {
      reply = write_bytes(greeting, "{greeting}\nclient bank\n", 1s)
      expect reply.bytes().starts_with("error begin with")
      expect reply.is_closed()
    }
  })
}

test "a greeting that's too long closes the connection" with scenarios {
  with_relay(() => {
    reply = write_bytes("caller", "{"x".repeat(20_000)}\n", 1s)
    expect reply.bytes() == "error the line is too long\n" and reply.is_closed()
  })
}

test "a greeting has 60 seconds in all, however it trickles in" with scenarios {
  with_relay(() => {
    for piece in ["cli", "ent", " ba"] {
      expect send("slow", piece) == "" and send("in time", piece) == ""
      wait(17s)
    }

    expect send("in time", "nk\n") == "ok\n"
    wait(5s)
    expect receive_last("slow") == "error timed out waiting for the end of a line\n"
    wait(2m)
    expect send("server", "server bank\n1 hi\n") == "ok\n" and receive("in time") == "1 hi\n"
  })
}

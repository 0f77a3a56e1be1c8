// An instructor who is replaced, or who leaves.
import tasks
import server/scenarios { close }
import ./helpers {
  attach, begin_lesson, command, dial_in, receive, receive_last, send, token, with_relay,
}

test "a second instructor takes over from the first" with scenarios {
  with_relay(() => {
    attach("first")
    attach("second")
    expect receive_last("first") == "error another instructor has taken over this room\n"
    dial_in()
    expect receive("second") == "client joined\nserver joined\n"
  })
}

test "a pause passes to the next instructor, and ends when she leaves" with scenarios {
  with_relay(() => {
    dial_in()
    attach("first")
    command("pause", on: "first")
    _ = send("client", "1 a\n")
    expect send("second", "instructor bank {token}\n").ends_with("held from client: 1 a\nok\n")
    close("first")
    expect receive("server") == ""
    close("second")
    expect receive("server") == "1 a\n"
  })
}

test "a drop that races with a takeover either counts and is seen, or is refused" with scenarios {
  with_relay(() => {
    dial_in()
    attach("first")
    command("pause", on: "first")
    _ = send("client", "1 a\n")
    (_, greeting) = simulate(only: [], () => {
      tasks.all(() => send("first", "drop\n"), () => send("second", "instructor bank {token}\n"))
    })

    command("continue", on: "second")
    expect receive("server") == if greeting.contains("held from client") { "1 a\n" } else { "" }
  })
}

test "if she leaves just as messages meet her breakpoint, none is left waiting" with scenarios {
  with_relay(() => {
    begin_lesson(breakpoints: ["any *"])
    (client_heard, server_heard, _) = simulate(only: [], () => {
      tasks.all(
        () => send("client", "1 a\n2 b\n"),
        () => send("server", "1 c\n"),
        () => close("instructor"),
      )
    })

    expect client_heard + receive("client") == "1 c\n"
    expect server_heard + receive("server") == "1 a\n2 b\n"
  })
}

// Resends, repeats and her `repeat`.
import tasks
import server/scenarios
import ./helpers { begin_lesson, command, is_refused, receive, relayed, send, with_relay }

test "a line with a used number is refused unless it's byte for byte the same" with scenarios {
  with_relay(() => {
    begin_lesson()
    expect relayed(:client, "1 pay n=5") == "1 pay n=5\n"
    for line in ["1 pay n=6", "1 pay n=05", "1 pay n=5\r", "3 pay n=5", "1 pay n=5 "] {
      expect send("client", "{line}\n") == "error the next message has to be number 2\n"
    }

    expect receive("server") == ""
    expect relayed(:client, "2 pay n=5\r\n2 pay n=5\r") == "2 pay n=5\r\n2 pay n=5\r\n"
    expect send("client", "2 pay n=5\n") == "error the next message has to be number 3\n"
  })
}

test "resends wait in order for the other program to join" with scenarios {
  with_relay(() => {
    lines = "1 a\n1 a\n2 b\n1 a\n"
    expect send("client", "client bank\n{lines}") == "ok\n"
    expect send("server", "server bank\n") == "ok\n{lines}"
  })
}

test "after a lost ack, the request is a repeat and the ack is new" with scenarios {
  with_relay(() => {
    begin_lesson(breakpoints: ["server ack"])
    expect relayed(:client, "1 pay n=5") == "1 pay n=5\n"
    expect relayed(:server, "1 re=1 ack") == ""
    for line in ["drop", "clear 1", "continue"] { command(line) }
    expect relayed(:client, "1 pay n=5") == "1 pay n=5\n"
    expect relayed(:server, "1 re=1 ack") == "1 re=1 ack\n"
    expect receive("instructor") == """
      client resent: 1 pay n=5
      server got again: 1 pay n=5
      server resent: 1 re=1 ack
      client got: 1 re=1 ack

      """
    expect command("report") == """
      == bank, conversation 1: the client's version
      sent                      1 pay n=5
      resent                    1 pay n=5
      got                       1 re=1 ack
      == bank, conversation 1: the server's version
      got                       1 pay n=5
      sent (dropped)            1 re=1 ack
      got again                 1 pay n=5
      resent                    1 re=1 ack
      == end of report
      ok

      """
  })
}

test "a lost request is new when it's resent, and is a repeat after that" with scenarios {
  with_relay(() => {
    begin_lesson(breakpoints: ["client pay"])
    expect relayed(:client, "1 pay") == ""
    for line in ["set n=1", "drop", "continue"] { command(line) }
    expect relayed(:client, "2 note") == "1 note\n"
    expect relayed(:client, "1 pay") == ""
    command("continue")
    expect receive("server") == "2 pay\n"
    expect relayed(:server, "1 re=2 ack") == "1 re=1 ack\n"
    expect relayed(:client, "1 pay") == "2 pay\n"
    expect relayed(:client, "3 bye") == "3 bye\n"
    expect command("report").starts_with("""
      == bank, conversation 1: the client's version
      sent (dropped)            1 pay
      sent (their 1)            2 note
      resent (their 2)          1 pay
      got                       1 re=1 ack
      resent (their 2)          1 pay
      sent                      3 bye
      ==
      """)
  })
}

test "copies that pile up follow the first, with its edits, on one `continue`" with scenarios {
  with_relay(() => {
    begin_lesson(breakpoints: ["client pay"])
    for _ in 0..3 { expect relayed(:client, "1 pay n=5") == "" }
    for line in ["set n=9", "insert server audit", "continue"] { command(line) }
    expect receive("server") == "1 audit\n" + "2 pay n=9\n".repeat(3)
    for _ in 0..2 { expect relayed(:server, "1 re=1 books") == "" }
    expect receive("instructor") == "server replied to you: 1 re=1 books\n".repeat(2)
  })
}

test "`again` holds a repeat, which she can drop or pass on but not change" with scenarios {
  with_relay(() => {
    begin_lesson(breakpoints: ["client pay again"])
    expect relayed(:client, "1 pay n=5") == "1 pay n=5\n"
    expect relayed(:client, "1 pay n=5") == ""
    held = "held repeat from client at breakpoint 1: 1 pay n=5\n"
    expect receive("instructor").ends_with(held) and command("status").ends_with("{held}ok\n")
    for line in ["set n=1", "unset n", "edit bye"] { expect is_refused(line) }
    for line in ["drop", "continue"] { command(line) }
    expect receive("server") == ""

    expect relayed(:client, "1 pay n=5") == ""
    command("continue")
    expect receive("server") == "1 pay n=5\n"
  })
}

test "she repeats a relayed message and an inserted one, and replies go where they would"
    with scenarios {
  with_relay(() => {
    begin_lesson()
    expect relayed(:client, "1 a\n2 b") == "1 a\n2 b\n"
    expect command("repeat server 1") == "ok\nserver got again: 1 a\n"
    expect receive("server") == "1 a\n"
    expect command("report").contains("\ngot again (by the instructor) 1 a\n")
    expect relayed(:server, "1 re=1 ack") == "1 re=1 ack\n"
    for line in ["repeat server 3", "repeat server 0", "repeat client 2"] {
      expect is_refused(line)
    }

    command("insert server ping")
    expect command("repeat server 3") == "ok\nserver got again: 3 ping\n"
    expect receive("server") == "3 ping\n3 ping\n"
    expect relayed(:server, "2 re=3 pong") == ""
    expect receive("instructor") == "server replied to you: 2 re=3 pong\n"
    expect relayed(:client, "3 c") == "4 c\n"
  })
}

test "a resend, her `repeat` and an insert that race each give just one line" with scenarios {
  with_relay(() => {
    begin_lesson()
    expect relayed(:client, "1 a") == "1 a\n"
    simulate(only: [], () => {
      _ = tasks.all(
        () => send("client", "1 a\n2 b\n"),
        () => send("instructor", "repeat server 1\ninsert server b\n"),
      )
    })

    expect receive("server") is "1 a\n1 a\n2 b\n3 b\n" | "1 a\n2 b\n1 a\n3 b\n"
  })
}

// Losses, which she orders with `lose`.
import tasks
import server/scenarios { close, wait }
import ./helpers {
  attach, begin_lesson, command, dial_in, is_refused, receive, relayed, send, with_relay,
}

// The whole answer to `status` while both programs talk freely.
fn running_with(listed: Str) -> Text {
  "client: talking\nserver: talking\n{listed}running, with 0 messages waiting\nok\n"
}

test "an ack is lost with nothing for her to type, and the resends get through" with scenarios {
  with_relay(() => {
    begin_lesson(losses: ["server ack"])
    expect relayed(:client, "1 pay n=5") == "1 pay n=5\n"
    _ = receive("instructor")
    expect relayed(:server, "1 re=1 ack") == ""
    expect receive("instructor")
      == "server sent: 1 re=1 ack\nlost from server by loss 1: 1 re=1 ack\n"
    expect command("status") == running_with("")
    expect relayed(:client, "1 pay n=5") == "1 pay n=5\n"
    expect relayed(:server, "1 re=1 ack") == "1 re=1 ack\n"
    expect command("report") == """
      == bank, conversation 1: the client's version
      sent                      1 pay n=5
      resent                    1 pay n=5
      got                       1 re=1 ack
      == bank, conversation 1: the server's version
      got                       1 pay n=5
      sent (dropped)            1 re=1 ack
      got again                 1 pay n=5
      resent                    1 re=1 ack
      == end of report
      ok

      """
  })
}

test "a loss takes just the first message that meets it, and the numbering is repaired"
    with scenarios {
  with_relay(() => {
    begin_lesson(losses: ["client pay n>100"])
    expect relayed(:client, "1 pay n=5\n2 pay n=500\n3 pay n=600\n2 pay n=500")
      == "1 pay n=5\n2 pay n=600\n3 pay n=500\n"
    expect relayed(:server, "1 re=3 ack") == "1 re=2 ack\n"
    expect command("report").starts_with("""
      == bank, conversation 1: the client's version
      sent                      1 pay n=5
      sent (dropped)            2 pay n=500
      sent (their 2)            3 pay n=600
      resent (their 3)          2 pay n=500
      got                       1 re=2 ack
      ==
      """)
  })
}

test "typing `lose` twice loses two messages, by the lowest number first" with scenarios {
  with_relay(() => {
    begin_lesson(losses: ["client pay", "client pay"])
    expect relayed(:client, "1 pay\n1 pay\n1 pay") == "1 pay\n"
    expect receive("instructor") == """
      client sent: 1 pay
      lost from client by loss 1: 1 pay
      client resent: 1 pay
      lost from client by loss 2: 1 pay
      client resent: 1 pay
      server got: 1 pay

      """
    expect command("report").starts_with("""
      == bank, conversation 1: the client's version
      sent (dropped)            1 pay
      resent (dropped)          1 pay
      resent                    1 pay
      ==
      """)
  })
}

test "only a loss that ends with `again` takes a repeat" with scenarios {
  with_relay(() => {
    begin_lesson()
    expect relayed(:client, "1 pay") == "1 pay\n"
    for line in ["lose client pay", "lose client pay again"] { command(line) }
    expect relayed(:client, "1 pay") == ""
    expect receive("instructor") == "client resent: 1 pay\nlost from client by loss 2: 1 pay\n"
    expect relayed(:client, "1 pay") == "1 pay\n"
    expect receive("instructor") == "client resent: 1 pay\nserver got again: 1 pay\n"
    expect command("status") == running_with("loss 1: client pay\n")
    expect relayed(:client, "2 pay") == ""
    expect receive("instructor") == "client sent: 2 pay\nlost from client by loss 1: 2 pay\n"
    expect relayed(:client, "3 bye") == "2 bye\n"
  })
}

test "a loss is numbered, listed and cleared among the breakpoints" with scenarios {
  with_relay(() => {
    begin_lesson(breakpoints: ["client bye"])
    expect command("lose client pay") == "loss 2\nok\n"
    expect command("status") == running_with("breakpoint 1: client bye\nloss 2: client pay\n")
    expect command("clear 2") == "ok\n"
    for line in ["clear 2", "lose", "lose pay"] { expect is_refused(line) }
    expect relayed(:client, "1 pay") == "1 pay\n"
  })
}

test "an unused loss goes with its instructor" with scenarios {
  with_relay(() => {
    begin_lesson(losses: ["client pay"])
    close("instructor")
    wait(1s)
    expect relayed(:client, "1 pay") == "1 pay\n"
  })
}

test "commands keep their order while a loss searches a long conversation" with scenarios {
  with_relay(() => {
    dial_in()
    _ = relayed(:client, List.filled_by(500, i => "{i + 1} tick").join("\n"))
    attach()
    for _ in 0..10 { command("lose any * after any login") }
    for line in ["lose any pay before any login", "pause"] { command(line) }
    expect relayed(:client, "501 pay\n502 pay\n503 pay") == ""
    command("step\nstep")
    expect receive("server") == "501 pay\n"
    expect command("status").ends_with("held from client: 503 pay\nok\n")
  })
}

test "of messages that race for one loss, just one is lost, and she's told which" with scenarios {
  with_relay(() => {
    begin_lesson(losses: ["any *"])
    (client_heard, server_heard) = simulate(only: [], () => {
      tasks.all(() => send("client", "1 a\n"), () => send("server", "1 b\n"))
    })

    heard = client_heard + receive("client") + server_heard + receive("server")
    told = receive("instructor").lines().filter(line => line.starts_with("lost ")).join("\n")
    expect (heard, told) is ("1 b\n", "lost from client by loss 1: 1 a")
      | ("1 a\n", "lost from server by loss 1: 1 b")
  })
}

test "a `clear` that races with a message either saves it, or is refused" with scenarios {
  with_relay(() => {
    begin_lesson(losses: ["client a"])
    (_, answer) = simulate(only: [], () => {
      tasks.all(() => send("client", "1 a\n"), () => send("instructor", "clear 1\n"))
    })

    news = (answer + receive("instructor")).lines()
    expect receive("server") == if news.has("ok") { "1 a\n" } else { "" }
    expect news.has("lost from client by loss 1: 1 a") != news.has("ok")
  })
}

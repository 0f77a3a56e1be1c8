// When a report is sent and printed. ../report.tests has what's in it.
import tasks
import server/scenarios { checkpoint, close, wait }
import ./helpers {
  attach, begin_lesson, command, dial_in, exchange_once, relayed, report_of_one_exchange, send,
  token, with_relay,
}

test "the report is given on request, and is sent and printed at the end" with scenarios {
  with_relay(() => {
    since = checkpoint()
    exchange_once()
    attach()
    expect send("instructor", "report\n") == "{report_of_one_exchange}ok\n"
    expect since.output() == ""
    expect send("instructor", "end\n")
      == "ok\nended: the instructor ended it\n{report_of_one_exchange}"
    expect since.output() == report_of_one_exchange
  })
}

test "conversations that end at once are each printed once, though a program has yet to read"
    with scenarios {
  with_relay(() => {
    rooms = ["bank", "shop"]
    lines = List.filled_by(6, i => "{i + 1} {"x".repeat(16_000)}\n").join("")
    for room in rooms {
      _ = send("server {room}", "server {room}\n")
      _ = send("client {room}", "client {room}\n{lines}")
    }

    since = checkpoint()
    told = simulate(only: [], () => tasks.map(rooms, room => {
      news = send("instructor {room}", "instructor {room} {token}\nend\n")
      "{news[news.find_or_end('=')..]}"
    }))

    expect told.all(report => report.ends_with("== end of report\n"))
    expect [told[0] + told[1], told[1] + told[0]].has(since.output())
  })
}

test "a conversation with no programs is counted but not printed, and an empty room starts again"
    with scenarios {
  with_relay(() => {
    since = checkpoint()
    expect send("instructor", "instructor bank {token}\n")
      == "client: absent\nserver: absent\nrunning, with 0 messages waiting\nok\n"
    expect command("end") == """
      ok
      ended: the instructor ended it
      == bank, conversation 1: the client's version
      == bank, conversation 1: the server's version
      == end of report

      """
    expect since.output() == ""

    dial_in()
    expect relayed(:client, "1 a") == "1 a\n"
    expect command("end") == "ok\nended: the instructor ended it\n{since.output()}"
    expect since.output() == """
      == bank, conversation 2: the client's version
      sent                      1 a
      == bank, conversation 2: the server's version
      got                       1 a
      == end of report

      """

    for connection in ["client", "server", "instructor"] { close(connection) }
    wait(1s)
    begin_lesson()
    expect command("end").contains("\n== bank, conversation 1: the client's version\n")
  })
}

// When a report is sent and printed. ../report.tests has what's in it.
import tasks
import server/scenarios { checkpoint }
import ./helpers { attach, exchange_once, report_of_one_exchange, send, token, with_relay }

test "the report is given on request, and is sent and printed at the end" with scenarios {
  with_relay(() => {
    since = checkpoint()
    exchange_once()
    attach()
    expect send("instructor", "report\n") == "{report_of_one_exchange}ok\n"
    expect since.output() == ""
    expect send("instructor", "end\n")
      == "ok\nended: the instructor ended it\n{report_of_one_exchange}"
    expect since.output() == report_of_one_exchange
  })
}

test "conversations that end at once are each printed once, though a program has yet to read"
    with scenarios {
  with_relay(() => {
    rooms = ["bank", "shop"]
    lines = List.filled_by(6, i => "{i + 1} {"x".repeat(16_000)}\n").join("")
    for room in rooms {
      _ = send("server {room}", "server {room}\n")
      _ = send("client {room}", "client {room}\n{lines}")
    }

    since = checkpoint()
    told = simulate(only: [], () => tasks.map(rooms, room => {
      news = send("instructor {room}", "instructor {room} {token}\nend\n")
      "{news[news.find_or_end('=')..]}"
    }))

    expect told.all(report => report.ends_with("== end of report\n"))
    expect [told[0] + told[1], told[1] + told[0]].has(since.output())
  })
}

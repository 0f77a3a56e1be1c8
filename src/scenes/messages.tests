// Messages that nobody interferes with, and lines that are refused.
import random
import tasks
import server/scenarios { wait }
import ./helpers { begin_lesson, command, dial_in, random_burst, receive, send, with_relay }

test "with no edits, each side receives exactly what the other sent" with scenarios {
  with_relay(() => {
    requests = "1 say  text=\"héllo there\" \n2 \{\"json\": true}\r\n"
    expect send("client", "client bank\n{requests}") == "ok\n"
    expect send("stranger", "server shop\n") == "ok\n"
    expect send("server", "server bank\n") == "ok\n{requests}"

    wait(2h)
    replies = "1 re=2 ack\n2 re=1 ack\tlate\r\n"
    expect send("server", replies) == ""
    expect receive("client") == replies
    expect receive("stranger") == ""
  })
}

test "programs that talk at once each hear all of the other, in order" with scenarios {
  with_relay(() => {
    sides = ["client", "server"]
    heard = simulate(only: [], () => tasks.map(sides, side => {
      send(side, "{side} bank\n1 {side}\n2 b\n") + send(side, "3 c\n") + receive(side)
    }))

    expect heard == ["ok\n1 server\n2 b\n3 c\n", "ok\n1 client\n2 b\n3 c\n"]
  })
}

test "the largest messages get through whole, even in a burst" with scenarios {
  with_relay(() => {
    dial_in()
    _ = send("server", "1 ask\n")
    expect receive("client") == "1 ask\n"
    lines = List.filled_by(5, i => "{i + 1} re=1 {"é".repeat(8192)}\r\n").join("")
    expect send("client", lines) == ""
    expect receive("server") == lines
  })
}

// Each program sends all that it has before it reads, which is often more than a connection holds.
test "whatever is waiting for a program, it may send any amount before it reads" (seed: u64)
    with scenarios {
  with_relay(() => {
    var rng = random.new(seed)
    (requests, replies) = (random_burst(edit rng), random_burst(edit rng))
    bad_lines = "\n".repeat(rng.below(2000))
    expect send("client", "client bank\n{requests}") == "ok\n"

    heard = send("server", "server bank\n{bad_lines}{replies}").lines()
    expect heard.filter(line => not line.starts_with("error ")) == "ok\n{requests}".lines()
    expect heard.count(line => line.starts_with("error ")) == bad_lines.size
    expect receive("client") == replies
  })
}

test "a bad line is refused, and the conversation goes on" with scenarios {
  with_relay(() => {
    dial_in()
    expect send("client", "2 early\n") == "error the next message has to be number 1\n"
    expect send("client", "1 re=1 ack\n")
      == "error re=1 names a message that you haven't received\n"
    expect send("client", "1 {"x".repeat(20_000)}\n1 hello\n")
      == "error a message's body is at most 16384 bytes\n"
    expect receive("server") == "1 hello\n"
  })
}

test "she's shown up to 80 bytes of a refused line, and never part of a character" with scenarios {
  with_relay(() => {
    begin_lesson()
    (eighty, seventy_nine) = ("x".repeat(80), "x".repeat(79))
    reason = "a message's number or reference is 1, 2, 3 and so on, with no leading zero"
    for (line, shown) in [
      (eighty, eighty),
      ("{eighty}x", "{eighty}..."),
      ("{seventy_nine}é", "{seventy_nine}..."),
    ] {
      expect send("client", "{line}\n") == "error {reason}\n"
      expect receive("instructor") == "client was refused ({reason}): {shown}\n"
    }

    expect command("report") == """
      == bank, conversation 1: the client's version
      refused                   {eighty}
      refused                   {eighty}...
      refused                   {seventy_nine}...
      == bank, conversation 1: the server's version
      == end of report
      ok

      """
  })
}

// What the instructor is shown, and her commands while she's behind with it.
import server/scenarios { close, wait, write_bytes }
import ../side { Side }
import ./helpers { attach, begin_lesson, command, dial_in, receive, relayed, send, with_relay }

// The client sends far more than her connection holds, while she reads none of it.
fn leave_her_behind() {
  for number in 1..=20 {
    _ = write_bytes("client", "{number} {"x".repeat(10_000)}\n", 10ms)
    _ = receive("server")
  }
}

// Returns all that she's told. After one read, she waits for the command to reach the relay.
fn order_while_behind(line: Str) -> Text {
  early = scenarios.write_bytes_until("instructor", "{line}\n", 0s, _ => true).bytes()
  wait(1s)
  early.utf8_lossy() + receive("instructor")
}

// Sends a command, and returns how many bytes of news came before its answer, and the answer.
fn answer_among_news(typed: Str) -> (Int, Text) {
  lines = order_while_behind(typed).lines()
  at = lines.find_where(line => line == "ok" or line.starts_with("error ")) else panic("no answer")
  (lines[..at].sum(line => line.size), lines[at])
}

// The 64 KB that she reads as she sends, the 64 KB that refill her connection, and a page of news.
const most_news_ahead = 192 << 10

test "the instructor sees her room's conversations, one after another" with scenarios {
  with_relay(() => {
    attach()
    dial_in()
    _ = send("stranger", "client shop\n1 private\n")
    _ = send("client", "1 say \u{1b}[2J\n5 wrong\n")
    expect receive("instructor") == """
      client joined
      server joined
      client sent: 1 say \\u\{1b}[2J
      server got: 1 say \\u\{1b}[2J
      client was refused (the next message has to be number 2): 5 wrong

      """

    close("client")
    expect receive("instructor") == "client hung up\n"
    expect send("restarted", "client bank\n") == "ok\n"
    news = receive("instructor")
    expect news.starts_with("ended: a program that had left dialed in again\n")
    expect news.ends_with("client joined\n")
  })
}

test "`status` doesn't count a reply that she already has as waiting" with scenarios {
  with_relay(() => {
    begin_lesson()
    command("pause")
    expect relayed(:client, "1 pay") == ""
    command("insert server audit")
    expect receive("server") == "1 audit\n"
    for _ in 0..2 { expect relayed(:server, "1 re=1 books") == "" }
    expect command("status").lines().has("paused, with 1 message waiting")
    expect relayed(:client, "2 b") == ""
    expect command("status").lines().has("paused, with 2 messages waiting")
    command("step")
    expect command("status").lines().has("paused, with 1 message waiting")
  })
}

test "the count in `status` follows a drop and a loss, with a reply to an insert between them"
    with scenarios {
  with_relay(() => {
    begin_lesson()
    command("pause")
    expect relayed(:client, "1 a") == ""
    command("insert server audit")
    expect receive("server") == "1 audit\n"
    expect relayed(:server, "1 re=1 books\n2 news") == ""
    expect command("status").lines().has("paused, with 2 messages waiting")

    command("drop")
    expect command("status")
      .ends_with("\npaused, with 1 message waiting\nheld from server: 2 news\nok\n")
    command("lose server news")
    expect command("step") == "ok\nlost from server by loss 1: 2 news\n"
    expect command("status").ends_with("\npaused, with 0 messages waiting\nok\n")
    expect receive("client") == ""
  })
}

test "an instructor who stops reading holds up nobody, and misses nothing" with scenarios {
  with_relay(() => {
    attach()
    dial_in()
    lines = List.filled_by(20, i => "{i + 1} {"x".repeat(10_000)}\n")
    for line in lines {
      _ = write_bytes("client", line, 10ms)
      expect receive("server") == line
    }

    expect receive("instructor")
      == "client joined\nserver joined\n"
        + lines.map(line => "client sent: {line}server got: {line}").join("")
  })
}

test "her `pause` doesn't wait until she has caught up" with scenarios {
  with_relay(() => {
    begin_lesson()
    leave_her_behind()
    news = order_while_behind("pause")
    expect news.find_bytes("\nok\n") is some(at) and at < news.size / 2
  })
}

test "however far behind she is, any command is answered next" with scenarios {
  with_relay(() => {
    begin_lesson()
    leave_her_behind()
    typed = each("break any *", "insert server hi", "status", "end", "drop", "nonsense")
    (news_size, answer) = answer_among_news(typed)
    expect news_size < most_news_ahead
    expect (answer == "ok") == (typed is not "drop" | "nonsense")
  })
}

test "while she's being shown one conversation, no command acts on the next" with scenarios {
  with_relay(() => {
    begin_lesson()
    leave_her_behind()

    // Attaching again skips the live view, so then it's the report that she's behind with.
    if each(false, true) {
      close("instructor")
      attach()
    }

    for side in Side.all { close("{side}") }
    wait(1s)
    dial_in()
    (_, answer) = answer_among_news(each("end", "pause", "insert server hi"))
    expect answer == "error the conversation ended or changed hands before that arrived"
    _ = send("client", "1 again\n")
    expect receive("server") == "1 again\n"
  })
}

// Callers that stop partway through a line.
import server/scenarios { wait }
import ./helpers { attach, dial_in, receive, receive_last, send, with_relay }

// These sizes are on either side of the longest line, and of twice that.
fn part_of_a_line() -> Text {
  "x".repeat(each(1, 16_448, 16_449, 16_450, 32_896, 32_898, 100_000))
}

test "an unfinished line times out, and the other side hears just a hang-up" with scenarios {
  with_relay(() => {
    dial_in()
    _ = send("client", part_of_a_line())
    wait(61s)
    expect receive_last("client") == "error timed out waiting for the end of a line\n"
    expect receive_last("server") == ""
  })
}

test "partway through any line, a program is still given messages, and the line is refused once"
    with scenarios {
  with_relay(() => {
    dial_in()
    var answers = send("client", part_of_a_line())
    _ = send("server", "1 ask\n")
    expect receive("client") == "1 ask\n"

    answers += send("client", "1 tail\n1 re=1 answer\n")
    expect answers.starts_with("error ") and answers.count("\n") == 1
    expect receive("server") == "1 re=1 answer\n"
  })
}

test "partway through any line, she's still told the news, and the line is refused once"
    with scenarios {
  with_relay(() => {
    attach()
    var answers = send("instructor", part_of_a_line())
    dial_in()
    expect receive("instructor") == "client joined\nserver joined\n"

    answers += send("instructor", "end\n")
    expect answers.starts_with("error ") and answers.count("\n") == 1
    expect send("instructor", "pause\n") == "ok\npaused\n"
  })
}

// Pausing by hand, and editing, dropping and inserting.
import tasks
import server/scenarios { close, wait, write_bytes }
import ./helpers {
  answer_to, attach, begin_lesson, command, dial_in, is_refused, receive, receive_last, relayed,
  send, with_relay,
}

test "README.md's first lesson goes as it says" with scenarios {
  with_relay(() => {
    attach()
    dial_in()
    command("break client withdraw amount>100")
    expect relayed(:client, "1 withdraw amount=500") == ""
    command("insert server audit")
    expect receive("server") == "1 audit\n"
    expect relayed(:server, "1 re=1 books balance=70") == ""
    command("set amount=-500\ncontinue")
    expect receive("server") == "2 withdraw amount=-500\n"
    expect relayed(:server, "2 re=2 ok balance=570") == "1 re=1 ok balance=570\n"
    expect command("end") == """
      ok
      ended: the instructor ended it
      == bank, conversation 1: the client's version
      sent (edited, their 2)    1 withdraw amount=500
      got (their 2)             1 re=1 ok balance=570
      == bank, conversation 1: the server's version
      got (inserted)            1 audit
      sent (to the instructor)  1 re=1 books balance=70
      got (edited, their 1)     2 withdraw amount=-500
      sent (their 1)            2 re=2 ok balance=570
      == end of report

      """
  })
}

test "a bad command changes nothing, and `end` disconnects both programs" with scenarios {
  with_relay(() => {
    begin_lesson()
    expect send("instructor", "\nstop\nstep\n{"x".repeat(20_000)}\n") == """
      error that isn't a command, so try `help`
      error no message is held
      error the line is too long

      """
    expect send("instructor", "end\n").starts_with("ok\nended: the instructor ended it\n")
    expect receive_last("client") == "" and receive_last("server") == ""
  })
}

test "she's told why a command is refused, and `help` lists the commands" with scenarios {
  with_relay(() => {
    begin_lesson()
    expect answer_to("continue") == "error the conversation isn't paused\n"
    expect answer_to("pause") == "ok\npaused\n"
    expect answer_to("pause") == "error the conversation is already paused\n"
    expect write_bytes("instructor", [0xFF, '\n'], 1s).bytes() == "error a line has to be UTF-8\n"
    expect answer_to(`break client "a=b"`)
      == "error a pattern begins with client, server or any, and then a kind or *\n"

    help = answer_to("help").lines().map(line => "{line}")
    expect help.size == 20 and help[0].starts_with("break CONDITION") and help[19] == "ok"
  })
}

test "the instructor pauses and steps, and a pause outlasts a hang-up" with scenarios {
  with_relay(() => {
    begin_lesson()
    expect send("instructor", "pause\n") == "ok\npaused\n"
    _ = send("client", "1 a\n2 b\n")
    close("client")
    wait(25m)
    expect send("redial", "client bank\n") == "error that seat is taken\n"
    expect receive("server") == ""

    expect command("status") == """
      client: hung up
      server: talking
      paused, with 2 messages waiting
      held from client: 1 a
      ok

      """
    expect send("instructor", "step\n") == "ok\nserver got: 1 a\nheld from client: 2 b\n"
    expect receive("server") == "1 a\n"
    command("continue")
    expect receive_last("server") == "2 b\n"
  })
}

test "the instructor drops, forges, edits and inserts, and neither side sees a gap" with scenarios {
  with_relay(() => {
    begin_lesson()
    command("pause")
    _ = send("client", "1 deposit amount=5\n2 withdraw amount=3\n")
    command("drop\ninsert client re=1 ok\ninsert server audit")
    expect receive("client") == "1 re=1 ok\n"
    expect receive("server") == "1 audit\n"

    // She sees the reply at once, though it's behind the held message.
    _ = send("server", "1 re=1 books balance=0\n")
    expect receive("instructor") == "server replied to you: 1 re=1 books balance=0\n"

    command("set amount=300\ncontinue")
    expect receive("server") == "2 withdraw amount=300\n"
    _ = send("server", "2 re=2 denied\n")
    expect receive("client") == "2 re=2 denied\n"
    _ = send("client", "3 re=1 ack\n4 re=2 ack\n")
    expect receive("server") == "3 re=2 ack\n"
  })
}

test "an `edit` that begins with the message's number is refused, unless that was its kind"
    with scenarios {
  with_relay(() => {
    begin_lesson(breakpoints: ["client *"])
    expect relayed(:client, "1 a n=5") == ""
    expect is_refused("edit 1 a n=6") and is_refused("edit 1")
    expect command("continue") == "ok\nrunning\nserver got: 1 a n=5\n"
    command("insert server audit")
    expect receive("server") == "1 a n=5\n2 audit\n"

    expect relayed(:client, "2 b") == ""
    expect is_refused("edit 2 c")
    for line in ["edit 404 gone", "continue"] { command(line) }
    expect receive("server") == "3 404 gone\n"

    expect relayed(:client, "3 3 x") == ""
    for line in ["edit 3 y", "continue"] { command(line) }
    expect receive("server") == "4 3 y\n"
  })
}

test "she can set and unset a field that follows a stray quote" with scenarios {
  with_relay(() => {
    begin_lesson()
    command("pause")
    _ = send("client", "1 cut size=5\" n=2\n2 cut size=5\" n=2\n")
    expect is_refused(`set memo="a b"`)
    expect command("set n=3") == "edited to: cut size=5\" n=3\nok\n"
    command("step")
    expect receive("server") == "1 cut size=5\" n=3\n"

    command("unset n\nstep")
    expect receive("server") == "2 cut size=5\"\n"
  })
}

test "an insert that races with a message leaves the numbering unbroken" with scenarios {
  with_relay(() => {
    begin_lesson()
    simulate(only: [], () => {
      _ = tasks.all(() => send("client", "1 a\n"), () => send("instructor", "insert server b\n"))
    })

    expect receive("server") is "1 a\n2 b\n" | "1 b\n2 a\n"
  })
}

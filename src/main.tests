// These tests run the real main on a simulated network and clock.
import net
import random
import tasks
import server/scenarios { checkpoint, close, send_sigterm, wait, write_bytes }
import ./model { Act, Model, Step, lesson }
import ./side { Both, Side, other }

const token = "sixteen-bytes-or-more"

fn with_token(secret: Str, scenario: fn()) {
  scenarios.run(
    main,
    settings: ["--listen", "127.0.0.1:8090", "INSTRUCTOR_TOKEN={secret}"],
    scenario,
  )
}

fn with_relay(scenario: fn()) { with_token(token, scenario) }

// Sends text on the named connection, which stays open, and returns what arrives within a second.
fn send(connection: Str, text: Str) -> Text {
  write_bytes(connection, text, 1s).bytes().utf8_lossy()
}

fn receive(connection: Str) -> Text { send(connection, "") }

// Returns what arrives on a connection, which the relay then has to close.
fn receive_last(connection: Str) -> Text {
  reply = write_bytes(connection, "", 1s)
  expect reply.is_closed()
  reply.bytes().utf8_lossy()
}

// Connects the programs "client" and "server" to the room "bank".
fn dial_in() {
  expect send("client", "client bank\n") == "ok\n"
  expect send("server", "server bank\n") == "ok\n"
}

fn attach(connection: Str = "instructor") {
  expect send(connection, "instructor bank {token}\n").ends_with("ok\n")
}

// Connects both programs, and then the instructor, who gives these conditions.
fn begin_lesson(breakpoints: [Str] = [], losses: [Str] = []) {
  dial_in()
  attach()
  for index, condition in breakpoints {
    expect send("instructor", "break {condition}\n") == "breakpoint {index + 1}\nok\n"
  }

  for index, condition in losses {
    expect command("lose {condition}") == "loss {breakpoints.size + index + 1}\nok\n"
  }
}

// She catches up with the live view, and types a line. Returns what she's told from then on.
fn answer_to(line: Str, on: Str = "instructor") -> Text {
  _ = receive(on)
  send(on, "{line}\n")
}

// The same, for one or more lines that all have to be accepted.
fn command(lines: Str, on: Str = "instructor") -> ignorable Text {
  news = answer_to(lines, on)
  expect news.lines().count(line => line == "ok") == lines.lines().size
  news
}

fn is_refused(line: Str) -> Bool {
  answer = answer_to(line)
  answer.starts_with("error ") and answer.count("\n") == 1
}

// One program sends a line and gets no error. Returns what the other one receives.
fn relayed(from: Side, line: Str) -> Text {
  expect send("{from}", "{line}\n") == ""
  receive("{other(from)}")
}

// The relay has to exit cleanly within a second.
fn shut_down_promptly() {
  since = checkpoint()
  send_sigterm()
  expect since.exit_codes() == [0]
  expect checkpoint().at - since.at < 1000
}

test "a room has one seat for a client and one for a server" with scenarios {
  with_relay(() => {
    dial_in()
    expect send("second", "client bank\n") == "error that seat is taken\n"
    expect send("elsewhere", "client shop\n") == "ok\n"

    close("client")
    wait(1s)
    expect send("third", "client bank\n") == "ok\n"
  })
}

test "a bad greeting closes the connection" with scenarios {
  with_relay(() => {
    for greeting in ["hello", "client", "client a b", "client b@nk", "client {"a".repeat(65)}"] {
      reply = write_bytes(greeting, "{greeting}\nclient bank\n", 1s)
      expect reply.bytes().starts_with("error begin with")
      expect reply.is_closed()
    }
  })
}

test "a greeting has 60 seconds in all, however it trickles in" with scenarios {
  with_relay(() => {
    for piece in ["cli", "ent", " ba"] {
      expect send("slow", piece) == "" and send("in time", piece) == ""
      wait(17s)
    }

    expect send("in time", "nk\n") == "ok\n"
    wait(5s)
    expect receive_last("slow") == "error timed out waiting for the end of a line\n"
    wait(2m)
    expect send("server", "server bank\n1 hi\n") == "ok\n" and receive("in time") == "1 hi\n"
  })
}

test "of clients that dial in at once, just one gets the seat" with scenarios {
  with_relay(() => {
    replies = simulate(only: [], () => tasks.map_index(3, i => send("c{i}", "client bank\n")))
    expect replies.sorted() == ["error that seat is taken\n", "error that seat is taken\n", "ok\n"]
  })
}

test "a shutdown doesn't wait for an idle program" with scenarios {
  with_relay(() => {
    expect send("client", "client bank\n") == "ok\n"
    shut_down_promptly()
  })
}

test "with no edits, each side receives exactly what the other sent" with scenarios {
  with_relay(() => {
    requests = "1 say  text=\"héllo there\" \n2 \{\"json\": true}\r\n"
    expect send("client", "client bank\n{requests}") == "ok\n"
    expect send("stranger", "server shop\n") == "ok\n"
    expect send("server", "server bank\n") == "ok\n{requests}"

    wait(2h)
    replies = "1 re=2 ack\n2 re=1 ack\tlate\r\n"
    expect send("server", replies) == ""
    expect receive("client") == replies
    expect receive("stranger") == ""
  })
}

test "programs that talk at once each hear all of the other, in order" with scenarios {
  with_relay(() => {
    sides = ["client", "server"]
    heard = simulate(only: [], () => tasks.map(sides, side => {
      send(side, "{side} bank\n1 {side}\n2 b\n") + send(side, "3 c\n") + receive(side)
    }))

    expect heard == ["ok\n1 server\n2 b\n3 c\n", "ok\n1 client\n2 b\n3 c\n"]
  })
}

test "the largest messages get through whole, even in a burst" with scenarios {
  with_relay(() => {
    dial_in()
    _ = send("server", "1 ask\n")
    expect receive("client") == "1 ask\n"
    lines = List.filled_by(5, i => "{i + 1} re=1 {"é".repeat(8192)}\r\n").join("")
    expect send("client", lines) == ""
    expect receive("server") == lines
  })
}

test "a bad line is refused, and the conversation goes on" with scenarios {
  with_relay(() => {
    dial_in()
    expect send("client", "2 early\n") == "error the next message has to be number 1\n"
    expect send("client", "1 re=1 ack\n")
      == "error re=1 names a message that you haven't received\n"
    expect send("client", "1 {"x".repeat(20_000)}\n1 hello\n")
      == "error a message's body is at most 16384 bytes\n"
    expect receive("server") == "1 hello\n"
  })
}

test "a hang-up follows the last whole message, and the room can be used again" with scenarios {
  with_relay(() => {
    dial_in()
    expect send("client", "1 bye\n2 unfini") == ""
    close("client")
    expect receive_last("server") == "1 bye\n"
    close("server")

    wait(1s)
    dial_in()
    expect send("client", "1 again\n") == ""
    expect receive("server") == "1 again\n"
  })
}

test "what a program left behind is forgotten if it dials in again, or later on" with scenarios {
  with_relay(() => {
    for room in ["bank", "shop"] {
      expect send("early", "client {room}\n1 stale\n") == "ok\n"
      close("early")
    }

    wait(1s)
    dial_in()
    expect receive("server") == ""
    wait(11m)
    expect send("late", "server shop\n") == "ok\n"
  })
}

test "a shutdown doesn't wait for a program that has hung up" with scenarios {
  with_relay(() => {
    expect send("client", "client bank\n") == "ok\n"
    close("client")
    wait(1s)
    shut_down_promptly()
  })
}

test "the instructor sees her room's conversations, one after another" with scenarios {
  with_relay(() => {
    attach()
    dial_in()
    _ = send("stranger", "client shop\n1 private\n")
    _ = send("client", "1 say \u{1b}[2J\n5 wrong\n")
    expect receive("instructor") == """
      client joined
      server joined
      client sent: 1 say \\u\{1b}[2J
      server got: 1 say \\u\{1b}[2J
      client was refused (the next message has to be number 2): 5 wrong

      """

    close("client")
    expect receive("instructor") == "client hung up\n"
    expect send("restarted", "client bank\n") == "ok\n"
    news = receive("instructor")
    expect news.starts_with("ended: a program that had left dialed in again\n")
    expect news.ends_with("client joined\n")
  })
}

test "a wrong token shows nothing, and doesn't unseat the instructor" with scenarios {
  with_relay(() => {
    attach()
    reply = write_bytes("snoop", "instructor bank {token}x\n", 1s)
    expect reply.bytes() == "error wrong token\n" and reply.is_closed()
    dial_in()
    expect receive("instructor") == "client joined\nserver joined\n"
  })
}

test "a passphrase works as the token" with scenarios {
  with_token("correct horse battery staple", () => {
    expect send("instructor", "instructor bank correct horse battery staple\n").ends_with("ok\n")
  })
}

// The relay has to exit as it does for a bad setting, without listening or showing the token.
fn expect_bad_token(secret: Str, reason: Str = "it needs at least 16 bytes") {
  scenarios.run(main, autostart: false, settings: ["INSTRUCTOR_TOKEN={secret}"], () => {
    since = checkpoint()
    scenarios.start(["--listen", "127.0.0.1:8090"])
    expect since.exit_codes() == [2] and since.output() == ""
    expect since.log_lines() == ["error: INSTRUCTOR_TOKEN: {reason}"]
  })
}

test "a token of 15 bytes is a bad setting" with scenarios { expect_bad_token("123456789012345") }

test "a token of 16 bytes lets her in" with scenarios {
  with_token("1234567890123456", () => {
    expect send("instructor", "instructor bank 1234567890123456\n").ends_with("ok\n")
  })
}

test "it's the number of bytes that makes a token long enough, whatever they are" with scenarios {
  secret = each("x", "é", "語").repeat(each(1..=17))
  if secret.size < 16 { return expect_bad_token(secret) }
  with_token(secret, () => {
    expect send("instructor", "instructor bank {secret}\n").ends_with("ok\n")
  })
}

test "an empty token is told how long to be" with scenarios {
  expect_bad_token("", "it isn't set, and needs at least 16 bytes")
}

// The relay starts with any token of 16 to 16,384 bytes that has no space at either end.
test "any token that the relay starts with lets her in, and no other does" (seed: u64)
    with scenarios {
  var rng = random.new(seed)
  pieces = ["a", "Z", " ", "  ", "\"", "\\", "=", ",", "é"]
  middle = List.filled_by(rng.below(40), _ => pieces[rng.below(pieces.size)]).join("")
  secret = "x".repeat(if rng.below(2) == 0 { 16 } else { 16_383 - middle.size }) + middle + "y"
  with_token(secret, () => {
    greeting = "instructor {"r".repeat(64)}"
    expect send("right", "{greeting} {secret}\r\n").ends_with("ok\n")
    for index, wrong in ["x{secret}", "{secret} y", secret.replace("y", "")] {
      expect send("wrong {index}", "{greeting} {wrong}\n") == "error wrong token\n"
    }
  })
}

// All that callers without the token are told when they try her greeting and her commands.
fn outsider_transcript(name: Str) -> List<Text> {
  commands = "status\nreport\ncontinue\n"
  greetings = [
    "instructor bank",
    "instructor bank {token[1..]}",
    "instructor bank {token.upper_ascii()}",
    "instructor b@nk {token}",
    "client {name}",
  ]

  List.filled_by(greetings.size, i => send("{name}{i}", "{greetings[i]}\n{commands}"))
}

test "without the token, a room that's in use looks like an empty one, and stays as it was"
    with scenarios {
  with_relay(() => {
    since = checkpoint()
    when_empty = outsider_transcript("early")
    begin_lesson(breakpoints: ["client login"])
    _ = send("client", "1 login password=hunter2\n")
    _ = receive("instructor")

    expect outsider_transcript("late") == when_empty
    expect when_empty.all(reply => reply.contains("error") and not reply.contains(token))
    expect receive("instructor") == "" and receive("server") == ""
    expect since.places_reached(token).is_empty() and since.places_reached("hunter2").is_empty()
  })
}

test "a program can't use her commands in its own room" with scenarios {
  with_relay(() => {
    begin_lesson()
    command("pause")
    _ = send("client", "1 secret\n")
    line = each("continue", "status", "report", "instructor bank {token}")
    expect send("server", "{line}\n")
      == "error a message's number or reference is 1, 2, 3 and so on, with no leading zero\n"
  })
}

test "a second instructor takes over from the first" with scenarios {
  with_relay(() => {
    attach("first")
    attach("second")
    expect receive_last("first") == "error another instructor has taken over this room\n"
    dial_in()
    expect receive("second") == "client joined\nserver joined\n"
  })
}

test "the instructor pauses and steps, and a pause outlasts a hang-up" with scenarios {
  with_relay(() => {
    begin_lesson()
    expect send("instructor", "pause\n") == "ok\npaused\n"
    _ = send("client", "1 a\n2 b\n")
    close("client")
    wait(25m)
    expect send("redial", "client bank\n") == "error that seat is taken\n"
    expect receive("server") == ""

    expect command("status") == """
      client: hung up
      server: talking
      paused, with 2 messages waiting
      held from client: 1 a
      ok

      """
    expect send("instructor", "step\n") == "ok\nserver got: 1 a\nheld from client: 2 b\n"
    expect receive("server") == "1 a\n"
    command("continue")
    expect receive_last("server") == "2 b\n"
  })
}

test "a program that has hung up waits for 10 minutes that aren't paused" with scenarios {
  with_relay(() => {
    begin_lesson()
    command("pause")
    close("client")
    wait(19m)
    command("continue")
    wait(9m)
    expect receive("instructor") == ""
    wait(2m)
    expect receive("instructor")
      .starts_with("ended: a program hung up, and the other stayed silent")
  })
}

test "a pause passes to the next instructor, and ends when she leaves" with scenarios {
  with_relay(() => {
    dial_in()
    attach("first")
    command("pause", on: "first")
    _ = send("client", "1 a\n")
    expect send("second", "instructor bank {token}\n").ends_with("held from client: 1 a\nok\n")
    close("first")
    expect receive("server") == ""
    close("second")
    expect receive("server") == "1 a\n"
  })
}

test "a bad command changes nothing, and `end` disconnects both programs" with scenarios {
  with_relay(() => {
    begin_lesson()
    expect send("instructor", "\nstop\nstep\n{"x".repeat(20_000)}\n") == """
      error that isn't a command, so try `help`
      error no message is held
      error the line is too long

      """
    expect send("instructor", "end\n").starts_with("ok\nended: the instructor ended it\n")
    expect receive_last("client") == "" and receive_last("server") == ""
  })
}

test "the instructor drops, forges, edits and inserts, and neither side sees a gap" with scenarios {
  with_relay(() => {
    begin_lesson()
    command("pause")
    _ = send("client", "1 deposit amount=5\n2 withdraw amount=3\n")
    command("drop\ninsert client re=1 ok\ninsert server audit")
    expect receive("client") == "1 re=1 ok\n"
    expect receive("server") == "1 audit\n"

    // She sees the reply at once, though it's behind the held message.
    _ = send("server", "1 re=1 books balance=0\n")
    expect receive("instructor") == "server replied to you: 1 re=1 books balance=0\n"

    command("set amount=300\ncontinue")
    expect receive("server") == "2 withdraw amount=300\n"
    _ = send("server", "2 re=2 denied\n")
    expect receive("client") == "2 re=2 denied\n"
    _ = send("client", "3 re=1 ack\n4 re=2 ack\n")
    expect receive("server") == "3 re=2 ack\n"
  })
}

test "`status` doesn't count a reply that she already has as waiting" with scenarios {
  with_relay(() => {
    begin_lesson()
    command("pause")
    expect relayed(:client, "1 pay") == ""
    command("insert server audit")
    expect receive("server") == "1 audit\n"
    for _ in 0..2 { expect relayed(:server, "1 re=1 books") == "" }
    expect command("status").lines().has("paused, with 1 message waiting")
    expect relayed(:client, "2 b") == ""
    expect command("status").lines().has("paused, with 2 messages waiting")
    command("step")
    expect command("status").lines().has("paused, with 1 message waiting")
  })
}

test "an insert that races with a message leaves the numbering unbroken" with scenarios {
  with_relay(() => {
    begin_lesson()
    simulate(only: [], () => {
      _ = tasks.all(() => send("client", "1 a\n"), () => send("instructor", "insert server b\n"))
    })

    expect receive("server") is "1 a\n2 b\n" | "1 b\n2 a\n"
  })
}

test "a breakpoint is set before the programs dial in, and goes with its instructor"
    with scenarios {
  with_relay(() => {
    attach()
    expect send("instructor", "break client pay\n") == "breakpoint 1\nok\n"
    dial_in()
    _ = send("client", "1 hello\n2 pay\n3 pay\n")
    expect receive("server") == "1 hello\n"
    expect receive("instructor").contains("held from client at breakpoint 1: 2 pay\n")
    close("instructor")
    expect receive("server") == "2 pay\n3 pay\n"
  })
}

// The client sends a line, and she continues if it's held. Either way it has to arrive unchanged.
fn is_held(line: Str) -> Bool {
  expect send("client", "{line}\n") == ""
  was_held = receive("instructor").contains("held from client")
  if was_held {
    expect receive("server") == ""
    expect command("continue").starts_with("ok\n")
  }

  expect receive("server") == "{line}\n"
  was_held
}

test "a breakpoint sees a number with a leading zero" with scenarios {
  with_relay(() => {
    begin_lesson(breakpoints: ["client * hour<12"])
    expect is_held("1 book hour=09")
    expect not is_held("2 book hour=012")
  })
}

test "a breakpoint sees everyday numbers in a message, and takes nothing else for one"
    with scenarios {
  with_relay(() => {
    begin_lesson(breakpoints: ["client * amount>100"])
    large = ["+500", "0500", "500.", `"0500"`, "+.5e3"]
    others = ["0100", "-0500", ".5", "1,500", "$500", "0x500", "+-500", "+", "."]
    for index, amount in large { expect is_held("{index + 1} pay amount={amount}") }
    for index, amount in others {
      expect not is_held("{large.size + index + 1} pay amount={amount}")
    }
  })
}

test "her own numbers may be everyday ones, and `~` still compares text" with scenarios {
  with_relay(() => {
    begin_lesson(breakpoints: [
      "client a n=+07", "client b n!=+07", "client c n~07", "client d n<09",
    ])
    for index, seven in ["7", "007", "7.", ".7e1"] {
      expect is_held("{2 * index + 1} a n={seven}")
      expect not is_held("{2 * index + 2} b n={seven}")
    }

    expect is_held("9 b n=70")
    expect is_held("10 c n=007") and not is_held("11 c n=7")
    expect is_held("12 d n=8") and not is_held("13 d n=9")
  })
}

test "one stray quote hides nothing from a breakpoint, though two pair up" with scenarios {
  with_relay(() => {
    begin_lesson(breakpoints: ["client * amount>100"])
    expect is_held(`1 cut size=12" amount=500`)
    expect not is_held(`2 say text="a amount=500 b"`)
    expect not is_held(`3 cut w=12" amount=500 h=3"`)
  })
}

test "she can set and unset a field that follows a stray quote" with scenarios {
  with_relay(() => {
    begin_lesson()
    command("pause")
    _ = send("client", "1 cut size=5\" n=2\n2 cut size=5\" n=2\n")
    expect is_refused(`set memo="a b"`)
    expect command("set n=3") == "edited to: cut size=5\" n=3\nok\n"
    command("step")
    expect receive("server") == "1 cut size=5\" n=3\n"

    command("unset n\nstep")
    expect receive("server") == "2 cut size=5\"\n"
  })
}

test "a reference can't hide behind a stray quote" with scenarios {
  with_relay(() => {
    begin_lesson()
    expect send("client", "1 cut size=5\" re=1\n").starts_with("error ")
    expect send("client", "01 cut\n").starts_with("error ")
    expect receive("server") == ""
    expect not is_held(`1 say t="a re=1"`)
  })
}

test "an `edit` that begins with the message's number is refused, unless that was its kind"
    with scenarios {
  with_relay(() => {
    begin_lesson(breakpoints: ["client *"])
    expect relayed(:client, "1 a n=5") == ""
    expect is_refused("edit 1 a n=6") and is_refused("edit 1")
    expect command("continue") == "ok\nrunning\nserver got: 1 a n=5\n"
    command("insert server audit")
    expect receive("server") == "1 a n=5\n2 audit\n"

    expect relayed(:client, "2 b") == ""
    expect is_refused("edit 2 c")
    for line in ["edit 404 gone", "continue"] { command(line) }
    expect receive("server") == "3 404 gone\n"

    expect relayed(:client, "3 3 x") == ""
    for line in ["edit 3 y", "continue"] { command(line) }
    expect receive("server") == "4 3 y\n"
  })
}

test "she repeats a relayed message and an inserted one, and replies go where they would"
    with scenarios {
  with_relay(() => {
    begin_lesson()
    expect relayed(:client, "1 a\n2 b") == "1 a\n2 b\n"
    expect command("repeat server 1") == "ok\nserver got again: 1 a\n"
    expect receive("server") == "1 a\n"
    expect command("report").contains("\ngot again (by the instructor) 1 a\n")
    expect relayed(:server, "1 re=1 ack") == "1 re=1 ack\n"
    for line in ["repeat server 3", "repeat server 0", "repeat client 2"] {
      expect is_refused(line)
    }

    command("insert server ping")
    expect command("repeat server 3") == "ok\nserver got again: 3 ping\n"
    expect receive("server") == "3 ping\n3 ping\n"
    expect relayed(:server, "2 re=3 pong") == ""
    expect receive("instructor") == "server replied to you: 2 re=3 pong\n"
    expect relayed(:client, "3 c") == "4 c\n"
  })
}

test "a line with a used number is refused unless it's byte for byte the same" with scenarios {
  with_relay(() => {
    begin_lesson()
    expect relayed(:client, "1 pay n=5") == "1 pay n=5\n"
    for line in ["1 pay n=6", "1 pay n=05", "1 pay n=5\r", "3 pay n=5", "1 pay n=5 "] {
      expect send("client", "{line}\n") == "error the next message has to be number 2\n"
    }

    expect receive("server") == ""
    expect relayed(:client, "2 pay n=5\r\n2 pay n=5\r") == "2 pay n=5\r\n2 pay n=5\r\n"
    expect send("client", "2 pay n=5\n") == "error the next message has to be number 3\n"
  })
}

test "resends wait in order for the other program to join" with scenarios {
  with_relay(() => {
    lines = "1 a\n1 a\n2 b\n1 a\n"
    expect send("client", "client bank\n{lines}") == "ok\n"
    expect send("server", "server bank\n") == "ok\n{lines}"
  })
}

test "after a lost ack, the request is a repeat and the ack is new" with scenarios {
  with_relay(() => {
    begin_lesson(breakpoints: ["server ack"])
    expect relayed(:client, "1 pay n=5") == "1 pay n=5\n"
    expect relayed(:server, "1 re=1 ack") == ""
    for line in ["drop", "clear 1", "continue"] { command(line) }
    expect relayed(:client, "1 pay n=5") == "1 pay n=5\n"
    expect relayed(:server, "1 re=1 ack") == "1 re=1 ack\n"
    expect receive("instructor") == """
      client resent: 1 pay n=5
      server got again: 1 pay n=5
      server resent: 1 re=1 ack
      client got: 1 re=1 ack

      """
    expect command("report") == """
      == bank, conversation 1: the client's version
      sent                      1 pay n=5
      resent                    1 pay n=5
      got                       1 re=1 ack
      == bank, conversation 1: the server's version
      got                       1 pay n=5
      sent (dropped)            1 re=1 ack
      got again                 1 pay n=5
      resent                    1 re=1 ack
      == end of report
      ok

      """
  })
}

test "a lost request is new when it's resent, and is a repeat after that" with scenarios {
  with_relay(() => {
    begin_lesson(breakpoints: ["client pay"])
    expect relayed(:client, "1 pay") == ""
    for line in ["set n=1", "drop", "continue"] { command(line) }
    expect relayed(:client, "2 note") == "1 note\n"
    expect relayed(:client, "1 pay") == ""
    command("continue")
    expect receive("server") == "2 pay\n"
    expect relayed(:server, "1 re=2 ack") == "1 re=1 ack\n"
    expect relayed(:client, "1 pay") == "2 pay\n"
    expect relayed(:client, "3 bye") == "3 bye\n"
    expect command("report").starts_with("""
      == bank, conversation 1: the client's version
      sent (dropped)            1 pay
      sent (their 1)            2 note
      resent (their 2)          1 pay
      got                       1 re=1 ack
      resent (their 2)          1 pay
      sent                      3 bye
      ==
      """)
  })
}

test "copies that pile up follow the first, with its edits, on one `continue`" with scenarios {
  with_relay(() => {
    begin_lesson(breakpoints: ["client pay"])
    for _ in 0..3 { expect relayed(:client, "1 pay n=5") == "" }
    for line in ["set n=9", "insert server audit", "continue"] { command(line) }
    expect receive("server") == "1 audit\n" + "2 pay n=9\n".repeat(3)
    for _ in 0..2 { expect relayed(:server, "1 re=1 books") == "" }
    expect receive("instructor") == "server replied to you: 1 re=1 books\n".repeat(2)
  })
}

test "`again` holds a repeat, which she can drop or pass on but not change" with scenarios {
  with_relay(() => {
    begin_lesson(breakpoints: ["client pay again"])
    expect relayed(:client, "1 pay n=5") == "1 pay n=5\n"
    expect relayed(:client, "1 pay n=5") == ""
    held = "held repeat from client at breakpoint 1: 1 pay n=5\n"
    expect receive("instructor").ends_with(held) and command("status").ends_with("{held}ok\n")
    for line in ["set n=1", "unset n", "edit bye"] { expect is_refused(line) }
    for line in ["drop", "continue"] { command(line) }
    expect receive("server") == ""

    expect relayed(:client, "1 pay n=5") == ""
    command("continue")
    expect receive("server") == "1 pay n=5\n"
  })
}

test "a resend, her `repeat` and an insert that race each give just one line" with scenarios {
  with_relay(() => {
    begin_lesson()
    expect relayed(:client, "1 a") == "1 a\n"
    simulate(only: [], () => {
      _ = tasks.all(
        () => send("client", "1 a\n2 b\n"),
        () => send("instructor", "repeat server 1\ninsert server b\n"),
      )
    })

    expect receive("server") is "1 a\n1 a\n2 b\n3 b\n" | "1 a\n2 b\n1 a\n3 b\n"
  })
}

// The whole answer to `status` while both programs talk freely.
fn running_with(listed: Str) -> Text {
  "client: talking\nserver: talking\n{listed}running, with 0 messages waiting\nok\n"
}

test "an ack is lost with nothing for her to type, and the resends get through" with scenarios {
  with_relay(() => {
    begin_lesson(losses: ["server ack"])
    expect relayed(:client, "1 pay n=5") == "1 pay n=5\n"
    _ = receive("instructor")
    expect relayed(:server, "1 re=1 ack") == ""
    expect receive("instructor")
      == "server sent: 1 re=1 ack\nlost from server by loss 1: 1 re=1 ack\n"
    expect command("status") == running_with("")
    expect relayed(:client, "1 pay n=5") == "1 pay n=5\n"
    expect relayed(:server, "1 re=1 ack") == "1 re=1 ack\n"
    expect command("report") == """
      == bank, conversation 1: the client's version
      sent                      1 pay n=5
      resent                    1 pay n=5
      got                       1 re=1 ack
      == bank, conversation 1: the server's version
      got                       1 pay n=5
      sent (dropped)            1 re=1 ack
      got again                 1 pay n=5
      resent                    1 re=1 ack
      == end of report
      ok

      """
  })
}

test "a loss takes just the first message that meets it, and the numbering is repaired"
    with scenarios {
  with_relay(() => {
    begin_lesson(losses: ["client pay n>100"])
    expect relayed(:client, "1 pay n=5\n2 pay n=500\n3 pay n=600\n2 pay n=500")
      == "1 pay n=5\n2 pay n=600\n3 pay n=500\n"
    expect relayed(:server, "1 re=3 ack") == "1 re=2 ack\n"
    expect command("report").starts_with("""
      == bank, conversation 1: the client's version
      sent                      1 pay n=5
      sent (dropped)            2 pay n=500
      sent (their 2)            3 pay n=600
      resent (their 3)          2 pay n=500
      got                       1 re=2 ack
      ==
      """)
  })
}

test "typing `lose` twice loses two messages, by the lowest number first" with scenarios {
  with_relay(() => {
    begin_lesson(losses: ["client pay", "client pay"])
    expect relayed(:client, "1 pay\n1 pay\n1 pay") == "1 pay\n"
    expect receive("instructor") == """
      client sent: 1 pay
      lost from client by loss 1: 1 pay
      client resent: 1 pay
      lost from client by loss 2: 1 pay
      client resent: 1 pay
      server got: 1 pay

      """
    expect command("report").starts_with("""
      == bank, conversation 1: the client's version
      sent (dropped)            1 pay
      resent (dropped)          1 pay
      resent                    1 pay
      ==
      """)
  })
}

test "only a loss that ends with `again` takes a repeat" with scenarios {
  with_relay(() => {
    begin_lesson()
    expect relayed(:client, "1 pay") == "1 pay\n"
    for line in ["lose client pay", "lose client pay again"] { command(line) }
    expect relayed(:client, "1 pay") == ""
    expect receive("instructor") == "client resent: 1 pay\nlost from client by loss 2: 1 pay\n"
    expect relayed(:client, "1 pay") == "1 pay\n"
    expect receive("instructor") == "client resent: 1 pay\nserver got again: 1 pay\n"
    expect command("status") == running_with("loss 1: client pay\n")
    expect relayed(:client, "2 pay") == ""
    expect receive("instructor") == "client sent: 2 pay\nlost from client by loss 1: 2 pay\n"
    expect relayed(:client, "3 bye") == "2 bye\n"
  })
}

test "a loss is numbered, listed and cleared among the breakpoints" with scenarios {
  with_relay(() => {
    begin_lesson(breakpoints: ["client bye"])
    expect command("lose client pay") == "loss 2\nok\n"
    expect command("status") == running_with("breakpoint 1: client bye\nloss 2: client pay\n")
    expect command("clear 2") == "ok\n"
    for line in ["clear 2", "lose", "lose pay"] { expect is_refused(line) }
    expect relayed(:client, "1 pay") == "1 pay\n"
  })
}

test "a quoted kind with a space meets a breakpoint, and is seen by a loss's clause"
    with scenarios {
  with_relay(() => {
    begin_lesson(breakpoints: [`client "good bye" n=1`])
    expect relayed(:client, `1 "good bye" n=1`) == ""
    for line in ["set n=2", "continue"] { command(line) }
    expect receive("server") == "1 \"good bye\" n=2\n"

    for line in ["clear 1", `lose client b after client "good bye"`] { command(line) }
    expect relayed(:client, "2 b") == ""
    expect receive("instructor") == "client sent: 2 b\nlost from client by loss 2: 2 b\n"
  })
}

test "a kind is a whole word, and is compared with its quotes" with scenarios {
  with_relay(() => {
    begin_lesson(breakpoints: [`client "good`, "client bye"])
    expect not is_held(`1 "good bye" n=1`) and not is_held(`2 "bye"`)
    expect relayed(:client, `3 "good bye`) == ""
    expect receive("instructor").ends_with("held from client at breakpoint 1: 3 \"good bye\n")
  })
}

test "an unused loss goes with its instructor" with scenarios {
  with_relay(() => {
    begin_lesson(losses: ["client pay"])
    close("instructor")
    wait(1s)
    expect relayed(:client, "1 pay") == "1 pay\n"
  })
}

test "commands keep their order while a loss searches a long conversation" with scenarios {
  with_relay(() => {
    dial_in()
    _ = relayed(:client, List.filled_by(500, i => "{i + 1} tick").join("\n"))
    attach()
    for _ in 0..10 { command("lose any * after any login") }
    for line in ["lose any pay before any login", "pause"] { command(line) }
    expect relayed(:client, "501 pay\n502 pay\n503 pay") == ""
    command("step\nstep")
    expect receive("server") == "501 pay\n"
    expect command("status").ends_with("held from client: 503 pay\nok\n")
  })
}

const report_of_one_exchange = """
  == bank, conversation 1: the client's version
  sent                      1 ask
  got                       1 re=1 answer
  == bank, conversation 1: the server's version
  got                       1 ask
  sent                      1 re=1 answer
  == end of report

  """

fn exchange_once() {
  dial_in()
  _ = send("client", "1 ask\n")
  _ = send("server", "1 re=1 answer\n")
}

test "the report is given on request, and is sent and printed at the end" with scenarios {
  with_relay(() => {
    since = checkpoint()
    exchange_once()
    attach()
    expect send("instructor", "report\n") == "{report_of_one_exchange}ok\n"
    expect since.output() == ""
    expect send("instructor", "end\n")
      == "ok\nended: the instructor ended it\n{report_of_one_exchange}"
    expect since.output() == report_of_one_exchange
  })
}

test "conversations that end at once are each printed once, though a program has yet to read"
    with scenarios {
  with_relay(() => {
    rooms = ["bank", "shop"]
    lines = List.filled_by(6, i => "{i + 1} {"x".repeat(16_000)}\n").join("")
    for room in rooms {
      _ = send("server {room}", "server {room}\n")
      _ = send("client {room}", "client {room}\n{lines}")
    }

    since = checkpoint()
    told = simulate(only: [], () => tasks.map(rooms, room => {
      news = send("instructor {room}", "instructor {room} {token}\nend\n")
      "{news[news.find_or_end('=')..]}"
    }))

    expect told.all(report => report.ends_with("== end of report\n"))
    expect [told[0] + told[1], told[1] + told[0]].has(since.output())
  })
}

test "a shutdown prints the conversations that it cuts short" with scenarios {
  with_relay(() => {
    exchange_once()
    since = checkpoint()
    send_sigterm()
    expect since.output().replace("was disconnected\n", "") == report_of_one_exchange
  })
}

test "a shutdown doesn't let a held message go" with scenarios {
  with_relay(() => {
    attach()
    dial_in()
    command("break client withdraw")
    _ = send("client", "1 withdraw\n")
    since = checkpoint()
    send_sigterm()
    expect since.output().contains("sent (not delivered)      1 withdraw\n")
  })
}

// The order of arrival decides which connection a shutdown ends first.
test "a shutdown settles no message, and she's sent the report that's printed" with scenarios {
  with_relay(() => {
    her_turn = each(0..3)
    for turn, side in Side.all {
      if turn == her_turn { attach() }
      expect send("{side}", "{side} bank\n") == "ok\n"
    }

    if her_turn == 2 { attach() }
    command(each("status", "pause", "break any *"))
    _ = send("client", "1 ask\n2 more\n")
    _ = answer_to(each("status", "edit changed"))  // It's refused if nothing is held.
    _ = receive("server")
    report = command("report").trim_suffix("ok\n")

    since = checkpoint()
    shut_down_promptly()
    expect since.output().replace("was disconnected\n", "") == report
    expect receive_last("server") == ""
    expect receive_last("instructor").ends_with(since.output())
  })
}

test "a long queue is passed on in full, before the hang-up behind it" with scenarios {
  with_relay(() => {
    lines = List.filled_by(500, i => "{i + 1} tick\n").join("")
    _ = send("client", "client bank\n{lines}")
    close("client")
    reply = write_bytes("server", "server bank\n", 1s)
    expect reply.bytes() == "ok\n{lines}" and reply.is_closed()
  })
}

// Each program sends all that it has before it reads, which is often more than a connection holds.
test "whatever is waiting for a program, it may send any amount before it reads" (seed: u64)
    with scenarios {
  with_relay(() => {
    var rng = random.new(seed)
    (requests, replies) = (random_burst(edit rng), random_burst(edit rng))
    bad_lines = "\n".repeat(rng.below(2000))
    expect send("client", "client bank\n{requests}") == "ok\n"

    heard = send("server", "server bank\n{bad_lines}{replies}").lines()
    expect heard.filter(line => not line.starts_with("error ")) == "ok\n{requests}".lines()
    expect heard.count(line => line.starts_with("error ")) == bad_lines.size
    expect receive("client") == replies
  })
}

fn random_burst(edit rng: random.Rng) -> Text {
  List.filled_by(rng.below(40), i => "{i + 1} {"x".repeat(1 + rng.below(16_384))}\n").join("")
}

test "an instructor who stops reading holds up nobody, and misses nothing" with scenarios {
  with_relay(() => {
    attach()
    dial_in()
    lines = List.filled_by(20, i => "{i + 1} {"x".repeat(10_000)}\n")
    for line in lines {
      _ = write_bytes("client", line, 10ms)
      expect receive("server") == line
    }

    expect receive("instructor")
      == "client joined\nserver joined\n"
        + lines.map(line => "client sent: {line}server got: {line}").join("")
  })
}

// The client sends far more than her connection holds, while she reads none of it.
fn leave_her_behind() {
  for number in 1..=20 {
    _ = write_bytes("client", "{number} {"x".repeat(10_000)}\n", 10ms)
    _ = receive("server")
  }
}

// Returns all that she's told. After one read, she waits for the command to reach the relay.
fn order_while_behind(line: Str) -> Text {
  early = scenarios.write_bytes_until("instructor", "{line}\n", 0s, _ => true).bytes()
  wait(1s)
  early.utf8_lossy() + receive("instructor")
}

test "her `pause` doesn't wait until she has caught up" with scenarios {
  with_relay(() => {
    begin_lesson()
    leave_her_behind()
    news = order_while_behind("pause")
    expect news.find_bytes("\nok\n") is some(at) and at < news.size / 2
  })
}

// Sends a command, and returns how many bytes of news came before its answer, and the answer.
fn answer_among_news(typed: Str) -> (Int, Text) {
  lines = order_while_behind(typed).lines()
  at = lines.find_where(line => line == "ok" or line.starts_with("error ")) else panic("no answer")
  (lines[..at].sum(line => line.size), lines[at])
}

// The 64 KB that she reads as she sends, the 64 KB that refill her connection, and a page of news.
const most_news_ahead = 192 << 10

test "however far behind she is, any command is answered next" with scenarios {
  with_relay(() => {
    begin_lesson()
    leave_her_behind()
    typed = each("break any *", "insert server hi", "status", "end", "drop", "nonsense")
    (news_size, answer) = answer_among_news(typed)
    expect news_size < most_news_ahead
    expect (answer == "ok") == (typed is not "drop" | "nonsense")
  })
}

test "while she's being shown one conversation, no command acts on the next" with scenarios {
  with_relay(() => {
    begin_lesson()
    leave_her_behind()

    // Attaching again skips the live view, so then it's the report that she's behind with.
    if each(false, true) {
      close("instructor")
      attach()
    }

    for side in Side.all { close("{side}") }
    wait(1s)
    dial_in()
    (_, answer) = answer_among_news(each("end", "pause", "insert server hi"))
    expect answer == "error the conversation ended or changed hands before that arrived"
    _ = send("client", "1 again\n")
    expect receive("server") == "1 again\n"
  })
}

test "an unfinished line times out, and the other side hears just a hang-up" with scenarios {
  with_relay(() => {
    dial_in()
    _ = send("client", part_of_a_line())
    wait(61s)
    expect receive_last("client") == "error timed out waiting for the end of a line\n"
    expect receive_last("server") == ""
  })
}

// These sizes are on either side of the longest line, and of twice that.
fn part_of_a_line() -> Text {
  "x".repeat(each(1, 16_448, 16_449, 16_450, 32_896, 32_898, 100_000))
}

test "partway through any line, a program is still given messages, and the line is refused once"
    with scenarios {
  with_relay(() => {
    dial_in()
    var answers = send("client", part_of_a_line())
    _ = send("server", "1 ask\n")
    expect receive("client") == "1 ask\n"

    answers += send("client", "1 tail\n1 re=1 answer\n")
    expect answers.starts_with("error ") and answers.count("\n") == 1
    expect receive("server") == "1 re=1 answer\n"
  })
}

test "partway through any line, she's still told the news, and the line is refused once"
    with scenarios {
  with_relay(() => {
    attach()
    var answers = send("instructor", part_of_a_line())
    dial_in()
    expect receive("instructor") == "client joined\nserver joined\n"

    answers += send("instructor", "end\n")
    expect answers.starts_with("error ") and answers.count("\n") == 1
    expect send("instructor", "pause\n") == "ok\npaused\n"
  })
}

test "`end` disconnects a program that forgets to end its lines" with scenarios {
  with_relay(() => {
    begin_lesson()
    expect send("client", "1 hello".repeat(3000))
      == "error a message's body is at most 16384 bytes\n"
    command("end")
    expect write_bytes("client", "1 hello", 1s).is_closed()
  })
}

test "old programs that stay connected delay no report or newcomer, and aren't heard"
    with scenarios {
  with_relay(() => {
    since = checkpoint()
    begin_lesson()
    expect relayed(:client, "1 a") == "1 a\n"
    news = command("end")
    expect since.output().ends_with("== end of report\n") and news.ends_with(since.output())
    for side in Side.all { expect send("new {side}", "{side} bank\n") == "ok\n" }

    expect receive_last("client") == ""
    expect send("server", "1 re=1 late\n") == ""
    expect send("new client", "1 b\n") == "" and receive("new server") == "1 b\n"
    command("end")
    expect not since.output().contains("late")
  })
}

// Returns the server's socket, with these lines left to read and its conversation over. A scene's
// own connections can't read just a little at a time.
fn end_with_unread(lines: Str, is_redial: Bool) -> net.Conn {
  server = net.connect("127.0.0.1", scenarios.port)
  server.add("server bank\n".bytes)
  expect read_at_most(server, 3) == "ok\n"
  expect send("client", "client bank\n{lines}") == "ok\n"
  if is_redial {
    close("client")
    wait(1s)
    expect send("new client", "client bank\n") == "ok\n"
  } else {
    attach()
    command("end")
  }

  server
}

// Returns none at the end of the stream.
fn read_at_most(socket: net.Conn, size: Int) -> Text? {
  var bytes = List<u8>()
  outcome = Net.read(socket, edit bytes, size)
  if outcome is :closed { return none }
  expect outcome is :ok(_)
  bytes.utf8_lossy()
}

test "after the end, a program that keeps reading gets just its messages, whatever it sends" (
  seed: u64,
) with scenarios {
  with_relay(() => {
    var rng = random.new(seed)
    lines = random_burst(edit rng)
    server = end_with_unread(lines, is_redial: rng.below(2) == 0)

    chatter = ["", "1 re=1 ack\n", "garbled\n", "unfinished", "{"x".repeat(20_000)}\n"]
    var heard = ""
    while read_at_most(server, 40_000) is some(piece) {
      heard.add(piece)
      wait(1s * rng.below(20))
      server.add(chatter[rng.below(chatter.size)].bytes)
    }

    expect heard == lines
  })
}

test "a program has 10 minutes from the end, whether or not its messages have all been written"
    with scenarios {
  with_relay(() => {
    lines = List.filled_by(each(1, 100), i => "{i + 1} {"x".repeat(16_000)}\n").join("")
    server = end_with_unread(lines, is_redial: each(false, true))
    since = checkpoint()
    var heard = List<u8>()
    while Net.write(server, "1 re=1 ack\n") is :sent {
      expect checkpoint().at - since.at < 615_000
      _ = Net.read(server, edit heard, 2000)
      wait(1s)
    }

    expect checkpoint().at - since.at > 598_000
  })
}

test "a shutdown doesn't wait for a program whose conversation has ended" with scenarios {
  with_relay(() => {
    server = end_with_unread("1 a\n", is_redial: each(false, true))
    shut_down_promptly()
    expect read_at_most(server, 100) == "1 a\n" and read_at_most(server, 100) is none
  })
}

// Plays a model's steps over connections, and keeps what each program has read.
type Classroom {
  model: Model = Model(),
  heard: Both<Text> = Both { client: "", server: "" },
  instructor: Int = 0,  // the number of her connection
}

fn Classroom.her(self) -> Text { "instructor {@instructor}" }

fn Classroom.attach_next(edit self) {
  @instructor += 1
  attach(@her())
}

// Returns all that the instructor is told.
fn Classroom.perform(edit self, act: Act) -> Text {
  match act {
    :say(from, line, has_crlf, outcome) => {
      reply = send("{from}", line + if has_crlf { "\r\n" } else { "\n" })
      news = receive(@her())
      match outcome {
        :queued => expect reply == "" and news.starts_with("{from} sent: {line}\n")
        :queued_again => expect reply == "" and news.starts_with("{from} resent: {line}\n")
        :shown_to_her => expect reply == "" and news == "{from} replied to you: {line}\n"
        :refused => {
          expect reply.starts_with("error ") and reply.count("\n") == 1
          expect news == "{from} was refused ({reply.trim_prefix("error ").trim()}): {line}\n"
        }
      }

      return news
    }
    :order(line, is_accepted) => {
      news = send(@her(), "{line}\n")
      expect news.lines().has("ok") == is_accepted and news.starts_with("error ") != is_accepted
      return news
    }
    :dial(side, true) => expect send("{side}", "{side} bank\n") == "ok\n"
    :dial(side, false) => {
      expect send("another", "{side} bank\n") == "error that seat is taken\n"
      close("another")
    }
    :leave => {
      close(@her())
      wait(1s)
      @attach_next()
    }
    :hand_over => {
      replaced = @her()
      @attach_next()
      close(replaced)
    }
    :hang_up(_) | :cut_off(_) | :time_out | :nothing => panic("a scene can't take this step")
  }

  receive(@her())
}

fn Classroom.take_step(edit self, step: Step) {
  (number, since) = (@model.current(), checkpoint())
  lost_before = @model.told_of_losses(number).size
  act = @model.take_step(step)
  if step is :resend(_, _) and act is :nothing { return }  // It has sent nothing yet.
  news = @perform(act)
  expect news.lines().filter(line => line.starts_with("lost from ")).join("\n")
    == @model.told_of_losses(number)[lost_before..].join("\n")
  if step is :end {
    expect news.ends_with(@model.report("bank", number))
    expect since.output() == @model.report("bank", number)
    for side in Side.all {
      expect receive_last("{side}") == ""
      close("{side}")
      @heard.of(side).clear()
    }
  } else if step is not :dial(_) {
    for side in Side.all {
      @heard.of(side).add(receive("{side}"))
      expect @heard.of(side) == @model.stream(number, side)
    }
  }
}

// A scene can't close just one direction of a connection, so here a program only goes on `end`.
// room.tests compares hang-ups with the model.
test "what the programs read, and what she's told, agree with the model" (seed: u64)
    with scenarios {
  with_relay(() => {
    var classroom = Classroom {}
    attach(classroom.her())
    for step in lesson(seed, 100) + [Step.leave, :end] {
      if step is :hang_up(_) | :cut_off(_) | :time_out { continue }
      classroom.take_step(step)
      if step is :end {
        for side in Side.all { classroom.take_step(:dial(side)) }
      }
    }
  })
}

test "a drop that races with a takeover either counts and is seen, or is refused" with scenarios {
  with_relay(() => {
    dial_in()
    attach("first")
    command("pause", on: "first")
    _ = send("client", "1 a\n")
    (_, greeting) = simulate(only: [], () => {
      tasks.all(() => send("first", "drop\n"), () => send("second", "instructor bank {token}\n"))
    })

    command("continue", on: "second")
    expect receive("server") == if greeting.contains("held from client") { "1 a\n" } else { "" }
  })
}

test "if she leaves just as messages meet her breakpoint, none is left waiting" with scenarios {
  with_relay(() => {
    begin_lesson(breakpoints: ["any *"])
    (client_heard, server_heard, _) = simulate(only: [], () => {
      tasks.all(
        () => send("client", "1 a\n2 b\n"),
        () => send("server", "1 c\n"),
        () => close("instructor"),
      )
    })

    expect client_heard + receive("client") == "1 c\n"
    expect server_heard + receive("server") == "1 a\n2 b\n"
  })
}

test "of messages that race for one loss, just one is lost, and she's told which" with scenarios {
  with_relay(() => {
    begin_lesson(losses: ["any *"])
    (client_heard, server_heard) = simulate(only: [], () => {
      tasks.all(() => send("client", "1 a\n"), () => send("server", "1 b\n"))
    })

    heard = client_heard + receive("client") + server_heard + receive("server")
    told = receive("instructor").lines().filter(line => line.starts_with("lost ")).join("\n")
    expect (heard, told) is ("1 b\n", "lost from client by loss 1: 1 a")
      | ("1 a\n", "lost from server by loss 1: 1 b")
  })
}

test "a `clear` that races with a message either saves it, or is refused" with scenarios {
  with_relay(() => {
    begin_lesson(losses: ["client a"])
    (_, answer) = simulate(only: [], () => {
      tasks.all(() => send("client", "1 a\n"), () => send("instructor", "clear 1\n"))
    })

    news = (answer + receive("instructor")).lines()
    expect receive("server") == if news.has("ok") { "1 a\n" } else { "" }
    expect news.has("lost from client by loss 1: 1 a") != news.has("ok")
  })
}

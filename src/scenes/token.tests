// Which tokens the relay starts with, and what a caller without the token can do.
import random
import server/scenarios { checkpoint, write_bytes }
import ../main { with_token, with_token_unstarted }
import ./helpers { attach, begin_lesson, command, dial_in, receive, send, token, with_relay }

// The relay has to exit as it does for a bad setting, without listening or showing the token.
fn expect_bad_token(secret: Str, reason: Str = "it needs at least 16 bytes") {
  with_token_unstarted(secret, () => {
    since = checkpoint()
    scenarios.start(["--listen", "127.0.0.1:8090"])
    expect since.exit_codes() == [2] and since.output() == ""
    expect since.log_lines() == ["error: INSTRUCTOR_TOKEN: {reason}"]
  })
}

// All that callers without the token are told when they try her greeting and her commands.
fn outsider_transcript(name: Str) -> List<Text> {
  commands = "status\nreport\ncontinue\n"
  greetings = [
    "instructor bank",
    "instructor bank {token[1..]}",
    "instructor bank {token.upper_ascii()}",
    "instructor b@nk {token}",
    "client {name}",
  ]

  List.filled_by(greetings.size, i => send("{name}{i}", "{greetings[i]}\n{commands}"))
}

test "a token of 15 bytes is a bad setting" with scenarios { expect_bad_token("123456789012345") }

test "an empty token is told how long to be" with scenarios {
  expect_bad_token("", "it isn't set, and needs at least 16 bytes")
}

test "a token of 16 bytes lets her in" with scenarios {
  with_token("1234567890123456", () => {
    expect send("instructor", "instructor bank 1234567890123456\n").ends_with("ok\n")
  })
}

test "it's the number of bytes that makes a token long enough, whatever they are" with scenarios {
  secret = each("x", "é", "語").repeat(each(1..=17))
  if secret.size < 16 { return expect_bad_token(secret) }
  with_token(secret, () => {
    expect send("instructor", "instructor bank {secret}\n").ends_with("ok\n")
  })
}

test "a passphrase works as the token" with scenarios {
  with_token("correct horse battery staple", () => {
    expect send("instructor", "instructor bank correct horse battery staple\n").ends_with("ok\n")
  })
}

// The relay starts with any token of 16 to 16,384 bytes that has no space at either end.
test "any token that the relay starts with lets her in, and no other does" (seed: u64)
    with scenarios {
  var rng = random.new(seed)
  pieces = ["a", "Z", " ", "  ", "\"", "\\", "=", ",", "é"]
  middle = List.filled_by(rng.below(40), _ => pieces[rng.below(pieces.size)]).join("")
  secret = "x".repeat(if rng.below(2) == 0 { 16 } else { 16_383 - middle.size }) + middle + "y"
  with_token(secret, () => {
    greeting = "instructor {"r".repeat(64)}"
    expect send("right", "{greeting} {secret}\r\n").ends_with("ok\n")
    for index, wrong in ["x{secret}", "{secret} y", secret.replace("y", "")] {
      expect send("wrong {index}", "{greeting} {wrong}\n") == "error wrong token\n"
    }
  })
}

test "a wrong token shows nothing, and doesn't unseat the instructor" with scenarios {
  with_relay(() => {
    attach()
    reply = write_bytes("snoop", "instructor bank {token}x\n", 1s)
    expect reply.bytes() == "error wrong token\n" and reply.is_closed()
    dial_in()
    expect receive("instructor") == "client joined\nserver joined\n"
  })
}

test "without the token, a room that's in use looks like an empty one, and stays as it was"
    with scenarios {
  with_relay(() => {
    since = checkpoint()
    when_empty = outsider_transcript("early")
    begin_lesson(breakpoints: ["client login"])
    _ = send("client", "1 login password=hunter2\n")
    _ = receive("instructor")

    expect outsider_transcript("late") == when_empty
    expect when_empty.all(reply => reply.contains("error") and not reply.contains(token))
    expect receive("instructor") == "" and receive("server") == ""
    expect since.places_reached(token).is_empty() and since.places_reached("hunter2").is_empty()
  })
}

test "a program can't use her commands in its own room" with scenarios {
  with_relay(() => {
    begin_lesson()
    command("pause")
    _ = send("client", "1 secret\n")
    line = each("continue", "status", "report", "instructor bank {token}")
    expect send("server", "{line}\n")
      == "error a message's number or reference is 1, 2, 3 and so on, with no leading zero\n"
  })
}

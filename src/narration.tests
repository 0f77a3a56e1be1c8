import ./helpers { begun, order, say }

test printable {
  "plain é"       => "plain é"
  "a\u{1b}[2Jb\r" => `a\u{1b}[2Jb\u{0d}`
  "\u{202e}"      => `\u{202e}`
}

test "she's told what became of each message, with a program's control characters escaped" {
  var session = begun()
  order(edit session, "break client *")
  for line in ["1 a\u{7}", "2 b"] { say(edit session, :client, line) }
  expect status(session).ends_with("held from client at breakpoint 1: 1 a\\u\{07}\n")

  for line in ["drop", "edit c", "continue", "insert client re=1 d"] { order(edit session, line) }
  session.disconnect(:server)
  expect live_page(session, 2).lines == """
    client sent: 1 a\\u\{07}
    held from client at breakpoint 1: 1 a\\u\{07}
    client sent: 2 b
    dropped from client: 1 a\\u\{07}
    held from client: 2 b
    running
    server got (edited): 1 c
    client got (inserted): 1 re=1 d
    server was disconnected

    """
}

test "each copy is told as it was at its turn, however late she reads of it" {
  var session = begun()
  order(edit session, "pause")
  for _ in 0..4 { say(edit session, :client, "1 a") }
  for line in ["drop", "edit b", "step"] { order(edit session, line) }
  expect status(session).ends_with("with 2 messages waiting\nheld repeat from client: 1 a\n")

  for line in ["drop", "continue"] { order(edit session, line) }
  expect live_page(session, 3).lines == """
    client sent: 1 a
    held from client: 1 a
    client resent: 1 a
    client resent: 1 a
    client resent: 1 a
    dropped from client: 1 a
    held from client: 1 a
    server got (edited): 1 b
    held repeat from client: 1 a
    dropped from client: 1 a
    held repeat from client: 1 a
    running
    server got again: 1 b

    """
}

test "an edited message is tested and lost as its sender wrote it, and the edit is forgotten" {
  var session = begun()
  order(edit session, "pause")
  for _ in 0..2 { say(edit session, :client, "1 a\u{7}") }
  for line in ["edit b", "lose any b", "lose any *", "continue"] { order(edit session, line) }
  expect live_page(session, 6).lines == """
    running
    lost from client by loss 2: 1 a\\u\{07}
    server got: 1 a\\u\{07}

    """
}

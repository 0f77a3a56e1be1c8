import ./conversation { Misnumbered }
import ./helpers { all_texts, begun, inbox, order, plain_words, say }
import ./session { Refusal }

fn holding(line: Str) -> Session {
  var session = begun()
  order(edit session, "pause")
  say(edit session, :client, line)
  session
}

test "edits add up, and take effect when the message is passed on" {
  var session = holding("1 pay amount=5 to=ann")
  expect order(edit session, "set amount=-1") == "edited to: pay amount=-1 to=ann\n"
  order(edit session, "unset to")
  order(edit session, `set memo="a b"`)
  expect order(edit session, "status").ends_with("edited to: pay amount=-1 memo=\"a b\"\n")
  expect inbox(session, :server).is_empty()

  order(edit session, each("step", "continue"))
  expect inbox(session, :server) == [`1 pay amount=-1 memo="a b"`]
}

// Returns the body that the server gets after the command, or none if that was refused.
fn body_after(body: Str, command: Str) -> Text? {
  var session = holding("1 {body}")
  order(edit session, command) catch _ {
    expect session.held is some(held) and held.edited is none
    return none
  }

  order(edit session, "step")
  inbox(session, :server)[0].trim_prefix("1 ")
}

fn bodies_with_quotes() -> List<Text> {
  all_texts([" a=1", ` a=5"`, ` b=5"`, `  b="x a=2"`, ` b=\"`, ` a="x y"`], 3)
    .map(fields => "cut{fields}")
}

test "whatever the quotes, `set` changes just its field, and is refused only if it can't" {
  for body in bodies_with_quotes() {
    for field in ["a=3", `a=3"`, `a="p q"`, `a="p\"`, `a=\"`] {
      words = plain_words(body)
      var wanted = words.map(word => if word.starts_with("a=") { "{field}" } else { word })
      wanted.push_unique("{field}")
      if body_after(body, "set {field}") is some(given) {
        expect plain_words(given) == wanted
      } else {
        expect plain_words(wanted.join(" ")) != wanted
      }
    }
  }
}

test "whatever the quotes, `unset` removes just its field" {
  for body in bodies_with_quotes() {
    words = plain_words(body)
    kept = words.filter(word => not word.starts_with("a="))
    expect body_after(body, "unset a") == if kept == words { none } else { kept.join(" ") }
  }
}

test "a stray quote in a command is an ordinary character" {
  expect body_after("cut", `edit cut size=5" n=2`) == `cut size=5" n=2`
  expect body_after("cut", each(`set memo="a b`, `edit cut size=5" re=1`)) is none

  var session = begun()
  expect order(edit session, `insert server cut size=5" re=1`) fails BadLine.bad_body
  order(edit session, `break client cut size=5" after client pay`)
  for line in [`1 cut size=5"`, "2 pay", `3 cut size=5"`] { say(edit session, :client, line) }
  expect session.held?.serial == 3
}

test "whatever follows the held message's number in an `edit`, she's told to leave it out" {
  var session = begun()
  say(edit session, :server, "1 ask")
  order(edit session, "pause")
  say(edit session, :client, "1 re=1 ack")
  typed = each("1", "1  nack", "1 re=1 nack", "1 {"x".repeat(16_384)}")
  expect order(edit session, "edit {typed}") fails BadCommand.begins_with_number
  expect session.held is some(held) and held.edited is none
}

test "an edit can't forge a reference" {
  var session = holding("1 pay")
  expect order(
    edit session,
    each("edit re=1 pay", "edit pay re=1", "set re=1"),
  ) fails BadLine.bad_body
}

test "a command that can't apply says why" {
  var session = Session()
  expect order(edit session, each("drop", "edit a", "set a=1")) fails Refusal.nothing_held
  expect order(edit session, "insert client hi") fails Refusal.unreachable(:client)
  expect order(
    edit session,
    each("edit", "set a", "insert ann hi", "insert client", "drop 2"),
  ) fails BadCommand.unknown

  session = holding("1 pay")
  expect order(edit session, "unset to") fails BadCommand.no_such_field
  expect order(edit session, "insert client re=2 ok") fails Misnumbered.never_sent(2)
}

test "nothing can be inserted after a hang-up has been passed on" {
  var session = begun()
  session.hang_up(:client)
  expect order(edit session, "insert server hi") fails Refusal.unreachable(:server)
  order(edit session, "insert client hi")
  expect inbox(session, :client) == ["1 hi"]
}

test "`repeat` gives the very same line, ahead of what's held, and uses up no number" {
  var session = holding("1 lost")
  expect session.hear(:client, "2 pay n=5", true) is none
  say(edit session, :client, "3 bye")
  for line in ["drop", "set n=9", "step", "repeat server 1", "step"] { order(edit session, line) }
  expect inbox(session, :server) == ["1 pay n=9", "1 pay n=9", "2 bye"]
  expect session.conversation.received(:server, 2).message.line() == "1 pay n=9\r\n"
}

test "a repeat can't be named by a number that its receiver never saw" {
  var session = begun()
  say(edit session, :client, "1 pay")
  order(edit session, "repeat server 1")
  expect session.conversation.changes == 1
  expect order(edit session, "repeat server 2") fails Misnumbered.nothing_to_repeat(2)
  expect session.hear(:server, "1 re=2 ack", false) is not none
  expect order(
    edit session,
    each("repeat", "repeat server", "repeat any 1", "repeat server 01", "repeat server 1 1"),
  ) fails BadCommand.unknown
}

test "`repeat` is refused where an insert would be" {
  var session = begun()
  say(edit session, :client, "1 pay")
  say(edit session, :server, "1 re=1 ack")
  session.hang_up(:client)
  expect order(edit session, "repeat server 1") fails Refusal.unreachable(:server)
  order(edit session, "repeat client 1")
  session.disconnect(:client)
  expect order(edit session, "repeat client 1") fails Refusal.unreachable(:client)
  expect inbox(session, :client) == ["1 re=1 ack", "1 re=1 ack"]
}

test "a held repeat can be passed on or dropped, but not changed" {
  var session = holding("1 pay n=5")
  for _ in 0..3 { say(edit session, :client, "1 pay n=5") }
  for line in ["set n=9", "step"] { order(edit session, line) }
  expect order(
    edit session,
    each("set n=1", "unset n", "edit bye", "edit 1 bye"),
  ) fails Refusal.repeat_held
  for line in ["drop", "step", "continue"] { order(edit session, line) }
  expect inbox(session, :server) == List.filled(3, "1 pay n=9")
}

test "a long search for a held message's loss is spread over slices, and nothing passes meanwhile" {
  var session = begun()
  for number in 1..=3000 { say(edit session, :client, "{number} tick") }
  say(edit session, :client, "3001 login")
  for line in ["break any pay", "lose any pay after any login"] { order(edit session, line) }
  say(edit session, :client, "3002 pay")
  expect parse_command("drop").prepare(edit session)

  command = parse_command(each("step", "continue"))
  expect not command.prepare(edit session)
  while not command.prepare(edit session) { expect session.held?.serial == 3002 }
  _ = command.apply(edit session)
  expect session.conversation.fate(:client, 3002) is some(:dropped)
}

import ./conversation { Misnumbered }
import ./helpers { begun, inbox, order, say }
import ./session { Refusal }

fn holding(line: Str) -> Session {
  var session = begun()
  order(edit session, "pause")
  say(edit session, :client, line)
  session
}

test "edits add up, and take effect when the message is passed on" {
  var session = holding("1 pay amount=5 to=ann")
  expect order(edit session, "set amount=-1") == "edited to: pay amount=-1 to=ann\n"
  order(edit session, "unset to")
  order(edit session, `set memo="a b"`)
  expect order(edit session, "status").ends_with("edited to: pay amount=-1 memo=\"a b\"\n")
  expect inbox(session, :server).is_empty()

  order(edit session, each("step", "continue"))
  expect inbox(session, :server) == [`1 pay amount=-1 memo="a b"`]
}

test "an edit can't forge a reference" {
  var session = holding("1 pay")
  expect order(
    edit session,
    each("edit re=1 pay", "edit pay re=1", "set re=1"),
  ) fails BadLine.bad_body
}

test "a command that can't apply says why" {
  var session = Session()
  expect order(edit session, each("drop", "edit a", "set a=1")) fails Refusal.nothing_held
  expect order(edit session, "insert client hi") fails Refusal.unreachable(:client)
  expect order(
    edit session,
    each("edit", "set a", "insert ann hi", "insert client", "drop 2"),
  ) fails BadCommand.unknown

  session = holding("1 pay")
  expect order(edit session, "unset to") fails BadCommand.no_such_field
  expect order(edit session, "insert client re=2 ok") fails Misnumbered.never_sent(2)
}

test "nothing can be inserted after a hang-up has been passed on" {
  var session = begun()
  session.hang_up(:client)
  expect order(edit session, "insert server hi") fails Refusal.unreachable(:server)
  order(edit session, "insert client hi")
  expect inbox(session, :client) == ["1 hi"]
}

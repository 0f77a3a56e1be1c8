import ./helpers { begun, inbox, order, say }
import ./session { Session }

fn held_number(session: Session) -> Int? {
  held = try session.held
  session.conversation.sent(held.from, held.serial).number
}

test "a breakpoint holds the message that meets it, and all that come after" {
  var session = begun()
  expect order(edit session, "break client pay amount>100") == "breakpoint 1\n"
  for line in ["1 pay amount=100", "2 pay amount=101", "3 bye"] { say(edit session, :client, line) }
  say(edit session, :server, "1 re=1 ok")
  expect held_number(session) == 2
  expect inbox(session, :server) == ["1 pay amount=100"] and inbox(session, :client).is_empty()

  order(edit session, "continue")
  expect inbox(session, :server).size == 3 and inbox(session, :client).size == 1
}

test "`continue` never runs past a breakpoint that hasn't been announced" {
  var session = begun()
  order(edit session, "break any pay")
  for line in ["1 pay", "2 pay"] { say(edit session, :client, line) }
  order(edit session, each("drop", "step"))
  order(edit session, "continue")
  expect held_number(session) == 2 and session.held?.breakpoint == 1
}

test "`after` counts a dropped message, but not the message itself or a later one" {
  var session = begun()
  order(edit session, "pause")
  for line in ["1 get", "2 get", "3 get"] { say(edit session, :client, line) }
  order(edit session, "break client get after client get")
  order(edit session, each("drop", "status"))
  order(edit session, "continue")
  expect held_number(session) == 2
}

test "`before` stops holding once such a message has been sent" {
  var session = begun()
  order(edit session, "break client pay before server welcome")
  say(edit session, :client, "1 pay")
  expect held_number(session) == 1
  order(edit session, "continue")
  say(edit session, :server, "1 welcome")
  say(edit session, :client, "2 pay")
  expect held_number(session) is none
}

test "`answering` follows a reference through the renumbering" {
  var session = begun()
  order(edit session, "break server * answering client pay")
  order(edit session, "insert server pay")
  for line in ["1 hello", "2 pay"] { say(edit session, :client, line) }
  for line in ["1 news", "2 re=1 ok", "3 re=2 ok", "4 re=3 ok"] { say(edit session, :server, line) }
  expect held_number(session) == 4
}

test "the next session keeps the breakpoints, and searches its own history" {
  var session = begun()
  order(edit session, "break client pay after client login")
  for line in ["1 a", "2 b", "3 pay"] { say(edit session, :client, line) }

  session = session.successor()
  for side in Side.all { session.join(side) }
  for line in ["1 login", "2 pay"] { say(edit session, :client, line) }
  expect held_number(session) == 2
}

test "breakpoints are listed, cleared and limited" {
  var session = begun()
  for _ in 0..100 { order(edit session, "break any pay") }
  expect order(edit session, "break any *") fails BadBreakpoint.too_many
  for number in 1..100 { order(edit session, "clear {number}") }
  expect order(edit session, "clear 1") fails BadBreakpoint.no_such_number
  expect order(edit session, "break any pay when any *") fails BadBreakpoint.bad_clause
  expect session.breakpoints.lines() == ["breakpoint 100: any pay"]
}

test "a long search is spread over several slices, and nothing passes meanwhile" {
  var session = begun()
  for number in 1..=3000 { say(edit session, :client, "{number} tick") }
  say(edit session, :client, "3001 login")
  order(edit session, "break any pay after any login")
  say(edit session, :client, "3002 pay")
  session.hang_up(:client)
  expect session.has_backlog() and not session.seats.server.is_closed

  while session.has_backlog() { session.advance() }
  expect held_number(session) == 3002 and inbox(session, :server).size == 3001
}

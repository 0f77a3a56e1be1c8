import ./helpers { begun, inbox, order, say }
import ./pattern { BadPattern }
import ./session { Session }

fn held_number(session: Session) -> Int? {
  held = try session.held
  session.conversation.sent(held.from, held.serial).number
}

test "a breakpoint holds the message that meets it, and all that come after" {
  var session = begun()
  expect order(edit session, "break client pay amount>100") == "breakpoint 1\n"
  for line in ["1 pay amount=100", "2 pay amount=101", "3 bye"] { say(edit session, :client, line) }
  say(edit session, :server, "1 re=1 ok")
  expect held_number(session) == 2
  expect inbox(session, :server) == ["1 pay amount=100"] and inbox(session, :client).is_empty()

  order(edit session, "continue")
  expect inbox(session, :server).size == 3 and inbox(session, :client).size == 1
}

test "`continue` never runs past a breakpoint that hasn't been announced" {
  var session = begun()
  order(edit session, "break any pay")
  for line in ["1 pay", "2 pay"] { say(edit session, :client, line) }
  order(edit session, each("drop", "step"))
  order(edit session, "continue")
  expect held_number(session) == 2 and session.held?.breakpoint == 1
}

test "`after` counts a dropped message, but not the message itself or a later one" {
  var session = begun()
  order(edit session, "pause")
  for line in ["1 get", "2 get", "3 get"] { say(edit session, :client, line) }
  order(edit session, "break client get after client get")
  order(edit session, each("drop", "status"))
  order(edit session, "continue")
  expect held_number(session) == 2
}

test "`before` stops holding once such a message has been sent" {
  var session = begun()
  order(edit session, "break client pay before server welcome")
  say(edit session, :client, "1 pay")
  expect held_number(session) == 1
  order(edit session, "continue")
  say(edit session, :server, "1 welcome")
  say(edit session, :client, "2 pay")
  expect held_number(session) is none
}

test "`answering` follows a reference through the renumbering" {
  var session = begun()
  order(edit session, "break server * answering client pay")
  order(edit session, "insert server pay")
  for line in ["1 hello", "2 pay"] { say(edit session, :client, line) }
  for line in ["1 news", "2 re=1 ok", "3 re=2 ok", "4 re=3 ok"] { say(edit session, :server, line) }
  expect held_number(session) == 4
}

test "the next session keeps the breakpoints, and searches its own history" {
  var session = begun()
  order(edit session, "break client pay after client login")
  for line in ["1 a", "2 b", "3 pay"] { say(edit session, :client, line) }

  session = session.successor()
  for side in Side.all { session.join(side) }
  for line in ["1 login", "2 pay"] { say(edit session, :client, line) }
  expect held_number(session) == 2
}

test "breakpoints are listed, cleared and limited" {
  var session = begun()
  for _ in 0..100 { order(edit session, "break any pay") }
  expect order(edit session, "break any *") fails BadTrap.too_many
  for number in 1..100 { order(edit session, "clear {number}") }
  expect order(edit session, "clear 1") fails BadTrap.no_such_number
  expect order(edit session, "break any pay when any *") fails BadTrap.bad_clause
  expect session.traps.lines() == ["breakpoint 100: any pay"]
}

test "a long search is spread over several slices, and nothing passes meanwhile" {
  var session = begun()
  for number in 1..=3000 { say(edit session, :client, "{number} tick") }
  say(edit session, :client, "3001 login")
  order(edit session, "break any pay after any login")
  say(edit session, :client, "3002 pay")
  session.hang_up(:client)
  expect session.has_backlog() and not session.seats.server.is_closed

  while session.has_backlog() { session.advance() }
  expect held_number(session) == 3002 and inbox(session, :server).size == 3001
}

test "`again` ends a condition after a whole pattern, and is a kind where one is needed" {
  for condition in ["any *", "any again", "any * after any again", "any * a=again"] {
    expect not parse_condition(condition).is_for_repeats
    expect parse_condition("{condition} again").is_for_repeats
  }

  expect parse_condition(
    each("any * again again", "any * again a=1", "any * again after any *", "any * Again")
  ) fails BadTrap.bad_clause
  expect parse_condition(
    each("again", "again any *", "any * after again")
  ) fails BadPattern.no_side_and_kind
}

test "`again` tests a repeat as its sender wrote and numbered it" {
  var session = begun()
  for line in ["insert server ping", "pause"] { order(edit session, line) }
  say(edit session, :client, "1 pay n=5")
  for line in ["edit bye", "continue", "break any bye again", "break any * #=2 again"] {
    order(edit session, line)
  }

  order(edit session, "break client pay n=5 #=1 after server ack again")
  say(edit session, :client, "1 pay n=5")
  expect held_number(session) is none
  say(edit session, :server, "1 re=2 ack")
  say(edit session, :client, "1 pay n=5")
  expect session.held?.breakpoint == 3
}

test "`again` holds neither a resend that's new to its receiver, nor her own repeat" {
  var session = begun()
  for line in ["break any * again", "pause"] { order(edit session, line) }
  for _ in 0..2 { say(edit session, :client, "1 pay") }
  for line in ["drop", "continue", "repeat server 1"] { order(edit session, line) }
  expect inbox(session, :server) == ["1 pay", "1 pay"] and not session.is_paused
}

test "a repeat that was held for the pause still faces `again`, and no other breakpoint" {
  var session = begun()
  order(edit session, "break any pay")
  for _ in 0..3 { say(edit session, :client, "1 pay") }
  for line in ["step", "break any pay again", "continue"] { order(edit session, line) }
  expect session.held?.breakpoint == 2 and inbox(session, :server).size == 1

  for line in ["step", "clear 2", "continue"] { order(edit session, line) }
  expect inbox(session, :server).size == 3 and not session.is_paused
}

test "losses share the limit with breakpoints, and one that's used up makes room" {
  var session = begun()
  for _ in 0..50 {
    for line in ["lose any pay", "break any bye"] { order(edit session, line) }
  }

  expect order(edit session, each("lose any *", "break any *")) fails BadTrap.too_many
  say(edit session, :client, "1 pay")
  expect order(edit session, "clear 1") fails BadTrap.no_such_number
  expect order(edit session, "lose any *") == "loss 101\n"
  expect session.traps.lines()[..2] == ["breakpoint 2: any bye", "loss 3: any pay"]
}

test "the next session keeps just the unused losses, and they search its own history" {
  var session = begun()
  for line in ["lose any a", "lose any pay after any login"] { order(edit session, line) }
  for line in ["1 a", "2 b", "3 pay"] { say(edit session, :client, line) }

  session = session.successor()
  for side in Side.all { session.join(side) }
  for line in ["1 login", "2 pay", "3 a"] { say(edit session, :client, line) }
  expect inbox(session, :server) == ["1 login", "2 a"]
}

test "a loss takes no insert, no repeat of hers and no reply to an insert" {
  var session = begun()
  for line in ["lose any *", "lose any * again", "insert server ping", "repeat server 1"] {
    order(edit session, line)
  }

  for _ in 0..2 { say(edit session, :server, "1 re=1 pong") }
  expect inbox(session, :server) == ["1 ping", "1 ping"] and session.traps.lines().size == 2
}

test "a message that meets a loss still waits at a breakpoint or a pause, and is lost after that" {
  var session = begun()
  for line in ["lose client pay", each("break client pay", "pause")] { order(edit session, line) }
  for line in ["1 pay", "2 bye"] { say(edit session, :client, line) }
  expect held_number(session) == 1 and session.traps.lines().has("loss 1: client pay")

  if each(false, true) {
    order(edit session, "step")
    expect held_number(session) == 2
  }

  order(edit session, "continue")
  expect inbox(session, :server) == ["1 bye"] and not session.is_paused
  expect not session.traps.lines().has("loss 1: client pay")
}

test "a loss is kept if she drops the message herself" {
  var session = begun()
  for line in ["lose client pay", "pause"] { order(edit session, line) }
  for line in ["1 pay", "2 pay", "3 pay"] { say(edit session, :client, line) }
  for line in ["drop", "continue"] { order(edit session, line) }
  expect inbox(session, :server) == ["1 pay"] and session.conversation.changes == 2
}

test "a held message that meets a loss is delivered if she leaves" {
  var session = begun()
  for line in ["lose client pay", "break client pay"] { order(edit session, line) }
  say(edit session, :client, "1 pay")
  session.leave_unattended()
  expect inbox(session, :server) == ["1 pay"]
}

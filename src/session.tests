import ./helpers { begun, inbox, say }

test "messages and a hang-up wait for the other program to join" {
  var session = Session()
  session.join(:client)
  say(edit session, :client, "1 hello")
  session.hang_up(:client)
  expect inbox(session, :server).is_empty() and not session.seats.server.is_closed

  session.join(:server)
  expect inbox(session, :server) == ["1 hello"] and session.seats.server.is_closed
}

test "a program that has hung up still gets its replies" {
  var session = begun()
  say(edit session, :client, "1 ask")
  session.hang_up(:client)
  say(edit session, :server, "1 re=1 answer")
  expect inbox(session, :client) == ["1 re=1 answer"] and not session.is_over

  session.hang_up(:server)
  expect session.is_over
}

test "a refused line is recorded, and uses up no number" {
  var session = begun()
  expect session.hear(:client, "2 early", false) == "the next message has to be number 1"
  expect session.journal.get(2) is some(:refused(:client, "2 early", _))
  say(edit session, :client, "1 hello")
  expect inbox(session, :server) == ["1 hello"]
}

test "a session ends when no program is left" {
  var session = Session()
  session.join(:server)
  session.disconnect(:server)
  expect session.is_over and session.journal.get(2) is some(:ended(:deserted))
}

test "a pause stops both directions, and steps follow the order of arrival" {
  var session = begun()
  session.pause()
  say(edit session, :server, "1 first")
  say(edit session, :client, "1 second")
  say(edit session, :server, "2 third")
  expect inbox(session, :client).is_empty() and inbox(session, :server).is_empty()

  session.step()
  session.step()
  expect inbox(session, :client) == ["1 first"] and inbox(session, :server) == ["1 second"]

  session.resume()
  expect inbox(session, :client) == ["1 first", "2 third"]
  expect session.step() fails :nothing_held
  expect session.resume() fails :not_paused
}

test "a hang-up waits for a pause to end" {
  var session = begun()
  session.pause()
  session.hang_up(:client)
  session.time_out()
  expect not session.seats.server.is_closed
  session.resume()
  expect session.seats.server.is_closed
}

test "refused lines count toward the quota too" {
  var session = begun()
  line = "x".repeat(1 << 20)
  for _ in 0..64 {
    expect not session.is_full()
    session.refuse(:client, line, "too long")
  }

  expect session.is_full()
}

test "resends count toward the quota too" {
  var session = begun()
  line = "1 {"x".repeat((16 << 10) - 2)}"
  for _ in 0..4096 {
    expect not session.is_full()
    say(edit session, :client, line)
  }

  expect session.is_full()
}

test "nothing that crosses with the end of a session is added to it" {
  var session = begun()
  session.end(:stopped)
  size = session.journal.size
  expect session.hear(:client, each("1 late", "garbled"), false) is none
  session.refuse(:server, "late", "too long")
  session.hang_up(:client)
  session.time_out()
  expect session.journal.size == size and session.conversation.sent_count(:client) == 0
}

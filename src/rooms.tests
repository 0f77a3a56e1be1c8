import ./room { kept_sessions }

with Rooms = new()

// Returns none if there's no such room.
fn kept_in(name: RoomName) -> List<Int>? {
  shared_state.read(Rooms, state => state.rooms.get(name).map(room => kept_sessions(room)))
}

// A client joins, and is disconnected, which ends the conversation. Returns that one's number.
fn come_and_go(name: RoomName) -> Int {
  number = enter(name, room => room.join(:client)) else panic("the seat is free")
  change(name, room => room.change_session(number, session => session.disconnect(:client)))
  number
}

test "a session is kept until its programs and the instructor are done with it" {
  id = enter("bank", room => room.attach())
  for number in 1..=3 {
    expect come_and_go("bank") == number
    if number != 2 { change("bank", room => room.leave(number, :client)) }
    mark_printed()
  }

  expect kept_in("bank") == [1, 2, 3, 4]
  for _ in 0..3 { change("bank", room => room.follow_next(id)) }
  expect kept_in("bank") == [2, 4]

  change("bank", room => room.detach(id))
  expect kept_in("bank") == [2, 4]
  change("bank", room => room.leave(2, :client))
  expect kept_in("bank") is none
}

test "a session that a program joined is kept until it has been printed" {
  enter("bank", room => room.change_session(1, session => session.end(:stopped)))
  expect come_and_go("bank") == 2
  change("bank", room => room.leave(2, :client))
  expect first_unprinted() == ("bank", 2) and kept_in("bank") == [2, 3]

  mark_printed()
  expect first_unprinted() is none and kept_in("bank") is none
}

test "reports fall due in the order that their conversations ended, whatever their rooms" {
  ended: List<(RoomName, Int)> = [("bank", 1), ("shop", 1), ("bank", 2)]
  for (name, number) in ended {
    expect come_and_go(name) == number
    change(name, room => room.leave(number, :client))
  }

  for (name, number) in ended {
    expect first_unprinted() == (name, number) and kept_in(name)?.first() == number
    mark_printed()
  }

  expect first_unprinted() is none and kept_in("bank") is none and kept_in("shop") is none
}

test "a room lasts until an instructor who was replaced has left too" {
  replaced = enter("bank", room => room.attach())
  latest = enter("bank", room => room.attach())
  change("bank", room => room.detach(latest))
  expect kept_in("bank") == [1]
  change("bank", room => room.detach(replaced))
  expect kept_in("bank") is none
}

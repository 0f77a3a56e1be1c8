test "a session is kept until its programs and the instructor are done with it" {
  var room = Room()
  id = room.attach()
  for number in 1..=3 {
    expect room.join(:client) == number
    room.change_session(number, session => session.disconnect(:client))
    if number != 2 { room.leave(number, :client) }
  }

  expect room.sessions.keys().sorted() == [1, 2, 3, 4]
  for _ in 0..3 { room.follow_next(id) }
  expect room.sessions.keys().sorted() == [2, 4]

  room.detach(id)
  expect not room.is_empty()
  room.leave(2, :client)
  expect room.is_empty()
}

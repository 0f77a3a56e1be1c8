// Where a program is seated. Its room keeps the session until the program has left.
import ./room { RoomName }
import ./rooms
import ./session { Session }
import ./side { Side }

pub data Place { room: RoomName, session: Int, side: Side }

pub fn Place.read<R: Owned>(self, look: pure fn(Session) -> R) -> R {
  rooms.read(@room, room => look(room.session(@session)))
}

pub fn Place.change<R: Owned>(self, apply: pure fn(edit Session) -> R) -> R {
  rooms.change(@room, room => room.change_session(@session, apply))
}

pub fn Place.is_heard(self) -> Bool { @read(session => session.is_listening_to(@side)) }

// Waits for the program's hang-up or the end. Returns false if it's canceled first.
pub fn Place.wait_until_unheard(self) -> Bool {
  rooms.changes_to_seating(@room).wait_until(forever, () => not @is_heard())
}

// Returns false if it's canceled first. The program may leave before this wakes, and its session
// may be forgotten, so this doesn't look at the session.
pub fn Place.wait_for_end(self) -> Bool {
  rooms.changes_to_seating(@room).wait_until(forever, () => not rooms.is_current(@room, @session))
}

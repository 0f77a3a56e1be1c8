// Where a program is seated. Its room keeps the session until the program has left.
import ./room { RoomName }
import ./rooms
import ./session { Session }
import ./side { Side }

pub data Place { room: RoomName, session: Int, side: Side }

pub fn Place.read<R: Owned>(self, look: pure fn(Session) -> R) -> R {
  rooms.read(@room, room => look(room.session(@session)))
}

pub fn Place.change<R: Owned>(self, apply: pure fn(edit Session) -> R) -> R {
  rooms.change(@room, room => room.change_session(@session, apply))
}

// Waits for a hang-up or the end to make the test true. Returns false if it's canceled first.
pub fn Place.wait_until(self, test: pure fn(Session) -> Bool) -> Bool {
  rooms.changes_to_seating(@room).wait_until(forever, () => @read(test))
}

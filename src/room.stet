// A room holds one session after another, so that students can run their programs again.
import shared_state { Table, Visitor }
import ./session { Session }
import ./side { Side }

pub type RoomName = Text where is_room_name(it)

const max_name_size = 64
const name_bytes = ascii_set_where(c => c is 'a'..='z' | 'A'..='Z' | '0'..='9' | '-' | '_')

fn is_room_name(name: Str) -> Bool {
  1 <= name.size <= max_name_size and name.bytes.all(byte => name_bytes.has(byte))
}

pub type Room {
  sessions: Table<Int, Session>,  // the current one, and earlier ones that are still being read
  pub readonly current: Int = 1,
}

pub fn Room.new() -> Room {
  var room = Room { sessions: Table() }
  room.sessions.put(room.current, Session())
  room
}

pub fn Room.visit_tables(edit self, edit visitor: Visitor) {
  @sessions.visit_with_rows(edit visitor, Session.visit_tables)
}

pub fn Room.session(self, number: Int) -> read Session { @sessions.at(number) }

// Every change to a session comes through here, so the current one is never over.
pub fn Room.change_session<R, E>(edit self, number: Int, change: fn(edit Session) -> R fails E) -> R
    fails E {
  answer = change(edit @sessions.at_to_edit(number))
  if @session(@current).is_over {
    @current += 1
    @sessions.put(@current, Session())
  }

  answer
}

// Returns the number of the session that the program is in, or none if its seat is taken.
pub fn Room.join(edit self, side: Side) -> Int? {
  match @session(@current).presence(side) {
    :absent => {}
    :talking => return none
    :hung_up | :disconnected => @change_session(@current, session => session.end(:restarted))
  }

  @change_session(@current, session => session.join(side))
  @current
}

pub fn Room.leave(edit self, number: Int, side: Side) {
  @change_session(number, session => session.disconnect(side))
  @sessions.retain((each, session) => each == @current or session.has_programs())
}

pub fn Room.is_empty(self) -> Bool { not @sessions.any((_, session) => session.has_programs()) }

// A room holds one session after another, so that students can run their programs again.
import shared_state { Table, Visitor }
import ./session { Session }
import ./side { Side }

pub type RoomName = Text where is_room_name(it)

const max_name_size = 64
const name_bytes = ascii_set_where(c => c is 'a'..='z' | 'A'..='Z' | '0'..='9' | '-' | '_')

fn is_room_name(name: Str) -> Bool {
  1 <= name.size <= max_name_size and name.bytes.all(byte => name_bytes.has(byte))
}

pub type InstructorId = distinct Int

// She follows each session to its end before the next, so hers may be older than the current one.
data Instructor { id: InstructorId, following: Int }

// What has happened in a room that rooms.stet has yet to act on.
pub data Notices {
  is_seating_changed: Bool = false,  // A program has come or gone, or the conversation has ended.
  reports_due: List<Int> = [],       // the sessions that have ended, and that a program had joined
  is_release: Bool = false,          // Someone has left, or has no more need of an old session.
}

pub type Room {
  sessions: Table<Int, Session>,  // the current one, and earlier ones that are still needed
  pub readonly current: Int = 1,
  occupants: List<(Int, Side)> = [],  // the session and side of each program's connection
  instructor: Instructor? = none,
  attached: List<InstructorId> = [],  // This includes any who were replaced and have yet to leave.
  attach_count: Int = 0,
  notices: Notices = Notices {},
}

pub fn Room.new() -> Room {
  var room = Room { sessions: Table() }
  room.sessions.put(room.current, Session())
  room
}

pub fn Room.visit_tables(edit self, edit visitor: Visitor) {
  @sessions.visit_with_rows(edit visitor, Session.visit_tables)
}

pub fn Room.session(self, number: Int) -> read Session { @sessions.at(number) }

pub fn Room.take_notices(edit self) -> Notices { replace(edit @notices, Notices {}) }

// Every change to a session comes through here, so the current one is never over, and each report
// falls due just once.
pub fn Room.change_session<R, E>(edit self, number: Int, change: fn(edit Session) -> R fails E) -> R
    fails E {
  edit session = @sessions.at_to_edit(number)
  seats = session.seats
  answer = change(edit session)
  if number != @current { return answer }

  if session.seats != seats or session.is_over { @notices.is_seating_changed = true }
  if session.is_over {
    if @has_occupant_in(@current) { @notices.reports_due.push(@current) }
    @sessions.put(@current + 1, @session(@current).successor())
    @current += 1
  }

  answer
}

// Returns the number of the session that the program is in, or none if its seat is taken.
pub fn Room.join(edit self, side: Side) -> Int? {
  match @session(@current).presence(side) {
    :absent => {}
    :talking => return none
    :hung_up | :disconnected => {
      // A program that redials by itself mustn't pull a conversation from under the instructor.
      if @session(@current).is_paused or @session(@current).has_backlog() { return none }
      @change_session(@current, session => session.end(:restarted))
    }
  }

  @change_session(@current, session => session.join(side))
  @occupants.push((@current, side))
  @current
}

// Call this once the program's connection has no more need of its session.
pub fn Room.leave(edit self, number: Int, side: Side) {
  @occupants.retain(each => each != (number, side))
  @notices.is_release = true
}

// The newcomer takes over from any other instructor, so a dead connection can't lock her out.
pub fn Room.attach(edit self) -> InstructorId {
  @attach_count += 1
  id = InstructorId(@attach_count)
  @attached.push(id)
  @instructor = Instructor { id, following: @current }
  @notices.is_release = true
  id
}

pub fn Room.detach(edit self, id: InstructorId) {
  claim if old @followed_by(id) is not none { @session(@current).is_unattended() }

  @attached.retain(each => each != id)
  @notices.is_release = true
  if @followed_by(id) is none { return }
  @instructor = none
  @change_session(@current, session => session.leave_unattended())
}

// Returns the number of the session that this instructor is following, or none if she was replaced.
pub fn Room.followed_by(self, id: InstructorId) -> Int? {
  instructor = try @instructor
  if instructor.id == id { instructor.following } else { none }
}

// Moves her on from a session that's over.
pub fn Room.follow_next(edit self, id: InstructorId) {
  following = @followed_by(id) else return
  @instructor = Instructor { id, following: following + 1 }
  @notices.is_release = true
}

// Keeps just the sessions that a program is in, that she has yet to follow, or that are unprinted.
pub fn Room.forget_old_sessions(edit self, is_unprinted: pure fn(Int) -> Bool) {
  claim @current == old @current
  claim identical(@sessions.get(@current), (old @sessions).get(@current))

  oldest_wanted = @instructor?.following else @current
  for number in @sessions.keys() {
    is_wanted = number == @current or number >= oldest_wanted or @has_occupant_in(number)
    if not is_wanted and not is_unprinted(number) { @sessions.remove(number) }
  }
}

fn Room.has_occupant_in(self, number: Int) -> Bool { @occupants.any(each => each.0 == number) }

// Whether a program is connected to the current session.
pub fn Room.is_in_use(self) -> Bool { @session(@current).has_programs() }

// Whether nobody is here, and all of its old sessions have been forgotten.
pub fn Room.is_empty(self) -> Bool {
  @attached.is_empty() and @occupants.is_empty() and @sessions.size() == 1
}

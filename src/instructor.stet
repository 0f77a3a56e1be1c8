// The instructor's connection. It keeps its own place in the journal, so the programs never wait
// for her to read.
import server/listener { Connection }
import ./command { Command, parse_command }
import ./input { Reader }
import ./narration
import ./report { Report }
import ./room { InstructorId, Room, RoomName }
import ./rooms
import ./session { Session }

data Desk { room: RoomName, id: InstructorId }

// Another instructor has attached to the room.
data Replaced {}

// Looks at the session that she's following.
fn Desk.read<R: Owned>(self, look: pure fn(Session) -> R) -> R fails Replaced {
  rooms.read(@room, room => room.followed_by(@id).map(number => look(room.session(number))))
    else fail Replaced {}
}

// However the connection ends, this is dropped.
unique type Attached { desk: Desk } cleanup detach(desk)

fn detach(desk: Desk) { rooms.change(desk.room, room => room.detach(desk.id)) }

pub fn serve(edit connection: Connection, name: RoomName) {
  (id, position, status) = rooms.change(name, room => {
    session = room.session(room.current)
    (position, status) = (session.journal.size, narration.status(session))
    (room.attach(), position, status)
  })

  attached = Attached { desk: Desk { room: name, id } }
  connection.send("{status}ok\n")
  follow(edit connection, attached.desk, position) catch Replaced(_) {
    connection.send("error another instructor has taken over this room\n")
  }
}

fn has_news(room: Room, id: InstructorId, position: Int) -> Bool {
  session = room.session(room.followed_by(id) else return true)
  position < session.journal.size or session.is_over
}

fn follow(edit connection: Connection, desk: Desk, start: Int) {
  var reader = Reader(), position = start
  loop {
    connection.mark_idle()
    (page, is_over) =
      desk.read(session => (narration.live_page(session, position), session.is_over))
    if page.next > position {
      connection.send(page.lines)
      position = page.next
    } else if is_over {
      send_report(edit connection, desk)
      rooms.change(desk.room, room => room.follow_next(desk.id))
      position = 0
    } else {
      read_or_wake(edit connection, edit reader, desk, position)
    }
  }
}

fn send_report(edit connection: Connection, desk: Desk) {
  number = rooms.read(desk.room, room => room.followed_by(desk.id)) else fail Replaced {}
  var report = desk.read(session => Report(desk.room, number, session))
  while desk.read(session => report.next_page(session)) is some((lines, rest)) {
    connection.send(lines)
    report = rest
  }
}

// Answers her next command, or returns early if there's something to tell her.
fn read_or_wake(edit connection: Connection, edit reader: Reader, desk: Desk, position: Int) {
  next = reader.read(
    edit connection,
    rooms.changes_to(desk.room),
    () => rooms.read(desk.room, room => has_news(room, desk.id, position)),
  ) else return

  match next {
    :line(typed) => answer(edit connection, desk, typed)
    :too_long(_) => connection.send("error the line is too long\n")
    :unfinished(_) | :end_of_stream => fail listener.EndReason.closed
  }
}

fn answer(edit connection: Connection, desk: Desk, typed: [u8]) {
  if typed.trim().is_empty() { return }
  if typed.trim() == "report" {
    send_report(edit connection, desk)
    return connection.send("ok\n")
  }

  reply = "{obey(desk, parse_command(typed))}ok\n" catch e { "error {e}\n" }
  connection.send(reply)
}

// A command applies only to the conversation that she's being shown.
fn obey(desk: Desk, command: Command) -> Text {
  rooms.change(desk.room, room => {
    if room.followed_by(desk.id) != room.current { fail TooLate {} }
    room.change_session(room.current, session => command.apply(edit session))
  })
}

data TooLate {}

TooLate is Shown {
  fn text(self) -> Text {
    "the conversation ended or changed hands before that arrived"
  }
}

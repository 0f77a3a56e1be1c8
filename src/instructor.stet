// The instructor's connection. It keeps its own place in the journal, so the programs never wait
// for her to read.
import tasks
import server/listener { Connection }
import ./command { Command, parse_command }
import ./narration
import ./report { Report }
import ./room { InstructorId, Room, RoomName }
import ./rooms
import ./session { Session }
import ./wire { Reader, has_input, send }

data Desk { room: RoomName, id: InstructorId }

// Another instructor has attached to the room.
data Replaced {}

// Looks at the session that she's following.
fn Desk.read<R: Owned>(self, look: pure fn(Session) -> R) -> R fails Replaced {
  rooms.read(@room, room => room.followed_by(@id).map(number => look(room.session(number))))
    else fail Replaced {}
}

// However the connection ends, this is dropped.
unique type Attached { desk: Desk } cleanup detach(desk)

fn detach(desk: Desk) {
  if listener.is_draining() { end_for_shutdown(desk) }
  rooms.change(desk.room, room => room.detach(desk.id))
}

// A shutdown mustn't pass for her leaving, which would let the held message go.
fn end_for_shutdown(desk: Desk) {
  rooms.change(desk.room, room => {
    if room.is_in_use() {
      room.change_session(room.current, session => session.end(:shut_down))
    }
  })
}

pub fn serve(edit connection: Connection, name: RoomName) {
  // Her commands have to arrive even while she's slow to read.
  claim never uses Connection.send except [Connection.send_while_reading]

  (id, position, status) = rooms.enter(name, room => {
    session = room.session(room.current)
    (position, status) = (session.journal.size, narration.status(session))
    (room.attach(), position, status)
  })

  attached = Attached { desk: Desk { room: name, id } }
  send(edit connection, "{status}ok\n")
  attend(edit connection, attached.desk, position) catch Replaced(_) {
    send(edit connection, "error another instructor has taken over this room\n")
  }
}

fn attend(edit connection: Connection, desk: Desk, start: Int) {
  var position = start
  follow(edit connection, desk, edit position) catch listener.EndReason.draining {
    end_for_shutdown(desk)
    as_cleanup(() => send_last_news(edit connection, desk, edit position))
  }
}

// Tells her the rest of a conversation that a shutdown has ended.
fn send_last_news(edit connection: Connection, desk: Desk, edit position: Int) {
  if not desk.read(session => session.is_over) { return }
  while send_news(edit connection, desk, edit position) {}
  send_report(edit connection, desk)
  connection.mark_idle()
}

// Sends a page of the live view, and returns whether she's still behind.
fn send_news(edit connection: Connection, desk: Desk, edit position: Int) -> Bool {
  page = desk.read(session => narration.live_page(session, position))
  if page.next > position { send(edit connection, page.lines) }
  position = page.next
  desk.read(session => position < session.journal.size)
}

fn has_news(room: Room, id: InstructorId, position: Int) -> Bool {
  session = room.session(room.followed_by(id) else return true)
  position < session.journal.size or session.is_over
}

fn follow(edit connection: Connection, desk: Desk, edit position: Int) {
  var reader = Reader()
  loop {
    is_behind = send_news(edit connection, desk, edit position)
    connection.mark_idle()
    if not is_behind and desk.read(session => session.is_over) {
      send_report(edit connection, desk)

      // What she has typed so far is refused, if it would act on programs that she has yet to see.
      while has_input(connection) and rooms.read(desk.room, room => room.is_in_use()) {
        read_or_wake(edit connection, edit reader, desk, position)
      }

      rooms.change(desk.room, room => room.follow_next(desk.id))
      position = 0
    } else if not is_behind or has_input(connection) {
      // She may never catch up with two busy programs, so a command doesn't wait for that.
      read_or_wake(edit connection, edit reader, desk, position)
    }
  }
}

fn send_report(edit connection: Connection, desk: Desk) {
  number = rooms.read(desk.room, room => room.followed_by(desk.id)) else fail Replaced {}
  var report = desk.read(session => Report(desk.room, number, session))
  while desk.read(session => report.next_page(session)) is some((lines, rest)) {
    send(edit connection, lines)
    report = rest
  }
}

// Answers her next command, or returns early if there's something to tell her.
fn read_or_wake(edit connection: Connection, edit reader: Reader, desk: Desk, position: Int) {
  next = reader.read(
    edit connection,
    rooms.changes_to(desk.room),
    () => rooms.read(desk.room, room => has_news(room, desk.id, position)),
  ) else return

  match next {
    :line(typed) => answer(edit connection, desk, typed)
    :too_long(_) => send(edit connection, "error the line is too long\n")
    :unfinished(_) | :end_of_stream => fail listener.EndReason.closed
  }
}

fn answer(edit connection: Connection, desk: Desk, typed: [u8]) {
  if typed.trim().is_empty() { return }
  if typed.trim() == "report" {
    send_report(edit connection, desk)
    return send(edit connection, "ok\n")
  }

  loop {
    reply = obey(desk, parse_command(typed)) catch e { return send(edit connection, "error {e}\n") }
    if reply is some(lines) { return send(edit connection, "{lines}ok\n") }
    if not tasks.yield_now() { fail listener.EndReason.draining }
  }
}

// A command applies only to the conversation that she's being shown. Returns none if it has more to
// prepare, so that other rooms can have a turn before it's tried again.
fn obey(desk: Desk, command: Command) -> Text? {
  rooms.change(desk.room, room => {
    if room.followed_by(desk.id) != room.current { fail TooLate {} }
    room.change_session(room.current, session => {
      if command.prepare(edit session) { some(command.apply(edit session)) } else { none }
    })
  })
}

data TooLate {}

TooLate is Shown {
  fn text(self) -> Text {
    "the conversation ended or changed hands before that arrived"
  }
}

// The connection of a student's client or server.
import net
import tasks
import server/config
import server/listener { Connection }
import ./message { BadLine }
import ./place { Place }
import ./room { RoomName }
import ./rooms
import ./side { Side }
import ./wire { Input, Reader, has_input, read_size, send }
import ./work { Progress, has_work, next_work }

// How long a program that has hung up waits to hear more. TCP doesn't say if it's still there.
const patience_after_hang_up = 10m

// How long a program has to read the rest of its messages, from the end of its conversation.
const time_to_finish = 10m

// However the connection ends, this is dropped, and that frees the seat.
unique type Occupant { place: Place } cleanup leave(place)

fn leave(place: Place) {
  place.change(session => session.disconnect(place.side))
  rooms.change(place.room, room => room.leave(place.session, place.side))
}

pub fn serve(edit connection: Connection, name: RoomName, side: Side) {
  // A program may be waiting to write before it reads, so no write to it may stop the reading.
  claim never uses Connection.send except [Connection.send_while_reading]

  number = rooms.enter(name, room => room.join(side))
    else return send(edit connection, "error that seat is taken\n")
  ended_at = take_part(edit connection, Place { room: name, session: number, side })
  tasks.limit_waits(ended_at + time_to_finish - Clock.monotonic(), () => see_off(edit connection))
}

// Holds the seat until all of the program's messages have been written. Returns when the
// conversation ended.
fn take_part(edit connection: Connection, place: Place) -> MonotonicTime {
  occupant = Occupant { place }
  socket = connection.socket
  var reader = Reader(), progress = Progress {}, ended_at: MonotonicTime? = none

  // One write can wait for a long time, so another task looks out for the end.
  tasks.cancel_when_with(
    edit ended_at,
    () => relay(edit connection, edit reader, occupant.place, edit progress),
    seen_at => tasks.cancel_when(
      () => {
        if not place.wait_until(session => session.is_over) { return }
        seen_at = Clock.monotonic()
        _ = tasks.sleep(time_to_finish)
      },
      () => discard_unheard(socket, place),
    ),
  ) catch :aborted {
    hear_remains(connection, reader, occupant.place)
    fail listener.EndReason.aborted
  }

  ended_at else Clock.monotonic()
}

// Once a program is no longer heard, this keeps it from getting stuck in a write, where it would
// read no more. It runs until it's canceled.
fn discard_unheard(socket: net.ConnId, place: Place) {
  if not place.wait_until(session => not session.is_listening_to(place.side)) { return }
  var ignored = List<u8>()
  while Net.read(socket, edit ignored, read_size) is :ok(_) and tasks.yield_now() {
    ignored.clear()
  }

  _ = tasks.sleep(forever)
}

// Ends the stream, and waits for the program to close its side. If the relay closed first, the next
// thing that the program sent would reset the connection, and destroy what it has yet to read.
fn see_off(edit connection: Connection) {
  Net.shutdown(connection.socket)
  while not listener.is_draining() {
    connection.mark_idle()
    _ = connection.read_some(read_size) catch :closed | :idle { return }
  }
}

// A program may send its last messages and exit, and then a write to it fails before they've all
// been heard. It can't be told of a refusal any more.
fn hear_remains(connection: Connection, reader: Reader, place: Place) {
  if not place.read(session => session.is_listening_to(place.side)) { return }
  reader.read_remains(connection, (line, has_crlf) => {
    if lack_of_room(place) is not none { return false }
    _ = place.change(session => session.hear(place.side, line, has_crlf))
    true
  })
}

fn relay(edit connection: Connection, edit reader: Reader, place: Place, edit progress: Progress) {
  send(edit connection, "ok\n")
  loop {
    connection.mark_idle()

    // Lines that arrived during a write come first, or they'd wait for a whole queue to be written.
    work = if progress.is_listening and has_input(connection) {
      none
    } else {
      place.read(session => next_work(session, place.side, progress))
    }

    match work {
      some(:messages(lines, count)) => {
        send(edit connection, lines)
        progress.written += count
      }
      some(:backlog) => {
        place.change(session => session.advance())
        if not tasks.yield_now() { fail listener.EndReason.draining }
      }
      some(:end_of_stream) => {
        Net.shutdown(connection.socket)
        progress.is_writing = false
      }
      some(:end_of_session) => return
      none if progress.is_listening => {
        next = reader.read(
          edit connection,
          rooms.changes_to(place.room),
          () => place.read(session => has_work(session, place.side, progress)),
        ) else continue
        progress.is_listening = handle_input(edit connection, place, progress, next)
        if not progress.is_listening { place.change(session => session.hang_up(place.side)) }
      }
      none => wait_for_work(edit connection, place, progress)
    }
  }
}

// Returns false once nothing more is to be read from the program.
fn handle_input(
  edit connection: Connection,
  place: Place,
  progress: Progress,
  next: Input,
) -> Bool {
  if place.read(session => session.is_over) { return false }
  if next is :line(line) | :too_long(line) and lack_of_room(place) is some(reason) {
    refuse(edit connection, place, progress, line, reason)
    return false
  }

  match next {
    :line(line) => {
      refusal = place.change(session => session.hear(place.side, line, connection.had_crlf))
      if refusal is some(reason) { send_error(edit connection, progress, reason) }
      true
    }
    :too_long(line) => {
      refuse(edit connection, place, progress, line, "{BadLine.too_long}")
      true
    }
    :unfinished(line) => {
      refuse(edit connection, place, progress, line, "the last line has no ending")
      false
    }
    :end_of_stream => false
  }
}

fn lack_of_room(place: Place) -> Text? {
  if place.read(session => session.is_full()) { return "the conversation is full" }
  if config.has_memory_for_growth() { none } else { "the relay is full" }
}

fn refuse(edit connection: Connection, place: Place, progress: Progress, line: [u8], reason: Str) {
  place.change(session => session.refuse(place.side, line, reason))
  send_error(edit connection, progress, reason)
}

fn send_error(edit connection: Connection, progress: Progress, reason: Str) {
  if progress.is_writing { send(edit connection, "error {reason}\n") }
}

// A shutdown doesn't interrupt `wait_for`, so this waits a little at a time.
fn wait_for_work(edit connection: Connection, place: Place, progress: Progress) {
  var deadline = Clock.monotonic() + patience_after_hang_up
  while Clock.monotonic() < deadline {
    if listener.is_draining() { fail listener.EndReason.draining }
    outcome = connection.wait_for(
      rooms.changes_to(place.room),
      500ms,
      () => place.read(session => has_work(session, place.side, progress)),
    )
    if outcome is :condition_met { return }
    if place.read(session => session.is_paused) {
      deadline = Clock.monotonic() + patience_after_hang_up
    }
  }

  place.change(session => session.time_out())
}

// The connection of a student's client or server, from `ok` to its close. `serve` has the stages:
//
// 1. The program is seated, and `relay` takes its lines and writes its messages. If it hangs up or
//    is refused for a quota, the relay stops listening, but goes on writing.
// 2. The conversation ends, and the program's `time_to_finish` begins. `relay` writes the messages
//    that are left, and returns.
// 3. The seat is freed, and `see_off` ends the stream and waits for the program to close.
//
// If the connection breaks or the relay shuts down, a `listener.EndReason` skips the later stages.
//
// What a program sends once the relay has stopped listening is thrown away, by whatever has it:
// - `handle_input` drops a line that crossed with the end, and `relay` takes no more after that.
// - `discard_unheard` empties the socket beside `relay`, from the hang-up or the end on.
// - `see_off` takes over from it in stage 3.
import net
import tasks
import server/config
import server/listener { Connection }
import ./message { BadLine }
import ./place { Place }
import ./room { RoomName }
import ./rooms
import ./side { Side }
import ./wire { Input, Reader, has_input, read_size, send }
import ./work { Progress, has_work, next_work }

// How long a program that has hung up waits to hear more. TCP doesn't say if it's still there.
const patience_after_hang_up = 10m

// How long a program has to read the rest of its messages, from the end of its conversation.
const time_to_finish = 10m

pub fn serve(edit connection: Connection, name: RoomName, side: Side) {
  // A program may be waiting to write before it reads, so no write to it may stop the reading.
  claim never uses Connection.send except [Connection.send_while_reading]

  number = rooms.enter(name, room => room.join(side))
    else return send(edit connection, "error that seat is taken\n")
  place = Place { room: name, session: number, side }
  var occupant: Occupant? = Occupant { place }
  tasks.cancel_when(
    () => {
      take_part(edit connection, place)
      occupant = none  // This frees the seat.
      see_off(edit connection)
    },
    () => wait_until_out_of_time(place),
  )
}

// However the connection ends, this is dropped, and that frees the seat.
unique type Occupant { place: Place } cleanup leave(place)

fn leave(place: Place) {
  place.change(session => session.disconnect(place.side))
  rooms.change(place.room, room => room.leave(place.session, place.side))
}

// One write can wait for a long time, so this has a task of its own. It cuts off stage 2 or 3.
fn wait_until_out_of_time(place: Place) {
  if place.wait_for_end() { _ = tasks.sleep(time_to_finish) }
}

// Stages 1 and 2.
fn take_part(edit connection: Connection, place: Place) {
  socket = connection.socket
  var reader = Reader()
  tasks.cancel_when(
    () => relay(edit connection, edit reader, place),
    () => discard_unheard(socket, place),
  ) catch :aborted {
    hear_remains(connection, reader, place)
    fail listener.EndReason.aborted
  }
}

// Returns once the conversation has ended, and all of the program's messages have been written.
fn relay(edit connection: Connection, edit reader: Reader, place: Place) {
  var progress = Progress {}
  send(edit connection, "ok\n")
  loop {
    connection.mark_idle()

    // Lines that arrived during a write come first, or they'd wait for a whole queue to be written.
    work = if progress.is_listening and has_input(connection) {
      none
    } else {
      place.read(session => next_work(session, place.side, progress))
    }

    match work {
      some(:messages(lines, count)) => {
        send(edit connection, lines)
        progress.written += count
      }
      some(:backlog) => {
        place.change(session => session.advance())
        if not tasks.yield_now() { fail listener.EndReason.draining }
      }
      some(:end_of_stream) => {
        Net.shutdown(connection.socket)
        progress.is_writing = false
      }
      some(:end_of_session) => return
      none if progress.is_listening => {
        next = reader.read(
          edit connection,
          rooms.changes_to(place.room),
          () => place.read(session => has_work(session, place.side, progress)),
        ) else continue
        progress.is_listening = handle_input(edit connection, place, progress, next)
        if not progress.is_listening { place.change(session => session.hang_up(place.side)) }
      }
      none => wait_for_work(edit connection, place, progress)
    }
  }
}

// Returns whether the relay is to go on listening.
fn handle_input(
  edit connection: Connection,
  place: Place,
  progress: Progress,
  next: Input,
) -> Bool {
  if place.read(session => session.is_over) { return false }
  if next is :line(line) | :too_long(line) and lack_of_room(place) is some(reason) {
    refuse(edit connection, place, progress, line, reason)
    return false
  }

  match next {
    :line(line) => {
      refusal = place.change(session => session.hear(place.side, line, connection.had_crlf))
      if refusal is some(reason) { send_error(edit connection, progress, reason) }
      true
    }
    :too_long(line) => {
      refuse(edit connection, place, progress, line, "{BadLine.too_long}")
      true
    }
    :unfinished(line) => {
      refuse(edit connection, place, progress, line, "the last line has no ending")
      false
    }
    :end_of_stream => false
  }
}

fn lack_of_room(place: Place) -> Text? {
  if place.read(session => session.is_full()) { return "the conversation is full" }
  if config.has_memory_for_growth() { none } else { "the relay is full" }
}

fn refuse(edit connection: Connection, place: Place, progress: Progress, line: [u8], reason: Str) {
  place.change(session => session.refuse(place.side, line, reason))
  send_error(edit connection, progress, reason)
}

fn send_error(edit connection: Connection, progress: Progress, reason: Str) {
  if progress.is_writing { send(edit connection, "error {reason}\n") }
}

// For a program that has hung up. A shutdown doesn't interrupt `wait_for`, so this waits a little
// at a time.
fn wait_for_work(edit connection: Connection, place: Place, progress: Progress) {
  var deadline = Clock.monotonic() + patience_after_hang_up
  while Clock.monotonic() < deadline {
    if listener.is_draining() { fail listener.EndReason.draining }
    outcome = connection.wait_for(
      rooms.changes_to(place.room),
      500ms,
      () => place.read(session => has_work(session, place.side, progress)),
    )
    if outcome is :condition_met { return }
    if place.read(session => session.is_paused) {
      deadline = Clock.monotonic() + patience_after_hang_up
    }
  }

  place.change(session => session.time_out())
}

// Once a program is no longer heard, this keeps it from getting stuck in a write, where it would
// read no more. It runs until it's canceled.
fn discard_unheard(socket: net.ConnId, place: Place) {
  if not place.wait_until_unheard() { return }
  var ignored = List<u8>()
  while Net.read(socket, edit ignored, read_size) is :ok(_) and tasks.yield_now() {
    ignored.clear()
  }

  _ = tasks.sleep(forever)
}

// A program may send its last messages and exit, and then a write to it fails before they've all
// been heard. It can't be told of a refusal any more.
fn hear_remains(connection: Connection, reader: Reader, place: Place) {
  if not place.is_heard() { return }
  reader.read_remains(connection, (line, has_crlf) => {
    if lack_of_room(place) is not none { return false }
    _ = place.change(session => session.hear(place.side, line, has_crlf))
    true
  })
}

// Stage 3. Ends the stream, and waits for the program to close its side. If the relay closed first,
// the next thing that the program sent would reset the connection, and destroy what it has yet to
// read.
fn see_off(edit connection: Connection) {
  Net.shutdown(connection.socket)
  while not listener.is_draining() {
    connection.mark_idle()
    _ = connection.read_some(read_size) catch :closed | :idle { return }
  }
}

// What a program's connection has to do next, besides taking the program's lines. It keeps its own
// place in the list of what the program has been given, so a slow reader holds up nobody else.
import ./session { Session }
import ./side { Side }

const batch_size = 32 << 10

// How far the relay has got with this connection.
pub data Progress {
  written: Int = 0,           // how many of the program's messages it has written
  is_listening: Bool = true,  // whether it still takes lines from the program
  is_writing: Bool = true,    // whether it has yet to end the program's stream
}

pub type Work = messages(lines: Text, count: Int) | backlog | end_of_stream | end_of_session

pub fn has_work(session: Session, side: Side, progress: Progress) -> Bool {
  progress.written < session.conversation.received_count(side)
    or (progress.is_writing and session.seats.of(side).is_closed)
    or session.has_backlog()
    or session.is_over
}

pub fn next_work(session: Session, side: Side, progress: Progress) -> Work? {
  // The program's next messages go out whole and in order, and before its stream is ended.
  claim (result is some(:messages(_, _)))
    == (progress.written < session.conversation.received_count(side))
  claim if result is some(:messages(lines, count)) {
    1 <= count <= session.conversation.received_count(side) - progress.written
      and lines
        == session.conversation.lines_given(side, progress.written + 1, progress.written + count)
  }

  claim if session.has_backlog() { result is some(:messages(_, _) | :backlog) }
  claim if result is some(:end_of_stream) { session.seats.of(side).is_closed }
  claim if result is some(:end_of_session) { session.is_over }

  if not has_work(session, side, progress) { return none }
  var lines = "", count = 0
  for serial in progress.written + 1..=session.conversation.received_count(side) {
    invariant serial == progress.written + count + 1
    invariant lines == session.conversation.lines_given(side, progress.written + 1, serial - 1)

    if lines.size >= batch_size { break }
    lines.add(session.conversation.received(side, serial).message.line())
    count += 1
  }

  if count > 0 { return :messages(lines, count) }
  if session.has_backlog() { return :backlog }
  if session.is_over { :end_of_session } else { :end_of_stream }
}

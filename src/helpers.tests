import ./command { parse_command }
import ./session { Session }
import ./side { Side }

// A session that both programs have joined.
pub fn begun() -> Session {
  var session = Session()
  for side in Side.all { session.join(side) }
  session
}

pub fn say(edit session: Session, from: Side, line: Str) {
  if session.hear(from, line, false) is some(reason) { panic("refused: {reason}") }
}

pub fn order(edit session: Session, line: Str) -> ignorable Text {
  parse_command(line).apply(edit session)
}

pub fn inbox(session: Session, side: Side) -> List<Text> {
  List.filled_by(
    session.conversation.received_count(side),
    i => session.conversation.received(side, i + 1).message.written(),
  )
}

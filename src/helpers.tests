import ./command { parse_command }
import ./conversation { Conversation }
import ./report { Report }
import ./session { Session }
import ./side { Side }

// A session that both programs have joined.
pub fn begun() -> Session {
  var session = Session()
  for side in Side.all { session.join(side) }
  session
}

pub fn say(edit session: Session, from: Side, line: Str) {
  if session.hear(from, line, false) is some(reason) { panic("refused: {reason}") }
}

pub fn order(edit session: Session, line: Str) -> ignorable Text {
  parse_command(line).apply(edit session)
}

// The lines that a program has been given, without their endings.
pub fn given_to(talk: Conversation, side: Side) -> List<Text> {
  List.filled_by(talk.received_count(side), i => talk.received(side, i + 1).message.written())
}

pub fn inbox(session: Session, side: Side) -> List<Text> { given_to(session.conversation, side) }

// The session's report, as that conversation of the room "bank".
pub fn report_pages(session: Session, number: Int = 1) -> List<Text> {
  var report = Report("bank", number, session), pages = List<Text>()
  loop {
    (lines, rest) = report.next_page(session) else return pages
    pages.push(lines)
    report = rest
  }
}

// A plain model of `split_words`, for text with no `_`, which stands in for a quoted space.
pub fn plain_words(text: Str) -> List<Text> {
  var settled = "", open = ""
  for char in text.chars {
    is_escaped = open.replace(`\\`, "").ends_with(`\`)
    open.push_char(char)
    if not open.starts_with(`"`) or (char == '"' and open.size > 1 and not is_escaped) {
      settled.add(if open == " " { open } else { open.replace(" ", "_") })
      open.clear()
    }
  }

  (settled + open).words().map(word => word.replace("_", " "))
}

// Every text that's made of at most `count` pieces.
pub fn all_texts(pieces: [Str], count: Int) -> List<Text> {
  if count == 0 { return [""] }
  var texts: List<Text> = [""]
  for start in all_texts(pieces, count - 1) {
    for piece in pieces { texts.push(start + piece) }
  }

  texts
}

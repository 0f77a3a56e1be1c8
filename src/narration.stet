// Puts a session's events into words for the instructor. What a program wrote always comes last on
// its line, so it can't pass for a remark of the relay's.
import ./body { Body }
import ./conversation { Conversation }
import ./journal { Event }
import ./session { Session }
import ./side { Side }

// A student's text mustn't be able to control the instructor's terminal.
pub fn printable(text: Str) -> Text {
  var shown = ""
  for char in text.chars {
    if char.is_unsafe_to_print() {
      shown.add("\\u\{{Int(char).hex(2)}}")
    } else {
      shown.push_char(char)
    }
  }

  shown
}

pub fn sending_verb(conversation: Conversation, side: Side, serial: Int) -> Text {
  if conversation.is_resend(side, serial) { "resent" } else { "sent" }
}

fn describe(session: Session, event: Event) -> Text {
  conversation = session.conversation
  match event {
    :joined(side) => "{side} joined"
    :sent(side, serial) => {
      verb = if conversation.answers_insert(side, serial) {
        "replied to you"
      } else {
        sending_verb(conversation, side, serial)
      }

      "{side} {verb}: {conversation.sent(side, serial).written()}"
    }
    :refused(side, line, reason) => "{side} was refused ({reason}): {line}"
    :received(side, serial) => {
      delivery = conversation.received(side, serial)
      remark = match delivery.origin {
        _ if delivery.is_repeat => " again"
        :relayed(_, is_edited) => if is_edited { " (edited)" } else { "" }
        :instructor => " (inserted)"
      }

      "{side} got{remark}: {delivery.message.written()}"
    }
    :paused => "paused"
    :held(side, serial, breakpoint) => {
      cause = if breakpoint is some(met) { " at breakpoint {met}" } else { "" }
      what = if conversation.is_repeat(side, serial) { "held repeat" } else { "held" }
      "{what} from {side}{cause}: {conversation.sent(side, serial).written()}"
    }
    :dropped(side, serial) => "dropped from {side}: {conversation.sent(side, serial).written()}"
    :lost(side, serial, loss) => {
      "lost from {side} by loss {loss}: {conversation.sent(side, serial).written()}"
    }
    :resumed => "running"
    :hung_up(side) => "{side} hung up"
    :disconnected(side) => "{side} was disconnected"
    :ended(ending) => "ended: {ending.reason}"
  }
}

pub const page_size = 32 << 10

// Some lines, and the position in the journal of the first event that they don't cover.
pub data Page { lines: Text, next: Int }

pub fn live_page(session: Session, from: Int) -> Page {
  var page = Page { lines: "", next: from }
  while page.lines.size < page_size and session.journal.get(page.next) is some(event) {
    page.lines.add("{printable(describe(session, event))}\n")
    page.next += 1
  }

  page
}

pub fn describe_edit(body: Body) -> Text { "edited to: {printable(body)}" }

pub fn status(session: Session) -> Text {
  var lines = Side.all.map(side => "{side}: {session.presence(side).name.replace("_", " ")}")
  lines.append(session.traps.lines())
  flow = if session.is_paused { "paused" } else { "running" }
  lines.push("{flow}, with {session.waiting_count().with_noun("message", "messages")} waiting")
  if session.held is some(held) {
    lines.push(describe(session, :held(held.from, held.serial, held.breakpoint)))
    if held.edited is some(body) { lines.push(describe_edit(body)) }
  }

  lines.map(line => "{printable(line)}\n").join("")
}

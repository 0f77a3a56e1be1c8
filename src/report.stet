// Each side's version of events: what it sent and received, by its own numbers, with a remark
// wherever the other side saw something else. A report can be long, so it's made a page at a time.
import ./conversation { Conversation, Delivery }
import ./journal { Event }
import ./narration { page_size, printable, sending_verb }
import ./session { Session }
import ./side { Side, other }

const label_width = 25

pub type Report {
  title: Text,
  end: Int,  // Events from this position on came after the report was asked for.
  side: Side? = :client,
  position: Int = 0,
  is_disconnected: Bool = false,
}

pub fn Report.new(room: Str, number: Int, session: Session) -> Report {
  Report { title: "{room}, conversation {number}", end: session.journal.size }
}

// Returns some whole lines and the rest of the report, or none if it's finished.
pub fn Report.next_page(take self, session: Session) -> (Text, Report)? {
  side = try @side
  var lines = if @position == 0 { "== {@title}: the {side}'s version\n" } else { "" }
  while @position < @end and lines.size < page_size {
    event = session.journal.get(@position) else panic("a journal only grows")
    if row(session.conversation, side, event, @is_disconnected) is some((label, text)) {
      lines.add(
        if text.is_empty() { label } else { "{label.pad_end(label_width)} {printable(text)}" }
      )
      lines.add("\n")
    }

    if event == :disconnected(side) { @is_disconnected = true }
    @position += 1
  }

  if @position < @end { return (lines, self) }
  match side {
    :client => (lines, Report { title: @title, end: @end, side: :server })
    :server => (lines + "== end of report\n", Report { ..self, side: none })
  }
}

// Returns a label and a program's text, or none if the event isn't part of this side's version.
fn row(
  conversation: Conversation,
  side: Side,
  event: Event,
  is_disconnected: Bool,
) -> (Text, Text)? {
  match event {
    :sent(from, serial) if from == side => {
      verb = sending_verb(conversation, side, serial)
      ("{verb}{fate_remark(conversation, side, serial)}", conversation.sent(side, serial).written())
    }
    :received(to, serial) if to == side => {
      delivery = conversation.received(side, serial)
      verb = if is_disconnected { "missed" } else { "got" }
      again = if delivery.is_repeat { " again" } else { "" }
      ("{verb}{again}{origin_remark(conversation, side, delivery)}", delivery.message.written())
    }
    :refused(from, line, _) if from == side => ("refused", line)
    :hung_up(who) if who == side => ("hung up", "")
    :disconnected(who) if who == side => ("was disconnected", "")
    else => none
  }
}

fn fate_remark(conversation: Conversation, side: Side, serial: Int) -> Text {
  if conversation.answers_insert(side, serial) { return " (to the instructor)" }
  match conversation.fate(side, serial) {
    none => " (not delivered)"
    some(:dropped) => " (dropped)"
    some(:to_instructor) => panic("only a reply to an insert goes to the instructor")
    some(:delivered(there)) => {
      arrived = conversation.received(other(side), there)
      here = conversation.sent(side, serial).number
      crossing_remark(here, arrived.message.number, arrived.origin is :relayed(_, true))
    }
  }
}

fn origin_remark(conversation: Conversation, side: Side, delivery: Delivery) -> Text {
  match delivery.origin {
    :instructor => if delivery.is_repeat { " (by the instructor)" } else { " (inserted)" }
    :relayed(serial, is_edited) => {
      there = conversation.sent(other(side), serial).number
      crossing_remark(delivery.message.number, there, is_edited)
    }
  }
}

// `here` and `there` are the numbers that this side and the other know one message by.
fn crossing_remark(here: Int, there: Int, is_edited: Bool) -> Text {
  if here == there {
    return if is_edited { " (edited)" } else { "" }
  }

  if is_edited { " (edited, their {there})" } else { " (their {there})" }
}

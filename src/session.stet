// One conversation from start to end: who is connected, and which message goes next. Nothing here
// waits or touches a socket.
import shared_state { Queue, Visitor }
import ./conversation { Conversation }
import ./journal { Ending, Event }
import ./message { parse_message }
import ./side { Both, Side, other }

pub table Presence | is_connected: Bool | has_left: Bool {
  absent           | false              | false
  talking          | true               | false
  hung_up          | true               | true
  disconnected     | false              | true
}

pub data Seat {
  presence: Presence = :absent,
  is_closed: Bool = false,  // whether the program has been given all that it will ever get
}

pub data Waiting { from: Side, number: Int }

pub type Session {
  pub readonly conversation: Conversation = Conversation(),
  pub readonly journal: Queue<Event> = Queue(),
  pub readonly seats: Both<Seat> = Both { client: Seat {}, server: Seat {} },
  pub readonly is_over: Bool = false,
  waiting: Queue<Waiting> = Queue(),  // from both sides, in order of arrival
}

pub fn Session.new() -> Session { Session {} }

pub fn Session.visit_tables(edit self, edit visitor: Visitor) {
  @conversation.visit_tables(edit visitor)
  @journal.visit(edit visitor)
  @waiting.visit(edit visitor)
}

pub fn Session.presence(self, side: Side) -> Presence { @seats.of(side).presence }

pub fn Session.has_programs(self) -> Bool { Side.all.any(side => @presence(side).is_connected) }

fn Session.has_begun(self) -> Bool { Side.all.all(side => @presence(side) != :absent) }

pub fn Session.join(edit self, side: Side) {
  require @presence(side) == :absent and not @is_over

  @set_presence(side, :talking, :joined(side))
}

pub fn Session.hang_up(edit self, side: Side) { @set_presence(side, :hung_up, :hung_up(side)) }

pub fn Session.disconnect(edit self, side: Side) {
  @set_presence(side, :disconnected, :disconnected(side))
}

fn Session.set_presence(edit self, side: Side, presence: Presence, take event: Event) {
  @seats.of(side).presence = presence
  if @is_over { return }
  @journal.push_back(event)
  if @has_programs() { @advance() } else { @end(:deserted) }
}

// Messages that are still waiting are never delivered.
pub fn Session.end(edit self, ending: Ending) {
  if @is_over { return }
  @is_over = true
  for side in Side.all { @seats.of(side).is_closed = true }
  @journal.push_back(:ended(ending))
}

// Takes a line from a program, and returns the reason if it's refused. A line that crosses with the
// end of the session comes too late to count.
pub fn Session.hear(edit self, from: Side, line: [u8], has_crlf: Bool) -> Text? {
  if @is_over { return none }
  @conversation.accept(from, parse_message(line, has_crlf)) catch e {
    @refuse(from, line, "{e}")
    return "{e}"
  }

  number = @conversation.sent_count(from)
  @waiting.push_back(Waiting { from, number })
  @journal.push_back(:sent(from, number))
  @advance()
  none
}

const excerpt_size = 80

pub fn Session.refuse(edit self, from: Side, line: [u8], reason: Str) {
  if @is_over { return }
  excerpt = line.first_items(excerpt_size).trim_partial_char().utf8_lossy()
  cut_mark = if line.size > excerpt_size { "..." } else { "" }
  @journal.push_back(:refused(from, excerpt + cut_mark, reason))
}

// Passes on all that can be. A hang-up is passed on last, so it never overtakes a message.
fn Session.advance(edit self) {
  if not @has_begun() { return }
  while not @waiting.is_empty() { @pass_next() }

  for side in Side.all {
    if @presence(side).has_left { @seats.of(other(side)).is_closed = true }
  }

  if Side.all.all(side => @seats.of(side).is_closed) { @end(:finished) }
}

fn Session.pass_next(edit self) {
  Waiting { from, number } = @waiting.pop_front() else panic("a message is waiting")
  @conversation.pass_next(from, none)
  if @conversation.fate(from, number) is some(:delivered(received)) {
    @journal.push_back(:received(other(from), received))
  }
}

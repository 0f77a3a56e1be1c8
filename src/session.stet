// A `Session` is what README.md, NOTES.md and the reports call a *conversation*: one run of a
// client and a server, from start to end. It knows who is connected and which message goes next,
// and its `Conversation` is just the record of the messages. Nothing here waits or touches a
// socket.
import shared_state { Visitor }
import ./body { Body }
import ./traps { Traps, Candidate, Condition, OutOfBudget, Role, max_traps }
import ./conversation { Conversation }
import ./fifo { Fifo }
import ./journal { Ending, Event }
import ./message { ending_form, parse_message, wire_form }
import ./side { Both, Side, other }

// A session remembers all that its programs send, so there's a quota on that.
const max_lines = 250_000
pub const max_bytes = 64 << 20

// About how many times one call of `advance` may match a message against a pattern. All rooms share
// one core, so a long queue or a long search is worked through a slice at a time.
const budget_per_slice = 2000

// A search charges the budget for each earlier message that it matches, but nothing counts the
// matches of the message itself. So it's charged as if it had faced as many traps as there can be.
const cost_of_a_message = max_traps

pub table Presence | is_connected: Bool | has_left: Bool {
  absent           | false              | false
  talking          | true               | false
  hung_up          | true               | true
  disconnected     | false              | true
}

pub data Seat {
  presence: Presence = :absent,
  is_closed: Bool = false,  // whether the program has been given all that it will ever get
}

// The message at the head of the queue, while it waits for the instructor.
pub data Held { from: Side, serial: Int, breakpoint: Int?, edited: Body? = none }

pub type Session {
  pub readonly conversation: Conversation = Conversation(),
  pub readonly journal: Fifo<Event> = Fifo(),
  pub readonly seats: Both<Seat> = Both { client: Seat {}, server: Seat {} },
  pub readonly traps: Traps = Traps(),
  pub readonly is_over: Bool = false,
  pub readonly is_paused: Bool = false,
  pub readonly held: Held? = none,
  lines_heard: Int = 0,
  bytes_heard: Int = 0,
  waiting: Fifo<Candidate> = Fifo(),  // from both sides, in order of arrival

  // How many of those answer her inserts. She's shown them at once, and they're only in the queue
  // because each side's copies are settled in order. `hear` counts them in, and `pass_next` out.
  queued_replies_to_inserts: Int = 0,
}
  // The queue has just the copies that the record says are waiting, each once and in order.
  claim every side: Side {
    count_from(side, @waiting.items)
      == @conversation.sent_count(side) - @conversation.settled_count(side)
  }
  claim every index, each in @waiting.items {
    each.serial
      == @conversation.settled_count(each.from) + count_from(each.from, @waiting.items[..index]) + 1
  }
  // The journal has every message, so no condition on earlier messages can overlook one.
  claim lists_messages(@journal.items, @conversation)
  claim every each in @waiting.items {
    @journal.items.get(each.position) is some(:sent(from, serial))
      and from == each.from
      and serial == each.serial
  }
  claim every index in 1..@waiting.size {
    @waiting.items[index - 1].position < @waiting.items[index].position
  }
  claim @traps.is_sound(@conversation, @journal.items)
  // What she's shown as held is the next to go, and isn't a reply that only she may see. A
  // repeat has no edits.
  claim if @held is some(held) {
    @is_paused
      and @waiting.size > 0
      and held.from == @waiting.items[0].from
      and held.serial == @waiting.items[0].serial
      and not @conversation.spec_answers_insert(held.from, held.serial)
      and (held.edited is none or not @conversation.spec_is_repeat(held.from, held.serial))
  }
  // Short of the end, a program is told that the other has hung up only when nothing is waiting.
  claim every method {
    every side: Side {
      if @seats.of(side).is_closed and not (old self).seats.of(side).is_closed and not @is_over {
        @presence(other(side)).has_left and @waiting.size == 0 and not @is_paused
      }
    }
  }
  claim every method { @conversation.continues((old self).conversation) }
  // Only an edit, a drop, an insert, her `repeat` or a loss counts as a change, and each change
  // that a loss makes uses one up. The last three methods claim to change nothing.
  claim every method except [
    edit_held,
    drop_held,
    insert,
    repeat,
    add_trap,
    clear_trap,
    leave_unattended,
  ] {
    if not (old self).has_edit() { @has_changed_only_by_losses(old self) and not @has_edit() }
  }
  // What she has to be told is never taken back.
  claim every method {
    @journal.size >= (old self).journal.size
      and identical(@journal.items[..(old self).journal.size], (old self).journal.items)
  }
  // A held message keeps her edits, and nothing passes it, until she lets it go or the session
  // ends.
  claim every method except [
    edit_held,
    step,
    drop_held,
    resume,
    leave_unattended,
    run,
    release_held,
    pass_or_lose,
    pass_next,
    lose_next,
  ] {
    if (old self).held is not none {
      (@is_over or @held == (old self).held) and @has_settled_nothing(old self)
    }
  }
  // Her breakpoints stay until she changes them or leaves, and so does a pause. A loss may also be
  // used up, but only she adds one.
  claim every method except [add_trap, clear_trap, leave_unattended] {
    @traps.is_like_but_for_losses((old self).traps)
  }
  claim every method except [resume, leave_unattended, run] {
    if (old self).is_paused { @is_paused or @is_over }
  }
  // Only she can bring about a pause.
  claim every method except [pause, add_trap] {
    if (old self).is_unattended() { @is_unattended() }
  }

pub fn Session.new() -> Session { Session {} }

// The session that follows this one in its room.
pub fn Session.successor(self) -> Session {
  claim result.traps.is_like(@traps) and not result.is_paused and not result.is_over

  Session { traps: @traps.rewound() }
}

pub fn Session.visit_tables(edit self, edit visitor: Visitor) {
  @conversation.visit_tables(edit visitor)
  @journal.visit(edit visitor)
  @waiting.visit(edit visitor)
}

pub fn Session.presence(self, side: Side) -> Presence { @seats.of(side).presence }

pub fn Session.has_programs(self) -> Bool { Side.all.any(side => @presence(side).is_connected) }

pub fn Session.is_listening_to(self, side: Side) -> Bool {
  @presence(side) == :talking and not @is_over
}

pub fn Session.is_full(self) -> Bool { @lines_heard >= max_lines or @bytes_heard >= max_bytes }

// She's shown a reply to an insert at once, so that never counts as waiting.
pub fn Session.waiting_count(self) -> Int { @waiting.size - @queued_replies_to_inserts }

fn Session.has_begun(self) -> Bool { Side.all.all(side => @presence(side) != :absent) }

pub fn Session.join(edit self, side: Side) {
  require @presence(side) == :absent and not @is_over

  @set_presence(side, :talking, :joined(side))
}

pub fn Session.hang_up(edit self, side: Side) { @set_presence(side, :hung_up, :hung_up(side)) }

pub fn Session.disconnect(edit self, side: Side) {
  @set_presence(side, :disconnected, :disconnected(side))
}

fn Session.set_presence(edit self, side: Side, presence: Presence, take event: Event) {
  proved require event is :joined(_) | :hung_up(_) | :disconnected(_)

  @seats.of(side).presence = presence
  if @is_over { return }
  @journal.push_back(event)
  if @has_programs() { @advance() } else { @end(:deserted) }
}

// Messages that are still waiting are never delivered.
pub fn Session.end(edit self, ending: Ending) {
  if @is_over { return }
  @is_over = true
  @is_paused = false
  @held = none
  for side in Side.all { @seats.of(side).is_closed = true }
  @journal.push_back(:ended(ending))
}

// A paused session never times out, since its silence is the instructor's doing.
pub fn Session.time_out(edit self) {
  if not @is_paused { @end(:timed_out) }
}

// Takes a line from a program, and returns the reason if it's refused. A line that crosses with the
// end of the session comes too late to count.
pub fn Session.hear(edit self, from: Side, line: [u8], has_crlf: Bool) -> Text? {
  // Nothing that a program sends counts as a change of the instructor's, unless it's lost.
  claim @has_changed_only_by_losses(old self)

  // A line that isn't refused is recorded byte for byte, and one that is leaves no message.
  spec next = old @conversation.sent_count(from) + 1
  claim if result is none and not old @is_over {
    @conversation.sent_count(from) == next
      and wire_form(@conversation.sent(from, next)) == line + ending_form(has_crlf)
  } else {
    identical(@conversation, old @conversation)
  }

  // A well-formed line is accepted if it's a resend or is rightly numbered, and not otherwise.
  claim if parse_message(line, has_crlf) returns message {
    (result is none) == (old @is_over or (old @conversation).is_acceptable(from, message))
  }

  if @is_over { return none }
  @conversation.accept(from, parse_message(line, has_crlf)) catch e {
    @refuse(from, line, "{e}")
    return "{e}"
  }

  // This is far quicker to prove before the journal grows.
  prove @traps.is_sound(@conversation, @journal.items)
  serial = @conversation.sent_count(from)
  if @conversation.answers_insert(from, serial) { @queued_replies_to_inserts += 1 }
  @waiting.push_back(Candidate { from, serial, position: @journal.size })
  @journal.push_back(:sent(from, serial))
  @count_line(line)
  @advance()
  none
}

fn Session.count_line(edit self, line: [u8]) {
  @lines_heard += 1
  @bytes_heard += line.size
}

const excerpt_size = 80

pub fn Session.refuse(edit self, from: Side, line: [u8], reason: Str) {
  if @is_over { return }
  @count_line(line)
  excerpt = line.first_items(excerpt_size).trim_partial_char().utf8_lossy()
  cut_mark = if line.size > excerpt_size { "..." } else { "" }
  @journal.push_back(:refused(from, excerpt + cut_mark, reason))
}

pub type Refusal = nothing_held | not_paused | already_paused | repeat_held | unreachable(Side)

Refusal is Shown {
  fn text(self) -> Text {
    match self {
      :nothing_held => "no message is held"
      :not_paused => "the conversation isn't paused"
      :already_paused => "the conversation is already paused"
      :repeat_held => "a repeat has to be the line that was given before, so it can't be changed"
      :unreachable(side) => "the {side} isn't here, or has been told that the other side hung up"
    }
  }
}

// Returns the number of the new breakpoint or loss.
pub fn Session.add_trap(edit self, role: Role, take condition: Condition) -> Int {
  claim if not old @has_edit() { @has_changed_nothing(old self) }

  @traps.add(role, condition)
}

pub fn Session.clear_trap(edit self, number: Int) {
  claim if not old @has_edit() { @has_changed_nothing(old self) }

  @traps.remove(number)
}

// Stops both directions.
pub fn Session.pause(edit self) fails Refusal {
  claim succeeds == not old @is_paused
  claim @is_paused or @is_over

  if @is_paused { fail :already_paused }
  @is_paused = true
  @journal.push_back(:paused)
  @advance()
}

// Lets the held message go, and stays paused.
pub fn Session.step(edit self) fails Refusal {
  claim if old @held is some(was_held) {
    succeeds and @has_let_go(was_held, old self)
  } else {
    fails
  }

  if @held is none { fail :nothing_held }
  @release_held()
  @advance()
}

// Does a slice of the search that says whether a loss would take the held message, and returns
// whether there's no more to do.
pub fn Session.search_losses(edit self) -> Bool {
  if @held is none { return true }
  next = @waiting.first() else panic("a held message is waiting")
  var budget = budget_per_slice
  _ = @traps.first_met(:loss, next, @conversation, @journal, edit budget) catch OutOfBudget(_) {
    return false
  }

  true
}

// A command takes effect at once, so this does any search that `search_losses` has left.
fn Session.release_held(edit self) {
  proved require @held is not none
  claim if old @held is some(held) { @has_let_go(held, old self) }
  claim @seats == old @seats and @is_over == old @is_over and @is_paused == old @is_paused
  claim @held is none

  var budget = Int.max_value()
  @pass_or_lose(edit budget) catch OutOfBudget(_) { panic("no search is that long") }
}

// Removes the held message, and stays paused.
pub fn Session.drop_held(edit self) fails Refusal {
  claim if old @held is some(was_held) {
    succeeds and @conversation.fate(was_held.from, was_held.serial) is some(:dropped)
  } else {
    fails
  }

  if @held.take() is none { fail :nothing_held }
  Candidate { from, serial, .. } = take_next(edit @waiting)
  @conversation.drop_next(from)

  // This is far quicker to prove before the journal grows.
  prove @traps.is_sound(@conversation, @journal.items)
  @journal.push_back(:dropped(from, serial))
  @advance()
}

// The held message's body, with any edits so far.
pub fn Session.held_body(self) -> Body fails Refusal {
  held = @held else fail :nothing_held
  held.edited else @conversation.sent(held.from, held.serial).body
}

// The message stays held.
pub fn Session.edit_held(edit self, take body: Body) fails Refusal {
  claim if old @held is some(was_held) and not old @holds_repeat() {
    succeeds and @held == Held { ..was_held, edited: old body }
  } else {
    fails
  }

  claim identical(@conversation, old @conversation)

  if @holds_repeat() { fail :repeat_held }
  edit held = @held else fail :nothing_held
  held.edited = body
}

pub fn Session.holds_repeat(self) -> Bool {
  @held is some(held) and @conversation.is_repeat(held.from, held.serial)
}

// Delivers a message at once, ahead of any that are waiting.
pub fn Session.insert(edit self, to: Side, reply_to: Int?, body: Body) {
  claim succeeds
    == (@presence(to).is_connected
      and not @seats.of(to).is_closed
      and (reply_to is none or (reply_to is some(n) and 1 <= n <= @conversation.highest_sent(to))))
  claim if succeeds {
    @conversation.has_inserted(old @conversation, to, reply_to, body)
  } else {
    identical(self, old self)
  }

  if not @can_reach(to) { fail Refusal.unreachable(to) }
  @conversation.insert(to, reply_to, body)

  // This is far quicker to prove before the journal grows.
  prove @traps.is_sound(@conversation, @journal.items)
  @journal.push_back(:received(to, @conversation.received_count(to)))
}

// Like an insert, this goes at once.
pub fn Session.repeat(edit self, to: Side, number: Int) {
  claim succeeds
    == (@presence(to).is_connected
      and not @seats.of(to).is_closed
      and 1 <= number <= @conversation.highest_received(to))
  claim if succeeds {
    @conversation.has_repeated(old @conversation, to, number)
  } else {
    identical(self, old self)
  }

  if not @can_reach(to) { fail Refusal.unreachable(to) }
  @conversation.repeat(to, number)
  prove @traps.is_sound(@conversation, @journal.items)
  @journal.push_back(:received(to, @conversation.received_count(to)))
}

fn Session.can_reach(self, side: Side) -> Bool {
  @presence(side).is_connected and not @seats.of(side).is_closed
}

pub fn Session.resume(edit self) fails Refusal {
  claim succeeds == old @is_paused
  claim if old @held is some(held) and held.may_pass() { @has_let_go(held, old self) }
  claim if old @held is some(held) and not held.may_pass() and (old self).first_meets(:breakpoint) {
    @has_settled_nothing(old self)
  }

  if not @is_paused { fail :not_paused }
  @run()
}

// Leaves nothing waiting for an instructor who has gone.
pub fn Session.leave_unattended(edit self) {
  claim @is_unattended()
  claim if not old @has_edit() { @has_changed_nothing(old self) }
  claim if old @held is some(held) and held.may_pass() { @has_passed(held) }

  @traps = Traps()
  if @is_paused { @run() }
}

fn Session.run(edit self) {
  claim if old @traps.is_empty() { @is_unattended() }
  claim if old @held is some(held) and held.may_pass() { @has_let_go(held, old self) }
  claim if old @held is some(held) and not held.may_pass() and (old self).first_meets(:breakpoint) {
    @has_settled_nothing(old self)
  }

  @journal.push_back(:resumed)
  prove @first_meets(:loss) == (old self).first_meets(:loss)
  prove @first_meets(:breakpoint) == (old self).first_meets(:breakpoint)

  // A message that was only held for the pause, and that she hasn't touched, has yet to face the
  // breakpoints. Otherwise `drop` and then `continue` could run past one.
  if @held is some(held) and (held.breakpoint is not none or held.edited is not none) {
    @release_held()
  }

  @held = none
  @is_paused = false
  spec before = @traps
  @advance()
  proof traps.stays_alike(old @traps, before, @traps)
}

// Whether there are messages that only need another call of `advance`.
pub fn Session.has_backlog(self) -> Bool {
  claim if @is_unattended() and @has_begun() and not @is_over and not result {
    every side: Side {
      @conversation.settled_count(side) == @conversation.sent_count(side)
    }
  }

  @has_begun() and not @is_over and @held is none and not @waiting.is_empty()
}

// Passes on a slice of what can be. A hang-up goes last, so it never overtakes a message.
pub fn Session.advance(edit self) {
  claim @conversation.has_heard_no_more(old @conversation)
  claim @has_changed_only_by_losses(old self)
  claim if (old self).first_meets(:breakpoint) { @has_settled_nothing(old self) }

  // With nothing to stop them, each call passes on some of the messages, until none is left.
  claim if old @is_unattended() and old @has_begun() and not old @is_over {
    @waiting.size < old @waiting.size or @waiting.size == 0
  }

  if @is_over or not @has_begun() { return }
  @pass_slice()
  if not @is_paused and @waiting.is_empty() { @pass_hang_ups() }
}

fn Session.pass_slice(edit self) {
  claim @conversation.has_heard_no_more(old @conversation)
  claim @has_changed_only_by_losses(old self)
  claim @seats == old @seats and @is_over == old @is_over
  claim if (old self).first_meets(:breakpoint) { @has_settled_nothing(old self) }
  claim if old @is_unattended() { @waiting.size < old @waiting.size or @waiting.size == 0 }

  var budget = budget_per_slice
  while budget > 0 and @held is none and not @waiting.is_empty() {
    invariant if (old self).first_meets(:breakpoint) {
      @has_settled_nothing(old self) and (@held is not none or identical(self, old self))
    }

    invariant if old @is_unattended() {
      @is_unattended()
        and (@waiting.size < old @waiting.size
          or (budget == budget_per_slice and @waiting.size == old @waiting.size))
    }

    @pass_or_hold(edit budget) catch OutOfBudget(_) { return }
    budget -= cost_of_a_message
  }
}

fn Session.pass_or_hold(edit self, edit budget: Int) fails OutOfBudget {
  proved require @held is none and @waiting.size > 0
  claim @conversation.has_heard_no_more(old @conversation)
  claim @seats == old @seats and @is_over == old @is_over and not @has_edit()
  claim if (old self).first_meets(:breakpoint) {
    @has_settled_nothing(old self) and (fails or @held is not none)
  }

  claim if old @is_unattended() { succeeds and @waiting.size < old @waiting.size }

  next = @waiting.first() else panic("a message is waiting")
  if @conversation.answers_insert(next.from, next.serial) { return @pass_next() }
  if @is_paused { return @hold(next, none) }
  met = @traps.first_met(:breakpoint, next, @conversation, @journal, edit budget)
  if met is not none { return @hold(next, met) }
  @pass_or_lose(edit budget)
}

fn Session.pass_or_lose(edit self, edit budget: Int) fails OutOfBudget {
  proved require @waiting.size > 0 and @may_go(@waiting.items[0])
  proved require not @conversation.spec_answers_insert(
    @waiting.items[0].from,
    @waiting.items[0].serial,
  )
  claim @seats == old @seats and @is_over == old @is_over and @is_paused == old @is_paused
  claim @conversation.has_heard_no_more(old @conversation)
  claim if old @traps.is_empty() { succeeds }
  claim if succeeds {
    @held is none and @waiting.size == old @waiting.size - 1
  } else {
    @held == old @held
  }

  claim if succeeds and old @held is some(held) { @has_let_go(held, old self) }

  next = @waiting.first() else panic("a message is waiting")
  met = @traps.first_met(:loss, next, @conversation, @journal, edit budget)
  if met is some(loss) { @lose_next(loss) } else { @pass_next() }
}

fn Session.pass_hang_ups(edit self) {
  proved require not @is_paused and @waiting.size == 0
  claim @waiting.size == 0

  if @seats.client.presence.has_left { @seats.server.is_closed = true }
  if @seats.server.presence.has_left { @seats.client.is_closed = true }
  if @seats.client.is_closed and @seats.server.is_closed { @end(:finished) }
}

fn Session.hold(edit self, next: Candidate, breakpoint: Int?) {
  proved require @held is none and @waiting.size > 0 and next == @waiting.items[0]
  proved require @must_wait(next)
  claim @held is not none

  @is_paused = true
  @held = Held { from: next.from, serial: next.serial, breakpoint }
  @journal.push_back(:held(next.from, next.serial, breakpoint))
}

// Every message that's passed on goes through here.
fn Session.pass_next(edit self) {
  proved require @waiting.size > 0

  // Rule 6: unless she lets it go, no message gets past a pause or a breakpoint that it meets. And
  // none ever gets past a loss.
  proved require @may_go(@waiting.items[0]) and not @first_meets(:loss)
  claim @seats == old @seats and @is_over == old @is_over and @is_paused == old @is_paused
  claim @held is none and identical(@traps, old @traps)
  claim @waiting.size == old @waiting.size - 1
  claim @conversation.has_heard_no_more(old @conversation)
  claim if old @held is some(held) { @has_passed(held) }
  spec next = old @waiting.items[0]
  claim @conversation.spec_answers_insert(next.from, next.serial)
    == not @conversation.has_delivered(next.from, next.serial, old @held?.edited)

  Candidate { from, serial, .. } = take_next(edit @waiting)
  @conversation.pass_next(from, @held.take()?.edited)

  // This is far quicker to prove before the journal grows.
  prove @traps.is_sound(@conversation, @journal.items)
  match @conversation.fate(from, serial) {
    some(:delivered(received)) => @journal.push_back(:received(other(from), received))
    some(:to_instructor) => @queued_replies_to_inserts -= 1  // She was told of it when it arrived.
    some(:dropped) | none => panic("it has been passed on")
  }
}

// Every message that's lost goes through here.
fn Session.lose_next(edit self, loss: Int) {
  proved require @waiting.size > 0
  spec next = old @waiting.items[0]

  // Rules 3 and 6: a loss takes no reply to an insert, and nothing that she has yet to let go.
  proved require not @conversation.spec_answers_insert(next.from, next.serial) and @may_go(next)

  // Rule 11: the message meets this loss and none before it, and just this loss is used up.
  proved require @traps.is_first_met(loss, :loss, next, @conversation, @journal.items)
  claim not @traps.has(loss) and @traps.loss_count() == old @traps.loss_count() - 1
  claim @waiting.size == old @waiting.size - 1
    and @conversation.has_heard_no_more(old @conversation)
  claim every side: Side {
    @conversation.received_count(side) == (old @conversation).received_count(side)
  }

  // Rule 11 too: the live view is made from the journal, and the report from the fate.
  claim identical(@journal.items, old @journal.items + [Event.lost(next.from, next.serial, loss)])
  claim @conversation.fate(next.from, next.serial) is some(:dropped)
  claim @seats == old @seats and @is_over == old @is_over and @is_paused == old @is_paused
  claim @held is none

  @traps.remove(loss) catch _ { panic("the loss is unused") }
  @held = none
  Candidate { from, serial, .. } = take_next(edit @waiting)
  @conversation.drop_next(from)

  // These are far quicker to prove before the journal grows.
  prove @traps.is_sound(@conversation, @journal.items)
  prove every index, each in @waiting.items {
    each.serial
      == @conversation.settled_count(each.from) + count_from(each.from, @waiting.items[..index]) + 1
  }

  @journal.push_back(:lost(from, serial, loss))
}

// A message leaves the queue only through here, and its caller then settles it in the record.
fn take_next(edit waiting: Fifo<Candidate>) -> Candidate {
  proved require waiting.size > 0
  claim result == (old waiting.items)[0] and identical(waiting.items, (old waiting.items)[1..])
  claim every index in 0..old waiting.size {
    every side: Side {
      count_from(side, waiting.items[..index])
        == count_from(side, (old waiting.items)[..index + 1]) - Int(result.from == side)
    }
  }

  next = waiting.first() else panic("a message is waiting")
  waiting.remove_first()
  next
}

// The rest defines the terms of the claims above.

// She has been stopped at this message by a breakpoint, or has edited it.
pub spec fn Held.may_pass(self) -> Bool { @breakpoint is not none or @edited is not none }

spec fn sent_count_in(side: Side, events: [Event]) -> Int {
  events.count(event => event is :sent(from, _) and from == side)
}

spec fn lists_messages(events: [Event], conversation: Conversation) -> Bool {
  (every side: Side { sent_count_in(side, events) == conversation.sent_count(side) })
    and every at, event in events {
      if event is :sent(from, serial) {
        serial == sent_count_in(from, events[..at]) + 1
          and 1 <= serial <= conversation.sent_count(from)
      }
    }
}

spec fn count_from(side: Side, queue: [Candidate]) -> Int { queue.count(each => each.from == side) }

pub spec fn Session.has_edit(self) -> Bool { @held is some(held) and held.edited is not none }

pub spec fn Session.has_changed_nothing(self, was: Session) -> Bool {
  @conversation.changes == was.conversation.changes and not @has_edit()
}

// Since `was`, there has been one change for each loss that has gone, and no other.
pub spec fn Session.has_changed_only_by_losses(self, was: Session) -> Bool {
  used = was.traps.loss_count() - @traps.loss_count()
  used >= 0 and @conversation.changes == was.conversation.changes + used
}

pub spec fn Session.has_settled_nothing(self, was: Session) -> Bool {
  every side: Side {
    @conversation.settled_count(side) == was.conversation.settled_count(side)
  }
}

// The other program has been given the message, with any edits.
pub spec fn Session.has_passed(self, held: Held) -> Bool {
  @conversation.has_delivered(held.from, held.serial, held.edited)
}

// It has been passed on, unless it met one of the losses in `was`, and then it has been dropped.
pub spec fn Session.has_let_go(self, held: Held, was: Session) -> Bool {
  if was.first_meets(:loss) {
    @conversation.fate(held.from, held.serial) is some(:dropped)
  } else {
    @has_passed(held)
  }
}

spec fn Session.may_go(self, next: Candidate) -> Bool { @held is not none or not @must_wait(next) }

spec fn Session.must_wait(self, next: Candidate) -> Bool {
  not @conversation.spec_answers_insert(next.from, next.serial)
    and (@is_paused or @traps.is_met(:breakpoint, next, @conversation, @journal.items))
}

spec fn Session.first_meets(self, role: Role) -> Bool {
  @waiting.items.first() is some(next)
    and not @conversation.spec_answers_insert(next.from, next.serial)
    and @traps.is_met(role, next, @conversation, @journal.items)
}

// There's nothing to stop a message.
pub spec fn Session.is_unattended(self) -> Bool { not @is_paused and @traps.is_empty() }

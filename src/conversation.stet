// The numbering of a conversation. Each program has its own count of what it sent and of what it
// received, and this module translates between the two programs' counts.
//
// A message can cross a connection more than once, under the same number. So each copy also has a
// *serial*, which is its place among all that crossed in that direction, and is never on the wire.
import shared_state { Table, Visitor }
import ./body { Body }
import ./first_copies { FirstCopies }
import ./message { Message, wire_form }
import ./numbered { Numbered }
import ./side { Both, Side, other }

// What became of a copy that a program sent. The serial is that of its receiver's copy.
pub type Fate = delivered(serial: Int) | dropped | to_instructor

// Where a copy that a program received came from.
pub type Origin =
  | relayed(serial: Int, is_edited: Bool)  // The serial is that of its sender's copy.
  | instructor  // It's an insert, or else her `repeat`, which `Delivery.is_repeat` tells apart.

// A repeat shares its message with the first copy, since an edit can make it far longer than the
// resend that counted toward the quota.
pub data Delivery { message: Frozen<Message>, origin: Origin, is_repeat: Bool }

// One program's copies, by serial. They're settled in order, so those with no fate yet are waiting.
type History {
  sent: Numbered<Message> = Numbered(),
  fates: Numbered<Fate> = Numbered(),
  received: Numbered<Delivery> = Numbered(),
  first_sent: FirstCopies = FirstCopies(),
  first_received: FirstCopies = FirstCopies(),

  // For each number whose first copy was dropped, the serial of any resend that took its place.
  late_arrivals: Table<Int, Int> = Table(),
}
  // Rule 1 of NOTES.md, and the same of what the program sends.
  claim receives_in_sequence(self)
  claim sends_in_sequence(self)
  claim every number: Int {
    if @late_arrivals.get(number) is some(serial) {
      @sent.get(serial) is some(sent)
        and sent.number == number
        and @fates.get(serial) is some(:delivered(_))
    }
  }

pub type Conversation {
  sides: Both<History> = Both { client: History {}, server: History {} },
  pub readonly changes: Int = 0,  // how many edits, drops, inserts and `repeat`s took effect
}
  // Rules 1 to 5, for both programs.
  claim every side: Side { refers_to_known_messages(@sides.of(side)) }
  claim every side: Side { is_faithful(@sides.of(side), @sides.of(other(side))) }
  claim every side: Side { is_in_order(@sides.of(side)) }
  claim every side: Side { is_accounted_for(@sides.of(side), @sides.of(other(side))) }
  claim every side: Side { arrives_once(@sides.of(side), @sides.of(other(side))) }
  claim @changes >= 0
  claim every side: Side {
    if @changes == 0 { is_exact_copy(@sides.of(side), @sides.of(other(side))) }
  }
  claim every method { @continues(old self) }
  claim every method except [insert, repeat] {
    every side: Side {
      is_relayed_after(@sides.of(side), (old self).received_count(side))
    }
  }

pub spec fn Conversation.continues(self, was: Conversation) -> Bool {
  every side: Side { only_grows(was.sides.of(side), @sides.of(side)) }
}

// What a program has sent or received is never rewritten, and nor is what became of it.
spec fn only_grows(was: History, now: History) -> Bool {
  was.sent.count <= now.sent.count
    and was.fates.count <= now.fates.count
    and was.received.count <= now.received.count
    and was.first_sent.count <= now.first_sent.count
    and was.first_received.count <= now.first_received.count
    and (every n in 1..=was.first_sent.count { now.first_sent.get(n) == was.first_sent.get(n) })
    and (every n in 1..=was.first_received.count {
      now.first_received.get(n) == was.first_received.get(n)
    })
    and (every i in 1..=was.sent.count { now.sent.get(i) == was.sent.get(i) })
    and (every i in 1..=was.fates.count { now.fates.get(i) == was.fates.get(i) })
    and every i in 1..=was.received.count { now.received.get(i) == was.received.get(i) }
}

// Beyond its first `count` copies, the program has been given nothing of the instructor's.
spec fn is_relayed_after(own: History, count: Int) -> Bool {
  every i in count + 1..=own.received.count {
    own.received.get(i) is some(got) and got.origin is :relayed(_, _)
  }
}

// A program's new messages are numbered 1, 2, 3 and so on, and any other copy is an exact resend.
spec fn sends_in_sequence(own: History) -> Bool {
  is_increasing(own.first_sent)
    and (every n in 1..=own.first_sent.count {
      own.first_sent.get(n) is some(first)
        and own.sent.get(first) is some(sent)
        and sent.number == n
    })
    and every i in 1..=own.sent.count {
      own.sent.get(i) is some(sent)
        and own.first_sent.get(sent.number) is some(first)
        and first <= i
        and own.sent.get(first) == sent
    }
}

// So are the new ones that it's given, and a number that it's given again has the very same
// message.
spec fn receives_in_sequence(own: History) -> Bool {
  is_increasing(own.first_received)
    and (every n in 1..=own.first_received.count {
      own.spec_received_as(n) is some(got) and got.message.number == n
    })
    and every i in 1..=own.received.count {
      own.received.get(i) is some(got)
        and own.first_received.get(got.message.number) is some(first)
        and first <= i
        and got.is_repeat == (first < i)
        and own.received.get(first) is some(original)
        and got.message.value == original.message.value
    }
}

spec fn is_increasing(serials: FirstCopies) -> Bool {
  every n in 1..=serials.count {
    every m in 1..n {
      serials.get(m) is some(earlier) and serials.get(n) is some(later) and earlier < later
    }
  }
}

// The first copy that the program received with this number.
spec fn History.spec_received_as(self, number: Int) -> Delivery? {
  @received.get(try @first_received.get(number))
}

spec fn History.has_got_through(self, number: Int) -> Bool {
  @leading_copy(number) is some(leader) and @fates.get(leader) is some(:delivered(_))
}

// No reply, even an inserted one, names a message that the program doesn't know of.
spec fn refers_to_known_messages(own: History) -> Bool {
  (every i in 1..=own.sent.count {
    if own.sent.get(i) is some(sent) and sent.reply_to is some(n) {
      1 <= n <= own.first_received.count
    }
  })
    and every i in 1..=own.received.count {
      if own.received.get(i) is some(got) and got.message.reply_to is some(n) {
        1 <= n <= own.first_sent.count
      }
    }
}

// Whatever wasn't inserted is a message of the peer's, and says the same unless it was edited.
spec fn is_faithful(own: History, peer: History) -> Bool {
  every i in 1..=own.received.count {
    if own.received.get(i) is some(got) and got.origin is :relayed(n, is_edited) {
      1 <= n <= peer.fates.count
        and peer.fates.get(n) is some(:delivered(serial))
        and serial == i
        and peer.sent.get(n) is some(sent)
        and (is_edited or got.message.body == sent.body)
        and answers_the_same(sent.reply_to, got.message.reply_to, peer, own)
    }
  }
}

// The sender's reference and the receiver's name the same message, which is one that the receiver
// sent. So a reply to an inserted message can't meet this.
spec fn answers_the_same(
  written: Int?,
  repaired: Int?,
  sender: History,
  receiver: History,
) -> Bool {
  match written {
    none => repaired is none
    some(n) => sender.spec_received_as(n) is some(answered)
      and answered.origin is :relayed(original, _)
      and receiver.sent.get(original) is some(asked)
      and repaired == asked.number
  }
}

// No copy that was sent is delivered twice, or overtaken.
spec fn is_in_order(own: History) -> Bool {
  every j in 1..=own.received.count {
    every i in 1..j {
      if own.received.get(i) is some(earlier)
          and earlier.origin is :relayed(m, _)
          and own.received.get(j) is some(later)
          and later.origin is :relayed(n, _) {
        m < n
      }
    }
  }
}

// A copy that's said to be delivered was, and only a reply to an insert is kept for her.
spec fn is_accounted_for(own: History, peer: History) -> Bool {
  own.fates.count <= own.sent.count and every i in 1..=own.fates.count {
    match own.fates.get(i) {
      some(:delivered(n)) =>
        peer.received.get(n) is some(got) and got.origin is :relayed(serial, _) and serial == i
      some(:to_instructor) => own.sent.get(i) is some(sent)
        and sent.reply_to is some(n)
        and own.spec_received_as(n) is some(answered)
        and answered.origin is :instructor
      some(:dropped) => true
      none => false
    }
  }
}

// Every copy that gets through arrives under the number that its leading copy did.
spec fn arrives_once(own: History, peer: History) -> Bool {
  every i in 1..=peer.received.count {
    if peer.received.get(i) is some(got) and got.origin is :relayed(serial, _) {
      own.sent.get(serial) is some(sent)
        and own.leading_copy(sent.number) is some(leader)
        and own.fates.get(leader) is some(:delivered(first))
        and peer.first_received.get(got.message.number) == first
    }
  }
}

// The program has received all of the peer's copies that aren't waiting, just as they were sent.
spec fn is_exact_copy(own: History, peer: History) -> Bool {
  own.received.count == peer.fates.count and every i in 1..=own.received.count {
    own.received.get(i) is some(got)
      and got.origin is :relayed(n, _)
      and n == i
      and peer.sent.get(i) is some(sent)
      and got.message.value == sent
  }
}

pub fn Conversation.new() -> Conversation { Conversation {} }

// The serial of the first copy of a message to get through, or of its very first if none has.
fn History.leading_copy(self, number: Int) -> Int? {
  @late_arrivals.get(number) else @first_sent.get(number)
}

// The oldest copy that's waiting is the first of its message to get through.
fn History.settle_new(edit self, there: Int) {
  proved require @sent.get(@fates.count + 1) is some(sent) and not @has_got_through(sent.number)
  spec next = old @fates.count + 1
  claim @fates.count == next and @fates.get(next) is some(:delivered(given)) and given == there
  claim every number: Int {
    @leading_copy(number)
      == if @sent.get(next)?.number == number {
        some(next)
      } else {
        (old self).leading_copy(number)
      }
  }

  claim only_grows(old self, self)
  claim identical(self, History { ..old self, fates: @fates, late_arrivals: @late_arrivals })

  serial = @fates.count + 1
  number = (@sent.get(serial) else panic("a copy is waiting")).number
  if @first_sent.get(number) != serial { @late_arrivals.put(number, serial) }
  @fates.add(:delivered(there))
}

fn History.receive_new(edit self, take message: Message, origin: Origin) {
  proved require message.number == @first_received.count + 1
  claim only_grows(old self, self)

  @received.add(Delivery { message: Frozen.of(message), origin, is_repeat: false })
  @first_received.add(@received.count)
}

fn History.visit_tables(edit self, edit visitor: Visitor) {
  claim has_same_rows(old self, self)

  @sent.visit(edit visitor)
  @fates.visit(edit visitor)
  @received.visit(edit visitor)
  @first_sent.visit(edit visitor)
  @first_received.visit(edit visitor)
  @late_arrivals.visit(edit visitor)
}

pub fn Conversation.visit_tables(edit self, edit visitor: Visitor) {
  claim @has_same_repeats(old self)

  @sides.client.visit_tables(edit visitor)
  @sides.server.visit_tables(edit visitor)

  // Each direction is far quicker to prove by itself.
  proof still_arrives_once(old @sides.client, old @sides.server, @sides.client, @sides.server)
  proof still_arrives_once(old @sides.server, old @sides.client, @sides.server, @sides.client)
  proof keeps_repeats(old self, self, :client)
  proof keeps_repeats(old self, self, :server)
}

spec fn has_same_rows(was: History, now: History) -> Bool {
  only_grows(was, now)
    and only_grows(now, was)
    and every number: Int { now.leading_copy(number) == was.leading_copy(number) }
}

proof fn keeps_repeats(was: Conversation, now: Conversation, side: Side) {
  require has_same_rows(was.sides.of(side), now.sides.of(side))
  claim every serial in 1..=was.sent_count(side) {
    now.spec_is_repeat(side, serial) == was.spec_is_repeat(side, serial)
  }
}

proof fn still_arrives_once(own: History, peer: History, own_now: History, peer_now: History) {
  require arrives_once(own, peer) and has_same_rows(own, own_now) and has_same_rows(peer, peer_now)
  claim arrives_once(own_now, peer_now)
}

pub fn Conversation.sent_count(self, side: Side) -> Size { @sides.of(side).sent.count }

pub fn Conversation.settled_count(self, side: Side) -> Size { @sides.of(side).fates.count }

pub fn Conversation.received_count(self, side: Side) -> Size { @sides.of(side).received.count }

pub fn Conversation.highest_sent(self, side: Side) -> Size { @sides.of(side).first_sent.count }

pub fn Conversation.highest_received(self, side: Side) -> Size {
  @sides.of(side).first_received.count
}

pub fn Conversation.sent(self, side: Side, serial: Int) -> read Message {
  require 1 <= serial <= @sent_count(side)

  @sides.of(side).sent.get(serial) else panic("the serial is in range")
}

pub fn Conversation.received(self, side: Side, serial: Int) -> read Delivery {
  require 1 <= serial <= @received_count(side)

  @sides.of(side).received.get(serial) else panic("the serial is in range")
}

// The first copy that a program received with this number.
fn Conversation.received_as(self, side: Side, number: Int) -> read Delivery {
  require 1 <= number <= @highest_received(side)

  @received(side, @sides.of(side).first_received.get(number) else panic("the number is in range"))
}

// Whether a program has already sent this very message, with the same ending.
pub fn Conversation.has_sent(self, side: Side, message: Message) -> Bool {
  claim result == any serial in 1..=@sent_count(side) { @spec_sent(side, serial) == message }

  @sides.of(side).first_sent.get(message.number) is some(first) and @sent(side, first) == message
}

pub fn Conversation.is_resend(self, side: Side, serial: Int) -> Bool {
  @sides.of(side).first_sent.get(@sent(side, serial).number) != serial
}

// What the receiver was given for an earlier copy of this one, or none if none got through. Once
// this copy's turn has come, the answer never changes.
fn Conversation.earlier_delivery(self, side: Side, serial: Int) -> read Delivery? {
  own = @sides.of(side)
  leader = try own.leading_copy((try own.sent.get(serial)).number)
  if leader >= serial { return none }
  :delivered(there) = (try own.fates.get(leader)) else return none
  @sides.of(other(side)).received.get(there)
}

pub fn Conversation.is_repeat(self, side: Side, serial: Int) -> Bool {
  claim result == @spec_is_repeat(side, serial)

  @earlier_delivery(side, serial) is not none
}

// An earlier copy of the very same message was delivered.
pub spec fn Conversation.spec_is_repeat(self, side: Side, serial: Int) -> Bool {
  opaque
  @spec_sent(side, serial) is some(sent) and any earlier in 1..serial {
    @spec_sent(side, earlier) == sent and @sides.of(side).fates.get(earlier) is some(:delivered(_))
  }
}

// Returns none for a copy that's still waiting.
pub fn Conversation.fate(self, side: Side, serial: Int) -> Fate? {
  @sides.of(side).fates.get(serial)
}

// Returns where the message that this one answers came from, or none if it isn't a reply. That goes
// by its first copy, so `:instructor` always means an insert here.
pub fn Conversation.answered(self, side: Side, serial: Int) -> Origin? {
  require 1 <= serial <= @sent_count(side)
  claim result == @spec_answered(side, serial)

  @received_as(side, try @sent(side, serial).reply_to).origin
}

// Claims need an answer for every serial, which `sent` and `answered` don't have.
pub spec fn Conversation.spec_sent(self, side: Side, serial: Int) -> Message? {
  @sides.of(side).sent.get(serial)
}

pub spec fn Conversation.spec_answered(self, side: Side, serial: Int) -> Origin? {
  @sides.of(side).spec_received_as(try (try @spec_sent(side, serial)).reply_to)?.origin
}

pub spec fn Conversation.spec_answers_insert(self, side: Side, serial: Int) -> Bool {
  @spec_answered(side, serial) is some(:instructor)
}

pub fn Conversation.answers_insert(self, side: Side, serial: Int) -> Bool {
  claim result == @spec_answers_insert(side, serial)

  @answered(side, serial) is some(:instructor)
}

// Since `was`, neither program has sent a message.
pub spec fn Conversation.has_heard_no_more(self, was: Conversation) -> Bool {
  identical(@sides.client.sent, was.sides.client.sent)
    and identical(@sides.server.sent, was.sides.server.sent)
}

// Since `was`, no copy that had been sent has become a repeat, or stopped being one.
spec fn Conversation.has_same_repeats(self, was: Conversation) -> Bool {
  every side: Side {
    every serial in 1..=was.sent_count(side) {
      @spec_is_repeat(side, serial) == was.spec_is_repeat(side, serial)
    }
  }
}

// Since `was`, this program has been given just her message, and the other one nothing.
pub spec fn Conversation.has_inserted(
  self,
  was: Conversation,
  to: Side,
  reply_to: Int?,
  body: Body,
) -> Bool {
  @received_count(to) == was.received_count(to) + 1
    and @received_count(other(to)) == was.received_count(other(to))
    and @sides.of(to).received.get(@received_count(to)) is some(got)
    and got.origin is :instructor
    and not got.is_repeat
    and got.message.reply_to == reply_to
    and got.message.body == body
}

// Since `was`, this program has been given just that message again, and the other one nothing.
pub spec fn Conversation.has_repeated(self, was: Conversation, to: Side, number: Int) -> Bool {
  @received_count(to) == was.received_count(to) + 1
    and @received_count(other(to)) == was.received_count(other(to))
    and @sides.of(to).received.get(@received_count(to)) is some(got)
    and got.origin is :instructor
    and got.is_repeat
    and got.message.number == number
}

// The other program has been given this copy. Unless it was a repeat, which can't be edited, it had
// the `edited` body or else its own.
pub spec fn Conversation.has_delivered(self, from: Side, serial: Int, edited: Body?) -> Bool {
  @sides.of(from).sent.get(serial) is some(sent)
    and @sides.of(from).fates.get(serial) is some(:delivered(there))
    and @sides.of(other(from)).received.get(there) is some(got)
    and if got.is_repeat { edited is none } else { got.message.body == (edited else sent.body) }
}

// Since `was`, just the oldest copy that was waiting from this side has been settled.
spec fn Conversation.has_settled_one(self, was: Conversation, from: Side) -> Bool {
  @settled_count(from) == was.settled_count(from) + 1
    and @settled_count(other(from)) == was.settled_count(other(from))
    and @received_count(from) == was.received_count(from)
    and @has_heard_no_more(was)
}

// It was kept for the instructor.
spec fn Conversation.has_kept_one(self, was: Conversation, from: Side) -> Bool {
  @has_settled_one(was, from)
    and @fate(from, @settled_count(from)) is some(:to_instructor)
    and @received_count(other(from)) == was.received_count(other(from))
    and @changes == was.changes
}

// It was given to the other program, which has been given nothing else.
spec fn Conversation.has_passed_one(self, was: Conversation, from: Side, edited: Body?) -> Bool {
  next = @settled_count(from)
  @has_settled_one(was, from)
    and @has_delivered(from, next, edited)
    and @received_count(other(from)) == was.received_count(other(from)) + 1
    and @sides.of(other(from)).received.get(@received_count(other(from))) is some(got)
    and got.origin is :relayed(serial, is_edited)
    and serial == next
    and got.is_repeat == was.is_repeat(from, next)
    and (got.is_repeat or is_edited == (edited is not none))
    and (edited is not none or @changes == was.changes)
}

// The lines of the messages that a program was given, from serial `first` to `last`.
pub spec fn Conversation.lines_given(self, to: Side, first: Int, last: Int) -> [u8] {
  decreases last - first + 1

  if last < first { return [] }
  got = @sides.of(to).received.get(last) else return []
  @lines_given(to, first, last - 1) + wire_form(got.message.value)
}

// It's a resend, or else it has the next number and answers nothing unknown.
pub spec fn Conversation.is_acceptable(self, from: Side, message: Message) -> Bool {
  (any serial in 1..=@sent_count(from) { @spec_sent(from, serial) == message })
    or (message.number == @highest_sent(from) + 1
      and (message.reply_to is none
        or (message.reply_to is some(n) and 1 <= n <= @highest_received(from))))
}

pub type Misnumbered =
  | out_of_order(expected: Int)
  | never_received(Int)
  | never_sent(Int)
  | nothing_to_repeat(Int)

Misnumbered is Shown {
  fn text(self) -> Text {
    match self {
      :out_of_order(expected) => "the next message has to be number {expected}"
      :never_received(number) => "re={number} names a message that you haven't received"
      :never_sent(number) => "re={number} names a message that the receiver hasn't sent"
      :nothing_to_repeat(number) => "that side hasn't received a message numbered {number}"
    }
  }
}

// Takes a new message or a resend from a program. It then waits to be passed on or dropped.
pub fn Conversation.accept(edit self, from: Side, take message: Message) fails Misnumbered {
  claim succeeds == (old self).is_acceptable(from, old message)
  claim if succeeds {
    @sent_count(from) == old @sent_count(from) + 1 and @sent(from, @sent_count(from)) == old message
  }

  claim if fails { identical(self, old self) }
  claim @changes == old @changes and @has_same_repeats(old self)

  if not @has_sent(from, message) {
    expected = @highest_sent(from) + 1
    if message.number != expected { fail :out_of_order(expected) }
    if message.reply_to is some(answered) and not (1 <= answered <= @highest_received(from)) {
      fail :never_received(answered)
    }

    serial = @sent_count(from) + 1
    @sides.of(from).first_sent.add(serial)
  }

  @sides.of(from).sent.add(message)
}

// Passes on the oldest copy that's waiting from a side, with the `edited` body if there is one.
// It goes to the other program, unless it answers an inserted message.
pub fn Conversation.pass_next(edit self, from: Side, edited: Body?) {
  require @settled_count(from) < @sent_count(from)
  proved require edited is none or not @is_repeat(from, @settled_count(from) + 1)
  spec next = old @settled_count(from) + 1
  claim if (old self).spec_answers_insert(from, next) {
    @has_kept_one(old self, from)
  } else {
    @has_passed_one(old self, from, edited)
  }

  serial = @settled_count(from) + 1
  if @answers_insert(from, serial) {
    @sides.of(from).fates.add(:to_instructor)
  } else if @is_repeat(from, serial) {
    @pass_repeat(from, serial)
  } else {
    @pass_new(from, serial, edited)
  }
}

fn Conversation.pass_repeat(edit self, from: Side, serial: Int) {
  proved require serial == @settled_count(from) + 1 and @is_repeat(from, serial)
  claim @has_passed_one(old self, from, none)

  earlier = @earlier_delivery(from, serial) else panic("it's a repeat")
  origin = Origin.relayed(serial, earlier.origin is :relayed(_, true))
  again = Delivery { message: earlier.message, origin, is_repeat: true }
  there = @received_count(other(from)) + 1
  @sides.of(other(from)).received.add(again)
  @sides.of(from).fates.add(:delivered(there))
}

fn Conversation.pass_new(edit self, from: Side, serial: Int, edited: Body?) {
  proved require serial == @settled_count(from) + 1 and serial <= @sent_count(from)
  proved require not @is_repeat(from, serial) and not @spec_answers_insert(from, serial)
  claim @has_passed_one(old self, from, edited)

  var message = @renumbered(from, serial)
  there = @received_count(other(from)) + 1
  if edited is some(body) {
    message.body = body
    @changes += 1
  }

  @sides.of(from).settle_new(there)
  @sides.of(other(from)).receive_new(message, :relayed(serial, edited is not none))
  prove is_in_order(@sides.of(other(from)))
  prove is_in_order(@sides.of(from))
}

// A message that's new to its receiver, with the number and the reference that it needs there.
fn Conversation.renumbered(self, from: Side, serial: Int) -> Message {
  proved require serial == @settled_count(from) + 1 and serial <= @sent_count(from)
  proved require not @spec_answers_insert(from, serial)
  spec written = @sent(from, serial)
  claim result.number == @highest_received(other(from)) + 1 and result.body == written.body
  claim answers_the_same(written.reply_to, result.reply_to, @sides.of(from), @sides.of(other(from)))
  claim if result.reply_to is some(n) { 1 <= n <= @highest_sent(other(from)) }
  claim if @changes == 0 and not @is_repeat(from, serial) { result == written }

  prove if @changes == 0 and not @is_repeat(from, serial) {
    written.number == @highest_received(other(from)) + 1
  } by {
    has_next_number(@sides.of(from), @sides.of(other(from)), written)
  }

  prove if @changes == 0 and written.reply_to is some(n) {
    @answered(from, serial) is some(:relayed(original, _))
      and @sent(other(from), original).number == n
  }

  reply_to: Int? = match @answered(from, serial) {
    none => none
    some(:relayed(original, _)) => @sent(other(from), original).number
    some(:instructor) => panic("a reply to an insert isn't passed on")
  }

  Message { ..@sent(from, serial), number: @highest_received(other(from)) + 1, reply_to }
}

// While nothing has been changed, the next new message already has the number that it needs.
proof fn has_next_number(own: History, peer: History, next: Message) {
  require is_exact_copy(peer, own) and arrives_once(own, peer)
  require own.sent.get(own.fates.count + 1) == next and not own.has_got_through(next.number)
  claim next.number == peer.first_received.count + 1

  // It's a first copy, so the peer has had the number before it, and not its own.
  prove if own.first_sent.get(next.number) is some(first) { peer.received.get(first) is none }
  prove if own.first_sent.get(next.number - 1) is some(before) {
    peer.received.get(before) is some(got) and got.message.number == next.number - 1
  }

  prove peer.spec_received_as(next.number) is none
}

// Removes the oldest copy that's waiting from a side.
pub fn Conversation.drop_next(edit self, from: Side) {
  require @settled_count(from) < @sent_count(from)
  claim @fate(from, old @settled_count(from) + 1) is some(:dropped)
  claim every side: Side { @received_count(side) == (old self).received_count(side) }

  @sides.of(from).fates.add(:dropped)
  @changes += 1
}

// Delivers a message that the other program never sent. `reply_to` is in the receiver's numbering.
pub fn Conversation.insert(edit self, to: Side, reply_to: Int?, body: Body) fails Misnumbered {
  claim succeeds == (reply_to is none or (reply_to is some(n) and 1 <= n <= @highest_sent(to)))
  claim if succeeds { @has_inserted(old self, to, reply_to, body) }
  claim @has_heard_no_more(old self)
  claim @has_same_repeats(old self)
  claim if fails { identical(self, old self) }

  if reply_to is some(answered) and not (1 <= answered <= @highest_sent(to)) {
    fail :never_sent(answered)
  }

  message = Message { number: @highest_received(to) + 1, reply_to, body }
  @sides.of(to).receive_new(message, :instructor)
  @changes += 1
}

// Gives a program the message that it received with this number once more.
pub fn Conversation.repeat(edit self, to: Side, number: Int) fails Misnumbered {
  claim succeeds == (1 <= number <= @highest_received(to))
  claim if succeeds { @has_repeated(old self, to, number) }
  claim @has_heard_no_more(old self)
  claim @has_same_repeats(old self)
  claim if fails { identical(self, old self) }

  if not (1 <= number <= @highest_received(to)) { fail :nothing_to_repeat(number) }
  again = Delivery { ..@received_as(to, number), origin: :instructor, is_repeat: true }
  @sides.of(to).received.add(again)
  @changes += 1
}

// Rule 1. A repeat that isn't hers comes from a resend, and `is_in_order` allows one for each.
pub proof fn repeats_only_resends(talk: Conversation, from: Side, serial: Int) {
  require 1 <= serial <= talk.received_count(other(from))

  spec got = talk.received(other(from), serial)
  claim if got.is_repeat and got.origin is :relayed(resend, _) {
    any earlier in 1..resend {
      talk.spec_sent(from, earlier) == talk.spec_sent(from, resend)
    }
  }
}

// A program that goes by numbers never acts on one message twice, or takes a new one for a repeat.
pub proof fn numbers_identify_messages(talk: Conversation, from: Side, i: Int, j: Int) {
  require 1 <= i < j <= talk.received_count(other(from))

  spec one = talk.received(other(from), i)
  spec another = talk.received(other(from), j)
  claim if one.origin is :relayed(m, _) and another.origin is :relayed(n, _) {
    (one.message.number == another.message.number)
      == (talk.sent(from, m).number == talk.sent(from, n).number)
  }
}

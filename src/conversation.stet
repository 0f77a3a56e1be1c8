// The record of a conversation's messages, and their numbering. Each program has its own count of
// what it sent and of what it received, and this module translates between the two programs'
// counts. All the rest of what a user calls a conversation, such as its seats and its pause, is the
// `Session` that holds this record.
//
// A message can cross a connection more than once, under the same number. So each copy also has a
// *serial*, which is its place among all that crossed in that direction, and is never on the wire.
//
// This file has the code that runs. The terms of its claims are in conversation_proofs.stet.
import shared_state { Table, Visitor }
import ./body { Body }
import ./first_copies { FirstCopies }
import ./message { Message, wire_form }
import ./numbered { Numbered }
import ./side { Both, Side, other }

part conversation_proofs

// What became of a copy that a program sent. The serial is that of its receiver's copy.
pub type Fate = delivered(serial: Int) | dropped | to_instructor

// Where a copy that a program received came from.
pub type Origin =
  | relayed(serial: Int, is_edited: Bool)  // The serial is that of its sender's copy.
  | instructor  // It's an insert, or else her `repeat`, which `Delivery.is_repeat` tells apart.

// A repeat shares its message with the first copy, since an edit can make it far longer than the
// resend that counted toward the quota.
pub data Delivery { message: Frozen<Message>, origin: Origin, is_repeat: Bool }

// One program's copies, by serial. They're settled in order, so those with no fate yet are waiting.
type History {
  sent: Numbered<Message> = Numbered(),
  fates: Numbered<Fate> = Numbered(),
  received: Numbered<Delivery> = Numbered(),
  first_sent: FirstCopies = FirstCopies(),
  first_received: FirstCopies = FirstCopies(),

  // For each number whose first copy was dropped, the serial of any resend that took its place.
  late_arrivals: Table<Int, Int> = Table(),
}
  // Rule 1 of NOTES.md, and the same of what the program sends.
  claim receives_in_sequence(self)
  claim sends_in_sequence(self)
  claim every number: Int {
    if @late_arrivals.get(number) is some(serial) {
      @sent.get(serial) is some(sent)
        and sent.number == number
        and @fates.get(serial) is some(:delivered(_))
    }
  }

pub type Conversation {
  sides: Both<History> = Both { client: History {}, server: History {} },
  pub readonly changes: Int = 0,  // how many edits, drops, inserts and `repeat`s took effect
}
  // Rules 1 to 5, for both programs.
  claim every side: Side { refers_to_known_messages(@sides.of(side)) }
  claim every side: Side { is_faithful(@sides.of(side), @sides.of(other(side))) }
  claim every side: Side { is_in_order(@sides.of(side)) }
  claim every side: Side { is_accounted_for(@sides.of(side), @sides.of(other(side))) }
  claim every side: Side { arrives_once(@sides.of(side), @sides.of(other(side))) }
  claim @changes >= 0
  claim every side: Side {
    if @changes == 0 { is_exact_copy(@sides.of(side), @sides.of(other(side))) }
  }
  claim every method { @continues(old self) }
  claim every method except [insert, repeat] {
    every side: Side {
      is_relayed_after(@sides.of(side), (old self).received_count(side))
    }
  }

pub fn Conversation.new() -> Conversation { Conversation {} }

pub type Misnumbered =
  | out_of_order(expected: Int)
  | never_received(Int)
  | never_sent(Int)
  | nothing_to_repeat(Int)

Misnumbered is Shown {
  fn text(self) -> Text {
    match self {
      :out_of_order(expected) => "the next message has to be number {expected}"
      :never_received(number) => "re={number} names a message that you haven't received"
      :never_sent(number) => "re={number} names a message that the receiver hasn't sent"
      :nothing_to_repeat(number) => "that side hasn't received a message numbered {number}"
    }
  }
}

// These change the record.

// Takes a new message or a resend from a program. It then waits to be passed on or dropped.
pub fn Conversation.accept(edit self, from: Side, take message: Message) fails Misnumbered {
  claim succeeds == (old self).is_acceptable(from, old message)
  claim if succeeds {
    @sent_count(from) == old @sent_count(from) + 1 and @sent(from, @sent_count(from)) == old message
  }

  claim if fails { identical(self, old self) }
  claim @changes == old @changes and @has_same_repeats(old self)

  if not @has_sent(from, message) {
    expected = @highest_sent(from) + 1
    if message.number != expected { fail :out_of_order(expected) }
    if message.reply_to is some(answered) and not (1 <= answered <= @highest_received(from)) {
      fail :never_received(answered)
    }

    serial = @sent_count(from) + 1
    @sides.of(from).first_sent.add(serial)
  }

  @sides.of(from).sent.add(message)
}

// Passes on the oldest copy that's waiting from a side, with the `edited` body if there is one.
// It goes to the other program, unless it answers an inserted message.
pub fn Conversation.pass_next(edit self, from: Side, edited: Body?) {
  require @settled_count(from) < @sent_count(from)
  proved require edited is none or not @is_repeat(from, @settled_count(from) + 1)
  spec next = old @settled_count(from) + 1
  claim if (old self).spec_answers_insert(from, next) {
    @has_kept_one(old self, from)
  } else {
    @has_passed_one(old self, from, edited)
  }

  serial = @settled_count(from) + 1
  if @answers_insert(from, serial) {
    @sides.of(from).fates.add(:to_instructor)
  } else if @is_repeat(from, serial) {
    @pass_repeat(from, serial)
  } else {
    @pass_new(from, serial, edited)
  }
}

fn Conversation.pass_repeat(edit self, from: Side, serial: Int) {
  proved require serial == @settled_count(from) + 1 and @is_repeat(from, serial)
  claim @has_passed_one(old self, from, none)

  earlier = @earlier_delivery(from, serial) else panic("it's a repeat")
  origin = Origin.relayed(serial, earlier.origin is :relayed(_, true))
  again = Delivery { message: earlier.message, origin, is_repeat: true }
  there = @received_count(other(from)) + 1
  @sides.of(other(from)).received.add(again)
  @sides.of(from).fates.add(:delivered(there))
}

fn Conversation.pass_new(edit self, from: Side, serial: Int, edited: Body?) {
  proved require serial == @settled_count(from) + 1 and serial <= @sent_count(from)
  proved require not @is_repeat(from, serial) and not @spec_answers_insert(from, serial)
  claim @has_passed_one(old self, from, edited)

  var message = @renumbered(from, serial)
  there = @received_count(other(from)) + 1
  if edited is some(body) {
    message.body = body
    @changes += 1
  }

  @sides.of(from).settle_new(there)
  @sides.of(other(from)).receive_new(message, :relayed(serial, edited is not none))
  prove is_in_order(@sides.of(other(from)))
  prove is_in_order(@sides.of(from))
}

// A message that's new to its receiver, with the number and the reference that it needs there.
fn Conversation.renumbered(self, from: Side, serial: Int) -> Message {
  proved require serial == @settled_count(from) + 1 and serial <= @sent_count(from)
  proved require not @spec_answers_insert(from, serial)
  spec written = @sent(from, serial)
  claim result.number == @highest_received(other(from)) + 1 and result.body == written.body
  claim answers_the_same(written.reply_to, result.reply_to, @sides.of(from), @sides.of(other(from)))
  claim if result.reply_to is some(n) { 1 <= n <= @highest_sent(other(from)) }
  claim if @changes == 0 and not @is_repeat(from, serial) { result == written }

  prove if @changes == 0 and not @is_repeat(from, serial) {
    written.number == @highest_received(other(from)) + 1
  } by {
    has_next_number(@sides.of(from), @sides.of(other(from)), written)
  }

  prove if @changes == 0 and written.reply_to is some(n) {
    @answered(from, serial) is some(:relayed(original, _))
      and @sent(other(from), original).number == n
  }

  reply_to: Int? = match @answered(from, serial) {
    none => none
    some(:relayed(original, _)) => @sent(other(from), original).number
    some(:instructor) => panic("a reply to an insert isn't passed on")
  }

  Message { ..@sent(from, serial), number: @highest_received(other(from)) + 1, reply_to }
}

// The oldest copy that's waiting is the first of its message to get through.
fn History.settle_new(edit self, there: Int) {
  proved require @sent.get(@fates.count + 1) is some(sent) and not @has_got_through(sent.number)
  spec next = old @fates.count + 1
  claim @fates.count == next and @fates.get(next) is some(:delivered(given)) and given == there
  claim every number: Int {
    @leading_copy(number)
      == if @sent.get(next)?.number == number {
        some(next)
      } else {
        (old self).leading_copy(number)
      }
  }

  claim only_grows(old self, self)
  claim identical(self, History { ..old self, fates: @fates, late_arrivals: @late_arrivals })

  serial = @fates.count + 1
  number = (@sent.get(serial) else panic("a copy is waiting")).number
  if @first_sent.get(number) != serial { @late_arrivals.put(number, serial) }
  @fates.add(:delivered(there))
}

fn History.receive_new(edit self, take message: Message, origin: Origin) {
  proved require message.number == @first_received.count + 1
  claim only_grows(old self, self)

  @received.add(Delivery { message: Frozen.of(message), origin, is_repeat: false })
  @first_received.add(@received.count)
}

// Removes the oldest copy that's waiting from a side.
pub fn Conversation.drop_next(edit self, from: Side) {
  require @settled_count(from) < @sent_count(from)
  claim @fate(from, old @settled_count(from) + 1) is some(:dropped)
  claim every side: Side { @received_count(side) == (old self).received_count(side) }

  @sides.of(from).fates.add(:dropped)
  @changes += 1
}

// Delivers a message that the other program never sent. `reply_to` is in the receiver's numbering.
pub fn Conversation.insert(edit self, to: Side, reply_to: Int?, body: Body) fails Misnumbered {
  claim succeeds == (reply_to is none or (reply_to is some(n) and 1 <= n <= @highest_sent(to)))
  claim if succeeds { @has_inserted(old self, to, reply_to, body) }
  claim @has_heard_no_more(old self)
  claim @has_same_repeats(old self)
  claim if fails { identical(self, old self) }

  if reply_to is some(answered) and not (1 <= answered <= @highest_sent(to)) {
    fail :never_sent(answered)
  }

  message = Message { number: @highest_received(to) + 1, reply_to, body }
  @sides.of(to).receive_new(message, :instructor)
  @changes += 1
}

// Gives a program the message that it received with this number once more.
pub fn Conversation.repeat(edit self, to: Side, number: Int) fails Misnumbered {
  claim succeeds == (1 <= number <= @highest_received(to))
  claim if succeeds { @has_repeated(old self, to, number) }
  claim @has_heard_no_more(old self)
  claim @has_same_repeats(old self)
  claim if fails { identical(self, old self) }

  if not (1 <= number <= @highest_received(to)) { fail :nothing_to_repeat(number) }
  again = Delivery { ..@received_as(to, number), origin: :instructor, is_repeat: true }
  @sides.of(to).received.add(again)
  @changes += 1
}

// These read it.

pub fn Conversation.sent_count(self, side: Side) -> Size { @sides.of(side).sent.count }

pub fn Conversation.settled_count(self, side: Side) -> Size { @sides.of(side).fates.count }

pub fn Conversation.received_count(self, side: Side) -> Size { @sides.of(side).received.count }

pub fn Conversation.highest_sent(self, side: Side) -> Size { @sides.of(side).first_sent.count }

pub fn Conversation.highest_received(self, side: Side) -> Size {
  @sides.of(side).first_received.count
}

pub fn Conversation.sent(self, side: Side, serial: Int) -> read Message {
  require 1 <= serial <= @sent_count(side)

  @sides.of(side).sent.get(serial) else panic("the serial is in range")
}

pub fn Conversation.received(self, side: Side, serial: Int) -> read Delivery {
  require 1 <= serial <= @received_count(side)

  @sides.of(side).received.get(serial) else panic("the serial is in range")
}

// The first copy that a program received with this number.
fn Conversation.received_as(self, side: Side, number: Int) -> read Delivery {
  require 1 <= number <= @highest_received(side)

  @received(side, @sides.of(side).first_received.get(number) else panic("the number is in range"))
}

// Whether a program has already sent this very message, with the same ending.
pub fn Conversation.has_sent(self, side: Side, message: Message) -> Bool {
  claim result == any serial in 1..=@sent_count(side) { @spec_sent(side, serial) == message }

  @sides.of(side).first_sent.get(message.number) is some(first) and @sent(side, first) == message
}

pub fn Conversation.is_resend(self, side: Side, serial: Int) -> Bool {
  @sides.of(side).first_sent.get(@sent(side, serial).number) != serial
}

pub fn Conversation.is_repeat(self, side: Side, serial: Int) -> Bool {
  claim result == @spec_is_repeat(side, serial)

  @earlier_delivery(side, serial) is not none
}

// What the receiver was given for an earlier copy of this one, or none if none got through. Once
// this copy's turn has come, the answer never changes.
fn Conversation.earlier_delivery(self, side: Side, serial: Int) -> read Delivery? {
  own = @sides.of(side)
  leader = try own.leading_copy((try own.sent.get(serial)).number)
  if leader >= serial { return none }
  :delivered(there) = (try own.fates.get(leader)) else return none
  @sides.of(other(side)).received.get(there)
}

// The serial of the first copy of a message to get through, or of its very first if none has.
fn History.leading_copy(self, number: Int) -> Int? {
  @late_arrivals.get(number) else @first_sent.get(number)
}

// Returns none for a copy that's still waiting.
pub fn Conversation.fate(self, side: Side, serial: Int) -> Fate? {
  @sides.of(side).fates.get(serial)
}

// Returns where the message that this one answers came from, or none if it isn't a reply. That goes
// by its first copy, so `:instructor` always means an insert here.
pub fn Conversation.answered(self, side: Side, serial: Int) -> Origin? {
  require 1 <= serial <= @sent_count(side)
  claim result == @spec_answered(side, serial)

  @received_as(side, try @sent(side, serial).reply_to).origin
}

pub fn Conversation.answers_insert(self, side: Side, serial: Int) -> Bool {
  claim result == @spec_answers_insert(side, serial)

  @answered(side, serial) is some(:instructor)
}

// These let shared_state find its tables.

pub fn Conversation.visit_tables(edit self, edit visitor: Visitor) {
  claim @has_same_repeats(old self)

  @sides.client.visit_tables(edit visitor)
  @sides.server.visit_tables(edit visitor)

  // Each direction is far quicker to prove by itself.
  proof still_arrives_once(old @sides.client, old @sides.server, @sides.client, @sides.server)
  proof still_arrives_once(old @sides.server, old @sides.client, @sides.server, @sides.client)
  proof keeps_repeats(old self, self, :client)
  proof keeps_repeats(old self, self, :server)
}

fn History.visit_tables(edit self, edit visitor: Visitor) {
  claim has_same_rows(old self, self)

  @sent.visit(edit visitor)
  @fates.visit(edit visitor)
  @received.visit(edit visitor)
  @first_sent.visit(edit visitor)
  @first_received.visit(edit visitor)
  @late_arrivals.visit(edit visitor)
}

// The numbering of a conversation. Each program has its own count of what it sent and of what it
// received, and this module translates between the two programs' counts. Its lists only grow, and
// message number n is at index n - 1.
import shared_state { Queue, Visitor }
import ./body { Body }
import ./message { Message }
import ./side { Both, Side, other }

// What became of a message that a program sent. The number is the one that its receiver saw.
pub type Fate = delivered(number: Int) | dropped | to_instructor

// Where a message that a program received came from. The number is the one that its sender used.
pub type Origin = relayed(number: Int, is_edited: Bool) | inserted

pub data Delivery { message: Message, origin: Origin }

// One program's messages. They're settled in order, so those that have no fate yet are waiting.
type History {
  sent: Queue<Message> = Queue(),
  fates: Queue<Fate> = Queue(),
  received: Queue<Delivery> = Queue(),
}

pub type Conversation {
  sides: Both<History> = Both { client: History {}, server: History {} },
  pub readonly changes: Int = 0,  // how many messages were edited, dropped or inserted
}

pub fn Conversation.new() -> Conversation { Conversation {} }

fn History.visit_tables(edit self, edit visitor: Visitor) {
  @sent.visit(edit visitor)
  @fates.visit(edit visitor)
  @received.visit(edit visitor)
}

pub fn Conversation.visit_tables(edit self, edit visitor: Visitor) {
  @sides.client.visit_tables(edit visitor)
  @sides.server.visit_tables(edit visitor)
}

pub fn Conversation.sent_count(self, side: Side) -> Size { @sides.of(side).sent.size() }

pub fn Conversation.settled_count(self, side: Side) -> Size { @sides.of(side).fates.size() }

pub fn Conversation.received_count(self, side: Side) -> Size { @sides.of(side).received.size() }

pub fn Conversation.sent(self, side: Side, number: Int) -> read Message {
  require 1 <= number <= @sent_count(side)

  @sides.of(side).sent.get(number - 1) else panic("the number is in range")
}

pub fn Conversation.received(self, side: Side, number: Int) -> read Delivery {
  require 1 <= number <= @received_count(side)

  @sides.of(side).received.get(number - 1) else panic("the number is in range")
}

// Returns none for a message that's still waiting.
pub fn Conversation.fate(self, side: Side, number: Int) -> Fate? {
  require 1 <= number

  @sides.of(side).fates.get(number - 1)
}

// Returns where the message that this one answers came from, or none if it isn't a reply.
pub fn Conversation.answered(self, side: Side, number: Int) -> Origin? {
  require 1 <= number <= @sent_count(side)

  @received(side, try @sent(side, number).reply_to).origin
}

pub fn Conversation.answers_insert(self, side: Side, number: Int) -> Bool {
  @answered(side, number) is some(:inserted)
}

pub type Misnumbered = out_of_order(expected: Int) | never_received(Int) | never_sent(Int)

Misnumbered is Shown {
  fn text(self) -> Text {
    match self {
      :out_of_order(expected) => "the next message has to be number {expected}"
      :never_received(number) => "re={number} names a message that you haven't received"
      :never_sent(number) => "re={number} names a message that the receiver hasn't sent"
    }
  }
}

// Takes a message from a program. It then waits to be passed on or dropped.
pub fn Conversation.accept(edit self, from: Side, take message: Message) fails Misnumbered {
  expected = @sent_count(from) + 1
  if message.number != expected { fail :out_of_order(expected) }
  if message.reply_to is some(answered) and not (1 <= answered <= @received_count(from)) {
    fail :never_received(answered)
  }

  @sides.of(from).sent.push_back(message)
}

// Passes on the oldest message that's waiting from a side, with the `edited` body if there is one.
// It goes to the other program, unless it answers an inserted message.
pub fn Conversation.pass_next(edit self, from: Side, edited: Body?) {
  require @settled_count(from) < @sent_count(from)

  number = @settled_count(from) + 1
  reply_to: Int? = match @answered(from, number) {
    none => none
    some(:relayed(original, _)) => original
    some(:inserted) => return @sides.of(from).fates.push_back(:to_instructor)
  }

  var message = Message {
    ..@sent(from, number),
    number: @received_count(other(from)) + 1,
    reply_to,
  }

  if edited is some(body) {
    message.body = body
    @changes += 1
  }

  @sides.of(from).fates.push_back(:delivered(message.number))
  origin = Origin.relayed(number, edited is not none)
  @sides.of(other(from)).received.push_back(Delivery { message, origin })
}

// Removes the oldest message that's waiting from a side.
pub fn Conversation.drop_next(edit self, from: Side) {
  require @settled_count(from) < @sent_count(from)

  @sides.of(from).fates.push_back(:dropped)
  @changes += 1
}

// Delivers a message that the other program never sent. `reply_to` is in the receiver's numbering.
pub fn Conversation.insert(edit self, to: Side, reply_to: Int?, body: Body) fails Misnumbered {
  if reply_to is some(answered) and not (1 <= answered <= @sent_count(to)) {
    fail :never_sent(answered)
  }

  message = Message { number: @received_count(to) + 1, reply_to, body }
  @sides.of(to).received.push_back(Delivery { message, origin: :inserted })
  @changes += 1
}

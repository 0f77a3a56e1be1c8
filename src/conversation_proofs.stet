// The terms of the claims in conversation.stet, and its lemmas. Nothing here runs.
part of conversation

// Each `spec_x` says, for claims, what the running function `x` returns. The two are written apart,
// so that one slip can't change both.

// Claims need an answer for every serial, which `sent` and `answered` don't have.
pub spec fn Conversation.spec_sent(self, side: Side, serial: Int) -> Message? {
  @sides.of(side).sent.get(serial)
}

// The first copy that the program received with this number.
spec fn History.spec_received_as(self, number: Int) -> Delivery? {
  @received.get(try @first_received.get(number))
}

pub spec fn Conversation.spec_answered(self, side: Side, serial: Int) -> Origin? {
  @sides.of(side).spec_received_as(try (try @spec_sent(side, serial)).reply_to)?.origin
}

pub spec fn Conversation.spec_answers_insert(self, side: Side, serial: Int) -> Bool {
  @spec_answered(side, serial) is some(:instructor)
}

// An earlier copy of the very same message was delivered.
pub spec fn Conversation.spec_is_repeat(self, side: Side, serial: Int) -> Bool {
  opaque
  @spec_sent(side, serial) is some(sent) and any earlier in 1..serial {
    @spec_sent(side, earlier) == sent and @sides.of(side).fates.get(earlier) is some(:delivered(_))
  }
}

// What always holds of a record.

// A program's new messages are numbered 1, 2, 3 and so on, and any other copy is an exact resend.
spec fn sends_in_sequence(own: History) -> Bool {
  is_increasing(own.first_sent)
    and (every n in 1..=own.first_sent.count {
      own.first_sent.get(n) is some(first)
        and own.sent.get(first) is some(sent)
        and sent.number == n
    })
    and every i in 1..=own.sent.count {
      own.sent.get(i) is some(sent)
        and own.first_sent.get(sent.number) is some(first)
        and first <= i
        and own.sent.get(first) == sent
    }
}

// So are the new ones that it's given, and a number that it's given again has the very same
// message.
spec fn receives_in_sequence(own: History) -> Bool {
  is_increasing(own.first_received)
    and (every n in 1..=own.first_received.count {
      own.spec_received_as(n) is some(got) and got.message.number == n
    })
    and every i in 1..=own.received.count {
      own.received.get(i) is some(got)
        and own.first_received.get(got.message.number) is some(first)
        and first <= i
        and got.is_repeat == (first < i)
        and own.received.get(first) is some(original)
        and got.message.value == original.message.value
    }
}

spec fn is_increasing(serials: FirstCopies) -> Bool {
  every n in 1..=serials.count {
    every m in 1..n {
      serials.get(m) is some(earlier) and serials.get(n) is some(later) and earlier < later
    }
  }
}

// No reply, even an inserted one, names a message that the program doesn't know of.
spec fn refers_to_known_messages(own: History) -> Bool {
  (every i in 1..=own.sent.count {
    if own.sent.get(i) is some(sent) and sent.reply_to is some(n) {
      1 <= n <= own.first_received.count
    }
  })
    and every i in 1..=own.received.count {
      if own.received.get(i) is some(got) and got.message.reply_to is some(n) {
        1 <= n <= own.first_sent.count
      }
    }
}

// Whatever wasn't inserted is a message of the peer's, and says the same unless it was edited.
spec fn is_faithful(own: History, peer: History) -> Bool {
  every i in 1..=own.received.count {
    if own.received.get(i) is some(got) and got.origin is :relayed(n, is_edited) {
      1 <= n <= peer.fates.count
        and peer.fates.get(n) is some(:delivered(serial))
        and serial == i
        and peer.sent.get(n) is some(sent)
        and (is_edited or got.message.body == sent.body)
        and answers_the_same(sent.reply_to, got.message.reply_to, peer, own)
    }
  }
}

// The sender's reference and the receiver's name the same message, which is one that the receiver
// sent. So a reply to an inserted message can't meet this.
spec fn answers_the_same(
  written: Int?,
  repaired: Int?,
  sender: History,
  receiver: History,
) -> Bool {
  match written {
    none => repaired is none
    some(n) => sender.spec_received_as(n) is some(answered)
      and answered.origin is :relayed(original, _)
      and receiver.sent.get(original) is some(asked)
      and repaired == asked.number
  }
}

// No copy that was sent is delivered twice, or overtaken.
spec fn is_in_order(own: History) -> Bool {
  every j in 1..=own.received.count {
    every i in 1..j {
      if own.received.get(i) is some(earlier)
          and earlier.origin is :relayed(m, _)
          and own.received.get(j) is some(later)
          and later.origin is :relayed(n, _) {
        m < n
      }
    }
  }
}

// A copy that's said to be delivered was, and only a reply to an insert is kept for her.
spec fn is_accounted_for(own: History, peer: History) -> Bool {
  own.fates.count <= own.sent.count and every i in 1..=own.fates.count {
    match own.fates.get(i) {
      some(:delivered(n)) =>
        peer.received.get(n) is some(got) and got.origin is :relayed(serial, _) and serial == i
      some(:to_instructor) => own.sent.get(i) is some(sent)
        and sent.reply_to is some(n)
        and own.spec_received_as(n) is some(answered)
        and answered.origin is :instructor
      some(:dropped) => true
      none => false
    }
  }
}

// Every copy that gets through arrives under the number that its leading copy did.
spec fn arrives_once(own: History, peer: History) -> Bool {
  every i in 1..=peer.received.count {
    if peer.received.get(i) is some(got) and got.origin is :relayed(serial, _) {
      own.sent.get(serial) is some(sent)
        and own.leading_copy(sent.number) is some(leader)
        and own.fates.get(leader) is some(:delivered(first))
        and peer.first_received.get(got.message.number) == first
    }
  }
}

// The program has received all of the peer's copies that aren't waiting, just as they were sent.
spec fn is_exact_copy(own: History, peer: History) -> Bool {
  own.received.count == peer.fates.count and every i in 1..=own.received.count {
    own.received.get(i) is some(got)
      and got.origin is :relayed(n, _)
      and n == i
      and peer.sent.get(i) is some(sent)
      and got.message.value == sent
  }
}

// What holds of one message.

// It's a resend, or else it has the next number and answers nothing unknown.
pub spec fn Conversation.is_acceptable(self, from: Side, message: Message) -> Bool {
  (any serial in 1..=@sent_count(from) { @spec_sent(from, serial) == message })
    or (message.number == @highest_sent(from) + 1
      and (message.reply_to is none
        or (message.reply_to is some(n) and 1 <= n <= @highest_received(from))))
}

spec fn History.has_got_through(self, number: Int) -> Bool {
  @leading_copy(number) is some(leader) and @fates.get(leader) is some(:delivered(_))
}

// The other program has been given this copy. Unless it was a repeat, which can't be edited, it had
// the `edited` body or else its own.
pub spec fn Conversation.has_delivered(self, from: Side, serial: Int, edited: Body?) -> Bool {
  @sides.of(from).sent.get(serial) is some(sent)
    and @sides.of(from).fates.get(serial) is some(:delivered(there))
    and @sides.of(other(from)).received.get(there) is some(got)
    and if got.is_repeat { edited is none } else { got.message.body == (edited else sent.body) }
}

// The lines of the messages that a program was given, from serial `first` to `last`.
pub spec fn Conversation.lines_given(self, to: Side, first: Int, last: Int) -> [u8] {
  decreases last - first + 1

  if last < first { return [] }
  got = @sides.of(to).received.get(last) else return []
  @lines_given(to, first, last - 1) + wire_form(got.message.value)
}

// How a record differs from an earlier one.

pub spec fn Conversation.continues(self, was: Conversation) -> Bool {
  every side: Side { only_grows(was.sides.of(side), @sides.of(side)) }
}

// What a program has sent or received is never rewritten, and nor is what became of it.
spec fn only_grows(was: History, now: History) -> Bool {
  was.sent.count <= now.sent.count
    and was.fates.count <= now.fates.count
    and was.received.count <= now.received.count
    and was.first_sent.count <= now.first_sent.count
    and was.first_received.count <= now.first_received.count
    and (every n in 1..=was.first_sent.count { now.first_sent.get(n) == was.first_sent.get(n) })
    and (every n in 1..=was.first_received.count {
      now.first_received.get(n) == was.first_received.get(n)
    })
    and (every i in 1..=was.sent.count { now.sent.get(i) == was.sent.get(i) })
    and (every i in 1..=was.fates.count { now.fates.get(i) == was.fates.get(i) })
    and every i in 1..=was.received.count { now.received.get(i) == was.received.get(i) }
}

spec fn has_same_rows(was: History, now: History) -> Bool {
  only_grows(was, now)
    and only_grows(now, was)
    and every number: Int { now.leading_copy(number) == was.leading_copy(number) }
}

// Beyond its first `count` copies, the program has been given nothing of the instructor's.
spec fn is_relayed_after(own: History, count: Int) -> Bool {
  every i in count + 1..=own.received.count {
    own.received.get(i) is some(got) and got.origin is :relayed(_, _)
  }
}

// Since `was`, neither program has sent a message.
pub spec fn Conversation.has_heard_no_more(self, was: Conversation) -> Bool {
  identical(@sides.client.sent, was.sides.client.sent)
    and identical(@sides.server.sent, was.sides.server.sent)
}

// Since `was`, no copy that had been sent has become a repeat, or stopped being one.
spec fn Conversation.has_same_repeats(self, was: Conversation) -> Bool {
  every side: Side {
    every serial in 1..=was.sent_count(side) {
      @spec_is_repeat(side, serial) == was.spec_is_repeat(side, serial)
    }
  }
}

// Since `was`, just the oldest copy that was waiting from this side has been settled.
spec fn Conversation.has_settled_one(self, was: Conversation, from: Side) -> Bool {
  @settled_count(from) == was.settled_count(from) + 1
    and @settled_count(other(from)) == was.settled_count(other(from))
    and @received_count(from) == was.received_count(from)
    and @has_heard_no_more(was)
}

// It was kept for the instructor.
spec fn Conversation.has_kept_one(self, was: Conversation, from: Side) -> Bool {
  @has_settled_one(was, from)
    and @fate(from, @settled_count(from)) is some(:to_instructor)
    and @received_count(other(from)) == was.received_count(other(from))
    and @changes == was.changes
}

// It was given to the other program, which has been given nothing else.
spec fn Conversation.has_passed_one(self, was: Conversation, from: Side, edited: Body?) -> Bool {
  next = @settled_count(from)
  @has_settled_one(was, from)
    and @has_delivered(from, next, edited)
    and @received_count(other(from)) == was.received_count(other(from)) + 1
    and @sides.of(other(from)).received.get(@received_count(other(from))) is some(got)
    and got.origin is :relayed(serial, is_edited)
    and serial == next
    and got.is_repeat == was.is_repeat(from, next)
    and (got.is_repeat or is_edited == (edited is not none))
    and (edited is not none or @changes == was.changes)
}

// Since `was`, this program has been given just her message, and the other one nothing.
pub spec fn Conversation.has_inserted(
  self,
  was: Conversation,
  to: Side,
  reply_to: Int?,
  body: Body,
) -> Bool {
  @received_count(to) == was.received_count(to) + 1
    and @received_count(other(to)) == was.received_count(other(to))
    and @sides.of(to).received.get(@received_count(to)) is some(got)
    and got.origin is :instructor
    and not got.is_repeat
    and got.message.reply_to == reply_to
    and got.message.body == body
}

// Since `was`, this program has been given just that message again, and the other one nothing.
pub spec fn Conversation.has_repeated(self, was: Conversation, to: Side, number: Int) -> Bool {
  @received_count(to) == was.received_count(to) + 1
    and @received_count(other(to)) == was.received_count(other(to))
    and @sides.of(to).received.get(@received_count(to)) is some(got)
    and got.origin is :instructor
    and got.is_repeat
    and got.message.number == number
}

// What follows for any record.

// Rule 1. A repeat that isn't hers comes from a resend, and `is_in_order` allows one for each.
pub proof fn repeats_only_resends(talk: Conversation, from: Side, serial: Int) {
  require 1 <= serial <= talk.received_count(other(from))

  spec got = talk.received(other(from), serial)
  claim if got.is_repeat and got.origin is :relayed(resend, _) {
    any earlier in 1..resend {
      talk.spec_sent(from, earlier) == talk.spec_sent(from, resend)
    }
  }
}

// A program that goes by numbers never acts on one message twice, or takes a new one for a repeat.
pub proof fn numbers_identify_messages(talk: Conversation, from: Side, i: Int, j: Int) {
  require 1 <= i < j <= talk.received_count(other(from))

  spec one = talk.received(other(from), i)
  spec another = talk.received(other(from), j)
  claim if one.origin is :relayed(m, _) and another.origin is :relayed(n, _) {
    (one.message.number == another.message.number)
      == (talk.sent(from, m).number == talk.sent(from, n).number)
  }
}

// Steps of the proofs in conversation.stet.

// While nothing has been changed, the next new message already has the number that it needs.
proof fn has_next_number(own: History, peer: History, next: Message) {
  require is_exact_copy(peer, own) and arrives_once(own, peer)
  require own.sent.get(own.fates.count + 1) == next and not own.has_got_through(next.number)
  claim next.number == peer.first_received.count + 1

  // It's a first copy, so the peer has had the number before it, and not its own.
  prove if own.first_sent.get(next.number) is some(first) { peer.received.get(first) is none }
  prove if own.first_sent.get(next.number - 1) is some(before) {
    peer.received.get(before) is some(got) and got.message.number == next.number - 1
  }

  prove peer.spec_received_as(next.number) is none
}

proof fn keeps_repeats(was: Conversation, now: Conversation, side: Side) {
  require has_same_rows(was.sides.of(side), now.sides.of(side))
  claim every serial in 1..=was.sent_count(side) {
    now.spec_is_repeat(side, serial) == was.spec_is_repeat(side, serial)
  }
}

proof fn still_arrives_once(own: History, peer: History, own_now: History, peer_now: History) {
  require arrives_once(own, peer) and has_same_rows(own, own_now) and has_same_rows(peer, peer_now)
  claim arrives_once(own_now, peer_now)
}

import ./message { parse_message }

fn Conversation.say(edit self, from: Side, line: Str) { @accept(from, parse_message(line, false)) }

fn Conversation.relay(edit self, from: Side, line: Str) {
  @say(from, line)
  @pass_next(from, none)
}

fn Conversation.inbox(self, side: Side) -> List<Text> {
  List.filled_by(@received_count(side), i => @received(side, i + 1).message.written())
}

test "after a drop, numbers and references are repaired in both directions" {
  var talk = Conversation()
  talk.say(:client, "1 lost")
  talk.drop_next(:client)
  talk.relay(:client, "2 ask")
  talk.relay(:server, "1 re=1 answer")
  talk.relay(:client, "3 re=1 ack")
  expect talk.inbox(:server) == ["1 ask", "2 re=1 ack"]
  expect talk.inbox(:client) == ["1 re=2 answer"]
  expect talk.fate(:client, 1) == :dropped and talk.fate(:client, 2) == :delivered(1)
}

test "a reply to an inserted message is kept back, and leaves no gap" {
  var talk = Conversation()
  talk.insert(:server, none, "surprise")
  talk.relay(:client, "1 ask")
  talk.relay(:server, "1 re=1 what")
  talk.relay(:server, "2 re=2 answer")
  expect talk.inbox(:server) == ["1 surprise", "2 ask"]
  expect talk.inbox(:client) == ["1 re=1 answer"]
  expect talk.fate(:server, 1) == :to_instructor
}

test "an edit keeps the reference, and a reply to an edited message gets through" {
  var talk = Conversation()
  talk.relay(:client, "1 ask")
  talk.say(:server, "1 re=1 yes")
  talk.pass_next(:server, "no")
  talk.relay(:client, "2 re=1 ack")
  expect talk.inbox(:client) == ["1 re=1 no"]
  expect talk.inbox(:server) == ["1 ask", "2 re=1 ack"]
  expect talk.changes == 1
}

test "a wrong number or reference is refused" {
  var talk = Conversation()
  talk.relay(:client, "1 ask")
  expect talk.say(:client, each("1 again", "3 skipped")) fails Misnumbered.out_of_order(2)
  expect talk.say(:server, "1 re=2 early") fails Misnumbered.never_received(2)
  expect talk.insert(:server, 1, "forged") fails :never_sent(1)
  expect talk.sent_count(:client) == 1 and talk.sent_count(:server) == 0 and talk.changes == 0
}

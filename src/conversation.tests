import ./helpers { given_to }
import ./message { parse_message }

fn Conversation.say(edit self, from: Side, line: Str) { @accept(from, parse_message(line, false)) }

fn Conversation.relay(edit self, from: Side, line: Str) {
  @say(from, line)
  @pass_next(from, none)
}

test "after a drop, numbers and references are repaired in both directions" {
  var talk = Conversation()
  talk.say(:client, "1 lost")
  talk.drop_next(:client)
  talk.relay(:client, "2 ask")
  talk.relay(:server, "1 re=1 answer")
  talk.relay(:client, "3 re=1 ack")
  expect given_to(talk, :server) == ["1 ask", "2 re=1 ack"]
  expect given_to(talk, :client) == ["1 re=2 answer"]
  expect talk.fate(:client, 1) == :dropped and talk.fate(:client, 2) == :delivered(1)
}

test "a reply to an inserted message is kept back, and leaves no gap" {
  var talk = Conversation()
  talk.insert(:server, none, "surprise")
  talk.relay(:client, "1 ask")
  talk.relay(:server, "1 re=1 what")
  talk.relay(:server, "2 re=2 answer")
  expect given_to(talk, :server) == ["1 surprise", "2 ask"]
  expect given_to(talk, :client) == ["1 re=1 answer"]
  expect talk.fate(:server, 1) == :to_instructor
}

test "an edit keeps the reference, and a reply to an edited message gets through" {
  var talk = Conversation()
  talk.relay(:client, "1 ask")
  talk.say(:server, "1 re=1 yes")
  talk.pass_next(:server, "no")
  talk.relay(:client, "2 re=1 ack")
  expect given_to(talk, :client) == ["1 re=1 no"]
  expect given_to(talk, :server) == ["1 ask", "2 re=1 ack"]
  expect talk.changes == 1
}

test "a wrong number or reference is refused" {
  var talk = Conversation()
  talk.relay(:client, "1 ask")
  expect talk.say(:client, each("1 again", "3 skipped")) fails Misnumbered.out_of_order(2)
  expect talk.say(:server, "1 re=2 early") fails Misnumbered.never_received(2)
  expect talk.insert(:server, 1, "forged") fails :never_sent(1)
  expect talk.sent_count(:client) == 1 and talk.sent_count(:server) == 0 and talk.changes == 0
}

test "a resend of a dropped message is new, and after that it's a repeat" {
  var talk = Conversation()
  talk.say(:client, "1 pay")
  talk.drop_next(:client)
  for line in ["2 note", "1 pay"] { talk.relay(:client, line) }
  talk.relay(:server, "1 re=2 ack")
  for line in ["1 pay", "3 bye"] { talk.relay(:client, line) }
  expect given_to(talk, :server) == ["1 note", "2 pay", "2 pay", "3 bye"]
  expect given_to(talk, :client) == ["1 re=1 ack"]
  expect List.filled_by(5, i => talk.is_repeat(:client, i + 1))
    == [false, false, false, true, false]
}

test "a repeat keeps the number, the reference and the edits of the copy that got through" {
  var talk = Conversation()
  talk.insert(:client, none, "surprise")
  talk.insert(:server, none, "surprise")
  talk.relay(:client, "1 ask")
  for _ in 0..3 { talk.say(:server, "1 re=2 yes") }
  talk.pass_next(:server, "no")
  talk.drop_next(:server)
  talk.pass_next(:server, none)
  expect given_to(talk, :client) == ["1 surprise", "2 re=1 no", "2 re=1 no"]
}

test "a resend adds no number that a reply or an insert could name" {
  var talk = Conversation()
  for _ in 0..2 { talk.relay(:client, "1 ask") }
  expect talk.say(:server, "1 re=2 ok") fails Misnumbered.never_received(2)
  expect talk.insert(:client, 2, "ok") fails :never_sent(2)
  expect talk.say(:client, "3 skipped") fails Misnumbered.out_of_order(2)
  talk.relay(:client, "2 more")
  talk.relay(:server, "1 re=2 ok")
  expect given_to(talk, :client) == ["1 re=2 ok"] and talk.changes == 0
}

test "the other program's line isn't a resend, and nor is one that was refused" {
  var talk = Conversation()
  for line in ["1 a", "2 b"] { talk.relay(:client, line) }
  for _ in 0..2 {
    expect talk.say(:server, "2 b") fails Misnumbered.out_of_order(1)
  }
}

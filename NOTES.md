# Notes

## Open questions about the spec
None.

## Rules that must always hold
Comments in the code cite these by number.

1. A program's new messages are numbered 1, 2, 3 and so on, whatever was added or removed. It's
   given a number again only for a resend or for her `repeat`, at most once for each, and always
   with the very same line.
2. A reply that a program receives names the message that it answers, by that program's own number.
3. A reply to a message that the instructor inserted goes to her, and never to the other program.
4. If she changes nothing, each program receives exactly what the other sent, byte for byte and
   resends included, however her conditions read it. A refused line is the exception.
5. No copy of a message is overtaken by one that was sent later, and none is skipped unless she
   drops it, a loss of hers does, or rule 3 applies. Messages that are still waiting at the end are
   the exception to this rule and to rule 4, and the report marks them `not delivered`.
6. A message that meets a breakpoint waits for her, and nothing is left paused once she has gone.
7. Nobody can watch or change a conversation without the instructor's token.
8. However a number is spelled, a test gives the same answer for the same value, `~` aside.
9. A message's words are the same for its kind as for its fields.
10. When `set` answers `ok`, that field has the value she gave, and every other word is as it was.
11. Each `lose` drops at most one message, and only one that meets its condition. She's told of it,
    in the live view and in the report.
12. If a program keeps reading, then within the stated limits it receives all that the report says
    it got, whatever it sends meanwhile.
13. When output goes to a file, each conversation's report is there exactly once, in one piece.

## Other rules
Messages and resends
- There's no cumulative acknowledgement, and the relay never acknowledges for a program.
- A message keeps its line ending, LF or CR LF. The relay's own lines and inserts end with LF.
- Each resend joins the queue, even if an earlier copy is still waiting. Whether it's a repeat is
  settled when its turn comes.
- Dropping or losing a message takes only that copy, and any edits to it are forgotten. If no copy
  has got through, a resend is treated as any new message is, even though later ones have passed it.

Pauses and edits
- A pause stops both directions, and messages keep the order in which they reached the relay.
- An edit can't change a message's number or reference. To do that, `drop` and `insert`.
- `continue` never runs past a breakpoint unannounced. So if a message that was only held for the
  pause meets one, it's held again, unless she has edited it.
- `set` and `unset` leave one space between the body's words.
- A `set` is also refused if it takes away a stray quote, and two `\"` after that would then join
  words. An `unset` is never refused for its quotes.

Inserts and her `repeat`
- Both go ahead of the held message, so to put one after it, `step` first. Both count as changes,
  and are refused if that side isn't connected or has been told that the other hung up.
- A reply to her `repeat` goes wherever a reply to the first copy would.
- A reply to an insert is shown to her at once, and again each time that it's resent. If she isn't
  attached, it's only in the report. `status` never counts it as waiting.
- No breakpoint or loss meets an insert, her `repeat` or a reply to an insert.

Losses
- A loss acts at the moment when a message would be delivered, and counts as a change then. So it
  can take one that was already waiting or held when she typed `lose`, even if she has edited it.
  If she drops the message herself, no loss is used up.
- `step` and `continue` are answered once the losses have searched the earlier messages, which can
  take seconds in a very long conversation. Other rooms go on meanwhile.
- A loss is told once, in its place in the live view. If she leaves, is replaced or attaches again
  before she has read that far, it's only in the report.

Conditions
- They see messages as their senders wrote and numbered them. A dropped message counts as an earlier
  one, as does one from before the breakpoint was set. An inserted one doesn't.
- A resend comes after all that reached the relay before it, including its own earlier copies.
- `again` is a kind where a pattern needs one, so `break client again` is an ordinary breakpoint.
- A pattern's kind can't contain any of `=` `!` `<` `>` `~`, even in quotes.
- Within quotes, `\"` doesn't close them, and escapes are compared as they're written.
- The quotes around a value aren't compared, unless it has a stray one, as `"a\"` and `"5""` do.
- A condition is refused if a number in it has an exponent of over 14 digits, not counting leading
  zeros. A message's may be longer.
- A test on a repeated field passes if any of its values does, and on a missing field it fails.
  `!=` is always the opposite of `=`.

Instructors
- A room has one instructor. A new one takes over, with the breakpoints, the losses and any pause.
- Breakpoints and unused losses last from one conversation to the next, and a pause doesn't. When
  she leaves they're cleared, and then a held message goes on, with any edits.
- A command takes effect even if she's behind with the live view. It's refused if the conversation
  that's being written to her has ended, unless only the report is left and no program has dialed in
  since. To skip to the present, she can attach again.

The live view and the reports
- Control characters in a program's text are shown as escapes, such as `\u{1b}`.
- Both show each refused line, up to its first 80 bytes, and the live view says why it was refused.
- The live view says `resent` for a resend, and `got again`, with no remark, for any repeat. A held
  one is `held repeat from`, in `status` too.
- In a report each copy has its own row, labelled `resent`, `got again` or `missed again` after the
  first. A resend of an edited message is marked `edited` on both sides. A row from her `repeat` has
  just `(by the instructor)`. A long label pushes its line to the right.
- `got` means that the relay had the message ready for that connection, since it can't know what a
  program has read. After the connection has broken, a report says `missed`.
- Reports are printed one at a time, in the order that their conversations ended, and a shutdown
  waits for them. None is printed for a conversation that no program joined.
- A room's conversations are numbered from 1 again once it's empty and its reports are printed.
- If standard output is read slowly or not at all, all rooms stand still for up to 5 seconds before
  printed reports are cut short or lost. The instructor's never is.

Beginnings and endings
- Messages wait until both programs have joined.
- A hang-up is passed on after the messages before it, and not during a pause. A program that closes
  only its sending side still gets its replies.
- A conversation ends when both programs have hung up, when neither can be reached, on `end`, or at
  a shutdown. It also ends when a program that has hung up hears nothing for 10 unpaused minutes.
- A program that dials in to a seat whose holder has left ends the old conversation and starts a new
  one. It's refused while the old one is paused or still working through its queue.
- A program that's still reading after the end has no seat, and gets no `error`, even for a
  malformed line. If it runs out of time, it may be cut off in the middle of a line.
- At a shutdown a held message stays undelivered, and she has about 3 seconds to read the report.

Limits
- A body has at most 16,384 bytes, and no word of it may begin with `re=`.
- A conversation takes 250,000 lines or 64 MiB from its programs, resends included. A further line
  is refused and counts as a hang-up, as does any line while the relay is short of memory. Whatever
  that program sends afterward is ignored.
- A program may send any amount before it reads. While its own connection is full, what it sends is
  kept, and is passed on once it has read some more.
- A room has at most 100 breakpoints and unused losses in all.
- Rooms share one core, so a student who sets out to can hold up the other rooms for seconds. They
  need no more protection than these limits.
- A caller is disconnected if it takes 60 seconds over its greeting, goes silent for that long in
  the middle of a line, or leaves a full connection unread for that long.

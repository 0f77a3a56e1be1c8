# Reviews

## 2027-01-09, after `lose` was added
One bug, at the far end of the limits. None was found in the numbering, the breakpoints or the
losses.

### Bug: the largest report is printed twice, and cut short both times
Input, with standard output sent to a file and both programs in a room:
1. She types `break client *`, and the client's `1 a` is held.
2. She types `edit` with a body of 16,384 `y`s, then `continue`, and leaves.
3. The client resends `1 a` 249,999 times and hangs up. That's 1 MB, and within both quotas.
4. The server reads all 250,000 lines, and hangs up.

The right answer is one whole printed report. SPEC.md says that the relay prints each side's
version, and NOTES.md lets that be cut short only if standard output is read slowly.

The relay stopped partway through the server's version, began the report again, and stopped partway
again. The file has each heading twice, and no `== end of report`. Standard error said `task
stopped: it used its 10000 ms of processor time` twice, and then `cleanup failed`. A message in
another room waited for 20 seconds. Afterward the relay went on serving.

It happened in both of two runs. The whole report is 4 GB, so a faster machine may just finish it,
and a class is unlikely to get there. With an edit of 1,000 bytes it's printed whole. An instructor
who asked for a report of the same size got all of it.

### For the owner to decide
Each of these was seen. README.md or NOTES.md allows it, but it could spoil a lesson.
- **A caller with no token can end a conversation.** The client sends `1 q`, closes its sending side
  and waits. Anyone who then sends `client ROOM` gets the seat. The first client never gets the
  server's answer, which isn't in the report either. Rule 7 reads as if that couldn't happen.
- **One stray quote can still hide a field,** if an ordinary quoted value follows it. `amount>100`
  misses `1 cut size=12" amount=500 memo="rent"`. README.md warns only of two stray quotes.
- **A tab doesn't split words,** so `lose client pay` misses `1 pay<TAB>n=1`.
- **A loss can take a message that she has just edited.** With `break client pay` and
  `lose client pay n=5`, the client's `1 pay n=5` is held. After `set n=6` and `continue` it's lost,
  and nothing warned her while it was held. This is the open question in NOTES.md.
- **A client that sends and exits before the server joins can lose its messages.** If it hasn't read
  `ok`, its exit is a reset, which ends the conversation with `1 a` marked `not delivered`. The
  server then joins and gets nothing.
- **Such a reset also ends a pause.** She types `pause` in an empty room, and a client dials in and
  resets. The next conversation is running. She's told that the first ended, but not of the pause.
- **An instructor who stops reading is treated as having left,** once her connection has been full
  for 60 seconds. The message that was held for her was delivered, though she had ordered its loss.

### What was tried
All of it was against the built relay, and gave the right answers, apart from the above.
- 1,000 random lessons of 120 steps, against a separate model. They mixed replies, resends, clauses,
  pauses, edits, drops, inserts and repeats, and used up 4,195 losses. Each program's lines, the
  `lost from` lines and the reports' counts of dropped and received rows were compared.
- Lines around each length limit, with both endings, and lines that look like HTTP, TLS or the
  relay's own. Control characters, odd numbers, quotes and tokens.
- Full conversations of short lines with 100 losses, and of the longest lines: plain, accented, all
  control characters and all fields. Twenty rooms that ended at once, also by a shutdown.
- 600 immediate redials, 70 idle seconds in a pause, an unfinished line, and a program that stops
  reading.

The 10-minute timeout, a shortage of memory and a slow standard output weren't tried.

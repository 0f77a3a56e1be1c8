# Reviews

## 2027-01-09, a second look at the same code
Two bugs. This review tried what the one below left out: slow programs, long waits, a shortage of
memory and a slow standard output.

### Bug 1: running the client again loses a slow server's messages, and the report says `got`
Input, with both programs in a room and no instructor:
1. The client sends 300 messages, `1 put xxx…` to `300 put xxx…`, with 1,000 `x`s in each. It hangs
   up, closes its connection and dials in again a second later. It gets `ok`.
2. Meanwhile the server reads a line, works for 0.1 seconds, sends `N re=N ack`, and so on. It reads
   on if an ack can't be sent.

The right answer is that the server reads all 300, and then the end of the stream. SPEC.md says that
with no edits each side receives exactly what the other sent. The only exception to rules 4 and 5 is
for messages that the report marks `not delivered`.

After 8 seconds the server's connection was reset, though it had never stopped reading. In four runs
of four it got only 158 to 232 of the messages, and once half of the next line. The report has 300
rows of `got` for it, with no `missed`, `not delivered` or `was disconnected`. So a student would
look for the fault in the server. NOTES.md says that `got` only means that the relay had a message
ready, but here the relay itself cut the connection.

With 20,000 messages of 10 `x`s, at 2 ms each, 9,834 arrived. Her `end` in place of the redial loses
them in the same way, though README.md does say that it disconnects both programs. All 300 arrive if
the client doesn't dial in again, or if the server sends no acks. So did 200 short messages, but the
server's writes failed from the 82nd on.

### Bug 2: a breakpoint or loss on a quoted kind with a space is accepted, and never met
She types `break client "good bye"`, which answers `breakpoint 1` and `ok`. The client sends
`1 "good bye" n=1`.

The right answer is that the message is held, by rule 6, or else that her command is refused.
README.md says that in messages and in her commands, words aren't split between a pair of quotes.

The message went straight to the server. It also gets past `lose client "good bye"`, which stays
unused. Yet `break client "good` holds it, and `break client "bye"` holds `1 "bye" n=1`. Few classes
will have such a kind.

### For the owner to decide
Each of these was seen, and README.md or NOTES.md allows it.
- **The 10-minute timeout can end a lesson that's in full use.** The client had hung up, and she
  sent the server an insert every 50 seconds, with no pause. The conversation ended at 10 minutes.
  It also did when the server resent an ack every 50 seconds and her losses took each one. She was
  then told that `the other stayed silent`, which wasn't so.
- **When memory is short, one room ends the others' conversations.** With `STET_MEMORY=64M`, a lone
  client filled the relay from within its quota. In another room the next line, `2 b`, got `error
  the relay is full` and counted as a hang-up. A full conversation takes about 100 MB, and README.md
  doesn't say how much memory a class needs.
- **A printed report that's cut short has no mark of it.** With standard output read at 1 MB a
  second, a 21 MB report stopped after 5 MB, and the next room's followed. Only standard error says
  that something was dropped, and not what. With a full disk, the relay serves on without them.
- **`edit` takes a message's number for its kind.** She's shown whole lines, so she may well type
  `edit 1 a n=6`. That answers `ok`, and the server gets `1 1 a n=6`.

### What was tried
All of it was against the built relay, and gave the right answers, apart from the above.
- Waits of up to 11 minutes: the timeout, a pause that outlasts it, replies that put it off, idle
  programs, and a server that joins long after the client has gone.
- Full conversations, one after another and eight at once, with 64 MB and with 256 MB of memory. The
  memory came back each time, and a held message in another room survived.
- Standard output as a fast, slow or stuck pipe, a terminal and a full disk. SIGINT, and SIGTERM
  with 16 full conversations, whose reports were all printed.
- 45 seconds of programs and instructors racing in four rooms, with 35,000 connections, resets,
  takeovers and random commands. The numbering and references that each program saw were checked,
  and that each of 19,000 printed reports had its headings and its end. Nothing panicked.
- Servers that read 1 to 50 lines a second behind a 20 MB queue, `pause` during a flood, and 200
  other rooms occupied. Clauses that carry over to the next conversation, and some 40 odd conditions
  and messages.

A real network, with lost packets or a machine that vanishes, wasn't tried.

## 2027-01-09, after `lose` was added
One bug, at the far end of the limits. None was found in the numbering, the breakpoints or the
losses.

### Bug: the largest report is printed twice, and cut short both times
Input, with standard output sent to a file and both programs in a room:
1. She types `break client *`, and the client's `1 a` is held.
2. She types `edit` with a body of 16,384 `y`s, then `continue`, and leaves.
3. The client resends `1 a` 249,999 times and hangs up. That's 1 MB, and within both quotas.
4. The server reads all 250,000 lines, and hangs up.

The right answer is one whole printed report. SPEC.md says that the relay prints each side's
version, and NOTES.md lets that be cut short only if standard output is read slowly.

The relay stopped partway through the server's version, began the report again, and stopped partway
again. The file has each heading twice, and no `== end of report`. Standard error said `task
stopped: it used its 10000 ms of processor time` twice, and then `cleanup failed`. A message in
another room waited for 20 seconds. Afterward the relay went on serving.

It happened in both of two runs. The whole report is 4 GB, so a faster machine may just finish it,
and a class is unlikely to get there. With an edit of 1,000 bytes it's printed whole. An instructor
who asked for a report of the same size got all of it.

### For the owner to decide
Each of these was seen. README.md or NOTES.md allows it, but it could spoil a lesson.
- **A caller with no token can end a conversation.** The client sends `1 q`, closes its sending side
  and waits. Anyone who then sends `client ROOM` gets the seat. The first client never gets the
  server's answer, which isn't in the report either. Rule 7 reads as if that couldn't happen.
- **One stray quote can still hide a field,** if an ordinary quoted value follows it. `amount>100`
  misses `1 cut size=12" amount=500 memo="rent"`. README.md warns only of two stray quotes.
- **A tab doesn't split words,** so `lose client pay` misses `1 pay<TAB>n=1`.
- **A loss can take a message that she has just edited.** With `break client pay` and
  `lose client pay n=5`, the client's `1 pay n=5` is held. After `set n=6` and `continue` it's lost,
  and nothing warned her while it was held. This is the open question in NOTES.md.
- **A client that sends and exits before the server joins can lose its messages.** If it hasn't read
  `ok`, its exit is a reset, which ends the conversation with `1 a` marked `not delivered`. The
  server then joins and gets nothing.
- **Such a reset also ends a pause.** She types `pause` in an empty room, and a client dials in and
  resets. The next conversation is running. She's told that the first ended, but not of the pause.
- **An instructor who stops reading is treated as having left,** once her connection has been full
  for 60 seconds. The message that was held for her was delivered, though she had ordered its loss.

### What was tried
All of it was against the built relay, and gave the right answers, apart from the above.
- 1,000 random lessons of 120 steps, against a separate model. They mixed replies, resends, clauses,
  pauses, edits, drops, inserts and repeats, and used up 4,195 losses. Each program's lines, the
  `lost from` lines and the reports' counts of dropped and received rows were compared.
- Lines around each length limit, with both endings, and lines that look like HTTP, TLS or the
  relay's own. Control characters, odd numbers, quotes and tokens.
- Full conversations of short lines with 100 losses, and of the longest lines: plain, accented, all
  control characters and all fields. Twenty rooms that ended at once, also by a shutdown.
- 600 immediate redials, 70 idle seconds in a pause, an unfinished line, and a program that stops
  reading.

The 10-minute timeout, a shortage of memory and a slow standard output weren't tried.

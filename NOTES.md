# Notes

## Open questions about the spec
- **What is an acknowledgement?** The spec speaks of acknowledged messages and of reply references.
  They're taken to be one thing: a message acknowledges another by naming it, as in `4 re=3 ack`.
  There's no separate, cumulative acknowledgement, and the relay never acknowledges for a program.
- **What if a program breaks the numbering itself?** Then "unbroken numbering" and "exactly what the
  other sent" can't both hold. The relay refuses that line, tells its sender and the instructor why,
  and passes on nothing of it.
- **Who may be an instructor?** The spec doesn't say. She needs the relay's token, since she can read
  and forge anything. A program needs only the name of its room.

## Rules that must always hold
1. My program receives messages numbered 1, 2, 3 and so on, whatever was added or removed.
2. A reply that my program receives names the message of mine that it answers, by my own number.
3. A reply to a message that the instructor inserted goes to her, and never to the other program.
4. If she changes nothing, each program receives exactly what the other sent.
5. No message is repeated or overtaken, and none is skipped unless she drops it or rule 3 applies.
6. A message that meets a breakpoint waits for her, and nothing is left paused once she has gone.
7. Nobody can watch or change a conversation without the instructor's token.

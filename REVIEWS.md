# Reviews

## 2027-01-08, of f62babd
I ran the built relay and `call` on Linux loopback, mostly against a caller of my own.

These all went as README.md says:
- Bad greetings, a stranger, a second caller for one place, and 300 sessions in a row on one budget.
- 150 messages of 1 MiB against 24 million empty ones. Every byte arrived, and the relay peaked at 28 MB.
- Messages that took 400 seconds to drip in, and lines that look like HTTP or the end mark.
- `call` with no input, with the longest line and one more byte, and piped into itself.
- A shutdown at a pace of 8 s, with a sender that's silent, finished, held back or partway through a message.

### Bugs, worst first
**1. A caller that hangs up while it waits keeps its place, if it has sent about 200 KB or more.**
- *Input:* the relay has `--pace 5ms --pace 20ms --interval 200ms --budget 8 --refill 1h`. Ann runs
  `call bob < file`, with 3,000 lines of 99 bytes, and kills it a second later, before Bob has called.
  Two seconds after that she calls again, sends `new` and finishes. Then Bob calls, sends `secret` and
  finishes.
- *Right:* they exchange `new` and `secret`, and finish for one bit, as they do if the file has 1,000 lines.
  README.md says that a caller that closes before it's paired has left, and that waiting costs nothing.
  NOTES.md has `busy` only for a caller that's waiting or has a session.
- *Seen:* Ann is refused as `busy`. Bob is paired with her dead connection, and gets all 3,000 lines that she
  had called off, and then `caller_left`. His report counts `secret` as carried. That session spends all
  8 bits, so the pair has none for an hour. If Bob doesn't call, Ann is `busy` for the rest of the minute.
  It happened at every size that I tried from 200 KB to 5 MB.

**2. At a pace of 1 or 2 ms, a session's own messages show in its timing, far more than README.md allows.**
- *Input:* `--pace 1ms --interval 100s`, with one pair and a quiet machine. After 100 cells, Ann sends one
  message of 1 MiB. Bob takes the kernel's receive time of each cell.
- *Right:* README.md puts the lateness from a session's own load at tens of microseconds. Hiding when a
  large message was sent is the relay's purpose.
- *Seen:* in 8 runs of 8, one of cells 121 to 123 was 0.7 to 1.5 ms late. With 300,000 empty messages
  straight after the large one, it was 1.0 to 2.3 ms, and 1.0 to 1.4 ms at a pace of 2 ms, always at
  cell 121 or 122. Quiet sessions had no such peak there, and nor did paces of 5 and 20 ms.

**3. After `message_too_large` or `caller_left`, a report can call messages undelivered that then arrive.**
- *Input:* `--pace 5ms --interval 4s`. Ann sends 600 messages of 1,000 bytes and finishes. Bob sends
  `01 00 00 00`, and reads nothing until Ann has her report. Then he reads everything.
- *Right:* Ann's report agrees with Bob's and the log (rule 7). NOTES.md excuses a difference only after a
  shutdown, a stall or `budget_spent`. A sender that trusts `undelivered` would send those messages twice.
- *Seen:* Ann's report had `undelivered` from 212 to 236, in 4 runs of 4. Bob got all 600, and his report and
  the log said 0. A Bob that was dropped for falling behind, and then read on, gave 112 against the log's 0.

### Known gaps that could hurt, for the owner to decide
- **`idle` can end a session whose caller is sending on time, and count none of the lost messages.** Each of
  these reported `idle` with `undelivered` 0. Does the ticket's "never with a message undelivered" cover them?
  - With `--pace 5ms --interval 200ms --idle 4s`, Ann sent a message every 500 ms, and didn't read until the
    end. Bob got 4 of 12. NOTES.md says that a caller has to read, but README.md doesn't.
  - With `--idle 2s`, the relay was paused for 3 s. All 6 messages that were sent meanwhile were lost.
  - With `--pace 3ms --interval 30ms --idle 50ms`, Ann wrote a message of 1 MiB in 2 ms, at the start. The
    session ended at 60 ms without it. At a pace of 4 ms, the relay had begun to carry it after 15 ms.
- **A keep-alive can cost a slow reader its messages and its report.** With `--pace 5ms --interval 200ms
  --idle 400ms`, Bob sent 150,000 bytes, and was told that they were carried. Ten seconds later, Ann sent an
  empty message and began to read. She got 100,058 bytes and a reset. When she had finished instead, and
  sent nothing more, she got them all.
- **A sender that hangs up while it's held back loses its last messages, uncounted.** Ann sent 600,000 bytes,
  1,000,000 bytes and `last`, finished and closed. Bob got the first two, with `undelivered` 0.
- **A pause of the relay can be blamed on a caller.** After a pause of 62 s at a pace of 20 ms, one that was
  partway through a message was reset, and its peer was told `caller_left`.
- **A restart fills every budget.** A pair that had spent `--budget 1 --refill 24h` got a session at once.

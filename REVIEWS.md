# Reviews

## 2027-01-08, of f62babd
I ran the built relay and `call` on Linux loopback, mostly against a caller of my own.

These all went as README.md says:
- Bad greetings, a stranger, a second caller for one place, and 300 sessions in a row on one budget.
- 150 messages of 1 MiB against 24 million empty ones. Every byte arrived, and the relay peaked at 28 MB.
- Messages that took 400 seconds to drip in, and lines that look like HTTP or the end mark.
- `call` with no input, with the longest line and one more byte, and piped into itself.
- A shutdown at a pace of 8 s, with a sender that's silent, finished, held back or partway through a message.

### Bugs, worst first
**1. A caller that hangs up while it waits keeps its place, if it has sent about 200 KB or more.**
- *Input:* the relay has `--pace 5ms --pace 20ms --interval 200ms --budget 8 --refill 1h`. Ann runs
  `call bob < file`, with 3,000 lines of 99 bytes, and kills it a second later, before Bob has called.
  Two seconds after that she calls again, sends `new` and finishes. Then Bob calls, sends `secret` and
  finishes.
- *Right:* they exchange `new` and `secret`, and finish for one bit, as they do if the file has 1,000 lines.
  README.md says that a caller that closes before it's paired has left, and that waiting costs nothing.
  NOTES.md has `busy` only for a caller that's waiting or has a session.
- *Seen:* Ann is refused as `busy`. Bob is paired with her dead connection, and gets all 3,000 lines that she
  had called off, and then `caller_left`. His report counts `secret` as carried. That session spends all
  8 bits, so the pair has none for an hour. If Bob doesn't call, Ann is `busy` for the rest of the minute.
  It happened at every size that I tried from 200 KB to 5 MB.

**2. At a pace of 1 or 2 ms, a session's own messages show in its timing, far more than README.md allows.**
- *Input:* `--pace 1ms --interval 100s`, with one pair and a quiet machine. After 100 cells, Ann sends one
  message of 1 MiB. Bob takes the kernel's receive time of each cell.
- *Right:* README.md puts the lateness from a session's own load at tens of microseconds. Hiding when a
  large message was sent is the relay's purpose.
- *Seen:* in 8 runs of 8, one of cells 121 to 123 was 0.7 to 1.5 ms late. With 300,000 empty messages
  straight after the large one, it was 1.0 to 2.3 ms, and 1.0 to 1.4 ms at a pace of 2 ms, always at
  cell 121 or 122. Quiet sessions had no such peak there, and nor did paces of 5 and 20 ms.

**3. After `message_too_large` or `caller_left`, a report can call messages undelivered that then arrive.**
- *Input:* `--pace 5ms --interval 4s`. Ann sends 600 messages of 1,000 bytes and finishes. Bob sends
  `01 00 00 00`, and reads nothing until Ann has her report. Then he reads everything.
- *Right:* Ann's report agrees with Bob's and the log (rule 7). NOTES.md excuses a difference only after a
  shutdown, a stall or `budget_spent`. A sender that trusts `undelivered` would send those messages twice.
- *Seen:* Ann's report had `undelivered` from 212 to 236, in 4 runs of 4. Bob got all 600, and his report and
  the log said 0. A Bob that was dropped for falling behind, and then read on, gave 112 against the log's 0.

### Known gaps that could hurt, for the owner to decide
- **`idle` can end a session whose caller is sending on time, and count none of the lost messages.** Each of
  these reported `idle` with `undelivered` 0. Does the ticket's "never with a message undelivered" cover them?
  - With `--pace 5ms --interval 200ms --idle 4s`, Ann sent a message every 500 ms, and didn't read until the
    end. Bob got 4 of 12. NOTES.md says that a caller has to read, but README.md doesn't.
  - With `--idle 2s`, the relay was paused for 3 s. All 6 messages that were sent meanwhile were lost.
  - With `--pace 3ms --interval 30ms --idle 50ms`, Ann wrote a message of 1 MiB in 2 ms, at the start. The
    session ended at 60 ms without it. At a pace of 4 ms, the relay had begun to carry it after 15 ms.
- **A keep-alive can cost a slow reader its messages and its report.** With `--pace 5ms --interval 200ms
  --idle 400ms`, Bob sent 150,000 bytes, and was told that they were carried. Ten seconds later, Ann sent an
  empty message and began to read. She got 100,058 bytes and a reset. When she had finished instead, and
  sent nothing more, she got them all.
- **A sender that hangs up while it's held back loses its last messages, uncounted.** Ann sent 600,000 bytes,
  1,000,000 bytes and `last`, finished and closed. Bob got the first two, with `undelivered` 0.
- **A pause of the relay can be blamed on a caller.** After a pause of 62 s at a pace of 20 ms, one that was
  partway through a message was reset, and its peer was told `caller_left`.
- **A restart fills every budget.** A pair that had spent `--budget 1 --refill 24h` got a session at once.

## 2027-01-08, second review, of 884d549
The code is the same as above, so that review's bugs are still open. I tried what it hadn't, on Linux loopback.

These all went as README.md says:
- 45 pairs at once among ten callers, for 1,114 sessions with split frames, hang-ups, half-closes, oversized
  messages, a budget and an idle time. The bytes, the reports' counts and the log all agreed.
- 200 MiB one way, 4 million lines through `call`, and a `call` that was held back for over 8 minutes.
- 280 seconds of silence, readers slower than the pace, and a shutdown at a pace of 1m.
- `call` with signals, a full disk, closed streams, and a refusal while it had 20 MB to send.
- Odd names and option values, and README.md's budget for a long session, at a hundredth of its times.
- A peer's timing while a caller caught up on some 2,700 cells, or a stranger flooded the port. No cell was
  much over 1 ms late, which quiet runs reached too.

### Bugs, worst first
**1. With the default options, what a caller sends can make its peer's cell 2 ms late, at a time that it picks.**
This widens bug 2 above, which was seen only at paces of 1 and 2 ms, so a cure for those paces isn't enough.
- *Input:* no options but `--listen`, with one pair. At the start, Ann sends 131,000 empty messages, and all
  but the last byte of a message of 1 MiB. 3 ms before the fourth cell is due, she sends that byte and 15,000
  more empty messages. Bob takes the kernel's receive time of each cell.
- *Right:* Bob's fourth cell is on time. README.md puts the lateness from a session's own load at tens of
  microseconds, and the report counts nothing for it.
- *Seen:* it was 2.2 to 4.0 ms late, in 12 runs of 12. With her last write 4 ms before the cell, it was 0.5 to
  2.7 ms. Without the first 131,000, and at 2.8 ms, it was 0.3 ms or more in 11 runs of 12. With that write
  100 ms before the cell, or with nothing sent, it was within 0.1 ms in all 24 runs. So a sender can mark a
  cell for whoever watches its peer's link.

**2. A shutdown doesn't end a session while neither caller is reading, and the ending is then wrong.**
- *Input:* `--pace 5ms`. Ann and Bob call, stay connected, and don't read. After 3 s, the relay gets SIGTERM.
- *Right:* the log says `shutdown`, with `duration_ms` about 3005, as it does if just one of them is reading.
  NOTES.md says that a shutdown makes each session's next cell its report. Neither caller has left, or is
  near 4,096 cells or 60 seconds behind.
- *Seen:* the log said `caller_left`, with `duration_ms` 6410, in 4 runs of 4. If both read on 2 s after the
  signal, the session had run until then, and made choices meanwhile. With `--interval 200ms --idle 4s` as
  well, both the report and the log said `idle` at 4000, a second after the signal.

**3. If TOKEN ends in a line feed, `call` starts a session, and then loses all its messages.**
- *Input:* the relay has `--pace 5ms --interval 200ms --budget 1 --refill 1h`. Ann's TOKEN is her token and a
  line feed, as when a secret is loaded from a file that `echo` wrote. She sends `meet at noon` with `call`,
  and Bob sends `agreed`.
- *Right:* either the message arrives, as it does if a space or a carriage return follows the token, or the
  token is refused before there's a session. Twelve bytes aren't too large a message.
- *Seen:* Ann signs in and gets `agreed`, but Bob gets nothing. Both reports say `message_too_large`, nothing
  points to the token, and the pair's budget is spent. That was so in 3 runs of 3.

### Known gaps that could hurt, for the owner to decide
- **A sender's `call` can exit with 0 though its messages are lost.** README.md says that `finished` means only
  written. Should the peer have to confirm?
  - With `--pace 20ms`, Ann sent 250,000 bytes, and nothing read the output of Bob's `call` for two minutes. It
    then printed 177,400 bytes and failed, while Ann had `finished`. After a wait of 30 s, it printed them all.
  - With the defaults, Bob's `call` had finished sending, and was killed at 9.65 s. Ann sent a line after that
    and finished. She was told `finished`, with that message carried.
- **A frozen caller keeps its pair `busy` after the report.** With `--pace 5ms --interval 200ms --idle 3s`, Bob
  never read. Ann got `idle` and hung up, and was then refused for 60 s. After `caller_left`, it was 41 s.
- **The relay takes one caller for each 40 MB of its memory limit, and README.md doesn't say so.** With
  `STET_MEMORY=512M`, the seventh pair got `try later`. With 64M it starts, but can never pair anyone.
- **TOKENS accepts callers that can never sign in.** A name or a token with a space in it gets `bad greeting`.
  So does a greeting of over 1,024 bytes, a limit that README.md doesn't give.

# Notes

## Open questions about the spec
- **Can the observer read the bytes?** The spec speaks only of size and timing, so the relay doesn't
  encrypt. Whoever can read a link sees its messages, its token and which cells are filler.
- **Should the link into the relay be disguised too?** The spec has the relay cut the messages, so
  only what leaves it is paced. The link from a sender shows when it sends, and how much.
- **Is keeping the same pace a choice?** Here it is, and it spends one of the allowance, because an
  observer learns as much from a pace that stays as from one that changes. So a session that is
  quiet at its last choice keeps the slowest pace for good.
- **Should an allowance outlast its session?** Here each session gets a new one. Two callers can
  have only one session at a time, but they can start another when it ends.
- **Should `finished` mean that the peer has read everything?** Here it means that everything was
  written to the peer's socket. A peer that stalls or vanishes can still lose what the system holds
  for it, about 260 cells on loopback. To rule that out, callers would have to confirm what they read.
- **Should delay include the time before the relay reads a message?** Here it doesn't. Of 4 MB sent
  at once at a 1 ms pace, the last message took 4 s, and the report's largest delay was 1 s. The
  report could also say how long each sender was held back, or waited for its peer.
- **Should a session survive a long pause of the relay's machine?** Here a pause of 4,096 cells, or
  20 s at a 5 ms pace, drops both callers, and the log says `caller_left`. The relay could instead
  send every overdue cell, however many, or skip them and move the schedule.

## Rules that must always hold
1. Every cell that I get is the same size, whatever is in it.
2. My next cell is due one pace after my last, whatever my peer or I send, and even if my peer
   stalls or leaves.
3. The pace changes only at widely spaced checkpoints, and only to a pace on the menu.
4. Once the allowance of choices is spent, the pace never changes again.
5. When I remove the filler, I have exactly the messages that my peer sent, in order.
6. My messages go only to the caller that I named, and only if that caller named me.
7. The report tells the truth about delay, waste and choices, and never understates what the
   schedule could have revealed.

## Other rules
- A session starts at the slowest pace. Both directions share one pace, chosen by the larger backlog
  that's left after the checkpoint's own cell.
- A checkpoint is the first cell that's due an interval or more after the last checkpoint.
- A session ends at the first checkpoint by which both callers have finished and all has been
  carried. If one has left or begun too large a message, the other still gets its earlier messages.
  That leaves out any that were being held back, or that a reset discarded on their way to the relay.
- Once both callers have left, the session is over at once, and only the log has its report. Its
  duration runs to the first cell that wasn't cut.
- A shutdown makes each session's next cell its report, and whatever was waiting is undelivered. A
  caller that's behind may still get messages that its peer's report called undelivered.
- A caller waits 60 seconds for its peer, and can't name itself. It may send frames meanwhile.
- A caller is `busy` if it's already waiting for that peer, or the two have a session.
- The relay stops reading from a caller while 1 MiB or more of its frames are waiting, and a choice
  made then is the fastest pace. Time spent held back, or waiting for the peer, isn't reported as delay.
  Nor is a wait of up to 3 ms before each cell, when input is left alone.
- A caller may be silent between messages for as long as it likes. It counts as having left if it's
  silent for 60 seconds inside one, or closes its sending side before it has finished or been paired.
- So does a caller that accepts no bytes for 60 seconds, or falls more than 4,096 cells behind.
  A caller that counts as having left gets no report.
- A caller has to read while it sends, since the relay doesn't read from one whose link is full.
- A message counts as carried once its last cell has been written to its caller's socket. Every other
  byte of the cells that were cut for a connected caller is wasted, even if they were never written.
- If the relay falls behind, it sends the overdue cells at once, and the schedule doesn't move.
  They count toward the 4,096 that a caller may be behind.
- Whatever a caller sends after it has finished is ignored.
- `call` gives up on a relay that has been silent for three minutes.
- `call` ends a line only at a line feed, and sends every other byte as it is. It prints a message
  that holds a line feed as two lines.

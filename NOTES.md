# Notes

## Open questions about the spec
None.

## Rules that must always hold
1. Every cell that I get is the same size, whatever is in it.
2. My next cell is due one pace after my last, whatever my peer or I send, and even if my peer
   stalls or leaves.
3. The pace changes only at widely spaced checkpoints, and only to a pace on the menu.
4. Once the allowance of choices is spent, the pace never changes again.
5. When I remove the filler, I have exactly the messages that my peer sent, in order.
6. My messages go only to the caller that I named, and only if that caller named me.
7. The report tells the truth about delay, waste and choices, and never understates what the
   schedule could have revealed.
8. A report says `caller_left` only if a caller really left or failed to keep up, and `relay_stalled`
   only if the relay fell behind.
9. `held_back_ms` counts all the time that I was held back, and no other time.
10. Nothing that a caller sends, or declines to read, can end a session between checkpoints while its
    peer is still there.
11. Over any stretch of time, my pair's `pair_revealed_bits` grows by no more than the budget plus the
    bits that came back in that time, however often we call or hang up.
12. Every bit of `revealed_bits` is paid once, by its own pair, and nothing else is paid for.
13. However late the relay runs, no more than 16,384 cells wait for me, besides the report.
14. A session never ends as `idle` before it has been quiet for the whole of `--idle`, or with a message
    undelivered.
15. With `--idle`, a session that stays quiet does end.
16. At paces of 5 ms and slower, what my peer or I send can't make our cells late.
17. A pause of the relay never ends my session as `idle` over a whole message that reached it meanwhile.
18. Once the relay is told to shut down, no session goes on, or blames a caller for that.

## Other rules
- A session starts at the slowest pace. Both directions share one pace, chosen by the larger backlog
  that's left after the checkpoint's own cell.
- A checkpoint is the first cell that's due an interval or more after the last checkpoint.
- A session ends at the first checkpoint by which both callers have finished and all has been
  carried. If one has left or begun too large a message, the other still gets its earlier messages.
  That leaves out any that were being held back, or that a reset discarded on their way to the relay.
- On the same cell, `finished`, `caller_left`, `message_too_large` and `shutdown` come before `idle`, and
  `budget_spent` and `relay_stalled` give way to it. So a session with a caller at fault is never `idle`.
- Quiet time doesn't start again when a cell that was held up is written at last. So a caller that was
  behind for longer than `--idle` gets its messages, but may have only until the next checkpoint to answer.
- Once both callers have left, the session is over at once, and only the log has its report. Its
  duration runs to the first cell that wasn't cut.
- A shutdown makes each session's next cell its report, and whatever was waiting is undelivered. That's
  the first cell that wasn't cut, so with neither caller reading, it may have been due up to 100 ms
  before the signal. The ending is `shutdown` even if both callers leave before that cell.
- After a shutdown, a stall or `budget_spent`, a report doesn't wait for the peer's cells to be written.
  Nor does it wait for a peer that was dropped, or began too large a message.
- A caller waits 60 seconds for its peer, and can't name itself. It may send frames meanwhile, and
  the wait doesn't count as silence inside one.
- A caller is `busy` if it's already waiting for that peer, or the two have a session.
- The relay stops reading from a caller while 1 MiB or more of its frames are waiting, and a choice
  made then is the fastest pace.
- Input is taken in steps of up to 64 KB read and 1,024 frames. None begins in the 3 ms before a cell,
  except that a caller always has one just after the last cell. That wait isn't reported as delay.
- With `--idle`, the relay also reads until it has a whole frame or nothing is left, and takes a step of
  frames, at two times: from each caller whose cells it's writing, about 3 ms before a checkpoint that
  would be `idle`, and from both callers after a pause, even if they aren't reading.
- A frame that's taken after a pause rides in the first cell that isn't overdue, and its delay counts
  from then. The checkpoints that it kept from being `idle` are paid for like any others.
- A hold runs from when the relay took the frames that reached that limit, to when the cell that brings
  them under it is due. It stops sooner at the report's cell, or when the relay finds that the sender
  has finished, left or begun too large a message.
- A sender is held back, and that's counted, even if its peer has left.
- Silence between messages never counts against a caller, though `--idle` may end its session. It counts
  as having left if it's silent for 60 seconds inside one, or closes its sending side before it has
  finished.
- So does a caller that accepts no bytes for 60 seconds, or falls more than 4,096 cells behind.
  A caller that counts as having left gets no report.
- A message counts as carried once its last cell has been written to its caller's socket. Every other
  byte of the cells that were cut for a connected caller is wasted, even if they were never written.
- If the relay falls behind, it sends the overdue cells at once, and the schedule doesn't move.
  They count toward the 4,096 that a caller may be behind, but can't get one dropped that had kept up.
- A caller has kept up unless two checks in a row find the same cell waiting for it. They're 100 ms
  apart, and one that's 100 ms late itself doesn't count.
- Whatever the checks found, a caller with 16,384 cells waiting has failed to keep up. It's dropped at
  the next beat, unless that's the report. Every cell that's been cut and not yet written counts.
- A stall gives way to any other ending at or before its cell. Whatever a caller sent during the pause
  isn't taken, so it's neither carried nor counted as undelivered.
- Whatever a caller sends after it has finished is ignored.
- A session's first bit is paid when the second caller greets, and every other when its checkpoint's
  cell is due. The bit for going on is paid before the choice is considered.
- With one pace on the menu, a choice costs nothing, but still isn't made or counted at a balance of 0.
- `budget_spent` is the ending even if a caller has left or begun too large a message, so long as the
  other is still owed something.
- If both callers have left, `budget_left` is what the balance would be at the first cell that wasn't
  cut. The pair's next session gets no bit early for that.
- `call` gives up on a relay that has been silent for three minutes.
- `call` ends a line only at a line feed, and sends every other byte as it is. It prints a message
  that holds a line feed as two lines.

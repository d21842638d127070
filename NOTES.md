# Notes

## Rules that must always hold
1. Every cell that I get is the same size, whatever is in it.
2. My next cell is due one pace after my last, whatever my peer or I send, and even if my peer
   stalls or leaves.
3. At paces of 5 ms and slower, what my peer or I send can't make our cells late. For what the machine
   and other pairs can do, see [How punctual the cells are](README.md#how-punctual-the-cells-are).
4. The pace changes only at widely spaced checkpoints, only to a pace on the menu, and never once the
   allowance of choices is spent.
5. When I remove the filler, I have exactly the messages that my peer sent, in order.
6. My messages go only to the caller that I named, and only if that caller named me.
7. The report tells the truth about delay, waste and choices, and never understates what the schedule
   could have revealed. Its `held_back_ms` counts all the time that I was held back, and no other time.
8. A report says `caller_left` only if a caller really left or failed to keep up, and `relay_stalled`
   only if the relay fell behind.
9. Nothing that a caller sends, or declines to read, can end a session between checkpoints while its
   peer is still there.
10. Over any stretch of time, my pair's `pair_revealed_bits` grows by no more than the budget plus the
    bits that came back in that time, however often we call or hang up.
11. Every bit of `revealed_bits` is paid once, by its own pair, and nothing else is paid for.
12. However late the relay runs, no more than 16,384 cells wait for me, besides the report.
13. With `--idle`, a session that stays quiet does end. It never ends as `idle` before it has been quiet
    for that whole time, with a message undelivered, or over a whole message that reached the relay
    during a pause. For the messages that this misses, see
    [the limits for senders](README.md#if-you-send-messages).
14. Once the relay is told to shut down, no session goes on, or blames a caller for that. For a signal
    that comes during a pause, see [the limits on pauses](README.md#if-the-relay-may-be-paused).

## Other rules

### Calling
- A caller can't name itself, and waits 60 seconds for its peer. It may send frames meanwhile, and
  the wait doesn't count as silence inside one.
- A caller is `busy` if it's already waiting for that peer, or the two have a session.
- Whatever a caller sends after it has finished is ignored.
- `call` ends a line only at a line feed, and sends every other byte as it is. It prints a message
  that holds a line feed as two lines.

### Pace and input
- A session starts at the slowest pace. Both directions share one pace, chosen by the larger backlog
  that's left after the checkpoint's own cell.
- Input is taken in steps of up to 64 KB read and 1,024 frames. A caller always has one just after a
  cell, however near the next cell is.
- A hold runs from when the relay took the frames that filled the backlog, to when the cell that brings
  it under 1 MiB is due. It applies, and is counted, even if the sender's peer has left.

### Dropping a caller
- A caller counts as having left, and gets no report, in any of these cases:
  - It closes its sending side before it has finished.
  - It's silent for 60 seconds inside a message. Silence between messages never counts.
  - It accepts no bytes for 60 seconds.
  - It's more than 4,096 cells behind, and two checks in a row have found the same cell waiting for it.
    Checks are 100 ms apart, and one that's 100 ms late itself doesn't count. So cells that were overdue
    count toward the 4,096, but can't get a caller dropped that had kept up.
  - It has 16,384 cells that were cut and not yet written, whatever the checks found. It's dropped at
    the next beat, unless that's the report.

### Endings
- If a caller has left or begun too large a message, the session ends at the first checkpoint by which
  the other has its earlier messages. That leaves out any that a reset discarded on their way to the
  relay. If both callers are at fault, the ending is that of the one whose name sorts first.
- `budget_spent` is the ending even if a caller is at fault, so long as the other is still owed something.
- Once both callers have left, the session is over at once, and only the log has its report. Its
  duration and `budget_left` are as of the first cell that wasn't cut. The pair's next session gets no
  bit early for that.
- A shutdown makes the first cell that wasn't cut the report, and whatever was waiting is undelivered.
  With neither caller reading, that cell may have been due up to 100 ms before the signal.
- After a shutdown, a stall or `budget_spent`, a report doesn't wait for the peer's cells to be written.
  Nor does it wait for a peer that was dropped, or began too large a message.
- `wasted_bytes` covers every cell that was cut for a connected caller, even one that was never written.

### Pauses and quiet time
- If the relay falls behind, it sends the overdue cells at once, and the schedule doesn't move. If that's
  a stall, whatever a caller sent during the pause is neither carried nor counted as undelivered.
- With `--idle`, the relay also reads until it has a whole frame or nothing is left, and takes a step of
  frames, at two times: from each caller whose cells it's writing, about 3 ms before a checkpoint that
  would be `idle`, and from both callers after a pause, even if they aren't reading.
- A frame that's taken after a pause rides in the first cell that isn't overdue, and its delay counts
  from then. The checkpoints that it kept from being `idle` are paid for like any others.
- Quiet time doesn't start again when a cell that was held up is written at last. So a caller that was
  behind for longer than `--idle` gets its messages, but may have only until the next checkpoint to answer.

### Budgets
- With one pace on the menu, a choice costs nothing, but still isn't made or counted at a balance of 0.

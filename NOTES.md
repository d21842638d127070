# Notes

## Open questions about the spec
- **Can the observer read the bytes?** The spec speaks only of size and timing, so the relay doesn't
  encrypt. Whoever can read a link sees its messages, its token and which cells are filler.
- **Should the link into the relay be disguised too?** The spec has the relay cut the messages, so
  only what leaves it is paced. The link from a sender shows when it sends, and how much.
- **Is keeping the same pace a choice?** Here it is, and it spends one of the allowance, because an
  observer learns as much from a pace that stays as from one that changes. So a session that is
  quiet at its last choice keeps the slowest pace for good.
- **Should an allowance outlast its session?** Here each session gets a new one. Two callers can
  have only one session at a time, but they can start another when it ends.

## Rules that must always hold
1. Every cell that I get is the same size, whatever is in it.
2. My next cell is due one pace after my last, whatever my peer or I send, and even if my peer
   stalls or leaves.
3. The pace changes only at widely spaced checkpoints, and only to a pace on the menu.
4. Once the allowance of choices is spent, the pace never changes again.
5. When I remove the filler, I have exactly the messages that my peer sent, in order.
6. My messages go only to the caller that I named, and only if that caller named me.
7. The report tells the truth about delay, waste and choices, and never understates what the
   schedule could have revealed.

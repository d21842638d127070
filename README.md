# Relay With a Steady Pulse

The size and timing of messages between two machines can give away secrets, even if the messages are
encrypted. This TCP relay carries messages between pairs of *callers*, and hides their size and timing on
the way out. It cuts them into equal *cells* of 1,024 bytes, sends those on a fixed schedule, and sends
filler when there's nothing to say. At the end, it reports what that cost, and the most that the schedule
could still have revealed.

Its rules for cells, schedules, messages and reports are [proved](#whats-proved). That cells really leave
on time, and how connections behave, are [only tested](#whats-only-tested). It encrypts nothing, so read
[what it doesn't hide](#what-it-doesnt-hide) before you rely on it.

## Try it
Run this in the project's folder. It starts a relay, has Ann and Bob send each other a line, and then
stops the relay.

```sh
stet build && stet build src/call

ann=ann-0123456789abcdef bob=bob-0123456789abcdef
TOKENS=ann:$ann,bob:$bob tmp/main --listen 127.0.0.1:9000 &
relay=$!
sleep 1

echo 'meet at noon' | TOKEN=$ann tmp/call --relay 127.0.0.1:9000 bob > tmp/ann.txt 2>&1 &
echo 'agreed' | TOKEN=$bob tmp/call --relay 127.0.0.1:9000 ann > tmp/bob.txt 2>&1
wait $!

kill $relay
wait $relay
tail tmp/ann.txt tmp/bob.txt
```

The relay says that it's listening, and ten seconds later it logs the session's report. Each caller has
then printed the other's line, and its own report, which is shortened here:

```
==> tmp/ann.txt <==
agreed
{"ending":"finished","duration_ms":10000,"pace_choices":0,"allowance":8,"revealed_bits":1,"sent":…}

==> tmp/bob.txt <==
meet at noon
{"ending":"finished","duration_ms":10000,"pace_choices":0,"allowance":8,"revealed_bits":1,"sent":…}
```

## How a session works
A *session* starts once two callers have each named the other. From then on, the relay sends each of them
one cell at the same moment, which is called a *beat*. The time from one beat to the next is the *pace*.

The relay *takes* a message once it has read all of it, and the message then waits in that direction's
*backlog*. A cell is *cut* when it's filled from the backlog, and *written* when it's handed to the caller's
socket. While 1 MiB or more is waiting, the relay reads no more from that sender, which is then *held back*.

The pace can change only at a *checkpoint*, which is the first beat that's due an *interval* or more after
the last checkpoint. There the relay makes a *choice*: it picks the slowest pace on its *menu* that can
clear the backlog by the next checkpoint, or else the fastest. A choice tells an observer a little, so a
session has an *allowance* of them. Once that's spent, its pace is fixed.

A session also ends only at a checkpoint, unless the relay is shut down or [stalls](#if-the-relay-may-be-paused).
Usually that's the first checkpoint by which both callers have finished, and all their messages have been
carried. That's why the example takes ten seconds.

## Running the relay
The variable TOKENS lists each caller's name and secret token, as in the example. Real tokens should be
random. To stop the relay, send it SIGTERM, as `kill` does. Each session's next cell is then its report.

| Option | Default | Meaning |
|-|-|-|
| `--listen ADDRESS` | required | Where callers connect. |
| `--pace TIME` | 5ms, 20ms, 50ms, 200ms | A pace, from 1ms to 1m. Repeat the option for a menu of up to 8 different paces. |
| `--interval TIME` | 10s | The least time between checkpoints: at least ten times the slowest pace. |
| `--allowance N` | 8 | How many choices a session may make. With 0, it keeps the slowest pace. |
| `--budget BITS` | none | [Each pair's limit](#a-budget-for-each-pair) over all its sessions, from 1 to 1,000,000. |
| `--refill TIME` | 1m | How long a bit of the budget takes to come back, from 1ms to 24h. It needs `--budget`. |
| `--idle TIME` | none | [How long a session may be quiet](#ending-quiet-sessions) before a checkpoint ends it, from 1ms to 24h. |

## Using `call`
`call --relay ADDRESS PEER` signs in with the variable TOKEN. It sends each line of its input as a message,
and prints its peer's messages on standard output, and the report on standard error. It exits with 0 only
if both callers finished, and gives up on a relay that has been silent for three minutes.

It ignores white space around TOKEN or the peer's name. With white space inside either, it exits with 1
and doesn't call.

## The protocol
To write a caller of your own, follow these steps. Numbers are big-endian.

1. A caller sends the line `call PEER TOKEN`, of up to 1,024 bytes before its line feed.
2. It sends *frames*. A message is a 4-byte size, of up to 1 MiB, and then its bytes. The four bytes
   `FF FF FF FF` say that it has finished. It keeps its connection open until the report comes, and
   reads while it sends.
3. It gets only *cells*: a kind byte, a 2-byte payload size, the payload, and zeros up to 1,024 bytes.

| Kind | Payload |
|-|-|
| `S` | The next bytes of the peer's frames, if any. Join these payloads to get just what the peer sent. |
| `R` | The report, in JSON. It's the last cell, and the relay logs the same figures. |
| `X` | Why there's no session: `bad greeting`, `bad token`, `unknown peer`, `busy`, `budget spent`, `peer absent` or `try later`. |

## The report
| Field | Meaning |
|-|-|
| `ending` | `finished`, `caller_left`, `message_too_large`, `shutdown`, `relay_stalled`, `budget_spent` or `idle` |
| `duration_ms` | When the last cell was due |
| `pace_choices`, `allowance` | The choices made, and allowed |
| `revealed_bits` | The most that the schedule gave away: the bits needed to write down each choice, and the checkpoint at which the session ended |
| `pair_revealed_bits` | With a budget, the sum of `revealed_bits` over the pair's sessions since the relay started, including this one |
| `budget_left` | With a budget, the pair's balance when the last cell was due |
| `sent`, `received` | For each direction, the figures below |
| `cells`, `messages`, `message_bytes` | What was carried. A message counts once its last cell has been written to its caller's socket |
| `wasted_bytes` | Every byte of those cells that wasn't in a message |
| `total_delay_ms`, `max_delay_ms` | From when the relay had a whole message to when its last cell was due |
| `held_back_ms` | How long a sender that hadn't finished was held back |
| `undelivered` | Messages that the relay took and didn't pass on |

## What it doesn't hide
`revealed_bits` covers the schedule, and none of these:
- **The bytes.** Nothing is encrypted, so use a tunnel wherever a link can be read.
- **The link into the relay,** which isn't paced, and so shows when its caller sends, and how much.
- **When sessions start,** and how many there are. A budget limits their number, but a start costs
  just one bit, however much its time could tell.
- **A cell's lateness,** which depends on load. [How punctual the cells are](#how-punctual-the-cells-are)
  has the figures.

## Ending quiet sessions
With `--idle`, a session ends with `idle` at the first checkpoint by which it has been quiet for that
long. That can be up to an interval and a pace later, since ending sooner would show when its last real
cell was due.

Quiet time counts from when the last cell that carried anything but filler was due, in either direction,
or else from the start. A session isn't quiet while anything but filler is waiting to be written to a
caller that's still there. On the same cell, `finished`, `caller_left`, `message_too_large` and `shutdown`
come before `idle`, and `budget_spent` and `relay_stalled` give way to it.

If a whole message, or a caller's finishing, reaches the relay while it's paused, no checkpoint in that
pause is `idle`. It's carried like any other, unless the session ends there for another reason, such as
`relay_stalled`. If nothing whole arrives, the pause counts as quiet time.

**To keep a quiet session open,** either caller sends an empty message, `00 00 00 00`, well within each
idle time, such as every half of it. With `call`, that's an empty line. The peer gets it like any other
message. Finishing restarts the time too, but only the peer can keep the session open after that. Part of
a message counts for nothing, so one that takes longer than the idle time to reach the relay needs the
peer's help, or has to be split.

## A budget for each pair
With `--budget`, each pair has one balance, whichever of the two calls first. It starts at the budget
and never exceeds it. While it's lower, a bit comes back every refill, in a session or not, counted
from when it last dropped from full.

A session pays as its `revealed_bits` grows. That's one bit as it starts, one to go on past each of its
checkpoints 1, 3, 7, 15 and so on, and the bits of each choice: one for a menu of two paces, two for up
to four, and three for up to eight. A checkpoint goes by the balance when its cell was due:

1. A session that would end there anyway does, and pays nothing.
2. If going on costs a bit and there is none, it ends with `budget_spent`. Whatever was waiting is
   undelivered.
3. Once it has paid to go on, it makes a choice only if the allowance lasts, and paying for that would
   leave a bit. Otherwise the pace stays, even for a sender that's held back, and a later checkpoint may
   choose.

While a pair's balance is 0, its callers are refused with `budget spent`. Waiting and being refused
cost nothing.

### Choosing the numbers for a long session
- **The refill sets the leak in the long run.** In a time T, a pair's schedules reveal at most the
  budget plus T / refill bits. A refill of 1m allows 1,440 bits a day.
- **It also sets how often the pace can change.** Even a quiet session spends its balance down on
  choices. From then on it has one choice for each refill times the bits of a choice. To choose at every
  checkpoint, make that time a little under the interval.
- **The budget is what a pair may reveal in a burst,** so keep it well below the size of a secret.
  Below a choice's bits plus one, the pace never changes.
- **Leave enough to go on.** Choices leave one bit, which pays for the next of checkpoints 1, 3, 7 and so
  on, but another has to come back before the one after that. So the budget should last until those are
  a refill apart, or the session ends with `budget_spent`.
- **Make the allowance large,** up to 1,000,000, and let the budget do the limiting. A session that has
  spent its allowance keeps its pace, whatever the balance.

With the default menu and interval, `--budget 32 --refill 1m --allowance 1000000` lets a session that
starts with a full balance run for days. It chooses at each checkpoint for the first 140 seconds, and
then about once in two minutes.

## How punctual the cells are
At paces of 5 ms and slower, nothing that a session's callers send makes its cells late. The relay handles
input in short steps, and begins none in the 3 ms before a cell, so a large burst may be taken a beat or
more later. The longest step, which takes a message of 1 MiB, lasts about a millisecond.

These are the latest cells of a typical run, by the kernel's receive times on a quiet machine:

| Pace | Silent | One message of 1 MiB | Both callers' worst bursts |
|-|-|-|-|
| 2 ms and slower | under 0.1 ms | under 0.1 ms | under 0.1 ms |
| 1 ms | under 0.1 ms | under 0.1 ms | 1.1 ms, or 0.6 ms from one caller |

So **2 ms is the fastest pace that stays within 0.3 ms,** and it has little to spare on a slower machine.
At 1 ms, a message of 1 MiB with many small ones after it can mark a cell. At the slower paces, a
session's own load added tens of microseconds.

That was a virtual machine, on which lateness varied by about 0.1 ms. By itself it made one of 100 cells
over 0.3 ms late in about one run in six, silent or not. In one run in 25 it also took 2 to 6 ms to supply
the new memory for a large message, which the 3 ms doesn't always cover. `slow/punctuality.py` measures a
build, and such noise can fail it, most often in its case at 1 ms.

Pairs share the relay's one core, and aren't isolated from each other. So others that flood it can make a
pair's cells late by milliseconds.

## Limits to know about

### If you run the relay
- **The relay takes one caller for each 40 MB of its memory limit,** and tells the rest `try later`. With
  `STET_MEMORY=512M` that's six pairs, and with 64M it starts but can pair nobody.
- **TOKENS accepts callers that can never sign in.** A name or a token with a space in it gets `bad
  greeting`, and so does one that makes the greeting too long.
- **Keeping the same pace spends a choice.** With the defaults, a session that's quiet for its first
  80 seconds stays at the slowest pace, 5 KB/s, until it ends.
- **Each session has its own allowance.** A pair that reconnects gets a new one, so only `--budget`
  limits what it reveals in all. A caller has a separate budget with each of its peers.
- **Restarting the relay fills every budget,** and clears every `pair_revealed_bits`, since those are kept
  only in memory.
- **At paces of 3 ms and faster, the relay reads at most 64 KB from a caller for each cell.** So a large
  message takes some cells to reach it, and a very short `--idle` can run out first.

### If the relay may be paused
A *pause* is any time in which the relay doesn't run, as when its process is stopped or its machine is frozen.
- **A long pause is a *stall*, which ends the relay's sessions.** If it finds more than 4,096 of a
  session's cells overdue, which is about 20 seconds at a 5 ms pace, it sends the first 4,096. The next
  cell is the report, which says `relay_stalled`. After three minutes, `call` is no longer there to get it.
- **A late relay doesn't excuse a checkpoint at which the session would have finished on time.** A session
  can't finish until its messages are written, so one whose last cells were held up by a pause has to go
  on. It pays for that, or ends with `budget_spent` if it can't.
- **A signal that comes during a pause may be noticed only after the overdue cells are cut.** A session
  that ends on one of those keeps that ending, such as `idle`. That was so in about one run in ten.
- **A pause counts toward a caller's 60 seconds of silence,** if the session outlasts it. So at a pace
  of 20 ms or slower, a caller that's partway through a message, and none of whose bytes arrive during
  a pause of a minute, counts as having left.

### If you send messages
- **`finished` means written to the peer's socket,** and not read by the peer. One that stalls or
  vanishes can still lose what the system holds for it, about 260 cells on loopback. So a sender's `call`
  can exit with 0 though its peer, paused or just killed, never gets the messages.
- **`idle` goes by the messages that the relay has taken.** One that's on its way at the last checkpoint,
  or arrives in the 3 ms before it, is neither carried nor counted as undelivered. A pause of the relay
  can't be told from that if it's under 5 ms, or under 200 ms while neither caller is reading. Nor has a
  message reached a paused relay if the system had no room for all of it, which is about 100 KB across a
  network. To be sure, compare `sent.messages` with what you sent.
- **A sender that hangs up while it's held back loses the messages that the relay hadn't taken,** even if
  it had finished. They aren't counted as undelivered.
- **A waiting caller's hang-up is sure to be found only if it has sent less than 1 MiB of frames.** It
  then loses its place at once, with nothing carried or paid. The relay reads no more than that before a
  session, and TCP holds a close back behind the rest. So one that has sent more may stay `busy` for the
  rest of its minute, and its peer may be paired with it, get its messages and pay for that session.
- **A frozen caller keeps its pair `busy` after its peer's report,** for up to a minute, until the write
  to it times out.

### If you write a caller
- **A caller has to read while it sends.** Once its link is full, after about 260 cells on loopback, the
  relay reads nothing from it. So its session can end as `idle` while it's sending, with those messages
  neither carried nor counted.
- **At most 16,384 cells wait for a caller.** One that isn't reading is usually dropped at 4,096. If
  the relay keeps running too late to tell, it drops any caller that reaches the higher limit.
- **A caller that closes its sending side before it's paired has left,** even if it has finished. It
  gets no cell.
- **Sending after the report can cost a slow reader the rest of its cells.** The relay closes a connection
  within seconds of writing the report. A keep-alive after that gets a reset, which discards the messages
  and the report that were still unread, though they were counted as carried.

### If you read reports
- **A message that's called undelivered may still arrive,** at a caller that was behind. That can happen
  after `caller_left`, `message_too_large`, `shutdown`, `relay_stalled` or `budget_spent`, so sending it
  again can repeat it. The log is written once both callers have gone, and counts it as carried.
- **Delay leaves out** the wait for a peer, the time before the relay reads a message, and any
  lateness of the cells themselves. When you choose a menu, look at `held_back_ms` too.
- **A held sender's leaving is found only when a write to it fails,** a cell or two later, since the
  relay isn't reading from it. If it closes only its sending side, the hold runs its course.

## What's proved
All of these rules share three gaps:
- Times are when cells are *due*. That they leave then is only tested.
- They cover only messages that the relay took. One that was sent and never taken is in no report, even
  as undelivered.
- A message that was written may still never be read.

**Cells and frames**
- Every write to a caller is 1,024 bytes. A cell decodes to its payload, and is padded with zeros.
- A frame reads back as itself, and part of one is never taken for a whole one.

**The schedule,** over the whole of a session
- Each cell is due one pace after the last. None is cut early, and a connected caller has one cut at
  every beat. Until the next checkpoint, neither a message nor a caller's leaving moves a cell.
- The pace is always on the menu, and changes only by a choice that's counted. Choices are at least
  an interval apart, and once the allowance is spent, the pace never changes.
- A choice is the slowest pace that can clear the larger backlog. It's the fastest if none can, or if
  a sender was being held back.
- While a caller is still there, only a shutdown or a stall ends a session between checkpoints.
- With any ending but those two or `budget_spent`, each caller that's still there, and has kept to the
  size limit, has been written every message that was taken for it.
- A checkpoint does end a session in which both callers have finished and everything has been written.
- Once a session has been told of a shutdown, it cuts no more cells. If it hadn't ended, its report says
  `shutdown`, even if both callers leave. That it's told in time is only tested.
- A stall ends a session only at the 4,097th cell that's found overdue at one time, and only if
  nothing else ends it there. While a caller is there, no more than 4,096 are cut at one time.

**The budget,** until the relay is restarted
- A balance starts at the budget, never exceeds it, and is never overdrawn. One bit comes back every
  refill, counted from when it last dropped from full.
- In any stretch of time, over however many sessions, a pair pays no more than the budget plus one bit
  for each whole refill in that time.
- A session has always paid exactly its `revealed_bits`: one when it started, and the rest when the
  cells of its checkpoints were due. It pays from what its own pair's last session left, however that
  ended, and nothing else changes that account.
- `pair_revealed_bits` is what the earlier sessions paid, plus this one's `revealed_bits`. `budget_left`
  is the balance when the last cell is due. With no budget, a report has neither.
- A checkpoint chooses exactly when the allowance lasts, and going on and choosing would leave a bit.
- `budget_spent` comes only at checkpoint 1, 3, 7 and so on, with a balance of 0, and never in place of
  a shutdown or `idle`, or when all has been said and carried. No session goes on past one of those with
  a balance of 0, and a stall doesn't take that ending's place.
- A caller is turned away for its budget exactly when it isn't busy and the balance is 0.

**Quiet sessions**
- Quiet time starts with the session, and starts again exactly when a cell takes something from either
  backlog, at the time that the cell was due.
- A session ends as `idle` only if it has an idle time, and its quiet time has reached that. Every message
  that the relay took has then been written, and had its last cell at least that long before the report.
- A checkpoint ends a session whose quiet time has reached the idle time, if nothing but filler is
  waiting for a connected caller, and the relay isn't catching up to take a caller's frames. The ending
  is `idle` unless the relay is stopping, a caller has left or begun too large a message, or both have
  finished. It's never `budget_spent` or `relay_stalled`.
- So one that stays quiet ends within an interval and the slowest pace of when its idle time runs out, or
  of the last checkpoint at which something was still waiting.
- When the relay comes to take a caller's frames, none of the checkpoints that are then overdue is `idle`.
  That it finds those frames after a pause, before anything else cuts the cells, is only tested.

**Messages**
- A connection sends and receives only as the owner of its token. Two callers can share a session only
  if each has named the other.
- While the session is listening to a caller, the frames that the relay takes from it join its own peer's
  backlog, in order. That it listens until the caller finishes or begins too large a message is only tested.
- A caller's joining, sending or leaving doesn't touch another pair's session or account. It can still
  make that pair's cells late.
- A connected caller's cells without their filler, followed by its backlog, are exactly those frames. The
  cells of one that left or was dropped hold the start of them.
- A connection collects only its own cells, each once, and writes each batch of them in order.
- No more than 16,384 cells that have been cut are ever unwritten for a caller, besides the report.
  One that has that many is dropped instead of getting another.
- A session is kept until both callers have left, and the next one starts with nothing from it but
  the pair's account.

**The report**
- Each message that was taken is counted once: as carried if its last cell had been written when the
  report was made, and otherwise as undelivered. `message_bytes` and `wasted_bytes` follow from those.
  It isn't proved that an undelivered message never arrives.
- Cells count as written in the order that they were cut, one after each write that succeeds.
- A carried message's delay runs from when it was taken to when its last cell was due, and is above
  zero. The report has their sum and the largest, rounded down to milliseconds.
- `held_back_ms` is all the time for which a sender had 1 MiB or more waiting, rounded down. It stops
  growing when the session ends, or the relay finds that the sender has finished, left or begun too
  large a message.
- A report says `finished` only if both callers finished and no message is undelivered.
- A session ends with `caller_left` only if the relay gave up a caller's connection, or dropped a caller
  for being behind. A drop takes 16,384 waiting cells, or 4,096 once two of the relay's regular checks
  have found the same cell waiting. When the relay gives up a connection, after a hang-up or a time limit,
  is only tested.
- What's waiting can change the schedule only through a counted choice, or by when the session ends.
  `revealed_bits` is enough to write down every pace that was chosen, and the checkpoint at which it
  ended. It doesn't count the time of a shutdown or a stall.

## What's only tested
- That a connection keeps reading, wakes when a cell is due, and writes every batch that it collects.
  Tests watch the link while the caller or its peer drips, floods, stalls or vanishes, while another
  pair is busy, and during a shutdown.
- That the messages in a report are the ones in the relay's real writes, even if a caller stalls.
- That cells are found overdue only when the relay is late, even if neither caller reads, and that
  checks count against a caller only while the relay is running. Tests pause the relay for different
  times, once or several times in a row, while callers send or don't read.
- That part of a message doesn't restart the quiet time, and that empty messages sent on a connection, or
  by `call`, keep a session open.
- That a hold stops soon after a real connection breaks.
- That a caller's last frames are read, each once, when its connection breaks. That relies on the
  system keeping them after a reset, as Linux does.
- That neither caller's input is handled between the two cells of a beat, and that a steady sender fills
  every cell. How late a burst makes a cell is measured by slow/punctuality.py, which the gate doesn't run.
- That every whole frame that reaches the relay in a pause is carried, whenever the pause begins and ends,
  and that a shutdown ends a session whether its callers read, send or hang up.
- Reading the greeting, checking the token, the time limits, and that a caller that hangs up frees its
  place, with any amount under 1 MiB sent.
- That a session with a caller at fault ends as soon as it should, and then keeps that ending at a
  balance of 0. The switchboard is compared with a plain model, in sessions with every ending, with and
  without a budget and an idle time.
- That sessions which report at most n bits have at most 2^n timelines among them. That's tried for
  every timeline of a short session, with menus of one to eight paces, and with small budgets for two
  to four.
- The options, the refusals' cells, and the report's form in JSON and in the log.
- `call`, with injected faults and with white space in its token, and the built relay, with the largest
  messages, 50 pairs, a pause, a budget and an idle time.

That a report fits in a cell, that a connection's session and buffer still exist, that no more cells are
written than were collected, and that no count overflows are checked at run time. The proofs say nothing
about a run that fails one of those checks.

## The code
| Where | What it does |
|-|-|
| share/ | The formats of cells and frames |
| src/call/ | The caller |
| `terms`, `schedule`, `account` | Decide when cells are due, and pay for that from a pair's balance |
| `lane`, `meter`, `block_queue`, `caller`, `holds` | Fill and count one caller's cells, and time a sender's waits |
| `session` | Puts those together and decides the ending, with no clock or socket |
| `switchboard` | Holds all the sessions and accounts |
| `talk` | Serves one connection, by way of `seating`, `pacing` and `output` |
| `seating` | Signs a caller in, and waits for its peer |
| `input`, `pacing` | Hold what has been read from each caller, and pass it on between cells |
| `output`, `report`, `refusal` | Write cells, and say what the last one holds |
| `timekeeper`, `pauses` | Keep every session up to date, and notice when the relay has been paused |
| src/scenes/ | Tests of the whole relay on a simulated network, by subject |
| src/model.tests | The plain model that the switchboard is compared with |
| test/, slow/ | Scripts that run the built programs |

`stet prove --thorough` checks the proofs, and `stet test --thorough --scripts` runs the tests.

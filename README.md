# Relay With a Steady Pulse

A TCP relay that carries messages between pairs of callers, and hides their size and timing on the
way out. Both callers get a 1,024-byte cell at every beat, with filler when there's nothing to say.

The pace can change only at a *checkpoint*, every ten seconds. There the relay picks the slowest pace
on its menu that can clear the backlog by the next one, or else the fastest. After eight such
choices, the pace is fixed. A session also ends only at a checkpoint, and its last cell is a report.

## Running it

    stet build && stet build src/call

    ann=ann-0123456789abcdef bob=bob-0123456789abcdef  # Real tokens should be random.
    TOKENS=ann:$ann,bob:$bob tmp/main --listen 127.0.0.1:9000 &
    sleep 1
    echo 'meet at noon' | TOKEN=$ann tmp/call --relay 127.0.0.1:9000 bob &
    echo 'agreed' | TOKEN=$bob tmp/call --relay 127.0.0.1:9000 ann

`call` sends each line of its input as a message, and prints its peer's. Ten seconds later, it prints
the report on standard error. It exits with 0 only if both callers finished.

| The relay's option | Default | |
|-|-|-|
| `--pace TIME` | 5ms, 20ms, 50ms, 200ms | The time between cells, from 1ms to 1m. Repeat it for a menu of up to 8. |
| `--interval TIME` | 10s | The least time between checkpoints: at least ten times the slowest pace. |
| `--allowance N` | 8 | How many choices a session may make. With 0, it keeps the slowest pace. |

## The protocol
Numbers are big-endian.

1. A caller sends the line `call PEER TOKEN`. The session starts when its peer has named it too.
2. It sends *frames*. A message is a 4-byte size, of up to 1 MiB, and then its bytes. The four bytes
   `FF FF FF FF` say that it has finished. It keeps its connection open until the report comes.
3. It gets only *cells*: a kind byte, a 2-byte payload size, the payload, and zeros up to 1,024 bytes.

| Kind | Payload |
|-|-|
| `S` | The next bytes of the peer's frames, if any. Join these payloads to get just what the peer sent. |
| `R` | The report, in JSON. It's the last cell, and the relay logs the same figures. |
| `X` | Why there's no session: `bad greeting`, `bad token`, `unknown peer`, `busy`, `peer absent` or `try later`. |

| In the report | |
|-|-|
| `ending` | `finished`, `caller_left`, `message_too_large` or `shutdown` |
| `duration_ms` | When the last cell was due |
| `pace_choices`, `allowance` | The choices made, and allowed |
| `revealed_bits` | The most that the schedule gave away: the bits needed to write down each choice, and the checkpoint at which the session ended |
| `sent`, `received` | For each direction, the figures below |
| `cells`, `messages`, `message_bytes` | What was carried |
| `wasted_bytes` | Every byte of those cells that wasn't in a message |
| `total_delay_ms`, `max_delay_ms` | From when the relay had a whole message to when its last cell was due |
| `undelivered` | Messages that the relay took and didn't pass on |

## What it doesn't hide
`revealed_bits` covers the schedule, and none of these:
- **The bytes.** Nothing is encrypted, so use a tunnel wherever a link can be read.
- **The link into the relay,** which shows when its caller sends, and how much.
- **When sessions start,** and how many there are.
- **A cell's lateness.** On a quiet machine, it varied by about 0.1 ms. It does depend on load, by
  tens of microseconds for the session's own, and by more if others keep the relay's one core busy.

## What's proved
- Every write to a caller is 1,024 bytes, and a cell decodes to the payload that was put in it.
- Each cell is due one pace after the last. Taking in a message, or losing a caller, leaves the
  schedule alone, and a backlog changes the pace only through a choice that's counted.
- The pace is always on the menu. Choices are at least an interval apart, and once the allowance is
  spent, the pace never changes.
- Apart from a shutdown, a last cell is due only at a checkpoint. A session is `finished` only if both
  callers finished and no backlog is left.
- The payloads cut for a connected caller, followed by its backlog, are exactly the frames accepted
  from its peer. A frame reads back as itself, and part of one is never taken for a whole one.
- Two callers get opposite places in one pair exactly when each has named the other.

## What's only tested
- That connections put those frames in, and send those cells when they're due. Tests watch the link
  while the peer drips, floods, stalls or vanishes, and during a shutdown.
- Signing in, and giving up a place.
- The report's delays and counts, against what the callers saw, and `revealed_bits`, against every
  timeline of a small session.
- `call`, with injected faults, and the built relay, with the largest messages and 50 pairs.

That a report fits in a cell, and that a connection's session still exists, are checked at run time.

## The code
share/ has the formats of cells and frames, and src/call/ has the caller. In src/, `terms` and
`schedule` decide when cells are due, `lane`, `meter` and `caller` fill and count them, and `session`
puts those together, with no clock or socket. `switchboard` holds all the sessions, and `talk` serves
one connection.

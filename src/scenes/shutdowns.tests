// What SIGTERM does to sessions, and to callers that are waiting.
import net
import tasks
import server/scenarios { checkpoint, send_sigterm, wait }
import /src/refusal { Refusal }
import ./helpers {
  Utterance, connect_pair, drain, finish, greeting, logged_outcome, message, read_both, report_in,
  say, short_interval, two_choices, watch_bob, with_relay,
}

with scenarios

test "a shutdown puts the report in the next cell, and turns away a caller that's waiting" {
  with_relay(two_choices, () => {
    since = checkpoint()
    say("cy", greeting("cy", "ann"))
    say("ann", greeting("ann", "bob") + message("hi") + message("x".repeat(9000)))
    (bob, _) = tasks.all(
      () => watch_bob([]),
      () => {
        wait(450ms)
        send_sigterm()
      },
    )

    expect bob.has_gaps(List.filled(4, 100ms))
    report = report_in(bob.cells)
    expect report.ending is :shutdown
    expect report.received.messages == 1 and report.received.undelivered == 1
    expect report_in(finish("ann", [])).sent == report.received
    expect finish("cy", []) == [Refusal.try_later.cell()]
    expect since.exit_codes() == [0] and since.was_logged("ending=shutdown")
  })
}

test "a shutdown waits for the next cell, however slow the pace" {
  with_relay("--pace 1m --interval 10m", () => {
    say("ann", greeting("ann", "bob"))
    (bob, _) = tasks.all(
      () => watch_bob([]),
      () => {
        wait(95s)  // The scene kills a program that's still running 30 seconds after this.
        send_sigterm()
      },
    )
    expect bob.has_gaps([1m]) and report_in(bob.cells).ending is :shutdown
  })
}

test "a shutdown ends a session in which neither caller is reading" {
  (options, reads_again) = each(("", false), ("--interval 200ms --idle 4s", true))
  with_relay("--pace 5ms {options}", () => {
    since = checkpoint()
    sockets = connect_pair()
    wait(3s)
    _ = tasks.all(
      () => send_sigterm(),
      () => if reads_again {
        wait(2s)
        for cells in read_both(sockets, () => {}) {
          expect report_in(cells).ending is :shutdown
          expect (report_in(cells).duration_ms - 3000).abs() <= 150
        }
      },
    )
    (ending, duration) = logged_outcome(since.log_lines())
    expect ending == "shutdown" and (duration - 3000).abs() <= 150
  })
}

type Reaction = stays | hangs_up | sends(Utterance)

// A caller that isn't reading has a full link by the time of the signal.
data Bystander { is_reading: Bool, reaction: Reaction, delay: u8 }

fn Bystander.act(self, socket: net.Conn, signal_at: Duration) {
  _ = tasks.all(
    () => if @is_reading { drain(socket) },
    () => {
      wait(signal_at + 1ms * (1 + @delay % 120))
      match @reaction {
        :stays => {}
        :hangs_up => Net.close(socket)
        :sends(said) => { _ = Net.write(socket, said.bytes()) }
      }
    },
  )
}

test "whatever the callers do, a session's next cell after a shutdown is its report" (
  callers: [Bystander; 2],
  early: u8,
) {
  set_time_limit(120s)
  signal_at = 1995ms - 1ms * early  // The session would be idle at 2 s.
  with_relay("{short_interval} --idle 2s", () => {
    since = checkpoint()
    sockets = connect_pair()
    _ = tasks.all(
      () => tasks.each_index(2, side => callers[side].act(sockets[side], signal_at)),
      () => {
        wait(signal_at)
        send_sigterm()
      },
    )

    // With nobody reading, cells are cut only at each check.
    (ending, duration) = logged_outcome(since.log_lines())
    expect ending == "shutdown" and -100 <= duration - signal_at.ms() <= 20
  })
}

// What a pair's sessions pay, and what happens when it runs out.
import tasks
import server/scenarios { checkpoint, close, wait }
import /share/cell { Cell }
import /src/refusal { Refusal }
import /src/report { Ending }
import ./helpers {
  ann_sends, connect, connect_pair, end, finish, follow, follow_through_pause, greeting, message,
  outcome_of, read_cells, refusal_of, report_in, say, short_interval, with_relay, without_filler,
}

with scenarios

test "a pair's sessions share one balance until it's spent, and another pair has its own" {
  with_relay("{short_interval} --budget 20 --refill 1h", () => {
    since = checkpoint()
    for i, figures in [[1000, 4, 7, 7, 13], [1000, 4, 7, 14, 6], [1000, 2, 5, 19, 1]] {
      (name, peer) = if i == 1 { ("bob", "ann") } else { ("ann", "bob") }
      first = connect(name, peer)
      wait(10ms)
      second = connect(peer, name)
      heard = follow(if i == 1 { [second, first] } else { [first, second] }, ann_sends(900ms, end))
      expect outcome_of(heard) == (:finished, figures) and since.was_logged("{report_in(heard[0])}")
    }

    (last, refusal) = tasks.all(
      () => follow(connect_pair(), ann_sends(0s, message("x".repeat(20_000)) + end)),
      () => {
        wait(50ms)
        refusal_of(greeting("ann", "bob"))
      },
    )
    expect refusal == "busy" and outcome_of(last) == (:budget_spent, [200, 0, 1, 20, 0])
    for cells in last {
      expect cells.size == 10 and cells.count(each => each.kind is :stream) == 9
    }

    expect report_in(last[0]).sent.undelivered == 1 and since.was_logged("{report_in(last[0])}")

    for (name, peer) in [("ann", "bob"), ("bob", "ann")] {
      asked = Clock.now()
      expect read_cells(connect(name, peer)) == [Cell { kind: :refusal, payload: "budget spent" }]
      expect Clock.now() - asked < 10ms
    }

    expect refusal_of("call bob ann-wrong\n") == "bad token"
    expect outcome_of(follow(connect_pair("cy"), ann_sends(900ms, end)))
      == (:finished, [1000, 4, 7, 7, 13])
  })
}

test "waiting costs nothing, and one bit is enough for a short session" {
  with_relay("{short_interval} --budget 1 --refill 1h", () => {
    say("ann", greeting("ann", "bob"))
    wait(1s)
    close("ann")
    wait(10ms)
    heard = follow(connect_pair(), ann_sends(0s, message("hi") + end))
    expect without_filler(heard[1]) == message("hi") + end
    expect outcome_of(heard) == (:finished, [200, 0, 1, 1, 0])
  })
}

test "bits come back during a session, and a checkpoint goes by when its cell was due" {
  with_relay("{short_interval} --budget 4 --refill 1s", () => {
    stream = message("x".repeat(30_000)) + end
    heard = follow(connect_pair(), ann_sends(3910ms, stream))
    expect outcome_of(heard) == (:finished, [4200, 2, 7, 7, 1])
    expect heard[1].size == 240 and report_in(heard[1]).received.cells == 240

    wait(10s)
    again = follow_through_pause(500ms, 1500ms, ann_sends(3910ms, stream))
    expect outcome_of(again) == (:finished, [4200, 2, 7, 14, 1])
    expect again[1].size == 240 and report_in(again[1]).received.cells == 240
  })
}

test "with four paces, a choice costs two bits" {
  (bytes, ending, duration) =
    each((end, Ending.finished, 2000), (List<u8>(), Ending.budget_spent, 3000))
  with_relay("{short_interval} --pace 10ms --pace 15ms --budget 6 --refill 1h", () => {
    expect outcome_of(follow(connect_pair(), ann_sends(1900ms, bytes)))
      == (ending, [duration, 1, 6, 6, 0])
  })
}

test "a large budget doesn't stretch the allowance" {
  with_relay("{short_interval} --allowance 2 --budget 100 --refill 1h", () => {
    heard = follow(connect_pair(), ann_sends(910ms, message("x".repeat(30_000)) + end))
    expect outcome_of(heard) == (:finished, [1600, 2, 6, 6, 94]) and heard[1].size == 1600 / 20
  })
}

test "a session that both callers abandon is paid for" {
  with_relay("{short_interval} --budget 20 --refill 1h", () => {
    since = checkpoint()
    sockets = connect_pair()
    wait(500ms)
    for socket in sockets { Net.close(socket) }
    wait(100ms)
    expect since.log_lines().any(line => {
      line.contains("ending=caller_left")
        and line.contains(" revealed_bits=4 pair_revealed_bits=4 budget_left=16 ")
    })

    expect outcome_of(follow(connect_pair(), ann_sends(900ms, end)))
      == (:finished, [1000, 4, 7, 11, 9])
  })
}

test "by default a bit comes back each minute, and being refused doesn't put it off" {
  with_relay("{short_interval} --budget 1", () => {
    expect outcome_of(follow(connect_pair(), ann_sends(0s, end))) == (:finished, [200, 0, 1, 1, 0])
    wait(59s)
    expect read_cells(connect("ann", "bob")) == [Refusal.budget_spent.cell()]
    wait(1s)
    expect outcome_of(follow(connect_pair(), ann_sends(0s, end))) == (:finished, [200, 0, 1, 2, 0])
  })
}

test "of the callers that race for a pair's last bit, only two get a session" {
  with_relay("{short_interval} --budget 1 --refill 24h", () => {
    heard = simulate(only: [], () => tasks.map_index(6, i => {
      (name, peer) = if i % 2 == 0 { ("ann", "bob") } else { ("bob", "ann") }
      wait(200ms * (i / 4))
      finish("caller-{i}", greeting(name, peer) + end)
    }))

    served = heard.filter(
      cells => cells != [Refusal.busy.cell()] and cells != [Refusal.budget_spent.cell()]
    )
    expect served.size == 2 and served.all(cells => report_in(cells).pair_revealed_bits == 1)
  })
}

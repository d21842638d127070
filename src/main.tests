// The relay's options. The other tests of the whole relay are in scenes/, by subject.
import tasks
import server/scenarios { run_command }
import ./scenes/helpers {
  ann_sends, connect_pair, end, finish, follow, greeting, message, outcome_of, report_in, tokens,
  watch_bob, with_relay,
}

with scenarios

test "terms that make no sense are refused at the start" {
  flags = each(
    "--pace 0ms",
    "--pace 2m --interval 1h",
    "--interval 1999ms",
    "--allowance -1",
    "--budget 0",
    "--budget 1000001",
    "--budget 5 --refill 0s",
    "--budget 5 --refill 999us",
    "--budget 5 --refill 25h",
    "--refill 1m",
    "--idle 0s",
    "--idle 999us",
    "--idle 25h",
    List.filled_by(9, i => "--pace {i + 1}ms").join(" "),
  )
  scenarios.run(main, autostart: false, () => {
    expect run_command("{tokens} --listen 127.0.0.1:8090 {flags}").exit_code == 2
  })
}

test "by default, the paces are 200, 50, 20 and 5 ms, and there are eight choices" {
  // Fifty cells leave before the first checkpoint, and what's left picks the pace.
  (size, cells) = each((60_000, 50), (150_000, 200), (400_000, 500), (600_000, 2000))
  with_relay(timing: :loose, () => {
    from_ann = greeting("ann", "bob") + message("x".repeat(size)) + end
    (_, bob) = tasks.all(() => finish("ann", from_ann), () => watch_bob(end))
    report = report_in(bob.cells)
    expect bob.cells.size == 50 + cells and report.duration_ms == 20_000
    expect report.pace_choices == 1 and report.allowance == 8 and report.revealed_bits == 2 + 2
  })
}

test "a pace that's repeated doesn't count toward the menu's eight" {
  paces = [1, 2, 3, 4, 5, 6, 7, 20, 20].map(ms => "--pace {ms}ms").join(" ")
  with_relay("--interval 200ms {paces}", () => {
    expect outcome_of(follow(connect_pair(), ann_sends(300ms, end))) == (:finished, [400, 1, 5])
  })
}

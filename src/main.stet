// A relay that carries messages between paired callers, in equal cells on a fixed schedule.
// README.md describes the protocol.

import cli
import net
import tasks
import server/config
import server/listener
import ./account { Bits, Budget, Refill }
import ./input { BufferTable, Input }
import ./output
import ./pauses { PauseWatch, Pauses }
import ./switchboard { Board, Switchboard }
import ./talk
import ./terms { Allowance, IdleTime, Interval, Menu, Pace, Terms }
import ./timekeeper

const default_menu: List<Pace> = [5ms, 20ms, 50ms, 200ms]
const default_refill: Refill = 1m

// Relays messages between paired callers. TOKENS lists them, as in "ann:TOKEN,bob:TOKEN".
data Options is cli.Cli {
  listen: net.Address,  // where callers connect
  pace: List<Pace>,  // a time between cells, once for each on the menu (5ms, 20ms, 50ms and 200ms)
  interval: Interval = 10s,  // the least time between checkpoints
  allowance: Allowance = 8,  // how many choices of pace a session may make
  budget: Bits?,  // how many bits each pair may have in hand, to pay for what its sessions reveal
  refill: Refill?,  // how long one of those bits takes to come back (1m)
  idle: IdleTime?,  // how long a session may be quiet before a checkpoint ends it
}

fn Options.terms(self) -> Terms {
  var paces = if @pace.is_empty() { default_menu } else { @pace.sorted() }
  paces.dedup()
  menu = Menu.of(paces) else fail cli.invalid("relay", "the menu can have at most 8 paces")
  if @interval < menu[menu.size - 1] * 10 {
    fail cli.invalid("relay", "--interval has to be at least ten times the slowest pace")
  }

  Terms { menu, interval: @interval, allowance: @allowance, idle: @idle }
}

fn Options.pair_budget(self) -> Budget? {
  if @budget is none and @refill is not none {
    fail cli.invalid("relay", "--refill needs --budget")
  }

  Budget { bits: try @budget, refill: @refill else default_refill }
}

// The exit code is 2 for a bad option, and 1 for any other failure.
fn main() {
  options = cli.read<Options>("relay")
  terms = options.terms()
  budget = options.pair_budget()
  tokens = config.tokens_from_env("TOKENS")
  with Board = Switchboard(terms, budget), Input = BufferTable(), Pauses = PauseWatch() {
    has_listened = listener.serve(
      options.listen.host,
      options.listen.port,
      talk.options(terms),
      port => Console.line("listening on {options.listen.line_with_port(port)}"),
      connection => talk.handle_connection(edit connection, tokens),
      output.send_goodbye,
      background: timekeeper.keep_time,
    )
    if not has_listened { tasks.quit(1) }
  }
}

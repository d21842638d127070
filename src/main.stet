// A relay that carries messages between paired callers, in equal cells on a fixed schedule.
// README.md describes the protocol.

import cli
import net
import tasks
import server/config
import server/listener
import ./switchboard { Board, Switchboard }
import ./talk
import ./terms { Terms }

// Relays messages between paired callers. TOKENS lists them, as in "ann:TOKEN,bob:TOKEN".
data Options is cli.Cli {
  listen: net.Address,  // where callers connect
}

// The exit code is 2 for a bad option, and 1 for any other failure.
fn main() {
  Options { listen: address } = cli.read<Options>("relay")
  tokens = config.tokens_from_env("TOKENS")
  with Board = Switchboard(Terms { menu: [5ms, 20ms, 50ms, 200ms], interval: 10s, allowance: 8 }) {
    has_listened = listener.serve(
      address.host,
      address.port,
      talk.options,
      port => Console.line("listening on {address.line_with_port(port)}"),
      connection => talk.handle_connection(edit connection, tokens),
      talk.send_goodbye,
    )
    if not has_listened { tasks.quit(1) }
  }
}

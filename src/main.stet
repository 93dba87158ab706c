// round --listen HOST:PORT [--turn-time SECONDS] [--keep-time SECONDS]
//
// Serves "A Round Against Itself" to players with a line-by-line client.

import cli
import net
import tasks
import server/listener
import ./lobby { Shared }
import ./room { TimeLimits }
import ./talk
import ./timekeeper

type TurnSeconds = Int where 1 <= it <= 600
type KeepSeconds = Int where 1 <= it <= 3600

data Options {
  listen: net.Address,           // where players connect
  turn_time: TurnSeconds = 120,  // how long a player has to move
  keep_time: KeepSeconds = 600,  // how long a game is kept once nobody is connected
}

Options is cli.Cli {
  turn_time as "--turn-time SECONDS", keep_time as "--keep-time SECONDS"
}

// The exit code is 2 for a bad option, and 1 for any other failure.
fn main() {
  Options { listen: address, turn_time, keep_time } = cli.read<Options>("round")
  limits = TimeLimits {
    turn: Duration.from_seconds(turn_time),
    keep: Duration.from_seconds(keep_time),
  }

  with Shared = lobby.new(limits) {
    has_listened = listener.serve(
      address.host,
      address.port,
      talk.options,
      port => Console.line("listening on {address.line_with_port(port)}"),
      connection => talk.handle_connection(edit connection),
      talk.send_goodbye,
      background: timekeeper.run,
    )
    if not has_listened { tasks.quit(1) }
  }
}

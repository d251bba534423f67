// gantry --listen HOST:PORT [--speed N]
//
// Simulates a vehicle wash arch, for a control panel to drive over TCP. README.md has the protocol.

import cli
import net
import shared_state
import tasks
import server/listener
import ./gantry { Gantry }
import ./talk { Bay, Pace, Speed }

data Options is cli.Cli {
  listen: net.Address,  // where control panels connect
  speed: Speed = 1,     // how many times faster than real time the gantry runs
}

// The exit code is 2 for a bad option, and 1 for any other failure.
fn main() {
  Options { listen: address, speed } = cli.read<Options>("gantry")
  pace = Pace { start: Clock.monotonic(), speed }
  with Bay = shared_state.new(Gantry()) {
    has_listened = listener.serve(
      address.host,
      address.port,
      talk.options,
      port => Console.line("listening on {address.line_with_port(port)}"),
      connection => talk.handle_connection(edit connection, pace),
      talk.send_goodbye,
    )
    if not has_listened { tasks.quit(1) }
  }
}

// Handles one connection: it reads each request, carries it out, and sends the reply. A reply is
// any lines of data, and then one line that is `ok` or begins with `error`.
import net
import shared_state { SharedState }
import tasks
import server/listener
import ./gantry { Gantry }
import ./report

const max_line_size = 1024

pub shared port Bay = SharedState<Gantry>

pub const options: listener.Options = listener.Options {
  shutdown_timeout: 4s,
  files_per_connection: 0,
  limits: tasks.Limits { cpu: :per_slice(10s), memory: 1 << 20 },
}

type Command = poll

fn parse_command(line: [u8]) -> Command? {
  match (try line.utf8()).words().list() {
    ["poll"] => :poll
    else => none
  }
}

pub fn handle_connection(edit connection: listener.Connection) {
  loop {
    connection.mark_idle()  // A shutdown doesn't wait for a connection that is between requests.
    line = connection.read_line(max_line_size)

    // A bad line closes the connection, since the client may be speaking some other protocol.
    command = parse_command(line) else return connection.send("error bad_command\n")
    connection.send("{run_command(command)}ok\n")
  }
}

// Returns the reply's lines of data.
fn run_command(command: Command) -> Text {
  match command {
    :poll => shared_state.read(Bay, gantry => report.poll(gantry))
  }
}

// The listener calls this whenever a connection ends, unless handle_connection returned normally.
pub fn send_goodbye(socket: net.Conn, reason: listener.EndReason) {
  match reason {
    :full => _ = Net.write(socket, "error server_full\n")
    :too_long => _ = Net.write(socket, "error too_long\n")
    :draining | :idle | :stopped(_) | :closed | :aborted => {}
  }
}

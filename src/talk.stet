// Handles one connection: it reads each request, carries it out, and sends the reply. A reply is
// any lines of data, and then one line that is `ok` or begins with `error`.
import net
import shared_state { SharedState }
import tasks
import server/listener
import ./arch { Brush, Offset, Position }
import ./description { as_slabs, marks_fittings, slabs_of }
import ./fault { Fault, FaultKind }
import ./gantry { Gantry, Refusal }
import ./report
import ./surface { Face }
import ./vehicle { BadDescription }

const max_line_size = 1024
const tick_length = 500ms

pub shared port Bay = SharedState<Gantry>

pub const options: listener.Options = listener.Options {
  shutdown_timeout: 4s,
  files_per_connection: 0,
  idle_timeout: 10m,  // This outlasts any wash.
  request_read_timeout: 60s,
  evict_when_full: :never,  // A quiet panel keeps its place, so `:idle` always means a timeout.
  // A description is held until it ends, and a byte that isn't UTF-8 is kept as three.
  memory_per_connection: 3 * max_line_size * vehicle.max_description_lines,
  limits: tasks.Limits { cpu: :per_slice(10s), memory: 32 << 20 },
}

pub type Speed = Int where 1 <= it <= 1000

// How the gantry's ticks follow the real clock.
pub data Pace { start: MonotonicTime, speed: Speed }

// Nothing runs between requests. Each one first brings the gantry up to the present.
fn catch_up(pace: Pace) {
  now = (Clock.monotonic() - pace.start).ms() * pace.speed / tick_length.ms()
  shared_state.change(Bay, (gantry, _) => gantry.advance_to(now))
}

type Command =
  | vehicle(name: Text)
  | wash
  | move(Position)
  | scan
  | leave
  | poll
  | map(Face)
  | fault(Brush, FaultKind, Fault)
  | repair(Brush)

fn parse_command(line: Str) -> Command? {
  claim if result is some(:move(position)) {
    words = line.word_list()
    words.size == 3 and parsed_int(words[1]) == position.x and parsed_int(words[2]) == position.y
  }

  match line.words().list() {
    ["vehicle", name] => :vehicle(name)
    ["wash"] => :wash
    ["move", x, y] => :move(Position { x: try parse_offset(x), y: try parse_offset(y) })
    ["scan"] => :scan
    ["leave"] => :leave
    ["poll"] => :poll
    ["map", face] => :map(try Face.from_name(face))
    ["fault", bank, slot, kind] => parse_fault(bank, slot, kind, :struck)
    ["fault", bank, slot, kind, "at", x] => {
      parse_fault(bank, slot, kind, :waiting(try parse_offset(x)))
    }
    ["repair", bank, slot] => :repair(try arch.brush_named("{bank} {slot}"))
    else => none
  }
}

fn parse_fault(bank: Str, slot: Str, kind: Str, fault: Fault) -> Command? {
  :fault(try arch.brush_named("{bank} {slot}"), try FaultKind.from_name(kind), fault)
}

fn parse_offset(word: Str) -> Offset? { Offset.of(try word.to_int()) }

pub fn handle_connection(edit connection: listener.Connection, pace: Pace) {
  loop {
    connection.mark_idle()  // A shutdown doesn't wait for a connection that is between requests.
    line = connection.read_line(max_line_size).utf8_lossy()
    if vehicle.is_blank(line) { continue }  // `mark_idle` starts both time limits again.

    // A bad line closes the connection, since the client may be speaking some other protocol.
    command = parse_command(line) else return connection.send("error bad_command\n")
    description = if command is :vehicle(_) { read_description(edit connection) } else { [] }
    catch_up(pace)
    connection.send(reply_to(command, description))
  }
}

// Reads the lines that follow a `vehicle` line, up to `end`. Blank ones are kept, since they count
// in the line numbers and toward the limit.
fn read_description(edit connection: listener.Connection) -> List<Text> {
  // No line is dropped on its way to the parser.
  claim if succeeds {
    every listener.Connection.read_line(_, _) returned bytes {
      bytes.utf8_lossy().trim() == "end" or result.has(bytes.utf8_lossy())
    }
  }

  claim if succeeds { result.size + 1 == listener.Connection.read_line.calls.size }

  var lines = List<Text>()
  loop {
    line = connection.read_line(max_line_size).utf8_lossy()
    if line.trim() == "end" { return lines }
    if lines.size >= vehicle.max_description_lines { fail listener.EndReason.too_long }
    lines.push(line)
  }
}

fn reply_to(command: Command, description: [Text]) -> Text {
  lines = run_command(command, description) catch e {
    return match e {
      Refusal(refusal) => "error {refusal.name}\n"
      BadDescription(bad) => "error bad_vehicle line {bad.line_number}: {bad.problem.message}\n"
    }
  }

  "{lines}ok\n"
}

// Returns the reply's lines of data.
fn run_command(command: Command, description: [Text]) -> Text {
  // The gantry gets the vehicle that the whole description gives.
  claim before Gantry.admit(_, arrival) {
    marks_fittings(description, arrival.value.fittings)
      and as_slabs(arrival.value.body) == slabs_of(description)
  }

  // It hears of every move, and nothing but a `scan` restarts a stopped wash.
  claim if succeeds and command is :move(to) {
    any Gantry.move_vehicle(_, position) returned _ { position == to }
  }

  claim if command is not :scan { Gantry.rescan never called }

  match command {
    :vehicle(name) => {
      arrival = Frozen.of(vehicle.parse(name, description))
      shared_state.change(Bay, (gantry, _) => gantry.admit(arrival))
    }
    :wash => shared_state.change(Bay, (gantry, _) => gantry.order_wash())
    :move(position) => shared_state.change(Bay, (gantry, _) => gantry.move_vehicle(position))
    :scan => shared_state.change(Bay, (gantry, _) => gantry.rescan())
    :leave => shared_state.change(Bay, (gantry, _) => gantry.release())
    :fault(brush, kind, fault) => {
      shared_state.change(Bay, (gantry, _) => gantry.cause_fault(brush, kind, fault))
    }
    :repair(brush) => shared_state.change(Bay, (gantry, _) => gantry.repair(brush))
    :poll => return shared_state.read(Bay, gantry => report.poll(gantry))
    :map(face) => return shared_state.read(Bay, gantry => report.map(gantry, face))
  }

  ""
}

// The listener calls this whenever a connection ends, unless handle_connection returned normally.
pub fn send_goodbye(socket: net.Conn, reason: listener.EndReason) {
  match reason {
    :full => _ = Net.write(socket, "error server_full\n")
    :too_long => _ = Net.write(socket, "error too_long\n")
    :idle => _ = Net.write(socket, "error timeout\n")
    :draining | :stopped(_) | :closed | :aborted => {}
  }
}

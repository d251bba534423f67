// Tries the built server, for what a simulation can't show: real sockets, speed and memory.
// The program's path is in PROGRAM, and a free port is in PORT.
import exec
import net
import settings
import tasks
import unix

// Reads up to the line that ends a reply, which has to be `ok`.
fn read_reply(client: net.Conn) -> Text {
  var reply = ""
  while not reply.ends_with("ok\n") {
    reply.add((client.next() else panic("the server hung up")).utf8_lossy())
    if reply.starts_with("error") { panic("the server said {reply}") }
  }

  reply
}

fn ask(panel: net.Conn, request: Str) -> Text {
  panel.add("{request}\n")
  read_reply(panel)
}

// Has every section, band and fitting that's allowed, with a ripple in its sides.
fn largest_vehicle() -> Text {
  var request = "vehicle largest\n"
  for section in 0..250 {
    bands = List.filled_by(45, band => "{100 * (band + 1)}:{3000 - (section * 7 + band * 13) % 90}")
    request.add("section 100 {bands.join(" ")}".pad_end(1024) + "\n")
  }

  for hose in 0..100 {
    request.add("fitting hose -1000..26000 1500..1900 {hose * 40}..{hose * 40 + 20}\n")
  }

  request + "end"
}

fn poll_until(panel: net.Conn, state: Str) -> Text { poll_for(panel, "state {state}\n") }

fn poll_for(panel: net.Conn, wanted: Str) -> Text {
  for _ in 0..3000 {
    reply = ask(panel, "poll")
    if reply.contains(wanted) { return reply }
    _ = tasks.sleep(10ms)
  }

  panic("no poll had {wanted}")
}

fn wash_largest_vehicle(port: net.Port) {
  panel = net.connect("127.0.0.1", port)
  _ = ask(panel, largest_vehicle())
  _ = ask(panel, "wash")
  _ = poll_until(panel, "washing")
  _ = ask(panel, "move 500 300")
  _ = poll_until(panel, "stopped")
  _ = ask(panel, "scan")
  last_poll = poll_until(panel, "done")

  maps = ["left", "right", "top", "front", "rear"].map(face => ask(panel, "map {face}"))
  if maps[1].has('#') { panic("the side that is covered in hoses was brushed") }
  if maps[0].count("#") != 250 * 45 { panic("the bare side wasn't all brushed") }

  whole = maps.join("")
  (brushed, jetted, missed) = (whole.count("#"), whole.count("~"), whole.count("X"))
  if brushed + jetted + missed != 2 * 250 * 45 + 250 * 30 + 2 * 30 * 45 { panic("cells are lost") }
  if not last_poll.contains("cells brushed {brushed} jetted {jetted} missed {missed}\n") {
    panic("the maps and the poll disagree")
  }
}

// Moves the largest vehicle so that its hoses lie in the way of the left brushes.
fn hit_every_hose(port: net.Port) {
  panel = net.connect("127.0.0.1", port)
  _ = ask(panel, "wash")
  _ = poll_for(panel, " 3000 off\n")  // The brushes are on the body.
  _ = ask(panel, "move 0 -4000")

  lines = List.filled_by(100, hose => "collision {hose + 1} hose hit\n").join("")
  if not poll_until(panel, "stopped").ends_with("{lines}ok\n") { panic("a hose isn't reported") }
}

fn brush_names() -> List<Text> {
  [("left", 9), ("right", 9), ("top", 6)].flat_map(((bank, count)) => {
    List.filled_by(count, slot => "{bank} {slot}")
  })
}

// Gives every brush both faults, halfway along the largest vehicle, and then repairs them all.
fn break_every_brush(port: net.Port) {
  panel = net.connect("127.0.0.1", port)
  names = brush_names()
  faults = names.flat_map(name => ["fault {name} jam", "fault {name} clog"])
  for fault in faults { _ = ask(panel, "{fault} at 12500") }

  _ = ask(panel, "move 0 0")
  _ = ask(panel, "scan")
  jammed = poll_until(panel, "jammed")
  if not jammed.contains("\narch 12500\n") { panic("the arch didn't stop at the jam") }
  if not jammed.contains("off\n{faults.join("\n")}\ncells ") { panic("a fault didn't strike") }

  for name in names { _ = ask(panel, "repair {name}") }
  if poll_until(panel, "stopped").contains("fault ") { panic("a fault wasn't repaired") }
}

// Begins to wash the largest vehicle with every fault, and repairs them all as the wash goes on.
fn repair_on_the_run(port: net.Port) {
  panel = net.connect("127.0.0.1", port)
  _ = ask(panel, "leave")
  _ = ask(panel, largest_vehicle())
  for name in brush_names() {
    _ = ask(panel, "fault {name} jam")
    _ = ask(panel, "fault {name} clog")
  }

  _ = ask(panel, "wash")
  _ = poll_until(panel, "washing")
  for name in brush_names() { _ = ask(panel, "repair {name}") }
  if poll_until(panel, "done").contains("fault ") { panic("a fault wasn't repaired") }

  // Where the brushes rejoin depends on the clock, but each row is brushed from there to the tail.
  rows = ask(panel, "map left")
  if rows.count("#\n") != 45 or rows.contains("#X") or rows.contains("#~") {
    panic("a freed brush didn't rejoin the wash")
  }
}

fn poll_from_many_panels(port: net.Port) {
  var panels = List<net.Conn>()
  for _ in 0..100 { panels.push(net.connect("127.0.0.1", port)) }
  for panel in panels { panel.add("poll\n") }
  for panel in panels {
    if read_reply(panel).count("brush ") != 24 { panic("a poll left out a brush") }
  }
}

fn main() {
  program = Env.get("PROGRAM") else panic("PROGRAM isn't set")
  port = settings.port("PORT") else panic("PORT isn't set")
  command = exec.any_program(program, ["--listen", "127.0.0.1:{port}", "--speed", "25"])
  :started(server) = exec.start(command, exec.Start { output: :pipe, error: :inherit })
    else panic("the server didn't start")
  if Exec.stream(server, :output)?.next() is none { panic("the server didn't start") }

  wash_largest_vehicle(port)
  hit_every_hose(port)
  break_every_brush(port)
  repair_on_the_run(port)
  poll_from_many_panels(port)

  // On Windows, :term is a kill.
  stopped = exec.stop(server, :term, 10s)
  if stopped is not :exited(0) and Process.system() is not :windows {
    panic("the server didn't stop cleanly")
  }
}

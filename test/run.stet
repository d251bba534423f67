// Tries the built server, for what a simulation can't show: real sockets, speed and memory.
// The program's path is in PROGRAM, and a free port is in PORT.
import exec
import net
import settings
import unix

// Reads up to the line that ends a reply, which has to be `ok`.
fn read_reply(client: net.Conn) -> Text {
  var reply = ""
  while not reply.ends_with("ok\n") {
    reply.add((client.next() else panic("the server hung up")).utf8_lossy())
    if reply.starts_with("error") { panic("the server said {reply}") }
  }

  reply
}

fn poll_from_many_panels(port: net.Port) {
  var panels = List<net.Conn>()
  for _ in 0..100 { panels.push(net.connect("127.0.0.1", port)) }
  for panel in panels { panel.add("poll\n") }
  for panel in panels {
    if read_reply(panel).count("brush ") != 24 { panic("a poll left out a brush") }
  }
}

fn main() {
  program = Env.get("PROGRAM") else panic("PROGRAM isn't set")
  port = settings.port("PORT") else panic("PORT isn't set")
  command = exec.any_program(program, ["--listen", "127.0.0.1:{port}"])
  :started(server) = exec.start(command, exec.Start { output: :pipe, error: :inherit })
    else panic("the server didn't start")
  if Exec.stream(server, :output)?.next() is none { panic("the server didn't start") }

  poll_from_many_panels(port)

  // On Windows, :term is a kill.
  stopped = exec.stop(server, :term, 10s)
  if stopped is not :exited(0) and Process.system() is not :windows {
    panic("the server didn't stop cleanly")
  }
}

// What a test says to the server that `main.with_server` starts, and how it follows a wash there.
// A helper that isn't given a connection's name uses "a".
import server/scenarios { checkpoint, wait, write_bytes }
import ./fleet
import ./panel { Poll }

pub const describe_one_mirror_van = "vehicle van-7\n{fleet.one_mirror_van}\nend\n"
pub const describe_two_mirror_van = "vehicle two-mirrors\n{fleet.two_mirror_van}\nend\n"

pub fn counts(brushed: Int, jetted: Int, missed: Int) -> Text {
  "cells brushed {brushed} jetted {jetted} missed {missed}"
}

// What a wash with no faults leaves on the one-mirror van.
pub const sound_counts = counts(2256, 917, 7)

// Either van's scan takes 47 ticks, and its wash takes 115, from -3500 to 8000.
const van_ticks = 47 + 115
const tick_ms = 500

// Sends text on the named connection, which stays open, and returns what arrives within a second.
pub fn send(connection: Str, text: Str) -> Text {
  write_bytes(connection, text, 1s).bytes().utf8_lossy()
}

// Sends text, and is true if no reply comes and the connection stays open for that long.
pub fn stays_quiet(connection: Str, text: Str, time: Duration) -> Bool {
  reply = write_bytes(connection, text, time)
  reply.bytes().is_empty() and not reply.is_closed()
}

// Gives orders that have to succeed, and returns the poll that comes in the same tick.
pub fn poll_after(orders: Str) -> Poll {
  reply = send("a", "{orders}poll\n")
  expect reply.starts_with("{"ok\n".repeat(orders.count("\n"))}state ")

  // Nothing but collisions comes after the count of cells.
  poll = panel.read_poll(reply)
  expect reply.ends_with("{poll.cells}\n{poll.collisions.map(line => "{line}\n").join("")}ok\n")
  poll
}

pub fn poll_now() -> Poll { poll_after("") }

// Returns a poll from after each move. They're sent together, so that no tick comes between them.
pub fn move_in_one_tick(places: [(Int, Int)]) -> List<Poll> {
  reply = send("a", places.map(((x, y)) => "move {x} {y}\npoll\n").join(""))
  expect reply.count("ok\n") == 2 * places.size
  reply.split_text("ok\n").filter(part => part != "").map(part => panel.read_poll(part))
}

// A wash that a test follows, at the server's default speed.
pub type Wash {
  ordered_at: Int,  // in milliseconds
  ticks: Int = 0,   // how many the test has waited for since then
}

// Parks the vehicle, and gives the orders and then `wash`. All of them have to succeed.
pub fn start_wash(description: Str, orders: Str = "") -> Wash {
  ordered_at = checkpoint().at
  expect send("a", "{description}{orders}wash\n") == "ok\n".repeat(orders.count("\n") + 2)
  Wash { ordered_at }
}

// Starts a wash, and follows it until the arch has washed up to `x`.
pub fn wash_to(x: Int, description: Str, orders: Str = "") -> Wash {
  var wash = start_wash(description, orders)
  wash.go_on_to(x)
  wash
}

pub fn Wash.wait_ticks(edit self, ticks: Int) {
  @ticks += ticks
  wait(Duration.from_ms(@ordered_at + @ticks * tick_ms - checkpoint().at))
}

pub fn Wash.poll_next_tick(edit self) -> Poll {
  @wait_ticks(1)
  poll_now()
}

// Polls in every tick, up to the first one that has this state.
pub fn Wash.polls_until(edit self, state: Str) -> List<Poll> {
  var polls = List<Poll>()
  loop {
    poll = @poll_next_tick()
    polls.push(poll)
    if poll.state == state { return polls }
    expect polls.size < 300
  }
}

// Polls in every tick, up to the one in which the arch has washed up to `x`.
pub fn Wash.go_on_to(edit self, x: Int) {
  loop {
    poll = @poll_next_tick()
    if poll.state == "washing" and poll.arch == x { return }
    expect poll.state is "scanning" | "washing"
  }
}

// Checks that a van's wash ends in the very tick that a sound one does, and returns that tick's
// poll. Nobody polls until the tick before.
pub fn Wash.poll_at_van_end(edit self) -> Poll {
  @wait_ticks(van_ticks - 1 - @ticks)
  expect poll_now().state == "washing"

  poll = @poll_next_tick()
  expect poll.state == "done" and poll.arch == 8000
  poll
}

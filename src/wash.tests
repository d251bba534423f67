// Parking a vehicle, washing it and stopping its wash with a move, over the protocol.
import tasks
import server/scenarios { close, wait }
import ./fleet { Parking, Sketch }
import ./main { with_server }
import ./panel { Panel, Poll }
import ./session {
  Wash, counts, describe_one_mirror_van, describe_two_mirror_van, move_in_one_tick, poll_after,
  poll_now, send, sound_counts, start_wash,
}

const every_map = "map left\nmap right\nmap top\nmap front\nmap rear\n"

test "an empty bay has the arch at home and every brush retracted" with scenarios {
  with_server(() => {
    reply = send("panel", "poll\r\n")
    expect reply.starts_with("state empty\narch -3500\nbrush left 0 0 0 off\n")
    expect reply.ends_with("brush top 5 0 0 off\nok\n")
    expect reply.count("brush ") == 24
  })
}

test "the bay holds one vehicle, which every panel sees" with scenarios {
  with_server(() => {
    expect send("a", describe_two_mirror_van) == "ok\n"
    expect send("b", "poll\n").starts_with("state parked\nvehicle two-mirrors")
    expect send("b", describe_two_mirror_van) == "error occupied\n"
    expect send("b", "leave\nleave\n") == "ok\nerror no_vehicle\n"
  })
}

test "a name may have 64 letters, and a bad vehicle is refused ahead of a full bay" with scenarios {
  with_server(() => {
    expect send("a", "vehicle {"n".repeat(65)}\nsection 100 100:99\nend\n")
      == "error bad_vehicle line 1: a name is 1 to 64 letters, digits, hyphens or underscores\n"
    expect send("a", "vehicle {"n".repeat(64)}\nsection 100 100:99\nend\n") == "ok\n"
    expect send("a", "map top\n") == "map top 1 2\nX\n.\nok\n"
    expect send("a", "vehicle b\nend\n") == "error bad_vehicle line 2: the vehicle has no body\n"
  })
}

test "of several vehicles that arrive at once, one gets the bay" with scenarios {
  with_server(() => {
    replies =
      simulate(only: [], () => tasks.map_index(3, i => send("panel-{i}", describe_two_mirror_van)))
    expect replies.sorted() == ["error occupied\n", "error occupied\n", "ok\n"]
  })
}

test "a map shows the outline, and all of it is missed before a wash" with scenarios {
  with_server(() => {
    expect send("a", "map left\n") == "error no_vehicle\n"
    _ = send("a", "vehicle toy\nsection 200 100:0 200:200\nsection 100 300:400\nend\n")
    expect send("a", "map left\n") == "map left 3 3\n..X\nXXX\n..X\nok\n"
    expect send("a", "map top\n") == "map top 3 4\n..X\nXXX\nXXX\n..X\nok\n"
    expect send("a", "poll\n").ends_with("cells brushed 0 jetted 0 missed 42\nok\n")
  })
}

test "a wash goes on after the panel that ordered it has hung up" with scenarios {
  with_server(() => {
    expect send("a", "{describe_two_mirror_van}wash\npoll\n")
      .starts_with("ok\nok\nstate scanning\n")
    close("a")

    wait(58500ms)
    reply = send("b", "poll\n")
    expect reply.starts_with("state washing\n")
    expect reply.contains("\narch 3500\n") and reply.contains("\nbrush right 2 1610 3000 off\n")

    wait(23s)
    expect send("b", "poll\n").starts_with("state done\n")
  })
}

test "of several panels that order a wash at once, one starts it" with scenarios {
  with_server(() => {
    _ = send("a", describe_two_mirror_van)
    replies = simulate(only: [], () => tasks.map_index(3, i => send("panel-{i}", "wash\n")))
    expect replies.sorted() == ["error busy\n", "error busy\n", "ok\n"]
  })
}

test "a jet stands in for the brush at a mirror, and a new wash starts a new map" with scenarios {
  with_server(() => {
    _ = start_wash(describe_two_mirror_van)
    wait(47500ms)
    expect send("a", "poll\n").contains("\nbrush left 2 1150 0 on\n")

    wait(40s)
    rows = send("a", "map left\n")
    expect rows.lines()[6] == "..........~X~~~~~#################################"

    expect send("a", "wash\npoll\n").ends_with("cells brushed 0 jetted 0 missed 3180\nok\n")
  })
}

test "the arch doesn't wait for a brush to get down to the deck behind a cab" with scenarios {
  flatbed = "vehicle flatbed\nsection 2000 400:0 3200:2500\nsection 5000 400:0 1000:2500\nend\n"
  with_server(() => {
    var wash = start_wash(flatbed)
    _ = wash.polls_until("done")
    poll = poll_now()
    expect poll.arch == 10_000 and poll.cells == counts(3254, 1638, 104)
    expect send("a", "map top\n").count("X") == 104
  })
}

test "a vehicle that covers no cell's middle is washed, and has no cells" with scenarios {
  with_server(() => {
    var wash = start_wash("vehicle speck\nsection 40 40:40\nend\n")
    _ = wash.polls_until("done")
    poll = poll_now()
    expect poll.arch == 3100 and poll.cells == counts(0, 0, 0)
    expect send("a", "map left\n") == "map left 1 1\n.\nok\n"
  })
}

test "after a move, only a scan restarts the wash" with scenarios {
  with_server(() => {
    _ = start_wash(describe_two_mirror_van)
    wait(55s)
    expect send("b", "move 120 -30\npoll\n")
      .starts_with("ok\nstate retracting\nvehicle two-mirrors 120 -30\n")

    wait(5m)
    expect send("c", "wash\npoll\n").starts_with("error stopped\nstate stopped\n")
    expect send("c", "scan\npoll\n").starts_with("ok\nstate scanning\n")

    wait(2m)
    expect send("d", "poll\n").starts_with("state done\n")
  })
}

test "a move after a wash is done only changes the position" with scenarios {
  with_server(() => {
    var wash = start_wash(describe_one_mirror_van)
    _ = wash.poll_at_van_end()

    poll = poll_after("move 600 0\n")
    expect (poll.state, poll.x, poll.y, poll.cells) == ("done", 600, 0, sound_counts)
    expect send("a", "scan\nwash\n") == "error not_stopped\nerror out_of_bay\n"
    expect poll_now() == poll
  })
}

test "a move that races a wash order never leaves the brushes on the old path" with scenarios {
  with_server(speed: 10, () => {
    _ = send("a", describe_two_mirror_van)
    orders = ["wash\n", "move 0 200\n"]
    _ = simulate(only: [], () => tasks.map_index(2, i => send("panel-{i}", orders[i])))

    wait(5800ms)
    reply = send("a", "poll\n")
    extension = if reply.starts_with("state stopped\n") { 0 } else { 1410 }
    expect reply.contains("\nbrush right 1 {extension} ")
  })
}

test "a stopped wash keeps its jets off and its maps, whatever is ordered" with scenarios {
  with_server(() => {
    _ = start_wash(describe_two_mirror_van)
    wait(47500ms)

    // All of these arrive in one tick, so the move has to come after that tick's washing.
    (running, rest) = send("a", "poll\n{every_map}move 0 40\n").cut_text("ok\n")
    expect running.contains(" on\n")
    maps = rest?.strip_suffix("ok\n") else panic("the move was refused")

    for order in ["poll\n", "wash\n", "move 300 -200\n", describe_two_mirror_van, "move 0 0\n"] {
      _ = send("a", order)
      expect send("a", "poll\n").count(" off\n") == 24
      expect send("a", every_map) == maps
      wait(2s)
    }

    expect send("a", "scan\n{every_map}") == "ok\n{maps}"
  })
}

// Follows a scan and a wash tick by tick, until it's done or the arch has washed up to `stop_x`.
fn follow(edit watcher: Panel, edit wash: Wash, stop_x: Int) -> Poll {
  var poll = poll_now()
  while poll.state != "done" and not (poll.state == "washing" and poll.arch >= stop_x) {
    next = wash.poll_next_tick()
    watcher.watch(poll, next)
    poll = next
  }

  expect poll.cells == watcher.cells_line()
  expect send("a", every_map) == watcher.map_replies()
  poll
}

test "a panel that watches any vehicle's wash sees the rules kept, and draws the same maps" (
  sketch: Sketch,
  first: Parking,
  second: Parking,
  distance: u16,
) with scenarios {
  with_server(() => {
    var watcher = Panel(sketch.body(), sketch.marked())
    (from, to) = (first.position(), second.position())
    var wash = start_wash("vehicle odd\n{sketch.description()}\nend\n", "move {from.x} {from.y}\n")

    var poll = follow(edit watcher, edit wash, Int(distance) % sketch.vehicle().length)
    expect (poll.x, poll.y) == (from.x, from.y)
    watcher.watch_move(move_in_one_tick([(to.x, to.y)])[0])

    while poll.state != "stopped" {
      next = wash.poll_next_tick()
      expect next.collisions == watcher.collision_lines()
      expect next.brushes.map(brush => (brush.extension, brush.is_jetting))
        == poll.brushes.map(brush => (max(brush.extension - 200, 0), false))
      expect next.state
        == if next.brushes.all(brush => brush.extension == 0) { "stopped" } else { "retracting" }
      expect (next.x, next.y, next.arch, next.cells) == (to.x, to.y, poll.arch, poll.cells)
      poll = next
    }

    expect send("a", "scan\n") == "ok\n"
    expect follow(edit watcher, edit wash, 30_000).state == "done"
  })
}

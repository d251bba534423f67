// Repairs: generated ones on any vehicle, and then over the protocol.
import tasks
import server/scenarios { wait }
import ./arch { Brush }
import ./fault { Place, WaitingFaults, cause_waiting }
import ./fleet { Parking, Sketch }
import ./gantry { Gantry }
import ./main { with_server }
import ./panel { Panel, Poll, Reading }
import ./rig { about_to_wash, maps_of, poll_next_tick, poll_of }
import ./session {
  Wash, counts, describe_one_mirror_van, describe_two_mirror_van, poll_after, poll_now, send,
  sound_counts, start_wash, wash_to,
}

// One brush's faults that strike as they're sent, with the place in the wash where they're
// repaired.
data StruckFaults { brush: Brush, is_jammed: Bool, is_clogged: Bool, repaired_at: Place }

fn cause_struck(edit bay: Gantry, struck: [StruckFaults]) {
  for faults in struck {
    if faults.is_jammed { bay.cause_fault(faults.brush, :jam, :struck) }
    if faults.is_clogged { bay.cause_fault(faults.brush, :clog, :struck) }
  }
}

fn Poll.faults_of(self, brush: Reading) -> List<Text> {
  @faults.filter(line => line.starts_with("fault {brush.bank} {brush.slot} "))
}

test "on any vehicle, a repaired brush rejoins the wash, and no other brush is changed" (
  sketch: Sketch,
  parking: Parking,
  struck: [StruckFaults; 8],
) {
  var sound = about_to_wash(sketch.vehicle(), parking.position())
  var watcher = Panel(sketch.body(), sketch.marked())

  var broken = copy sound
  cause_struck(edit broken, struck)

  var bay = copy broken, repaired = Set<Brush>(), before = poll_of(broken)
  while before.state != "done" {
    for faults in struck {
      if before.state == "washing"
          and before.arch >= faults.repaired_at
          and repaired.add(faults.brush) {
        bay.repair(faults.brush)
      }
    }

    (seen, usual, unrepaired) =
      (poll_next_tick(edit bay), poll_next_tick(edit sound), poll_next_tick(edit broken))
    watcher.watch(before, seen)
    expect (seen.state, seen.arch) == (usual.state, usual.arch)
    for index, brush in seen.brushes {
      if repaired.has(index) {
        expect seen.faults_of(brush) == []
        expect brush.extension
          == min(before.brushes[index].extension + 200, usual.brushes[index].extension)
      } else {
        expect brush == unrepaired.brushes[index]
        expect seen.faults_of(brush) == unrepaired.faults_of(brush)
      }
    }

    before = seen
  }

  expect maps_of(bay) == watcher.map_replies()
}

test "on any vehicle, faults that are repaired during the scan leave no trace" (
  sketch: Sketch,
  parking: Parking,
  struck: [StruckFaults; 3],
  waiting: [WaitingFaults; 3],
  delay: u8,
) {
  var sound = about_to_wash(sketch.vehicle(), parking.position())

  var bay = copy sound
  cause_struck(edit bay, struck)
  cause_waiting(edit bay, waiting)

  var usual: List<Poll> = [poll_of(sound)]
  while usual[sound.ticks].state != "done" { usual.push(poll_next_tick(edit sound)) }

  bay.advance_to(Int(delay) % usual.count(seen => seen.state == "scanning"))
  for brush in 0..arch.brush_count { bay.repair(brush) }

  expect poll_of(bay) == usual[bay.ticks]
  while bay.ticks < sound.ticks {
    seen = poll_next_tick(edit bay)
    expect seen == usual[bay.ticks]
  }

  expect maps_of(bay) == maps_of(sound)
}

test "a repair is accepted during a scan, a wash and a stop, and changes nothing else"
    with scenarios {
  with_server(() => {
    expect send("a", "{describe_two_mirror_van}repair top 0\nfault top 0 clog\nwash\n")
      == "ok\n".repeat(4)
    for state in ["scanning", "washing"] {
      before = poll_now()
      expect before.state == state and before.faults == ["fault top 0 clog"]
      expect poll_after("repair top 1\n") == before
      expect poll_after("repair top 0\n") == Poll { ..before, faults: [] }
      expect poll_after("fault top 0 clog\n") == before
      wait(25s)
    }

    poll = poll_after("move 0 0\nrepair top 0\n")
    expect poll.state == "retracting" and poll.faults == []
  })
}

test "a repaired brush retracts, and only a scan restarts the wash" with scenarios {
  with_server(() => {
    var wash = start_wash(describe_one_mirror_van, "fault left 2 jam at 2950\n")
    _ = wash.polls_until("jammed")
    polls = [poll_after("repair left 2\n")] + wash.polls_until("stopped")
    expect polls.size == 10 and polls[..9].all(poll => poll.state == "retracting")
    expect polls.all(poll => poll.faults == [] and poll.cells == counts(1200, 557, 1423))

    expect send("a", "wash\nscan\n") == "error stopped\nok\n"
    _ = wash.polls_until("done")
    expect poll_now().cells == sound_counts
  })
}

test "once a repaired brush is in, the vehicle may leave, and the arch stays" with scenarios {
  with_server(() => {
    var wash = start_wash(describe_one_mirror_van, "fault left 2 jam at 3000\n")
    _ = wash.polls_until("jammed")
    _ = poll_after("repair left 2\n")
    _ = wash.polls_until("stopped")

    poll = poll_after("leave\n")
    expect poll.state == "empty" and poll.arch == 3000
  })
}

test "when a jam races a repair, the brush ends up either held or in" with scenarios {
  with_server(() => {
    _ = wash_to(3000, describe_one_mirror_van)
    _ = poll_after("fault left 2 jam at 7000\n")
    orders = ["fault left 2 jam\n", "repair left 2\n", "fault left 2 clog\n"]
    replies =
      simulate(only: [], () => tasks.map_index(3, i => send("panel-{i}", "{orders[i]}poll\n")))
    expect replies.all(reply => reply.starts_with("ok\nstate "))

    // The panels' own polls show the order. Until the repair, the brush has a jam of either sort.
    (repaired, clogged) = (panel.read_poll(replies[1]), panel.read_poll(replies[2]))
    wait(13s)
    poll = poll_now()
    has_clog = poll.faults.has("fault left 2 clog")
    if repaired.state == "washing" {
      expect poll.state == "jammed" and poll.extensions().sum() == 1610
      expect poll.faults.has("fault left 2 jam")
      expect has_clog == not clogged.faults.has("fault left 2 jam at 7000")
    } else {
      expect poll.state == "stopped" and poll.extensions().sum() == 0
      expect not poll.faults.has("fault left 2 jam")
      expect has_clog == (clogged.faults == ["fault left 2 clog"])
    }
  })
}

// The scan turns back in tick 24, and its last tick in the state `scanning` is 46.
test "faults that are repaired during the scan leave a sound wash" with scenarios {
  ticks = each(0, 24, 46)
  var sound = List<Poll>()
  with_server(() => {
    var wash = start_wash(describe_one_mirror_van)
    sound = wash.polls_until("done")
  })

  with_server(() => {
    var wash = start_wash(describe_one_mirror_van, "fault left 2 jam\nfault left 2 clog\n")
    for _ in 0..ticks { expect wash.poll_next_tick().faults.size == 2 }

    repaired = poll_after("repair left 2\n")
    expect repaired.state == "scanning" and repaired.faults == []
    expect wash.polls_until("done") == sound[ticks..]
    expect poll_now().cells == sound_counts
  })
}

// Washes the van with these faults, and gives the repairs with the arch at `x`.
fn repair_one_mirror_van_at(x: Int, faults: Str, repairs: Str = "repair left 2\n") -> Wash {
  wash = wash_to(x, describe_one_mirror_van, faults)
  expect poll_after(repairs).state == "washing"
  wash
}

test "a brush that is freed ahead of the nose washes as a sound one does" with scenarios {
  x = each(-3500, -2000)
  with_server(() => {
    var wash = repair_one_mirror_van_at(x, "fault left 2 jam\n")
    wash.go_on_to(3000)
    expect send("a", "poll\n").contains("\nbrush left 2 1610 3000 off\n")
    expect wash.poll_at_van_end().cells == sound_counts
  })
}

test "a brush that is freed beside the body goes out at full speed, up to its path" with scenarios {
  with_server(() => {
    var wash = repair_one_mirror_van_at(500, "fault left 2 jam\n")
    expect poll_now().brushes[2].extension == 0

    // Its path keeps to 1150 until it has passed the mirror.
    expect wash.polls_until("done")[..14].map(poll => poll.brushes[2].extension)
      == [200, 400, 600, 800, 1000, 1150, 1150, 1150, 1150, 1150, 1350, 1550, 1610, 1610]
  })
}

test "a brush that is freed past the tail stays in" with scenarios {
  x = each(6000, 7500)
  with_server(() => {
    var wash = repair_one_mirror_van_at(x, "fault left 2 jam\n")
    polls = [poll_now()] + wash.polls_until("done")
    expect polls.all(poll => poll.faults == [] and poll.brushes[2].extension == 0)

    poll = poll_now()
    expect poll.arch == 8000 and poll.cells == counts(2085, 780, 315)
  })
}

test "a jet that is cleared washes the rear, and the front stays missed" with scenarios {
  x = each(2000, 4000)
  with_server(() => {
    var wash = repair_one_mirror_van_at(x, "fault left 2 clog\n")
    expect wash.poll_at_van_end().cells == counts(2256, 830, 94)
    expect send("a", "map front\n").count("X") == 50 and send("a", "map rear\n").count("X") == 0
  })
}

test "a jet that is cleared works again from the next tick" with scenarios {
  with_server(() => {
    var wash = repair_one_mirror_van_at(1200, "fault left 2 clog\n")
    expect not poll_now().brushes[2].is_jetting
    expect wash.poll_next_tick().brushes[2].is_jetting
  })
}

test "a waiting fault that is repaired never strikes" with scenarios {
  x = each(0, 2900)
  with_server(() => {
    var wash = repair_one_mirror_van_at(x, "fault left 2 jam at 2950\n")
    poll = wash.poll_at_van_end()
    expect poll.faults == [] and poll.cells == sound_counts
  })
}

test "a repair during a wash leaves another brush's fault" with scenarios {
  x = each(2000, 4000)
  with_server(() => {
    var wash = repair_one_mirror_van_at(
      x,
      "fault left 2 clog\nfault right 2 clog\n",
      "repair left 2\nrepair top 0\n",
    )
    poll = wash.poll_at_van_end()
    expect poll.faults == ["fault right 2 clog"] and poll.cells == counts(2256, 730, 194)
  })
}

test "a brush that was repaired can jam later in the same wash" with scenarios {
  x = each(2000, 3000)
  with_server(() => {
    var wash = repair_one_mirror_van_at(x, "fault left 2 clog\n")
    _ = poll_after("fault left 2 jam at 4000\n")
    _ = wash.polls_until("jammed")
    reply = send("a", "poll\n")
    expect reply.contains("\narch 4000\n") and reply.contains("\nbrush left 2 1610 3000 off\n")
    expect reply.contains("\n{counts(1730, 490, 960)}\n")

    expect poll_after("repair left 2\n").state == "retracting"
    expect wash.polls_until("stopped").all(poll => poll.cells == counts(1730, 490, 960))
    expect send("a", "wash\n") == "error stopped\n"
  })
}

test "a freed brush that jams on its way out stops the wash, unless it's still in" with scenarios {
  with_server(() => {
    var wash = repair_one_mirror_van_at(2000, "fault left 2 jam\n")
    expect poll_after("fault left 2 jam\nrepair left 2\nfault left 2 jam at 2200\n").state
      == "washing"

    _ = wash.polls_until("jammed")
    poll = poll_now()
    expect poll.arch == 2200 and poll.brushes[2].extension == 400
  })
}

// Jams and clogs: on a gantry, then generated ones on any vehicle, and then over the protocol.
import server/scenarios { close, wait }
import ./fleet { Parking, Sketch }
import ./gantry { Gantry }
import ./main { with_server }
import ./panel { Panel, Poll }
import ./report
import ./rig {
  about_to_wash, gantry_with, half_washed_two_mirror_van, maps_of, poll_next_tick, poll_of, run,
  run_to_rest, visit_of,
}
import ./session {
  counts, describe_one_mirror_van, describe_two_mirror_van, poll_after, poll_now, send,
  sound_counts, start_wash, wash_to,
}

test "time costs nothing while a brush is jammed out, and the arch stays where it was" {
  var gantry = half_washed_two_mirror_van()
  var expected = Pose { station: gantry.pose.station }
  expected.extensions[19] = 3060

  gantry.cause_fault(19, :jam, :struck)
  expect visit_of(gantry).stage is :stopped and gantry.jets == arch.jets_off

  run_to_rest(edit gantry)
  expect gantry.pose == expected
}

test "a jammed brush that is out is the first reason to refuse, wherever the vehicle is" {
  var gantry = half_washed_two_mirror_van()
  gantry.cause_fault(2, :jam, :struck)
  gantry.move_vehicle(arch.Position { x: each(0, 5000) })
  run(edit gantry, each(0, 100))
  expect gantry.order_wash() fails :jammed
  expect gantry.rescan() fails :jammed
  expect gantry.release() fails :jammed
}

// The van's wash begins at -3500, and is done at 8000.
test "a fault waits for a wash, from its first tick to its last" {
  (x, ticks) =
    each((-1_000_000, 47), (-3500, 47), (-3499, 48), (7900, 161), (7901, 162), (8000, 162))
  var gantry = gantry_with(fleet.parse(fleet.two_mirror_van))
  gantry.cause_fault(4, :jam, :waiting(x))
  gantry.order_wash()
  run(edit gantry, ticks - 1)
  expect not gantry.faults.is_jammed(4)

  run(edit gantry, 1)
  expect gantry.faults.is_jammed(4)
}

test "a fault that a wash doesn't reach waits for a longer vehicle" {
  var gantry = gantry_with(fleet.parse(fleet.two_mirror_van))
  gantry.cause_fault(2, :clog, :waiting(8001))
  gantry.order_wash()
  run_to_rest(edit gantry)
  gantry.release()
  expect gantry.faults.get(2, :clog) == :waiting(8001)

  gantry.admit(Frozen.of(fleet.parse("section 5001 2000:2000")))
  gantry.order_wash()
  run_to_rest(edit gantry)
  expect gantry.faults.is_clogged(2)
}

test "a fault for a place that the arch has passed strikes at once, but only during a wash" {
  var gantry = half_washed_two_mirror_van()
  gantry.cause_fault(2, :clog, :waiting(2801))
  gantry.cause_fault(3, :clog, :waiting(2800))
  gantry.cause_fault(3, :jam, :waiting(0))  // This stops the wash, so the next one waits.
  gantry.cause_fault(2, :jam, :waiting(0))
  run_to_rest(edit gantry)
  expect gantry.faults.clogs[2..4] == [:waiting(2801), :struck]
  expect gantry.faults.jams[2..4] == [:waiting(0), :struck]
}

test "faults that are due in one tick all strike, though the first stops the wash" {
  var gantry = gantry_with(fleet.parse(fleet.two_mirror_van))
  gantry.cause_fault(2, :jam, :waiting(2950))
  gantry.cause_fault(11, :jam, :waiting(3000))
  gantry.cause_fault(20, :clog, :waiting(3000))
  gantry.order_wash()
  run_to_rest(edit gantry)
  expect gantry.pose.extensions[2] == 1610 and gantry.pose.extensions[11] == 1610
  expect gantry.faults.is_clogged(20)
}

pub type Place = Int where -3600 <= it <= 9000

// One brush's faults that are sent with `at`, each with the place that it waits for.
pub data WaitingFaults { brush: Brush, jam: Place?, clog: Place? }

fn WaitingFaults.place_of(self, kind: FaultKind) -> Place? {
  if kind is :jam { @jam } else { @clog }
}

pub fn cause_waiting(edit bay: Gantry, waiting: [WaitingFaults]) {
  for faults in waiting {
    for kind in FaultKind.all {
      if faults.place_of(kind) is some(x) { bay.cause_fault(faults.brush, kind, :waiting(x)) }
    }
  }
}

// Does by hand what a waiting fault should do by itself, going by the poll from this tick.
fn Gantry.strike_by_hand(edit self, waiting: [WaitingFaults], seen: Poll) {
  for faults in waiting {
    for kind in FaultKind.all {
      if seen.state is "washing" | "done" and faults.place_of(kind) is some(x) and seen.arch >= x {
        @cause_fault(faults.brush, kind, :struck)
      }
    }
  }
}

// Follows a scan and a wash until it's done or stopped, beside those of a gantry with no faults.
fn Gantry.watch_wash(edit self, edit sound: Gantry, edit watcher: Panel, waiting: [WaitingFaults]) {
  var before = poll_of(self)
  while before.state is "scanning" | "washing" {
    (seen, usual) = (poll_next_tick(edit self), poll_next_tick(edit sound))
    watcher.watch(before, seen)
    expect (seen.state, seen.arch) == (usual.state, usual.arch)
    for index, brush in seen.brushes {
      expect brush.extension
        == if seen.has_struck(brush, "jam") { 0 } else { usual.brushes[index].extension }
    }

    @strike_by_hand(waiting, seen)
    before = poll_of(self)
  }
}

// Follows a stopped wash until every brush that can move is in.
fn Gantry.watch_stop(edit self, watcher: Panel) {
  var before = poll_of(self)
  expect before.brushes.any(brush => brush.extension > 0 and before.has_struck(brush, "jam"))
  while before.state != "jammed" {
    expect before.state == "retracting" and before.brushes.all(brush => not brush.is_jetting)
    seen = poll_next_tick(edit self)
    expect (seen.arch, seen.cells, seen.collisions) == (before.arch, watcher.cells_line(), [])
    for index, brush in seen.brushes {
      was = before.brushes[index].extension
      expect brush.extension == if seen.has_struck(brush, "jam") { was } else { max(was - 200, 0) }
      expect brush.pressure <= 3000
    }

    before = seen
  }

  expect before.brushes.all(brush => brush.extension == 0 or before.has_struck(brush, "jam"))
}

test "on any vehicle, faults strike as if by hand, and a panel works out the same maps" (
  sketch: Sketch,
  parking: Parking,
  drawn: [WaitingFaults; 5],
) {
  waiting = Map.of(drawn, faults => (faults.brush, faults)).values()
  var by_hand = about_to_wash(sketch.vehicle(), parking.position())
  var watcher = Panel(sketch.body(), sketch.marked())

  var sound = copy by_hand, unwatched = copy by_hand
  cause_waiting(edit unwatched, waiting)
  run_to_rest(edit unwatched)

  by_hand.watch_wash(edit sound, edit watcher, waiting)
  if poll_of(by_hand).state != "done" { by_hand.watch_stop(watcher) }
  cause_waiting(edit by_hand, waiting)  // This adds just those that never struck.
  expect report.poll(unwatched) == report.poll(by_hand)

  for bay in [by_hand, unwatched] { expect maps_of(bay) == watcher.map_replies() }
}

// How far a fault's place is beyond the end of a wash. The last tick covers those up to 0.
type Overshoot = Int where -99 <= it <= 99

test "on any vehicle, a wash's last tick strikes the faults that are due, and does nothing more" (
  sketch: Sketch,
  parking: Parking,
  drawn: [(Brush, FaultKind, Overshoot); 5],
) {
  var by_hand = about_to_wash(sketch.vehicle(), parking.position())

  var bay = copy by_hand
  run_to_rest(edit by_hand)
  last_place = poll_of(by_hand).arch
  for (brush, kind), overshoot in Map.of(drawn, it => ((it.0, it.1), it.2)) {
    waiting = Fault.waiting(last_place + overshoot)
    bay.cause_fault(brush, kind, waiting)
    by_hand.cause_fault(brush, kind, if overshoot <= 0 { :struck } else { waiting })
  }

  run_to_rest(edit bay)
  expect poll_of(bay).state == "done" and report.poll(bay) == report.poll(by_hand)
  expect maps_of(bay) == maps_of(by_hand)
}

test "faults are listed, replaced and repaired, even in an empty bay" with scenarios {
  with_server(() => {
    orders = "fault top 0 clog\nfault left 2 clog\nfault left 2 jam at 1700\n"
    expect send("a", orders) == "ok\nok\nok\n"
    expect send("a", "poll\n").ends_with(
      "brush top 5 0 0 off\nfault left 2 jam at 1700\nfault left 2 clog\nfault top 0 clog\nok\n"
    )

    replaced: List<Text> = ["fault left 2 jam at 900", "fault left 2 clog", "fault top 0 clog"]
    expect poll_after("fault left 2 jam at 900\n").faults == replaced
    expect poll_after("fault left 2 clog at 900\n").faults == replaced
    expect poll_after("fault left 2 jam\n").faults[0] == "fault left 2 jam"
    expect poll_after("repair left 2\nrepair left 2\n").faults == ["fault top 0 clog"]
  })
}

test "every brush can have both faults, and they come between the brushes and the cells"
    with scenarios {
  with_server(() => {
    names = poll_now().brushes.map(brush => "{brush.bank} {brush.slot}")
    lines =
      names.flat_map(name => ["fault {name} jam at -1000000\n", "fault {name} clog at 1000000\n"])
    expect send("a", "{lines.reversed().join("")}{describe_two_mirror_van}") == "ok\n".repeat(49)
    expect send("a", "poll\n").contains("brush top 5 0 0 off\n{lines.join("")}cells ")
    expect poll_after(names.map(name => "repair {name}\n").join("")).faults == []
  })
}

test "a clogged jet washes nothing, and its brush goes on" with scenarios {
  with_server(() => {
    var wash = start_wash(describe_one_mirror_van, "fault left 2 clog\n")
    expect wash.polls_until("done").all(poll => not poll.brushes[2].is_jetting)
    expect poll_now().cells == counts(2256, 780, 144)
  })
}

test "a clog turns just its own jet off, at once" with scenarios {
  with_server(() => {
    _ = wash_to(1200, describe_one_mirror_van)
    var expected = poll_now()
    expect expected.brushes[2].is_jetting and expected.brushes[3].is_jetting

    expected.brushes[2].is_jetting = false
    expected.faults = ["fault left 2 clog"]
    expect poll_after("fault left 2 clog\n") == expected
  })
}

test "a wash goes on without a brush that is jammed in, whose jet still works" with scenarios {
  with_server(() => {
    var wash = start_wash(describe_one_mirror_van, "fault left 2 jam\n")
    expect wash.polls_until("done").all(poll => poll.brushes[2].extension == 0)
    expect poll_now().cells == counts(2085, 780, 315)
    expect poll_after("leave\n").faults == ["fault left 2 jam"]

    wash = start_wash(describe_one_mirror_van, "move 0 -300\n")
    _ = wash.polls_until("done")
    expect poll_now().cells == counts(2125, 978, 77)
  })
}

test "brushes jam as they draw back, and each one stays until it's repaired" with scenarios {
  with_server(() => {
    var wash = wash_to(1700, describe_one_mirror_van)
    _ = poll_after("move 0 0\n")
    _ = wash.poll_next_tick()
    reply = send("a", "fault left 2 jam\nfault left 3 jam\nscan\npoll\n")
    expect reply.starts_with("ok\nok\nerror jammed\nstate retracting\n")
    expect wash.polls_until("jammed").all(poll => poll.extensions()[2..4] == [1350, 1350])

    poll = poll_after("repair left 2\n")
    expect poll.state == "retracting" and poll.extensions().sum() == 2 * 1350
    expect wash.polls_until("jammed").map(later => later.extensions().sum() - 1350)
      == [1150, 950, 750, 550, 350, 150, 0]
    expect poll_now().brushes[3].extension == 1350
  })
}

test "a clog that waits leaves the front jetted, and the rear missed" with scenarios {
  with_server(() => {
    _ = start_wash(describe_one_mirror_van, "fault left 2 clog at 3000\n")
    close("a")

    wait(90s)
    poll = poll_now()
    expect poll.state == "done" and poll.cells == counts(2256, 867, 57)
    expect send("a", "map front\n").count("X") == 0 and send("a", "map rear\n").count("X") == 50
  })
}

test "a scan sets off no fault, and one that strikes a brush that is in stops nothing"
    with scenarios {
  with_server(() => {
    var wash = start_wash(describe_one_mirror_van, "fault left 2 jam at -2000\n")
    waiting = wash.polls_until("washing")
    expect waiting.all(poll => poll.faults == ["fault left 2 jam at -2000"])

    _ = wash.polls_until("done")
    poll = poll_now()
    expect poll.faults == ["fault left 2 jam"] and poll.cells == counts(2085, 780, 315)
  })
}

test "a jam stops the wash at its place, at full speed and with nobody polling" with scenarios {
  with_server(speed: 1000, () => {
    _ = start_wash(describe_one_mirror_van, "fault left 2 jam at 2950\n")
    wait(2s)
    reply = send("a", "poll\n")
    expect reply.starts_with("state jammed\nvehicle van-7 0 0\narch 3000\n")
    expect reply.contains("\nbrush left 2 1610 3000 off\n") and reply.count(" 0 0 off\n") == 23
    expect reply.ends_with("off\nfault left 2 jam\n{counts(1200, 557, 1423)}\nok\n")
    expect send("a", "wash\nscan\nleave\n") == "error jammed\n".repeat(3)
  })
}

test "a fault that's sent to a stopped wash waits until the new wash gets there" with scenarios {
  with_server(() => {
    var wash = start_wash(describe_one_mirror_van, "fault left 2 jam at 3000\n")
    _ = wash.polls_until("jammed")
    clog = "fault right 2 clog at 1000"
    jammed = poll_after("{clog}\n")
    expect jammed.arch == 3000 and jammed.faults == ["fault left 2 jam", clog]

    _ = poll_after("repair left 2\n")
    _ = wash.polls_until("stopped")
    expect poll_after("scan\n").faults == [clog]
    expect wash.polls_until("washing").all(poll => poll.faults == [clog])

    wash.go_on_to(900)
    expect poll_now().faults == [clog]
    reached = wash.poll_next_tick()
    expect reached.arch == 1000 and reached.faults == ["fault right 2 clog"]

    _ = wash.polls_until("done")
    expect poll_now().cells == counts(2256, 867, 57)
  })
}

// Swaps the van for a bus, and returns a poll from each tick of its wash, up to this state.
fn wash_bus_until(state: Str) -> List<Poll> {
  expect send("a", "leave\n") == "ok\n"
  var wash = start_wash("vehicle bus\nsection 12000 300:0 3100:2500\nend\n")
  wash.polls_until(state)
}

test "the tick that ends a wash strikes a fault, and doesn't leave it for the next vehicle"
    with scenarios {
  x = each(7901, 8000)
  with_server(() => {
    var wash = start_wash(describe_one_mirror_van, "fault left 2 jam at {x}\n")
    poll = wash.poll_at_van_end()
    expect poll.faults == ["fault left 2 jam"] and poll.cells == sound_counts

    expect wash_bus_until("done").all(seen => seen.brushes[2].extension == 0)
    last = poll_now()
    expect last.arch == 15_000 and last.cells == counts(9240, 1956, 100)
  })
}

test "a fault beyond a wash's last place goes on waiting, and so does one sent when it's done"
    with scenarios {
  with_server(() => {
    var wash = start_wash(describe_one_mirror_van, "fault left 2 jam at 8001\n")
    _ = wash.poll_at_van_end()

    waiting: List<Text> = ["fault left 2 jam at 8001", "fault top 0 clog at 8000"]
    expect poll_after("fault top 0 clog at 8000\n").faults == waiting
    wait(10s)
    expect poll_now().faults == waiting

    _ = wash_bus_until("jammed")
    poll = poll_now()
    expect poll.arch == 8100 and poll.faults == ["fault left 2 jam", "fault top 0 clog"]
  })
}

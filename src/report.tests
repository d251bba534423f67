import ./fault { Fault }
import ./fleet { Parking, Sketch }
import ./panel { Panel, Poll, Reading }
import ./rig { about_to_wash, maps_of, poll_next_tick, poll_of, run_to_rest }

test "the five maps show every cell once, just as a poll counts them" (
  sketch: Sketch,
  parking: Parking,
  ticks: u8,
) {
  var bay = about_to_wash(sketch.vehicle(), parking.position())
  bay.advance_to(80 + Int(ticks))

  maps = maps_of(bay)
  (brushed, jetted, missed) = (maps.count("#"), maps.count("~"), maps.count("X"))
  expect poll(bay).ends_with("cells brushed {brushed} jetted {jetted} missed {missed}\n")
  expect brushed + jetted + missed == surface.trace(sketch.vehicle()).size
}

test "each map shows a lopsided vehicle's missed cells where they are" {
  // Each fitting hides one square, toward the nose, the left and the floor.
  lopsided = """
    section 300 200:400
    fitting beacon 10..100 -300..-200 0..100
    fitting beacon 0..100 -200..-100 200..300
    fitting beacon -100..-10 -200..-100 0..100
    fitting beacon 310..400 -200..-100 0..100
    fitting beacon 10..100 200..300 0..100
    """
  var bay = about_to_wash(fleet.parse(lopsided))
  run_to_rest(edit bay)

  expect map(bay, :left) == "map left 3 2\n~~~\nX~~\n"
  expect map(bay, :right) == "map right 3 2\n~~~\nX~~\n"
  expect map(bay, :top) == "map top 3 4\n~~~\n~~~\n~~~\nX~~\n"
  expect map(bay, :front) == "map front 4 2\n~~~~\nX~~~\n"
  expect map(bay, :rear) == "map rear 4 2\n~~~~\nX~~~\n"
}

type Place = Int where -3600 <= it <= 9000

// One brush's faults that are sent with `at`, each with the place that it waits for.
data WaitingFaults { brush: Brush, jam: Place?, clog: Place? }

fn WaitingFaults.place_of(self, kind: FaultKind) -> Place? {
  if kind is :jam { @jam } else { @clog }
}

fn cause_waiting(edit bay: Gantry, waiting: [WaitingFaults]) {
  for faults in waiting {
    for kind in FaultKind.all {
      if faults.place_of(kind) is some(x) { bay.cause_fault(faults.brush, kind, :waiting(x)) }
    }
  }
}

// Does by hand what a waiting fault should do by itself, going by the poll from this tick.
fn Gantry.strike_by_hand(edit self, waiting: [WaitingFaults], seen: Poll) {
  for faults in waiting {
    for kind in FaultKind.all {
      if seen.state is "washing" | "done" and faults.place_of(kind) is some(x) and seen.arch >= x {
        @cause_fault(faults.brush, kind, :struck)
      }
    }
  }
}

// Follows a scan and a wash until it's done or stopped, beside those of a gantry with no faults.
fn Gantry.watch_wash(edit self, edit sound: Gantry, edit watcher: Panel, waiting: [WaitingFaults]) {
  var before = poll_of(self)
  while before.state is "scanning" | "washing" {
    (seen, usual) = (poll_next_tick(edit self), poll_next_tick(edit sound))
    watcher.watch(before, seen)
    expect (seen.state, seen.arch) == (usual.state, usual.arch)
    for index, brush in seen.brushes {
      expect brush.extension
        == if seen.has_struck(brush, "jam") { 0 } else { usual.brushes[index].extension }
    }

    @strike_by_hand(waiting, seen)
    before = poll_of(self)
  }
}

// Follows a stopped wash until every brush that can move is in.
fn Gantry.watch_stop(edit self, watcher: Panel) {
  var before = poll_of(self)
  expect before.brushes.any(brush => brush.extension > 0 and before.has_struck(brush, "jam"))
  while before.state != "jammed" {
    expect before.state == "retracting" and before.brushes.all(brush => not brush.is_jetting)
    seen = poll_next_tick(edit self)
    expect (seen.arch, seen.cells, seen.collisions) == (before.arch, watcher.cells_line(), [])
    for index, brush in seen.brushes {
      was = before.brushes[index].extension
      expect brush.extension == if seen.has_struck(brush, "jam") { was } else { max(was - 200, 0) }
      expect brush.pressure <= 3000
    }

    before = seen
  }

  expect before.brushes.all(brush => brush.extension == 0 or before.has_struck(brush, "jam"))
}

test "on any vehicle, faults strike as if by hand, and a panel works out the same maps" (
  sketch: Sketch,
  parking: Parking,
  drawn: [WaitingFaults; 5],
) {
  waiting = Map.of(drawn, faults => (faults.brush, faults)).values()
  var by_hand = about_to_wash(sketch.vehicle(), parking.position())
  var watcher = Panel(sketch.body(), sketch.marked())

  var sound = copy by_hand, unwatched = copy by_hand
  cause_waiting(edit unwatched, waiting)
  run_to_rest(edit unwatched)

  by_hand.watch_wash(edit sound, edit watcher, waiting)
  if poll_of(by_hand).state != "done" { by_hand.watch_stop(watcher) }
  cause_waiting(edit by_hand, waiting)  // This adds just those that never struck.
  expect poll(unwatched) == poll(by_hand)

  for bay in [by_hand, unwatched] { expect maps_of(bay) == watcher.map_replies() }
}

// How far a fault's place is beyond the end of a wash. The last tick covers those up to 0.
type Overshoot = Int where -99 <= it <= 99

test "on any vehicle, a wash's last tick strikes the faults that are due, and does nothing more" (
  sketch: Sketch,
  parking: Parking,
  drawn: [(Brush, FaultKind, Overshoot); 5],
) {
  var by_hand = about_to_wash(sketch.vehicle(), parking.position())

  var bay = copy by_hand
  run_to_rest(edit by_hand)
  last_place = poll_of(by_hand).arch
  for (brush, kind), overshoot in Map.of(drawn, it => ((it.0, it.1), it.2)) {
    waiting = Fault.waiting(last_place + overshoot)
    bay.cause_fault(brush, kind, waiting)
    by_hand.cause_fault(brush, kind, if overshoot <= 0 { :struck } else { waiting })
  }

  run_to_rest(edit bay)
  expect poll_of(bay).state == "done" and poll(bay) == poll(by_hand)
  expect maps_of(bay) == maps_of(by_hand)
}

// One brush's faults that strike as they're sent, with the place in the wash where they're
// repaired.
data StruckFaults { brush: Brush, is_jammed: Bool, is_clogged: Bool, repaired_at: Place }

fn cause_struck(edit bay: Gantry, struck: [StruckFaults]) {
  for faults in struck {
    if faults.is_jammed { bay.cause_fault(faults.brush, :jam, :struck) }
    if faults.is_clogged { bay.cause_fault(faults.brush, :clog, :struck) }
  }
}

fn Poll.faults_of(self, brush: Reading) -> List<Text> {
  @faults.filter(line => line.starts_with("fault {brush.bank} {brush.slot} "))
}

test "on any vehicle, a repaired brush rejoins the wash, and no other brush is changed" (
  sketch: Sketch,
  parking: Parking,
  struck: [StruckFaults; 8],
) {
  var sound = about_to_wash(sketch.vehicle(), parking.position())
  var watcher = Panel(sketch.body(), sketch.marked())

  var broken = copy sound
  cause_struck(edit broken, struck)

  var bay = copy broken, repaired = Set<Brush>(), before = poll_of(broken)
  while before.state != "done" {
    for faults in struck {
      if before.state == "washing"
          and before.arch >= faults.repaired_at
          and repaired.add(faults.brush) {
        bay.repair(faults.brush)
      }
    }

    (seen, usual, unrepaired) =
      (poll_next_tick(edit bay), poll_next_tick(edit sound), poll_next_tick(edit broken))
    watcher.watch(before, seen)
    expect (seen.state, seen.arch) == (usual.state, usual.arch)
    for index, brush in seen.brushes {
      if repaired.has(index) {
        expect seen.faults_of(brush) == []
        expect brush.extension
          == min(before.brushes[index].extension + 200, usual.brushes[index].extension)
      } else {
        expect brush == unrepaired.brushes[index]
        expect seen.faults_of(brush) == unrepaired.faults_of(brush)
      }
    }

    before = seen
  }

  expect maps_of(bay) == watcher.map_replies()
}

test "on any vehicle, faults that are repaired during the scan leave no trace" (
  sketch: Sketch,
  parking: Parking,
  struck: [StruckFaults; 3],
  waiting: [WaitingFaults; 3],
  delay: u8,
) {
  var sound = about_to_wash(sketch.vehicle(), parking.position())

  var bay = copy sound
  cause_struck(edit bay, struck)
  cause_waiting(edit bay, waiting)

  var usual: List<Poll> = [poll_of(sound)]
  while usual[sound.ticks].state != "done" { usual.push(poll_next_tick(edit sound)) }

  bay.advance_to(Int(delay) % usual.count(seen => seen.state == "scanning"))
  for brush in 0..arch.brush_count { bay.repair(brush) }

  expect poll_of(bay) == usual[bay.ticks]
  while bay.ticks < sound.ticks {
    seen = poll_next_tick(edit bay)
    expect seen == usual[bay.ticks]
  }

  expect maps_of(bay) == maps_of(sound)
}

import ./fault { Place, WaitingFaults, cause_waiting }
import ./fleet { Parking, Sketch }
import ./panel { Panel, Poll, Reading }
import ./rig { about_to_wash, maps_of, poll_next_tick, poll_of, run_to_rest }

test "the five maps show every cell once, just as a poll counts them" (
  sketch: Sketch,
  parking: Parking,
  ticks: u8,
) {
  var bay = about_to_wash(sketch.vehicle(), parking.position())
  bay.advance_to(80 + Int(ticks))

  maps = maps_of(bay)
  (brushed, jetted, missed) = (maps.count("#"), maps.count("~"), maps.count("X"))
  expect poll(bay).ends_with("cells brushed {brushed} jetted {jetted} missed {missed}\n")
  expect brushed + jetted + missed == surface.trace(sketch.vehicle()).size
}

test "each map shows a lopsided vehicle's missed cells where they are" {
  // Each fitting hides one square, toward the nose, the left and the floor.
  lopsided = """
    section 300 200:400
    fitting beacon 10..100 -300..-200 0..100
    fitting beacon 0..100 -200..-100 200..300
    fitting beacon -100..-10 -200..-100 0..100
    fitting beacon 310..400 -200..-100 0..100
    fitting beacon 10..100 200..300 0..100
    """
  var bay = about_to_wash(fleet.parse(lopsided))
  run_to_rest(edit bay)

  expect map(bay, :left) == "map left 3 2\n~~~\nX~~\n"
  expect map(bay, :right) == "map right 3 2\n~~~\nX~~\n"
  expect map(bay, :top) == "map top 3 4\n~~~\n~~~\n~~~\nX~~\n"
  expect map(bay, :front) == "map front 4 2\n~~~~\nX~~~\n"
  expect map(bay, :rear) == "map rear 4 2\n~~~~\nX~~~\n"
}

// One brush's faults that strike as they're sent, with the place in the wash where they're
// repaired.
data StruckFaults { brush: Brush, is_jammed: Bool, is_clogged: Bool, repaired_at: Place }

fn cause_struck(edit bay: Gantry, struck: [StruckFaults]) {
  for faults in struck {
    if faults.is_jammed { bay.cause_fault(faults.brush, :jam, :struck) }
    if faults.is_clogged { bay.cause_fault(faults.brush, :clog, :struck) }
  }
}

fn Poll.faults_of(self, brush: Reading) -> List<Text> {
  @faults.filter(line => line.starts_with("fault {brush.bank} {brush.slot} "))
}

test "on any vehicle, a repaired brush rejoins the wash, and no other brush is changed" (
  sketch: Sketch,
  parking: Parking,
  struck: [StruckFaults; 8],
) {
  var sound = about_to_wash(sketch.vehicle(), parking.position())
  var watcher = Panel(sketch.body(), sketch.marked())

  var broken = copy sound
  cause_struck(edit broken, struck)

  var bay = copy broken, repaired = Set<Brush>(), before = poll_of(broken)
  while before.state != "done" {
    for faults in struck {
      if before.state == "washing"
          and before.arch >= faults.repaired_at
          and repaired.add(faults.brush) {
        bay.repair(faults.brush)
      }
    }

    (seen, usual, unrepaired) =
      (poll_next_tick(edit bay), poll_next_tick(edit sound), poll_next_tick(edit broken))
    watcher.watch(before, seen)
    expect (seen.state, seen.arch) == (usual.state, usual.arch)
    for index, brush in seen.brushes {
      if repaired.has(index) {
        expect seen.faults_of(brush) == []
        expect brush.extension
          == min(before.brushes[index].extension + 200, usual.brushes[index].extension)
      } else {
        expect brush == unrepaired.brushes[index]
        expect seen.faults_of(brush) == unrepaired.faults_of(brush)
      }
    }

    before = seen
  }

  expect maps_of(bay) == watcher.map_replies()
}

test "on any vehicle, faults that are repaired during the scan leave no trace" (
  sketch: Sketch,
  parking: Parking,
  struck: [StruckFaults; 3],
  waiting: [WaitingFaults; 3],
  delay: u8,
) {
  var sound = about_to_wash(sketch.vehicle(), parking.position())

  var bay = copy sound
  cause_struck(edit bay, struck)
  cause_waiting(edit bay, waiting)

  var usual: List<Poll> = [poll_of(sound)]
  while usual[sound.ticks].state != "done" { usual.push(poll_next_tick(edit sound)) }

  bay.advance_to(Int(delay) % usual.count(seen => seen.state == "scanning"))
  for brush in 0..arch.brush_count { bay.repair(brush) }

  expect poll_of(bay) == usual[bay.ticks]
  while bay.ticks < sound.ticks {
    seen = poll_next_tick(edit bay)
    expect seen == usual[bay.ticks]
  }

  expect maps_of(bay) == maps_of(sound)
}

import ./arch { Position }
import ./fleet { Parking, Sketch }
import ./panel { Panel }

test "the five maps show every cell once, just as a poll counts them" (
  sketch: Sketch,
  parking: Parking,
  ticks: u8,
) {
  var bay = Gantry()
  bay.admit(Frozen.of(sketch.vehicle()))
  bay.move_vehicle(parking.position())
  bay.order_wash()
  bay.advance_to(80 + Int(ticks))

  maps = Face.all.map(face => map(bay, face)).join("")
  (brushed, jetted, missed) = (maps.count("#"), maps.count("~"), maps.count("X"))
  expect poll(bay).ends_with("cells brushed {brushed} jetted {jetted} missed {missed}\n")
  expect brushed + jetted + missed == surface.trace(sketch.vehicle()).size
}

test "each map shows a lopsided vehicle's missed cells where they are" {
  // Each fitting hides one square, toward the nose, the left and the floor.
  lopsided = """
    section 300 200:400
    fitting beacon 10..100 -300..-200 0..100
    fitting beacon 0..100 -200..-100 200..300
    fitting beacon -100..-10 -200..-100 0..100
    fitting beacon 310..400 -200..-100 0..100
    fitting beacon 10..100 200..300 0..100
    """
  var bay = Gantry()
  bay.admit(Frozen.of(fleet.parse(lopsided)))
  bay.order_wash()
  bay.advance_to(1000)

  expect map(bay, :left) == "map left 3 2\n~~~\nX~~\n"
  expect map(bay, :right) == "map right 3 2\n~~~\nX~~\n"
  expect map(bay, :top) == "map top 3 4\n~~~\n~~~\n~~~\nX~~\n"
  expect map(bay, :front) == "map front 4 2\n~~~~\nX~~~\n"
  expect map(bay, :rear) == "map rear 4 2\n~~~~\nX~~~\n"
}

type Sideways = Int where -3000 <= it <= 3000

// A move that puts a fitting close to the arch, as few moves within the bay would.
data Lurch { fitting: u8, along: i8, y: Sideways, then_ticks: Bool }

test "a poll has just the collisions that a panel works out, for any vehicle and moves" (
  sketch: Sketch,
  distance: u16,
  lurches: [Lurch; 20],
) {
  fittings = sketch.marked()
  if fittings.is_empty() { return }

  var bay = Gantry(), watcher = Panel(body: [], fittings)
  bay.admit(Frozen.of(sketch.vehicle()))
  bay.order_wash()
  while state_name(bay) != "washing" { bay.advance_to(bay.ticks + 1) }
  bay.advance_to(bay.ticks + 35 + Int(distance) % sketch.vehicle().length / 100)

  for lurch in lurches {
    front = fittings[Int(lurch.fitting) % fittings.size].block.x.low
    x = arch.x_of(bay.pose.station) - front - 200 + 4 * Int(lurch.along)
    bay.move_vehicle(Position { x, y: lurch.y })
    watcher.watch_move(panel.read_poll(poll(bay)))

    if lurch.then_ticks { bay.advance_to(bay.ticks + 1) }
    expect panel.read_poll(poll(bay)).collisions == watcher.collision_lines()
  }
}

test "a collision changes nothing but its own line, through a stop and a new scan" {
  var bays = [300, 500, 0].map(x => {
    var bay = Gantry()
    bay.admit(Frozen.of(fleet.parse(fleet.van)))
    bay.order_wash()
    bay.advance_to(99)
    bay.move_vehicle(Position { x })
    bay.move_vehicle(Position {})
    bay
  })

  for now in 100..300 {
    for edit bay in bays {
      bay.advance_to(now)
      bay.rescan() catch Refusal(_) {}  // It's accepted in the tick when the brushes come in.
    }

    (near, hit, unharmed) = (bays[0], bays[1], bays[2])
    expect poll(near) == poll(unharmed) + "collision 1 mirror near\ncollision 2 mirror near\n"
    expect poll(hit) == poll(unharmed) + "collision 1 mirror hit\ncollision 2 mirror hit\n"
  }

  for bay in bays {
    expect state_name(bay) == "done"
    expect Face.all.all(face => map(bay, face) == map(bays[2], face))
  }
}

// Collisions: judging one fitting, then moves on a gantry, and then moves over the protocol.
import tasks
import server/scenarios { wait }
import ./fleet { Sketch }
import ./gantry { Refusal }
import ./geometry { Span }
import ./main { with_server }
import ./panel { Panel }
import ./report
import ./rig { about_to_wash, maps_of, poll_of, run, visit_of }
import ./session {
  describe_one_mirror_van, move_in_one_tick, poll_after, poll_now, send, start_wash, wash_to,
}
import ./vehicle { FittingKind }

// The arch is at x = 0, and one brush stands out.
fn pose_with(brush: arch.Brush, extension: arch.Extension) -> Pose {
  var pose = Pose { station: 35 }
  pose.extensions[brush] = extension
  pose
}

// A cube of 50 that faces one of the block's six sides, across a gap. A gap below 0 is an overlap.
fn cube_by(block: Block, side: Int, gap: Int) -> Block {
  var spans = [block.x, block.y, block.z].map(span => Span(span.low + 50, span.low + 100))
  span = [block.x, block.y, block.z][side / 2]
  low = if side % 2 == 0 { span.low - gap - 50 } else { span.high + gap }
  spans[side / 2] = Span(low, low + 50)
  Block { x: spans[0], y: spans[1], z: spans[2] }
}

test "on each side of a brush, a fitting is hit, near or clear to the millimeter" {
  (brush, space) = each(
    (2, Block { x: Span(-100, 100), y: Span(-2500, -1500), z: Span(1000, 1500) }),
    (12, Block { x: Span(-100, 100), y: Span(1500, 2500), z: Span(1500, 2000) }),
    (19, Block { x: Span(-300, -100), y: Span(-1000, -500), z: Span(4000, 5000) }),
  )
  (kind, clearance) = each((FittingKind.mirror, 150), (:beacon, 100), (:hose, 300))
  side = each(0..6)
  collisions = [-1, 0, clearance - 1, clearance].map(gap => {
    judge(Fitting { kind, block: cube_by(space, side, gap) }, pose_with(brush, 1000), Position {})
  })

  expect collisions == [:hit, :near, :near, none]
}

test "a fitting across the arch's frame collides only with a brush that is out" {
  block = Block { x: Span(0, 100), y: Span(-100, 100), z: Span(1100, 1400) }
  hose = Fitting { kind: :hose, block }
  (brush, y) = each((2, -2500), (11, 2500))
  expect judge(hose, pose_with(brush, 0), Position { y }) is none
  expect judge(hose, pose_with(brush, 1), Position { y }) == :hit
}

test "a fitting that is near one brush and on another is hit" {
  block = Block { x: Span(0, 100), y: Span(-1600, -1400), z: Span(1100, 1400) }
  var pose = pose_with(2, 1000)
  pose.extensions[each(1, 3)] = 1000
  expect judge(Fitting { kind: :mirror, block }, pose, Position {}) == :hit
}

type Sideways = Int where -3000 <= it <= 3000

// A move that puts a fitting close to the arch, as few moves within the bay would.
data Lurch { fitting: u8, along: i8, y: Sideways, then_ticks: Bool }

test "a poll has just the collisions that a panel works out, for any vehicle and moves" (
  sketch: Sketch,
  distance: u16,
  lurches: [Lurch; 20],
) {
  fittings = sketch.marked()
  if fittings.is_empty() { return }

  var bay = about_to_wash(sketch.vehicle()), watcher = Panel(body: [], fittings)
  while visit_of(bay).stage is not :washing(_) { run(edit bay, 1) }
  run(edit bay, 35 + Int(distance) % sketch.vehicle().length / 100)

  for lurch in lurches {
    front = fittings[Int(lurch.fitting) % fittings.size].block.x.low
    x = arch.x_of(bay.pose.station) - front - 200 + 4 * Int(lurch.along)
    bay.move_vehicle(Position { x, y: lurch.y })
    watcher.watch_move(poll_of(bay))

    if lurch.then_ticks { run(edit bay, 1) }
    expect poll_of(bay).collisions == watcher.collision_lines()
  }
}

test "a collision changes nothing but its own line, through a stop and a new scan" {
  var bays = [300, 500, 0].map(x => {
    var bay = about_to_wash(fleet.parse(fleet.two_mirror_van))
    bay.advance_to(99)
    bay.move_vehicle(Position { x })
    bay.move_vehicle(Position {})
    bay
  })

  for now in 100..300 {
    for edit bay in bays {
      bay.advance_to(now)
      bay.rescan() catch Refusal(_) {}  // It's accepted in the tick when the brushes come in.
    }

    (near, hit, unharmed) = (bays[0], bays[1], bays[2])
    expect report.poll(near)
      == report.poll(unharmed) + "collision 1 mirror near\ncollision 2 mirror near\n"
    expect report.poll(hit)
      == report.poll(unharmed) + "collision 1 mirror hit\ncollision 2 mirror hit\n"
  }

  for bay in bays {
    expect poll_of(bay).state == "done"
    expect maps_of(bay) == maps_of(bays[2])
  }
}

const mirror_hit = "collision 1 mirror hit"
const mirror_near = "collision 1 mirror near"

test "a collision stays in the poll until the vehicle leaves" with scenarios {
  with_server(() => {
    _ = wash_to(1700, describe_one_mirror_van)
    expect poll_after("move 500 0\n").collisions == [mirror_hit]

    for (orders, state) in [("", "stopped"), ("scan\n", "done"), ("wash\n", "done")] {
      expect poll_after(orders).collisions == [mirror_hit]
      for _ in 0..12 {
        wait(10s)
        expect poll_now().collisions == [mirror_hit]
      }

      expect poll_now().state == state
    }

    expect send("a", "leave\n{describe_one_mirror_van}") == "ok\nok\n"
    expect poll_now().collisions == []
  })
}

test "a move is judged where it ends, and faces that only touch don't overlap" with scenarios {
  (x, expected): (Int, List<Text>) =
    each((250, []), (251, [mirror_near]), (400, [mirror_near]), (401, [mirror_hit]), (5000, []))
  with_server(() => {
    _ = wash_to(1700, describe_one_mirror_van)
    expect poll_after("move {x} 0\n").collisions == expected
  })
}

test "near can become hit, but never the reverse" with scenarios {
  with_server(() => {
    _ = wash_to(1700, describe_one_mirror_van)
    polls = move_in_one_tick([(300, 0), (500, 0), (300, 0), (0, 0)])
    expect polls[0].collisions == [mirror_near]
    for poll in polls[1..] { expect poll.collisions == [mirror_hit] }
  })
}

test "collisions come in the order of the description's fittings" with scenarios {
  with_server(() => {
    _ = wash_to(2200, describe_one_mirror_van)
    polls = move_in_one_tick([(-500, 0), (800, 0)])
    expect polls[0].collisions == ["collision 2 beacon hit"]
    expect polls[1].collisions == [mirror_near, "collision 2 beacon hit"]
  })
}

test "nothing collides with brushes that are in, even across the frame" with scenarios {
  with_server(() => {
    _ = wash_to(1700, describe_one_mirror_van)
    expect poll_after("move 0 0\n").collisions == []
    wait(13s)
    expect poll_now().state == "stopped"
    expect poll_after("move 500 0\n").collisions == []
    expect poll_after("move 500 -1400\n").collisions == []
  })
}

test "a move is judged against brushes that are drawing back, as they then stand" with scenarios {
  (ticks, extension, expected): (Int, Int, List<Text>) =
    each((2, 1150, []), (1, 1350, [mirror_hit]))
  with_server(() => {
    var wash = wash_to(1700, describe_one_mirror_van)
    expect poll_after("move 0 0\n").collisions == []

    // No poll comes between, so the move itself has to bring the brushes up to date.
    wash.wait_ticks(ticks)
    expect poll_after("move 500 0\n").collisions == expected
    brushes = poll_now().brushes
    expect (brushes[2].extension, brushes[3].extension) == (extension, extension)
  })
}

test "a move can press on a jammed brush, or carry a fitting into it" with scenarios {
  with_server(() => {
    var wash = start_wash(describe_one_mirror_van, "fault left 2 jam at 1700\n")
    _ = wash.polls_until("jammed")
    expect send("a", "poll\n").contains("\nbrush left 2 1550 0 off\n")
    expect send("a", "move 0 -100\npoll\n").contains("\nbrush left 2 1550 5000 off\n")

    wait(10s)
    expect send("a", "poll\n").contains("\nbrush left 2 1550 5000 off\n")
    expect poll_after("move 500 0\n").collisions == [mirror_hit]
    expect poll_now().state == "jammed"
  })
}

test "a body that's moved into a jammed brush shows only as pressure, while it lasts"
    with scenarios {
  with_server(() => {
    var wash = start_wash(describe_one_mirror_van, "fault left 2 jam at 3000\n")
    _ = wash.polls_until("jammed")
    for (y, pressure) in [(-500, 28_000), (0, 3000)] {
      reply = send("a", "move 0 {y}\npoll\n")
      expect reply.contains("\nbrush left 2 1610 {pressure} off\n")
      expect not reply.contains("collision")
    }
  })
}

test "of several panels' moves at once, the worst collision is kept" with scenarios {
  with_server(() => {
    _ = wash_to(1700, describe_one_mirror_van)
    orders = ["move 300 0\n", "move 500 0\n", "move 0 0\n"]
    _ = simulate(only: [], () => tasks.map_index(3, i => send("panel-{i}", orders[i])))
    expect poll_now().collisions == [mirror_hit]
  })
}

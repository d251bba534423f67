import ./fleet { Parking, Sketch }
import ./geometry { Span }
import ./panel

expect farthest_path([0, 900, 900, 900, 100, 900]) == [0, 200, 400, 300, 100, 300]

test "no path within the limits gets farther out" (limits: List<u16>) {
  expected = List.filled_by(limits.size, at => {
    allowed = List.filled_by(limits.size, other => Int(limits[other]) + 200 * (at - other).abs())
    allowed.min() else panic("there is at least one limit")
  })

  expect farthest_path(limits.map(limit => Int(limit))) == expected
}

test "a brush leaves the door in time for the mirror, and comes back after it" {
  plan = Plan(fleet.parse(fleet.two_mirror_van), Position {})
  expect plan.poses[40..53].map(pose => pose.extensions[2])
    == [1660, 1550, 1350, 1150, 1150, 1150, 1150, 1150, 1150, 1150, 1150, 1350, 1550]
  expect plan.poses[53].extensions[2] == 1610
}

test "a brush that has nothing to wash stays retracted" {
  plan = Plan(fleet.parse(fleet.two_mirror_van), Position {})
  expect plan.poses.all(pose => pose.extensions[4] == 0 and pose.extensions[18] == 0)
}

test "the top brushes reach both ends of the longest and lowest vehicle" {
  position = Position { x: each(-500, 500), y: 0 }
  plan = Plan(fleet.parse("section 25000 100:3000"), position)
  nose = 37 + position.x / 100
  expect plan.poses[nose..nose + 251].all(pose => pose.extensions[20] == 4960)
}

// All the space that a brush passes through on its way from one pose to the next.
fn swept(from: Pose, to: Pose, brush: Brush, position: Position, bristles: Int) -> Block {
  extension = max(from.extensions[brush], to.extensions[brush]) - bristles
  block = arch.brush_block(brush, from.station, extension, position)
  Block { ..block, x: Span(block.x.low, block.x.high + 100) }
}

test "any vehicle's plan is safe all the way along" (sketch: Sketch, parking: Parking) {
  (drawn, position) = (sketch.vehicle(), parking.position())
  poses = Plan(drawn, position).poses
  expect poses[0].is_retracted() and poses[poses.size - 1].is_retracted()

  for at in 1..poses.size {
    (from, to) = (poses[at - 1], poses[at])
    for brush in 0..arch.brush_count {
      expect (to.extensions[brush] - from.extensions[brush]).abs() <= 200

      whole = swept(from, to, brush, position, 0)
      expect drawn.fittings.all(it => not whole.overlaps(it.block.grown(it.kind.clearance)))

      core = swept(from, to, brush, position, 60)
      expect drawn.body.all(block => not core.overlaps(block))
    }
  }
}

test "brushes never meet each other, even around a very narrow vehicle" {
  position = Position { x: 0, y: each(-300, 0, 300) }
  for pose in Plan(
    fleet.parse(each(fleet.two_mirror_van, "section 1000 1000:20")),
    position,
  ).poses {
    blocks = List.filled_by(arch.brush_count, brush => pose.block_of(brush, position))
    for index, block in blocks {
      expect not blocks[..index].any(other => other.overlaps(block))
    }
  }
}

// How far a brush could stand out at a station, if it could get there and back at any speed.
fn room_at(drawn: Vehicle, position: Position, brush: Brush, station: Station) -> Int {
  var (low, high) = (0, arch.bank_of(brush).stroke)
  while low < high {
    middle = (low + high + 1) / 2
    whole = passing(brush, station, middle, position)
    core = passing(brush, station, middle - 60, position)
    is_blocked = drawn.body.any(block => block.overlaps(core))
      or drawn.fittings.any(it => it.block.grown(panel.clearance(it)).overlaps(whole))
    if is_blocked { high = middle - 1 } else { low = middle }
  }

  low
}

// The space that a brush takes up from the station before this one to the station after it.
fn passing(brush: Brush, station: Station, extension: Int, position: Position) -> Block {
  block = arch.brush_block(brush, station, extension, position)
  Block { ..block, x: block.x.grown(100) }
}

test "a brush that faces the body is as far out as it safely can be" (
  sketch: Sketch,
  parking: Parking,
) {
  (drawn, position) = (sketch.vehicle(), parking.position())
  poses = Plan(drawn, position).poses
  for brush in 0..arch.brush_count {
    rooms = poses.map(pose => room_at(drawn, position, brush, pose.station))
    for at, pose in poses {
      line = arch.brush_block(brush, pose.station, 5000, position)
      if not drawn.body.any(block => block.overlaps(line)) { continue }

      allowed = List.filled_by(rooms.size, other => rooms[other] + 200 * (at - other).abs())
      expect allowed.min() == pose.extensions[brush]
    }
  }
}

import ./geometry { Span }
import ./vehicle { FittingKind }

// The arch is at x = 0, and one brush stands out.
fn pose_with(brush: arch.Brush, extension: arch.Extension) -> Pose {
  var pose = Pose { station: 35 }
  pose.extensions[brush] = extension
  pose
}

// A cube of 50 that faces one of the block's six sides, across a gap. A gap below 0 is an overlap.
fn cube_by(block: Block, side: Int, gap: Int) -> Block {
  var spans = [block.x, block.y, block.z].map(span => Span(span.low + 50, span.low + 100))
  span = [block.x, block.y, block.z][side / 2]
  low = if side % 2 == 0 { span.low - gap - 50 } else { span.high + gap }
  spans[side / 2] = Span(low, low + 50)
  Block { x: spans[0], y: spans[1], z: spans[2] }
}

test "on each side of a brush, a fitting is hit, near or clear to the millimeter" {
  (brush, space) = each(
    (2, Block { x: Span(-100, 100), y: Span(-2500, -1500), z: Span(1000, 1500) }),
    (12, Block { x: Span(-100, 100), y: Span(1500, 2500), z: Span(1500, 2000) }),
    (19, Block { x: Span(-300, -100), y: Span(-1000, -500), z: Span(4000, 5000) }),
  )
  (kind, clearance) = each((FittingKind.mirror, 150), (:beacon, 100), (:hose, 300))
  side = each(0..6)
  collisions = [-1, 0, clearance - 1, clearance].map(gap => {
    judge(Fitting { kind, block: cube_by(space, side, gap) }, pose_with(brush, 1000), Position {})
  })

  expect collisions == [:hit, :near, :near, none]
}

test "a fitting across the arch's frame collides only with a brush that is out" {
  block = Block { x: Span(0, 100), y: Span(-100, 100), z: Span(1100, 1400) }
  hose = Fitting { kind: :hose, block }
  (brush, y) = each((2, -2500), (11, 2500))
  expect judge(hose, pose_with(brush, 0), Position { y }) is none
  expect judge(hose, pose_with(brush, 1), Position { y }) == :hit
}

test "a fitting that is near one brush and on another is hit" {
  block = Block { x: Span(0, 100), y: Span(-1600, -1400), z: Span(1100, 1400) }
  var pose = pose_with(2, 1000)
  pose.extensions[each(1, 3)] = 1000
  expect judge(Fitting { kind: :mirror, block }, pose, Position {}) == :hit
}

// What each brush's pressure sensor reads.
import ./arch { Brush, Pose, Position }
import ./geometry { Block }
import ./safety { comes_within }

const pascals_per_millimeter = 50

// Returns the contact pressure in pascals, where the body presses the bristles in farthest.
pub fn on_brush(brush: Brush, pose: Pose, body: [Block], position: Position) -> Int {
  spec only_bristles_touch = every block in body {
    not comes_within(0, block, position, brush, pose.station, pose.extensions[brush] - 60)
  }

  claim if only_bristles_touch { result <= 3000 }

  // A brush can't be pressed in by more than it stands out.
  claim 0 <= result <= 50 * pose.extensions[brush]

  brush_block = pose.block_of(brush, position)
  var squeeze = 0
  for block in body {
    if brush_block.overlaps(block) {
      gap = arch.gap_to(brush, position, block) else panic("a block that it touches is in its line")

      // A vehicle that has been moved across the arch's frame leaves a gap below 0.
      squeeze = max(squeeze, pose.extensions[brush] - max(gap, 0))
    }
  }

  squeeze * pascals_per_millimeter
}

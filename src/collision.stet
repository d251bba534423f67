// What happens when a move carries a fitting into a brush.
import ./arch { Pose, Position }
import ./geometry { Block }
import ./safety { is_crowded, is_hit, is_inside }
import ./vehicle { Fitting }

// A brush is in the fitting's clearance, or on the fitting itself.
pub type Collision = near | hit

// Returns how the fitting collides with the brushes in this pose, or none if it's clear of them.
pub fn judge(fitting: Fitting, pose: Pose, position: Position) -> Collision? {
  claim (result == :hit) == is_hit(fitting, pose, position)
  claim (result is not none) == is_crowded(fitting, pose, position)

  if meets_brush(fitting.block, pose, position) {
    :hit
  } else if meets_brush(fitting.block.grown(fitting.kind.clearance), pose, position) {
    :near
  } else {
    none
  }
}

// A brush that is in meets nothing, even if the block lies across the arch's frame.
fn meets_brush(block: Block, pose: Pose, position: Position) -> Bool {
  claim result == any brush in 0..24 { is_inside(0, block, position, brush, pose) }

  for brush, extension in pose.extensions {
    if extension > 0 and pose.block_of(brush, position).overlaps(block) { return true }
  }

  false
}

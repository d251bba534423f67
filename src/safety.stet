// The terms that the claims use for the machine: clearances, what a brush or a jet reaches,
// collisions, the brushes' speed, and what faults do and when they strike. They describe it a
// second time, in the bay's frame and with README.md's own numbers, so that a slip in the code
// that they check can't hide here too.
import ./arch { Brush, Jets, Pose, Position }
import ./collision { Collision }
import ./fault { Fault, FaultKind, Faults }
import ./geometry { Block, Point }
import ./surface { Cell }
import ./vehicle { Fitting, FittingKind, Vehicle }

pub spec fn clearance(kind: FittingKind) -> Int {
  match kind {
    :mirror => 150
    :beacon => 100
    :hose => 300
  }
}

spec fn axis_of(brush: Int, station: Int) -> Int {
  100 * station - if brush < 18 { 3500 } else { 3700 }
}

// Whether a brush or its arm comes within `margin` of the block, anywhere from the station before
// this one to the station after it. A brush that's between two stations is no farther out than it
// is at one of them, so that covers its whole path.
pub spec fn comes_within(
  margin: Int,
  block: Block,
  position: Position,
  brush: Int,
  station: Int,
  extension: Int,
) -> Bool {
  front = block.x.low + position.x - margin
  back = block.x.high + position.x + margin
  left = block.y.low + position.y - margin
  right = block.y.high + position.y + margin
  bottom = block.z.low - margin
  top = block.z.high + margin

  axis = axis_of(brush, station)
  if back <= axis - 200 or axis + 200 <= front { return false }

  if brush < 9 {
    bottom < 500 * (brush + 1) and 500 * brush < top and left < extension - 2500
  } else if brush < 18 {
    bottom < 500 * (brush - 8) and 500 * (brush - 9) < top and 2500 - extension < right
  } else {
    left < 500 * (brush - 20) and 500 * (brush - 21) < right and 5000 - extension < top
  }
}

// Whether a point on the vehicle is in front of a brush's mounting, and within `distance` of it.
spec fn is_within(
  distance: Int,
  point: Point,
  position: Position,
  brush: Int,
  station: Int,
) -> Bool {
  (x, y, z) = (point.x + position.x, point.y + position.y, point.z)
  if not (-100 <= x - axis_of(brush, station) < 100) { return false }

  if brush < 9 {
    0 <= z - 500 * brush < 500 and -2500 <= y < distance - 2500
  } else if brush < 18 {
    0 <= z - 500 * (brush - 9) < 500 and 2500 - distance <= y < 2500
  } else {
    0 <= y - 500 * (brush - 21) < 500 and 5000 - distance <= z < 5000
  }
}

// Each bank washes the face that it looks at, and each side bank its own half of the two ends.
spec fn serves(brush: Int, cell: Cell) -> Bool {
  match cell.face {
    :left => brush < 9
    :right => 9 <= brush < 18
    :top => 18 <= brush
    :front | :rear => if cell.center.y < 0 { brush < 9 } else { 9 <= brush < 18 }
  }
}

pub spec fn brush_reaches(brush: Brush, cell: Cell, pose: Pose, position: Position) -> Bool {
  serves(brush, cell)
    and cell.face is :left | :right | :top
    and is_within(pose.extensions[brush], cell.center, position, brush, pose.station)
}

// A jet covers the half of its brush that's nearer to the arch's home.
pub spec fn jet_reaches(brush: Brush, cell: Cell, pose: Pose, position: Position) -> Bool {
  serves(brush, cell)
    and not cell.is_shielded
    and cell.center.x + position.x < axis_of(brush, pose.station)
    and is_within(pose.extensions[brush] + 1500, cell.center, position, brush, pose.station)
}

// The brush is outside every clearance, and no more than its bristles are pressed into the body.
pub spec fn is_clear(
  vehicle: Vehicle,
  position: Position,
  brush: Int,
  station: Int,
  extension: Int,
) -> Bool {
  spares_fittings = every fitting in vehicle.fittings {
    not comes_within(clearance(fitting.kind), fitting.block, position, brush, station, extension)
  }

  spares_body = every block in vehicle.body {
    not comes_within(0, block, position, brush, station, extension - 60)
  }

  spares_fittings and spares_body
}

pub spec fn is_safe(pose: Pose, vehicle: Vehicle, position: Position) -> Bool {
  every brush in 0..24 {
    is_clear(vehicle, position, brush, pose.station, pose.extensions[brush])
  }
}

// Whether some of the brush is inside the block, once that has grown by `margin` on every side.
pub spec fn is_inside(
  margin: Int,
  block: Block,
  position: Position,
  brush: Brush,
  pose: Pose,
) -> Bool {
  front = block.x.low + position.x - margin
  back = block.x.high + position.x + margin
  left = block.y.low + position.y - margin
  right = block.y.high + position.y + margin
  bottom = block.z.low - margin
  top = block.z.high + margin

  axis = axis_of(brush, pose.station)
  extension = pose.extensions[brush]
  if extension == 0 or back <= axis - 100 or axis + 100 <= front { return false }

  if brush < 9 {
    bottom < 500 * (brush + 1) and 500 * brush < top and left < extension - 2500 and -2500 < right
  } else if brush < 18 {
    bottom < 500 * (brush - 8)
      and 500 * (brush - 9) < top
      and 2500 - extension < right
      and left < 2500
  } else {
    left < 500 * (brush - 20)
      and 500 * (brush - 21) < right
      and 5000 - extension < top
      and bottom < 5000
  }
}

pub spec fn is_hit(fitting: Fitting, pose: Pose, position: Position) -> Bool {
  any brush in 0..24 { is_inside(0, fitting.block, position, brush, pose) }
}

// A brush is in the fitting's clearance, and perhaps on the fitting too.
pub spec fn is_crowded(fitting: Fitting, pose: Pose, position: Position) -> Bool {
  any brush in 0..24 {
    is_inside(clearance(fitting.kind), fitting.block, position, brush, pose)
  }
}

// The record of a fitting owns up to whatever a brush is doing to it in this pose.
pub spec fn is_reported(
  record: Collision?,
  fitting: Fitting,
  pose: Pose,
  position: Position,
) -> Bool {
  (record == :hit or not is_hit(fitting, pose, position))
    and (record is not none or not is_crowded(fitting, pose, position))
}

// What the record of a fitting has to be, after a move that ends at `position`.
pub spec fn after_move(
  record: Collision?,
  fitting: Fitting,
  pose: Pose,
  position: Position,
) -> Collision? {
  if record == :hit or is_hit(fitting, pose, position) { return :hit }
  if record == :near or is_crowded(fitting, pose, position) { :near } else { none }
}

pub spec fn fits_bay(position: Position) -> Bool {
  -500 <= position.x <= 500 and -300 <= position.y <= 300
}

// A scan passes several stations in a tick, with its brushes in. They're clear all the way.
pub proof fn retracted_is_clear(vehicle: Vehicle, position: Position, brush: Brush, station: Int) {
  require fits_bay(position)
  claim is_clear(vehicle, position, brush, station, 0)
}

pub spec fn is_in_reach(from: Int, to: Int) -> Bool { -200 <= to - from <= 200 }

// Every brush can get from one pose to the other in a tick.
pub spec fn keeps_speed(from: Pose, to: Pose) -> Bool {
  every brush in 0..24 { is_in_reach(from.extensions[brush], to.extensions[brush]) }
}

pub spec fn is_retracted(pose: Pose) -> Bool {
  every brush in 0..24 { pose.extensions[brush] == 0 }
}

// Every brush that isn't jammed has been drawing back at full speed for this many ticks, or until
// it was in.
pub spec fn has_retracted(from: Pose, to: Pose, ticks: Int, faults: Faults) -> Bool {
  every brush in 0..24 {
    was = from.extensions[brush]
    to.extensions[brush] == if faults.is_jammed(brush) { was } else { max(was - 200 * ticks, 0) }
  }
}

pub spec fn is_stuck_out(pose: Pose, faults: Faults) -> Bool {
  any brush in 0..24 { faults.is_jammed(brush) and pose.extensions[brush] > 0 }
}

// No brush is farther out than the plan has it, and a jammed one is in.
pub spec fn stays_within(pose: Pose, planned: Pose, faults: Faults) -> Bool {
  every brush in 0..24 {
    pose.extensions[brush] <= if faults.is_jammed(brush) { 0 } else { planned.extensions[brush] }
  }
}

// Every brush that isn't jammed has got to where the plan has it, or else gone out at full speed.
pub spec fn follows(from: Pose, to: Pose, planned: Pose, faults: Faults) -> Bool {
  to.station == planned.station and every brush in 0..24 {
    reach = if faults.is_jammed(brush) { 0 } else { from.extensions[brush] + 200 }
    to.extensions[brush] == min(planned.extensions[brush], reach)
  }
}

pub spec fn are_off(jets: Jets) -> Bool {
  every brush in 0..24 { not jets[brush] }
}

pub spec fn are_clogged_off(jets: Jets, faults: Faults) -> Bool {
  every brush in 0..24 { not (jets[brush] and faults.is_clogged(brush)) }
}

// What a fault has to be, once the machine has taken this pose.
pub spec fn fault_at(fault: Fault?, is_washing: Bool, pose: Pose) -> Fault? {
  is_reached = fault is some(:waiting(x)) and 100 * pose.station - 3500 >= x
  if is_washing and is_reached { :struck } else { fault }
}

// No fault is still waiting for a place that the arch has reached.
pub spec fn waits_only_ahead(faults: Faults, pose: Pose) -> Bool {
  every brush in 0..24 {
    every kind: FaultKind {
      if faults.get(brush, kind) is some(:waiting(x)) { x > 100 * pose.station - 3500 }
    }
  }
}

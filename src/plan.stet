// Plans one pass of the arch over a vehicle. The arch moves one station each tick and never waits,
// so a brush has to begin drawing back well before it comes to a mirror or a windscreen.
import ./arch { Brush, Pose, Position, Station, brush_speed }
import ./geometry { Block }
import ./vehicle { Vehicle }

const run_out = 3000      // How far the arch goes past the tail, so that every brush can retract.
const unlimited = 10_000  // Farther than any brush can reach.

// The pose to take at each station, from home to the end of the pass.
pub type Plan { pub readonly poses: List<Pose> }

pub fn Plan.new(vehicle: Vehicle, position: Position) -> Plan {
  require position.is_in_bay()

  end_x = position.x + vehicle.length + run_out
  last: Station = (end_x - arch.home_x).ceil_div(arch.station_spacing)
  var poses = List.filled_by(last + 1, station => Pose { station })
  for brush in 0..arch.brush_count {
    for station, extension in plan_path(vehicle, position, brush, last) {
      poses[station].extensions[brush] = extension
    }
  }

  Plan { poses }
}

pub fn Plan.last_station(self) -> Station { @poses.size - 1 }

// Returns one brush's extension at each station.
fn plan_path(vehicle: Vehicle, position: Position, brush: Brush, last: Station) -> List<Int> {
  var limits = List.filled(last + 1, unlimited)
  for block in vehicle.body {
    hold_back(edit limits, brush, position, block, arch.max_squeeze)
  }

  wanted = wanted_path(limits, arch.bank_of(brush).stroke)
  for fitting in vehicle.fittings {
    hold_back(edit limits, brush, position, fitting.block.grown(fitting.kind.clearance), 0)
  }

  for station in 0..limits.size { limits[station] = min(limits[station], wanted[station]) }

  limits[0] = 0
  limits[last] = 0
  farthest_path(limits)
}

// Lowers the limits so that the brush goes no more than `squeeze` into the block.
fn hold_back(edit limits: List<Int>, brush: Brush, position: Position, block: Block, squeeze: Int) {
  gap = arch.gap_to(brush, position, block) else return
  near = arch.stations_near(brush, position, block)
  for station in max(near.low, 0)..min(near.high, limits.size) {
    limits[station] = min(limits[station], gap + squeeze)
  }
}

// Returns the path that meets the body wherever there is some, and otherwise stays as far back as
// the brush's speed allows. That is `farthest_path` upside down.
fn wanted_path(body_limits: [Int], stroke: Int) -> List<Int> {
  targets = body_limits.map(limit => if limit == unlimited { 0 } else { min(limit, stroke) })
  farthest_path(targets.map(target => -target)).map(extension => -extension)
}

// Returns the path that is farthest out at every station, of all those that keep to the limits and
// to the brush's speed.
fn farthest_path(limits: [Int]) -> List<Int> {
  var path = copy limits
  for at in 1..path.size { path[at] = min(path[at], path[at - 1] + brush_speed) }
  for at in reverse 1..path.size { path[at - 1] = min(path[at - 1], path[at] + brush_speed) }

  path
}

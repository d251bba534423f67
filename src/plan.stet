// Plans one pass of the arch over a vehicle. The arch moves one station each tick and never waits,
// so a brush has to begin drawing back well before it comes to a mirror or a windscreen.
import ./arch { Brush, Pose, Position, Station, brush_speed }
import ./geometry { Block }
import ./safety { comes_within, is_clear, is_in_reach, is_retracted, is_safe, keeps_speed }
import ./vehicle { Vehicle }

const run_out = 3000      // How far the arch goes past the tail, so that every brush can retract.
const unlimited = 10_000  // Farther than any brush can reach.

// The pose to take at each station, from home to the end of the pass.
pub type Plan { pub readonly poses: List<Pose> }
  claim 2 <= @poses.size <= arch.rail_end + 1
  claim every at in 0..@poses.size { @poses[at].station == at }
  claim every at in 1..@poses.size { keeps_speed(@poses[at - 1], @poses[at]) }
  claim is_retracted(@poses[0]) and is_retracted(@poses[@poses.size - 1])

pub spec fn Plan.is_safe_for(self, vehicle: Vehicle, position: Position) -> Bool {
  every pose in @poses { is_safe(pose, vehicle, position) }
}

pub spec fn Plan.has_on_path(self, pose: Pose, brush: Brush) -> Bool {
  pose.station < @poses.size and pose.extensions[brush] == @poses[pose.station].extensions[brush]
}

// These two bound the planner's numbers, to show that ordering a wash can't panic.
spec fn is_between(path: [Int], low: Int, high: Int) -> Bool {
  every at in 0..path.size { low <= path[at] <= high }
}

spec fn is_under_arch(block: Block, position: Position) -> Bool {
  block.is_solid()
    and -2000 <= block.x.low
    and block.x.high <= 27_000
    and -2500 <= block.y.low + position.y
    and block.y.high + position.y <= 2500
    and -300 <= block.z.low
    and block.z.high <= 5000
}

pub fn Plan.new(vehicle: Vehicle, position: Position) -> Plan {
  require position.is_in_bay()
  claim result.is_safe_for(vehicle, position)

  end_x = position.x + vehicle.length + run_out
  last: Station = (end_x - arch.home_x).ceil_div(arch.station_spacing)
  paths = List.filled_by(arch.brush_count, brush => plan_path(vehicle, position, brush, last))
  Plan { poses: List.filled_by(last + 1, station => pose_at(station, paths)) }
}

pub fn Plan.last_station(self) -> Station { @poses.size - 1 }

fn pose_at(station: Station, paths: [List<Int>]) -> Pose {
  require paths.size == arch.brush_count and paths.all(path => station < path.size)
  proved require every path in paths { is_between(path, 0, 5000) }
  claim result.station == station
  claim every brush in 0..arch.brush_count { result.extensions[brush] == paths[brush][station] }

  var pose = Pose { station }
  for brush, path in paths { pose.extensions[brush] = path[station] }

  pose
}

// Returns one brush's extension at each station.
fn plan_path(vehicle: Vehicle, position: Position, brush: Brush, last: Station) -> List<Int> {
  require position.is_in_bay()
  claim is_between(result, 0, 5000)
  claim result.size == last + 1 and result[0] <= 0 and result[last] <= 0
  claim every at in 0..result.size { is_clear(vehicle, position, brush, at, result[at]) }
  claim every at in 1..result.size { is_in_reach(result[at - 1], result[at]) }

  clearances = vehicle.fittings.map(fitting => fitting.block.grown(fitting.kind.clearance))
  to_clearance = free_strokes(clearances, position, brush, last)
  to_body = free_strokes(vehicle.body, position, brush, last)
  wanted = wanted_path(to_body, arch.bank_of(brush).stroke)

  var limits = List.filled_by(last + 1, at => {
    min(wanted[at], min(to_body[at] + arch.max_squeeze, to_clearance[at]))
  })

  limits[0] = 0
  limits[last] = 0

  // A retracted brush is clear anywhere, since all of a vehicle in the bay fits inside the arch.
  prove every at in 0..limits.size { is_clear(vehicle, position, brush, at, 0) }
  farthest_path(limits)
}

// Returns how far the brush can extend at each station before it meets one of the blocks.
fn free_strokes(blocks: [Block], position: Position, brush: Brush, last: Station) -> List<Int> {
  proved require every block in blocks { is_under_arch(block, position) }
  claim result.size == last + 1 and is_between(result, 0, unlimited)
  claim every block in blocks {
    every at in 0..result.size { not comes_within(0, block, position, brush, at, result[at]) }
  }

  var strokes = List.filled(last + 1, unlimited)
  for block in blocks { stop_short(edit strokes, block, position, brush) }

  strokes
}

fn stop_short(edit strokes: List<Int>, block: Block, position: Position, brush: Brush) {
  proved require is_under_arch(block, position) and is_between(strokes, 0, unlimited)
  claim strokes.size == (old strokes).size and is_between(strokes, 0, unlimited)
  claim every at in 0..strokes.size { strokes[at] <= (old strokes)[at] }
  claim every at in 0..strokes.size { not comes_within(0, block, position, brush, at, strokes[at]) }

  gap = arch.gap_to(brush, position, block) else return
  near = arch.stations_near(brush, position, block)
  for station in max(near.low, 0)..min(near.high, strokes.size) {
    strokes[station] = min(strokes[station], gap)
  }
}

// Returns the path that presses on the body wherever there is some, and otherwise stays as far back
// as the brush's speed allows. That is `farthest_path` upside down.
fn wanted_path(to_body: [Int], stroke: Int) -> List<Int> {
  proved require is_between(to_body, 0, unlimited) and 0 <= stroke <= 5000
  claim result.size == to_body.size and is_between(result, 0, 5000)

  targets =
    to_body.map(gap => if gap == unlimited { 0 } else { min(gap + arch.max_squeeze, stroke) })
  farthest_path(targets.map(target => -target)).map(extension => -extension)
}

// Returns the path that is farthest out at every station, of all those that keep to the limits and
// to the brush's speed.
fn farthest_path(limits: [Int]) -> List<Int> {
  proved require is_between(limits, -1_000_000, 1_000_000)
  claim result.size == limits.size
  claim if is_between(limits, -5000, 0) { is_between(result, -5000, 0) }
  claim if is_between(limits, 0, 5000) { is_between(result, 0, 5000) }
  claim every at in 0..result.size { result[at] <= limits[at] }
  claim every at in 1..result.size { is_in_reach(result[at - 1], result[at]) }

  var path = copy limits
  for at in 1..path.size { path[at] = min(path[at], path[at - 1] + brush_speed) }
  for at in reverse 1..path.size { path[at - 1] = min(path[at - 1], path[at] + brush_speed) }

  path
}

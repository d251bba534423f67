// The machine: an arch that travels along a rail, with a bank of brushes on each of its three
// sides. A brush moves only toward the middle of the arch and back. All lengths are in millimeters.
import ./geometry { Block, Span }

pub const station_spacing = 100
pub const home_x = -3500  // Leaves room for a brush's whole stroke before the vehicle's nose.
pub const rail_end = 320
const half_width = 2500
const height = 5000

const brushes_per_side = 9
pub const brush_count = 24
const brush_length = 500
const brush_radius = 100
const top_bank_edge = -1500
pub const brush_speed = 200  // in a tick
pub const max_squeeze = 60   // how far the bristles may be pressed in
pub const jet_range = 1500   // Each brush carries a jet, which reaches this far beyond it.

// A place on the rail, counted from the arch's home.
pub type Station = Int where 0 <= it <= rail_end

// How far a brush stands out from the arch's frame.
pub type Extension = Int where 0 <= it <= height

// The left bank from the floor up, the right bank likewise, and the top bank from left to right.
pub type Brush = Int where 0 <= it < brush_count

// Brushes can't collide, since the side banks stop at the center line and the top bank trails them.
pub table Bank | stroke: Int | offset: Int {
  left         | half_width  | 0
  right        | half_width  | 0
  top          | height      | -2 * brush_radius
}

pub fn bank_of(brush: Brush) -> Bank {
  if brush < brushes_per_side {
    :left
  } else if brush < 2 * brushes_per_side {
    :right
  } else {
    :top
  }
}

// A brush's place within its bank.
pub fn slot_of(brush: Brush) -> Int { brush % brushes_per_side }

// What the protocol calls a brush, as in "left 2".
pub fn name_of(brush: Brush) -> Text { "{bank_of(brush).name} {slot_of(brush)}" }

pub fn brush_named(name: Str) -> Brush? {
  for brush in 0..brush_count {
    if name_of(brush) == name { return brush }
  }

  none
}

pub fn x_of(station: Station) -> Int { home_x + station * station_spacing }

pub type Offset = Int where -1_000_000 <= it <= 1_000_000

// Where the middle of a vehicle's nose stands: how far behind the parking mark, and to its right.
pub data Position { x: Offset = 0, y: Offset = 0 }

// Whether a vehicle stands close enough to the mark for the arch to pass over it.
pub fn Position.is_in_bay(self) -> Bool { -500 <= @x <= 500 and -300 <= @y <= 300 }

// Where the arch and all of its brushes are. The default is at home, with every brush retracted.
pub data Pose { station: Station = 0, extensions: [Extension; brush_count] = [0; brush_count] }

pub fn Pose.is_retracted(self) -> Bool { @extensions.all(extension => extension == 0) }

// The pose with every brush drawn back as far as it can go in one tick.
pub fn Pose.drawn_back(self) -> Pose {
  var next = self
  for edit extension in next.extensions { extension = max(extension - brush_speed, 0) }

  next
}

pub fn Pose.block_of(self, brush: Brush, position: Position) -> Block {
  brush_block(brush, @station, @extensions[brush], position)
}

// The stretch of a vehicle that lies between the arch's brushes.
pub fn Pose.stretch(self, position: Position) -> Span {
  Span(Bank.top.offset, 0).grown(brush_radius).shifted(x_of(@station) - position.x)
}

// Which brushes have their jets on.
pub type Jets = [Bool; brush_count]
pub const jets_off: Jets = [false; brush_count]

// The space that a brush and its arm take up, in the frame of a vehicle that stands at `position`.
pub fn brush_block(brush: Brush, station: Station, extension: Int, position: Position) -> Block {
  bank = bank_of(brush)
  axis = x_of(station) + bank.offset - position.x
  x = Span(axis - brush_radius, axis + brush_radius)
  slot = Span(0, brush_length).shifted(slot_of(brush) * brush_length)
  from_left = Span(-half_width, extension - half_width)
  match bank {
    :left => Block { x, y: from_left.shifted(-position.y), z: slot }
    :right => Block { x, y: from_left.mirrored().shifted(-position.y), z: slot }
    :top => Block {
      x,
      y: slot.shifted(top_bank_edge - position.y),
      z: Span(height - extension, height),
    }
  }
}

// Returns the extension at which a brush meets the block, or none if it passes to one side of it.
pub fn gap_to(brush: Brush, position: Position, block: Block) -> Int? {
  retracted = brush_block(brush, 0, 0, position)
  match bank_of(brush) {
    :left if retracted.z.overlaps(block.z) => block.y.low - retracted.y.high
    :right if retracted.z.overlaps(block.z) => retracted.y.low - block.y.high
    :top if retracted.y.overlaps(block.y) => retracted.z.low - block.z.high
    :left | :right | :top => none
  }
}

// Returns the stations where a brush is beside the block, or comes beside it on the way to or from
// the next station. They may lie beyond the rail.
pub fn stations_near(brush: Brush, position: Position, block: Block) -> Span {
  at_home = brush_block(brush, 0, 0, position).x.grown(station_spacing)
  Span(
    (block.x.low - at_home.high).floor_div(station_spacing) + 1,
    (block.x.high - at_home.low).ceil_div(station_spacing),
  )
}

expect (bank_of(8), slot_of(8)) == (:left, 8)
expect (bank_of(9), slot_of(9)) == (:right, 0)
expect (bank_of(23), slot_of(23)) == (:top, 5)

expect brush_block(10, 35, 1000, Position { x: 30, y: 200 })
  == Block { x: Span(-130, 70), y: Span(1300, 2300), z: Span(500, 1000) }

expect brush_block(18, 35, 1000, Position { x: 30, y: 200 })
  == Block { x: Span(-330, -130), y: Span(-1700, -1200), z: Span(4000, 5000) }

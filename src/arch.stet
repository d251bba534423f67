// The machine: an arch that travels along a rail, with a bank of brushes on each of its three
// sides. A brush moves only toward the middle of the arch and back. All lengths are in millimeters.

pub const station_spacing = 100
pub const home_x = -3500  // Leaves room for a brush's whole stroke before the vehicle's nose.
pub const rail_end = 320

const brushes_per_side = 9
pub const brush_count = 24

// A place on the rail, counted from the arch's home.
pub type Station = Int where 0 <= it <= rail_end

// How far a brush stands out from the arch's frame.
pub type Extension = Int where 0 <= it <= 5000

// The left bank from the floor up, the right bank likewise, and the top bank from left to right.
pub type Brush = Int where 0 <= it < brush_count

pub type Bank = left | right | top

pub fn bank_of(brush: Brush) -> Bank {
  if brush < brushes_per_side {
    :left
  } else if brush < 2 * brushes_per_side {
    :right
  } else {
    :top
  }
}

// A brush's place within its bank.
pub fn slot_of(brush: Brush) -> Int { brush % brushes_per_side }

pub fn x_of(station: Station) -> Int { home_x + station * station_spacing }

// Where the arch and all of its brushes are. The default is at home, with every brush retracted.
pub data Pose { station: Station = 0, extensions: [Extension; brush_count] = [0; brush_count] }

expect (bank_of(8), slot_of(8)) == (:left, 8)
expect (bank_of(9), slot_of(9)) == (:right, 0)
expect (bank_of(23), slot_of(23)) == (:top, 5)

// Traces a vehicle's outline from five directions, into square cells.
import ./arch
import ./geometry { Block, Point, Span }
import ./vehicle { Vehicle }

const cell_size = 100

pub type Face = left | right | top | front | rear

// A cell is judged at `center`, which is the outermost point of the body in its middle.
pub data Cell { face: Face, column: Int, row: Int, center: Point, is_shielded: Bool }

// A block as it looks from outside one face. Depth grows away from the viewer.
data View { across: Span, up: Span, depth: Span }

// Whether the block stands straight in front of a point, near enough to be in the way of a jet.
fn View.shields(self, across: Int, up: Int, depth: Int) -> Bool {
  @across.has(across) and @up.has(up) and @depth.overlaps(Span(depth - arch.jet_range, depth))
}

fn Face.view(self, block: Block) -> View {
  match self {
    :left => View { across: block.x, up: block.z, depth: block.y }
    :right => View { across: block.x, up: block.z, depth: block.y.mirrored() }
    :top => View { across: block.x, up: block.y, depth: block.z.mirrored() }
    :front => View { across: block.y, up: block.z, depth: block.x }
    :rear => View { across: block.y, up: block.z, depth: block.x.mirrored() }
  }
}

// Undoes `view` for one point.
fn Face.point(self, across: Int, up: Int, depth: Int) -> Point {
  match self {
    :left => Point { x: across, y: depth, z: up }
    :right => Point { x: across, y: -depth - 1, z: up }
    :top => Point { x: across, y: up, z: -depth - 1 }
    :front => Point { x: depth, y: across, z: up }
    :rear => Point { x: -depth - 1, y: across, z: up }
  }
}

// The smallest block of whole cells that holds the body, stands on the floor and is centered.
fn bounds(vehicle: Vehicle) -> Block {
  var half_width = 0, height = 0
  for block in vehicle.body {
    half_width = max(half_width, block.y.high.round_up(cell_size))
    height = max(height, block.z.high.round_up(cell_size))
  }

  length = vehicle.length.round_up(cell_size)
  Block { x: Span(0, length), y: Span(-half_width, half_width), z: Span(0, height) }
}

// Returns how many columns and rows a face's grid has.
pub fn grid_size(vehicle: Vehicle, face: Face) -> (Int, Int) {
  window = face.view(bounds(vehicle))
  (window.across.size() / cell_size, window.up.size() / cell_size)
}

// Returns a cell for each square of each face's grid that has some of the body behind its middle.
pub fn trace(vehicle: Vehicle) -> List<Cell> {
  Face.all.flat_map(face => trace_face(vehicle, face))
}

fn trace_face(vehicle: Vehicle, face: Face) -> List<Cell> {
  window = face.view(bounds(vehicle))
  (columns, rows) = grid_size(vehicle, face)
  var depths: List<Int?> = List.filled(columns * rows, none)
  for block in vehicle.body {
    view = face.view(block)
    covered_rows = squares_within(view.up, window.up)
    covered_columns = squares_within(view.across, window.across)
    for row in covered_rows.low..covered_rows.high {
      for column in covered_columns.low..covered_columns.high {
        edit nearest = depths[row * columns + column]
        nearest = min(nearest else view.depth.low, view.depth.low)
      }
    }
  }

  fitting_views = vehicle.fittings.map(fitting => face.view(fitting.block))
  var cells = List<Cell>()
  for index, nearest in depths {
    depth = nearest else continue
    (column, row) = (index % columns, index / columns)
    (across, up) = (middle_of(column, window.across), middle_of(row, window.up))
    is_shielded = fitting_views.any(view => view.shields(across, up, depth))
    cells.push(Cell { face, column, row, center: face.point(across, up, depth), is_shielded })
  }

  cells
}

// A square's exact middle falls between two millimeters. Taking the one that's nearer to 0 gives
// the same cells on both sides of the center line.
fn middle_of(square: Int, window: Span) -> Int {
  exact = window.low + square * cell_size + cell_size / 2
  if exact > 0 { exact - 1 } else { exact }
}

// Returns the numbers of the window's squares whose middles are in `span`.
fn squares_within(span: Span, window: Span) -> Span {
  Span(first_square_from(span.low, window), first_square_from(span.high, window))
}

fn first_square_from(edge: Int, window: Span) -> Int {
  square = (edge - window.low) / cell_size
  if middle_of(square, window) < edge { square + 1 } else { square }
}

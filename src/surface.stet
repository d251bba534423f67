// Traces a vehicle's outline from five directions, into square cells.
part proofs/surface

import ./arch
import ./geometry { Block, Point, Span }
import ./outline {
  column_middle, columns_of, covers, is_in_line, is_in_square, is_true_cell, row_middle, rows_of,
}
import ./vehicle { Fitting, Vehicle }

const cell_size = 100

pub type Face = left | right | top | front | rear

// A cell is judged at `center`, which is the outermost point of the body in its middle.
pub data Cell { face: Face, column: Int, row: Int, center: Point, is_shielded: Bool }

// A block as it looks from outside one face. Depth grows away from the viewer.
data View { across: Span, up: Span, depth: Span }

// Whether the block stands straight in front of a point, near enough to be in the way of a jet.
fn View.shields(self, across: Int, up: Int, depth: Int) -> Bool {
  @across.has(across) and @up.has(up) and @depth.overlaps(Span(depth - arch.jet_range, depth))
}

fn Face.view(self, block: Block) -> View {
  match self {
    :left => View { across: block.x, up: block.z, depth: block.y }
    :right => View { across: block.x, up: block.z, depth: block.y.mirrored() }
    :top => View { across: block.x, up: block.y, depth: block.z.mirrored() }
    :front => View { across: block.y, up: block.z, depth: block.x }
    :rear => View { across: block.y, up: block.z, depth: block.x.mirrored() }
  }
}

// Undoes `view` for one point.
fn Face.point(self, across: Int, up: Int, depth: Int) -> Point {
  match self {
    :left => Point { x: across, y: depth, z: up }
    :right => Point { x: across, y: -depth - 1, z: up }
    :top => Point { x: across, y: up, z: -depth - 1 }
    :front => Point { x: depth, y: across, z: up }
    :rear => Point { x: -depth - 1, y: across, z: up }
  }
}

// The smallest block of whole cells that holds the body, stands on the floor and is centered.
fn bounds(vehicle: Vehicle) -> Block {
  claim result.x.low == 0 and result.x.high == 100 * vehicle.length.ceil_div(100)
  claim result.y.low == -result.y.high and result.y.high == 100 * outline.squares_wide(vehicle.body)
  claim result.z.low == 0 and result.z.high == 100 * outline.squares_high(vehicle.body)

  var half_width = 0, height = 0
  for block in vehicle.body {
    half_width = max(half_width, block.y.high.round_up(cell_size))
    height = max(height, block.z.high.round_up(cell_size))
  }

  length = vehicle.length.round_up(cell_size)
  Block { x: Span(0, length), y: Span(-half_width, half_width), z: Span(0, height) }
}

// Returns how many columns and rows a face's grid has.
pub fn grid_size(vehicle: Vehicle, face: Face) -> (Int, Int) {
  claim result.0 == columns_of(vehicle, face) and result.1 == rows_of(vehicle, face)

  window = face.view(bounds(vehicle))
  (window.across.size() / cell_size, window.up.size() / cell_size)
}

// Returns a cell for each square of each face's grid that has some of the body behind its middle.
pub fn trace(vehicle: Vehicle) -> List<Cell> {
  claim outline.is_outline(result, vehicle)

  Face.all.flat_map(face => trace_face(vehicle, face))
}

fn trace_face(vehicle: Vehicle, face: Face) -> List<Cell> {
  claim every cell in result { cell.face == face and is_true_cell(cell, vehicle) }
  claim covers(result, vehicle, face)
  claim outline.share_no_square(result)

  window = face.view(bounds(vehicle))
  fitting_views = vehicle.fittings.map(fitting => face.view(fitting.block))
  depths = nearest_depths(vehicle, face)
  var cells = List<Cell>()
  for row, depths_in_row in depths {
    invariant outline.share_no_square(cells)
    invariant every done in 0..row { covers_row(cells, face, done, depths[done]) }

    for column, nearest in depths_in_row {
      invariant every cell in cells {
        cell.face == face
          and is_true_cell(cell, vehicle)
          and (cell.row < row or (cell.row == row and cell.column < column))
      }

      depth = nearest else continue
      (across, up) = (middle_of(column, window.across), middle_of(row, window.up))
      prove across == column_middle(vehicle, face, column) and up == row_middle(vehicle, face, row)
      prove is_nearest(nearest, vehicle.body, face, across, up)
      center = face.point(across, up, depth)
      is_shielded = fitting_views.any(view => view.shields(across, up, depth))
        or (face is :front | :rear and is_shielded_from_side(face, center, vehicle.fittings))
      cells.push(Cell { face, column, row, center, is_shielded })
    }
  }

  cells
}

// The two ends are jetted from the nearer side, and the water runs across them. So a fitting is in
// the way if it's beside the surface, or in the air on it, as one that's mounted on that end is.
fn is_shielded_from_side(face: Face, center: Point, fittings: [Fitting]) -> Bool {
  (side, depth) = if center.y < 0 { (Face.left, center.y) } else { (Face.right, -center.y - 1) }
  air = if face is :front { center.x - 1 } else { center.x + 1 }
  fittings.any(fitting => {
    view = side.view(fitting.block)
    view.shields(center.x, center.z, depth) or view.shields(air, center.z, depth)
  })
}

// Returns, row by row, how deep the body begins behind the middle of each square.
fn nearest_depths(vehicle: Vehicle, face: Face) -> List<List<Int?>> {
  claim are_nearest(result, vehicle.body, vehicle, face)

  window = face.view(bounds(vehicle))
  (columns, rows) = grid_size(vehicle, face)
  empty_row: List<Int?> = List.filled(columns, none)
  var depths = List.filled(rows, empty_row)
  for at, block in vehicle.body {
    invariant are_nearest(depths, vehicle.body[..at], vehicle, face)

    view = face.view(block)
    covered_rows = squares_within(view.up, window.up)
    covered_columns = squares_within(view.across, window.across)
    prove every row in 0..rows {
      covered_rows.has(row) == view.up.has(row_middle(vehicle, face, row))
    }

    prove every column in 0..columns {
      covered_columns.has(column) == view.across.has(column_middle(vehicle, face, column))
    }

    prove 0 <= covered_rows.low and covered_rows.high <= rows
    prove 0 <= covered_columns.low and covered_columns.high <= columns
    bring_forward(edit depths, covered_rows, covered_columns, view.depth.low)
  }

  depths
}

// Lowers each depth in these rows and columns to `depth`, unless it's nearer already.
fn bring_forward(edit depths: List<List<Int?>>, rows: Span, columns: Span, depth: Int) {
  proved require 0 <= rows.low and rows.high <= depths.size
  proved require 0 <= columns.low and every row in depths { columns.high <= row.size }
  claim depths.size == (old depths).size
  claim every row, before in old depths {
    if rows.has(row) {
      is_brought_forward(before, depths[row], columns, depth)
    } else {
      depths[row] == before
    }
  }

  for row in rows.low..rows.high { bring_row_forward(edit depths[row], columns, depth) }
}

fn bring_row_forward(edit depths: List<Int?>, columns: Span, depth: Int) {
  claim is_brought_forward(old depths, depths, columns, depth)

  for column in columns.low..columns.high {
    edit nearest = depths[column]
    nearest = min(nearest else depth, depth)
  }
}

// A square's exact middle falls between two millimeters. Taking the one that's nearer to 0 gives
// the same cells on both sides of the center line.
fn middle_of(square: Int, window: Span) -> Int {
  exact = window.low + square * cell_size + cell_size / 2
  if exact > 0 { exact - 1 } else { exact }
}

// Returns the numbers of the window's squares whose middles are in `span`.
fn squares_within(span: Span, window: Span) -> Span {
  Span(first_square_from(span.low, window), first_square_from(span.high, window))
}

fn first_square_from(edge: Int, window: Span) -> Int {
  square = (edge - window.low) / cell_size
  if middle_of(square, window) < edge { square + 1 } else { square }
}

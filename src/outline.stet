// What a vehicle's cells are, for the claims about tracing and maps. It describes each face a
// second time, with README.md's directions, so that a slip in a face's view can't hide here too.
import ./geometry { Block, Point }
import ./surface { Cell, Face }
import ./vehicle { Vehicle }

// How many squares it takes to hold the body, from the center line outward.
pub spec fn squares_wide(body: [Block]) -> Int {
  claim result >= 0 and every block in body { block.y.high <= 100 * result }

  last = body.last() else return 0
  max(squares_wide(body[..body.size - 1]), last.y.high.ceil_div(100))
}

pub spec fn squares_high(body: [Block]) -> Int {
  claim result >= 0 and every block in body { block.z.high <= 100 * result }

  last = body.last() else return 0
  max(squares_high(body[..body.size - 1]), last.z.high.ceil_div(100))
}

pub spec fn columns_of(vehicle: Vehicle, face: Face) -> Int {
  if face is :front | :rear { 2 * squares_wide(vehicle.body) } else { vehicle.length.ceil_div(100) }
}

pub spec fn rows_of(vehicle: Vehicle, face: Face) -> Int {
  if face is :top { 2 * squares_wide(vehicle.body) } else { squares_high(vehicle.body) }
}

// Square 0 begins at the nose, the center line or the floor.
spec fn middle(square: Int) -> Int {
  100 * square + if square < 0 { 50 } else { 49 }
}

// Columns count from the nose, or on the two ends from the vehicle's left.
pub spec fn column_middle(vehicle: Vehicle, face: Face, column: Int) -> Int {
  middle(if face is :front | :rear { column - squares_wide(vehicle.body) } else { column })
}

// Rows count from the floor, or on the top from the vehicle's left.
pub spec fn row_middle(vehicle: Vehicle, face: Face, row: Int) -> Int {
  middle(if face is :top { row - squares_wide(vehicle.body) } else { row })
}

// Whether someone who looks straight at this spot of a face is looking at the block.
pub spec fn is_in_line(block: Block, face: Face, across: Int, up: Int) -> Bool {
  (wide, high) = match face {
    :left | :right => (block.x, block.z)
    :top => (block.x, block.y)
    :front | :rear => (block.y, block.z)
  }

  wide.low <= across < wide.high and high.low <= up < high.high
}

spec fn is_at(point: Point, face: Face, across: Int, up: Int) -> Bool {
  match face {
    :left | :right => point.x == across and point.z == up
    :top => point.x == across and point.y == up
    :front | :rear => point.y == across and point.z == up
  }
}

// How far a block's innermost and outermost millimeters stand out from a point on a face.
spec fn stand_out(block: Block, face: Face, point: Point) -> (Int, Int) {
  match face {
    :left => (point.y - (block.y.high - 1), point.y - block.y.low)
    :right => (block.y.low - point.y, block.y.high - 1 - point.y)
    :top => (block.z.low - point.z, block.z.high - 1 - point.z)
    :front => (point.x - (block.x.high - 1), point.x - block.x.low)
    :rear => (block.x.low - point.x, block.x.high - 1 - point.x)
  }
}

// Seen from this face, a fitting stands straight in front of the point, within 1500.
spec fn is_hidden_from(face: Face, across: Int, up: Int, point: Point, vehicle: Vehicle) -> Bool {
  any fitting in vehicle.fittings {
    (inner, outer) = stand_out(fitting.block, face, point)
    is_in_line(fitting.block, face, across, up) and inner <= 1500 and outer > 0
  }
}

// A side jet's water runs across an end, so it needs both the surface and the air on it to be free.
spec fn is_hidden_from_side(face: Face, point: Point, vehicle: Vehicle) -> Bool {
  side = if point.y < 0 { Face.left } else { Face.right }
  air = if face is :front { point.x - 1 } else { point.x + 1 }
  is_hidden_from(side, point.x, point.z, point, vehicle)
    or is_hidden_from(side, air, point.z, point, vehicle)
}

// The cell's center is the body's outermost point in the middle of its square. It's shielded just
// if a fitting hides that point from its face, or from the side whose jets wash it.
pub spec fn is_true_cell(cell: Cell, vehicle: Vehicle) -> Bool {
  (face, center) = (cell.face, cell.center)
  (across, up) = (column_middle(vehicle, face, cell.column), row_middle(vehicle, face, cell.row))
  is_on_body = any block in vehicle.body {
    is_in_line(block, face, across, up) and stand_out(block, face, center).1 == 0
  }

  is_outermost = every block in vehicle.body {
    if is_in_line(block, face, across, up) { stand_out(block, face, center).1 <= 0 }
  }

  is_hidden = is_hidden_from(face, across, up, center, vehicle)
    or (face is :front | :rear and is_hidden_from_side(face, center, vehicle))

  0 <= cell.column < columns_of(vehicle, face)
    and 0 <= cell.row < rows_of(vehicle, face)
    and is_at(center, face, across, up)
    and is_on_body
    and is_outermost
    and cell.is_shielded == is_hidden
}

pub spec fn is_in_square(cell: Cell, face: Face, column: Int, row: Int) -> Bool {
  cell.face == face and cell.column == column and cell.row == row
}

pub spec fn has_body_at(vehicle: Vehicle, face: Face, column: Int, row: Int) -> Bool {
  any block in vehicle.body {
    is_in_line(block, face, column_middle(vehicle, face, column), row_middle(vehicle, face, row))
  }
}

// Each square of the face that has some of the body behind its middle has a cell.
pub spec fn covers(cells: [Cell], vehicle: Vehicle, face: Face) -> Bool {
  every row in 0..rows_of(vehicle, face) {
    every column in 0..columns_of(vehicle, face) {
      if has_body_at(vehicle, face, column, row) {
        any cell in cells { is_in_square(cell, face, column, row) }
      }
    }
  }
}

pub spec fn share_no_square(cells: [Cell]) -> Bool {
  every at, cell in cells {
    every other in 0..at {
      not is_in_square(cells[other], cell.face, cell.column, cell.row)
    }
  }
}

// These are all of the vehicle's cells, once each.
pub spec fn is_outline(cells: [Cell], vehicle: Vehicle) -> Bool {
  opaque

  (every cell in cells { is_true_cell(cell, vehicle) })
    and (every face: Face { covers(cells, vehicle, face) })
    and share_no_square(cells)
}

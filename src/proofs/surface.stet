// Terms for the steps of the proof that `trace` finds a vehicle's outline.
part of surface

spec fn depth_of(block: Block, face: Face) -> Int {
  match face {
    :left => block.y.low
    :right => -block.y.high
    :top => -block.z.high
    :front => block.x.low
    :rear => -block.x.high
  }
}

// The depth of the nearest block that's in line with a spot, or none if no block is.
spec fn is_nearest(nearest: Int?, body: [Block], face: Face, across: Int, up: Int) -> Bool {
  depth = nearest else return every block in body { not is_in_line(block, face, across, up) }
  is_met = any block in body {
    is_in_line(block, face, across, up) and depth == depth_of(block, face)
  }

  is_met and every block in body {
    if is_in_line(block, face, across, up) { depth <= depth_of(block, face) }
  }
}

spec fn are_nearest(depths: [List<Int?>], body: [Block], vehicle: Vehicle, face: Face) -> Bool {
  depths.size == rows_of(vehicle, face) and every row in 0..depths.size {
    depths[row].size == columns_of(vehicle, face) and every column in 0..depths[row].size {
      (across, up) = (column_middle(vehicle, face, column), row_middle(vehicle, face, row))
      is_nearest(depths[row][column], body, face, across, up)
    }
  }
}

spec fn is_brought_forward(before: [Int?], after: [Int?], columns: Span, depth: Int) -> Bool {
  after.size == before.size and every column, was in before {
    if columns.has(column) {
      after[column] == min(was else depth, depth)
    } else {
      after[column] == was
    }
  }
}

spec fn covers_row(cells: [Cell], face: Face, row: Int, depths: [Int?]) -> Bool {
  every column, depth in depths {
    depth is none or any cell in cells { is_in_square(cell, face, column, row) }
  }
}

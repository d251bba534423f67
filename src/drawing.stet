// What a map's text has to be, for the claim on `report.map`. outline.stet says which part of the
// vehicle each row and column stands for.
import ./coverage { Coverage }
import ./gantry { Visit }
import ./outline { columns_of, is_in_square, rows_of }
import ./surface { Face }
import ./vehicle { Vehicle }

pub spec fn heading(vehicle: Vehicle, face: Face) -> [u8] {
  "map {face.name} {columns_of(vehicle, face)} {rows_of(vehicle, face)}\n"
}

// The character for one square: its cell's mark, or a dot if it has no cell.
pub spec fn symbol_at(coverage: Coverage, face: Face, column: Int, row: Int) -> u8 {
  index =
    coverage.cells.value.find_where(cell => is_in_square(cell, face, column, row)) else return '.'
  match coverage.marks[index] {
    :brushed => '#'
    :jetted => '~'
    :missed => 'X'
  }
}

pub spec fn drawn_row(visit: Visit, face: Face, row: Int) -> [u8] {
  columns = range_list(0, columns_of(visit.vehicle.value, face))
  columns.map(column => symbol_at(visit.coverage, face, column, row))
}

// The lines from the highest row, or on the top the rightmost, down to this one.
pub spec fn drawn_down_to(visit: Visit, face: Face, row: Int) -> [u8] {
  decreases rows_of(visit.vehicle.value, face) - row

  if row >= rows_of(visit.vehicle.value, face) { return [] }
  drawn_down_to(visit, face, row + 1) + drawn_row(visit, face, row) + "\n"
}

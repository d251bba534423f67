// What a map and a poll's collision lines have to be, for the claims in report.stet. outline.stet
// says which part of the vehicle each row and column of a map stands for.
import ./coverage { Coverage }
import ./gantry { Visit }
import ./outline { columns_of, is_in_square, rows_of }
import ./surface { Face }
import ./vehicle { Vehicle }

pub spec fn heading(vehicle: Vehicle, face: Face) -> [u8] {
  "map {face.name} {columns_of(vehicle, face)} {rows_of(vehicle, face)}\n"
}

// The character for one square: its cell's mark, or a dot if it has no cell.
pub spec fn symbol_at(coverage: Coverage, face: Face, column: Int, row: Int) -> u8 {
  index =
    coverage.cells.value.find_where(cell => is_in_square(cell, face, column, row)) else return '.'
  match coverage.marks[index] {
    :brushed => '#'
    :jetted => '~'
    :missed => 'X'
  }
}

pub spec fn drawn_row(visit: Visit, face: Face, row: Int) -> [u8] {
  columns = range_list(0, columns_of(visit.vehicle.value, face))
  columns.map(column => symbol_at(visit.coverage, face, column, row))
}

// The lines from the highest row, or on the top the rightmost, down to this one.
pub spec fn drawn_down_to(visit: Visit, face: Face, row: Int) -> [u8] {
  decreases rows_of(visit.vehicle.value, face) - row

  if row >= rows_of(visit.vehicle.value, face) { return [] }
  drawn_down_to(visit, face, row + 1) + drawn_row(visit, face, row) + "\n"
}

// A line for each of the first `count` fittings that has collided, numbered from 1.
pub spec fn listed_collisions(visit: Visit, count: Int) -> [u8] {
  decreases count

  fitting = visit.vehicle.fittings.get(count - 1) else return []
  record = visit.collisions.get(count - 1) else return []
  listed_collisions(visit, count - 1) + match record {
    some(:hit) => "collision {count} {fitting.kind.name} hit\n"
    some(:near) => "collision {count} {fitting.kind.name} near\n"
    none => ""
  }
}

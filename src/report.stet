// Writes the lines of data that come before a reply's `ok`.
import ./arch { Brush }
import ./drawing { drawn_down_to, drawn_row, heading, listed_collisions, symbol_at }
import ./fault { FaultKind, Faults }
import ./gantry { Gantry, Refusal, Visit }
import ./outline { columns_of, is_in_square, rows_of }
import ./surface { Face }

fn state_name(gantry: Gantry) -> Text {
  visit = gantry.visit else return "empty"
  match visit.stage {
    :parked => "parked"
    :scanning_out(_) | :scanning_back(_) => "scanning"
    :washing(_) => "washing"
    :stopped if gantry.faults.has_free_brush_out(gantry.pose) => "retracting"
    :stopped => if gantry.pose.is_retracted() { "stopped" } else { "jammed" }
    :done => "done"
  }
}

pub fn poll(gantry: Gantry) -> Text {
  claim never panics

  // The count of missed cells is followed by the collisions, and by nothing else.
  claim if gantry.visit is some(visit) {
    result.ends_with(
      " missed {visit.coverage.tally().missed}\n" + listed_collisions(visit, visit.collisions.size)
    )
  }

  var lines = "state {state_name(gantry)}\n"
  if gantry.visit is some(visit) {
    lines.add("vehicle {visit.vehicle.name} {visit.position.x} {visit.position.y}\n")
  }

  lines.add("arch {arch.x_of(gantry.pose.station)}\n")
  for brush in 0..arch.brush_count { lines.add(brush_line(gantry, brush)) }
  lines.add(fault_lines(gantry.faults))

  if gantry.visit is some(visit) {
    tally = visit.coverage.tally()
    lines.add("cells brushed {tally.brushed} jetted {tally.jetted} missed {tally.missed}\n")
    lines.add(collision_lines(visit))
  }

  lines
}

fn collision_lines(visit: Visit) -> Text {
  proved require visit.collisions.size == visit.vehicle.fittings.size
  claim result == listed_collisions(visit, visit.collisions.size)

  var lines = ""
  for index, fitting in visit.vehicle.fittings {
    collision = visit.collisions[index] else continue
    lines.add("collision {index + 1} {fitting.kind.name} {collision.name}\n")
  }

  lines
}

fn brush_line(gantry: Gantry, brush: Brush) -> Text {
  name = arch.name_of(brush)
  jet = if gantry.jets[brush] { "on" } else { "off" }
  "brush {name} {gantry.pose.extensions[brush]} {gantry.pressure_on(brush)} {jet}\n"
}

fn fault_lines(faults: Faults) -> Text {
  var lines = ""
  for brush in 0..arch.brush_count {
    for kind in FaultKind.all {
      fault = faults.get(brush, kind) else continue
      place = if fault is :waiting(x) { " at {x}" } else { "" }
      lines.add("fault {arch.name_of(brush)} {kind.name}{place}\n")
    }
  }

  lines
}

// Draws one face's grid, with its highest row first and a dot where there is no surface.
pub fn map(gantry: Gantry, face: Face) -> Text {
  claim never panics
  claim if gantry.visit is some(visit) {
    succeeds and result == heading(visit.vehicle.value, face) + drawn_down_to(visit, face, 0)
  }

  visit = gantry.visit else fail Refusal.no_vehicle
  (columns, rows) = surface.grid_size(visit.vehicle.value, face)
  grid = symbols(visit, face)
  var lines = "map {face.name} {columns} {rows}\n"
  for at, row in reverse grid {
    invariant lines == heading(visit.vehicle.value, face) + drawn_down_to(visit, face, at)

    prove row == drawn_row(visit, face, at)
    lines.add("{row.utf8_lossy()}\n")
  }

  lines
}

// Returns the map's characters, with row 0 first.
fn symbols(visit: Visit, face: Face) -> List<List<u8>> {
  proved require outline.share_no_square(visit.coverage.cells.value)
  claim result.size == rows_of(visit.vehicle.value, face)
  claim every row in 0..result.size {
    result[row].size == columns_of(visit.vehicle.value, face)
      and every column in 0..result[row].size {
        result[row][column] == symbol_at(visit.coverage, face, column, row)
      }
  }

  (columns, rows) = surface.grid_size(visit.vehicle.value, face)
  var grid = List.filled(rows, List.filled(columns, u8('.')))
  for index, cell in visit.coverage.cells.value {
    invariant every row in 0..rows {
      every column in 0..columns {
        found = visit.coverage.cells.value.find_where(it => is_in_square(it, face, column, row))
        is_drawn = found is some(at) and at < index
        grid[row][column]
          == if is_drawn { symbol_at(visit.coverage, face, column, row) } else { '.' }
      }
    }

    if cell.face == face {
      grid[cell.row][cell.column] = visit.coverage.marks[index].symbol
    }
  }

  grid
}

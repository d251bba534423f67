// Writes the lines of data that come before a reply's `ok`.
import ./arch { Brush }
import ./gantry { Gantry, Refusal }
import ./surface { Face }

fn state_name(gantry: Gantry) -> Text {
  visit = gantry.visit else return "empty"
  match visit.stage {
    :parked => "parked"
    :scanning_out(_) | :scanning_back(_) => "scanning"
    :washing(_) => "washing"
    :stopped => if gantry.pose.is_retracted() { "stopped" } else { "retracting" }
    :done => "done"
  }
}

pub fn poll(gantry: Gantry) -> Text {
  var lines = "state {state_name(gantry)}\n"
  if gantry.visit is some(visit) {
    lines.add("vehicle {visit.vehicle.name} {visit.position.x} {visit.position.y}\n")
  }

  lines.add("arch {arch.x_of(gantry.pose.station)}\n")
  for brush in 0..arch.brush_count { lines.add(brush_line(gantry, brush)) }

  if gantry.visit is some(visit) {
    tally = visit.coverage.tally()
    lines.add("cells brushed {tally.brushed} jetted {tally.jetted} missed {tally.missed}\n")
  }

  lines
}

fn brush_line(gantry: Gantry, brush: Brush) -> Text {
  name = "{arch.bank_of(brush).name} {arch.slot_of(brush)}"
  jet = if gantry.jets[brush] { "on" } else { "off" }
  "brush {name} {gantry.pose.extensions[brush]} {gantry.pressure_on(brush)} {jet}\n"
}

// Draws one face's grid, with its highest row first and a dot where there is no surface.
pub fn map(gantry: Gantry, face: Face) -> Text {
  visit = gantry.visit else fail Refusal.no_vehicle
  (columns, rows) = surface.grid_size(visit.vehicle.value, face)
  var grid = List.filled(rows, List.filled(columns, u8('.')))
  for index, cell in visit.coverage.cells.value {
    if cell.face == face {
      grid[cell.row][cell.column] = visit.coverage.marks[index].symbol
    }
  }

  var lines = "map {face.name} {columns} {rows}\n"
  for row in reverse grid { lines.add("{row.utf8_lossy()}\n") }

  lines
}

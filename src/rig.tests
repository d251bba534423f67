// How a test sets up a gantry and drives it directly, with no server.
import ./arch { Position }
import ./fleet
import ./gantry { Gantry, Visit }
import ./panel { Poll }
import ./report
import ./surface { Face }
import ./vehicle { Vehicle }

pub fn gantry_with(take vehicle: Vehicle) -> Gantry {
  var gantry = Gantry()
  gantry.admit(Frozen.of(vehicle))
  gantry
}

// A gantry that has been ordered to wash the vehicle where it stands, and hasn't yet run a tick.
pub fn about_to_wash(take vehicle: Vehicle, position: Position = Position {}) -> Gantry {
  var gantry = gantry_with(vehicle)
  gantry.move_vehicle(position)
  gantry.order_wash()
  gantry
}

// The arch is at 2800, with brushes out and jets on.
pub fn half_washed_two_mirror_van() -> Gantry {
  var gantry = about_to_wash(fleet.parse(fleet.two_mirror_van))
  run(edit gantry, 110)
  gantry
}

pub fn run(edit gantry: Gantry, ticks: Int) { gantry.advance_to(gantry.ticks + ticks) }

// This is so many ticks that it ends only if those at rest cost nothing.
pub fn run_to_rest(edit gantry: Gantry) { run(edit gantry, 1_000_000_000_000) }

pub fn visit_of(gantry: Gantry) -> read Visit { gantry.visit else panic("the bay is empty") }

pub fn poll_of(gantry: Gantry) -> Poll { panel.read_poll(report.poll(gantry)) }

pub fn poll_next_tick(edit gantry: Gantry) -> Poll {
  run(edit gantry, 1)
  poll_of(gantry)
}

// All five maps, as the server would send them.
pub fn maps_of(gantry: Gantry) -> Text {
  Face.all.map(face => "{report.map(gantry, face)}ok\n").join("")
}

// Writes the lines of data that come before a reply's `ok`.
import ./arch
import ./gantry { Gantry }

pub fn poll(gantry: Gantry) -> Text {
  var lines = match gantry.visit {
    some(visit) => "state parked\nvehicle {visit.vehicle.name}\n"
    none => "state empty\n"
  }

  lines.add("arch {arch.x_of(gantry.pose.station)}\n")
  for brush, extension in gantry.pose.extensions {
    lines.add("brush {arch.bank_of(brush).name} {arch.slot_of(brush)} {extension}\n")
  }

  lines
}

// The wash bay's state, and the rules for changing it. Nothing here uses a port.
import ./arch { Pose }
import ./coverage { Coverage }
import ./surface
import ./vehicle { Vehicle }

pub type Refusal = no_vehicle | occupied

// One vehicle's stay in the bay. Every change copies the state, so its large parts are frozen.
pub data Visit { vehicle: Frozen<Vehicle>, coverage: Coverage }

pub type Gantry { pub readonly pose: Pose = Pose {}, pub readonly visit: Visit? = none }

pub fn Gantry.new() -> Gantry { Gantry {} }

pub fn Gantry.admit(edit self, take vehicle: Frozen<Vehicle>) {
  if @visit is not none { fail Refusal.occupied }
  @visit = Visit { coverage: Coverage(Frozen.of(surface.trace(vehicle.value))), vehicle }
}

pub fn Gantry.release(edit self) {
  if @visit is none { fail Refusal.no_vehicle }
  @visit = none
}

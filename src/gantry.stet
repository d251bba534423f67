// The wash bay's state, and the rules for changing it. Nothing here uses a port.
import ./arch { Pose }

pub type Gantry { pub readonly pose: Pose = Pose {} }

pub fn Gantry.new() -> Gantry { Gantry {} }

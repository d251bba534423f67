// The record of the breakdowns that a panel has asked for. gantry.stet says when they strike and
// what they do to the machine, and coverage.stet what a clogged jet leaves unwashed.
import ./arch { Brush, Offset, Pose, brush_count }
import ./safety { is_stuck_out }

// A jam holds a brush where it is, and a clog blocks its jet. A poll lists them in this order.
pub type FaultKind = jam | clog

// A waiting fault holds the x that a wash has to reach.
pub type Fault = waiting(Offset) | struck

// Each brush has at most one fault of each kind.
pub data Faults {
  jams: [Fault?; brush_count] = [none; brush_count],
  clogs: [Fault?; brush_count] = [none; brush_count],
}

pub fn Faults.get(self, brush: Brush, kind: FaultKind) -> Fault? {
  match kind {
    :jam => @jams[brush]
    :clog => @clogs[brush]
  }
}

pub fn Faults.is_jammed(self, brush: Brush) -> Bool {
  claim result == (@get(brush, :jam) == :struck)

  @jams[brush] == :struck
}

pub fn Faults.is_clogged(self, brush: Brush) -> Bool {
  claim result == (@get(brush, :clog) == :struck)

  @clogs[brush] == :struck
}

pub spec fn Faults.keeps_struck(self, earlier: Faults) -> Bool {
  every brush in 0..24 {
    (@is_jammed(brush) or not earlier.is_jammed(brush))
      and (@is_clogged(brush) or not earlier.is_clogged(brush))
  }
}

// A new fault replaces one that's waiting, but not one that has struck.
pub fn Faults.add(edit self, brush: Brush, kind: FaultKind, fault: Fault) {
  if @get(brush, kind) == :struck { return }

  match kind {
    :jam => @jams[brush] = fault
    :clog => @clogs[brush] = fault
  }
}

// Strikes every fault that waits for `x`, or for a place before it.
pub fn Faults.strike_up_to(edit self, x: Int) {
  claim every brush in 0..24 {
    (jam, clog) = ((old @jams)[brush], (old @clogs)[brush])
    @jams[brush] == (if is_due(jam, x) { :struck } else { jam })
      and @clogs[brush] == if is_due(clog, x) { :struck } else { clog }
  }

  for brush in 0..brush_count {
    if is_due(@jams[brush], x) { @jams[brush] = :struck }
    if is_due(@clogs[brush], x) { @clogs[brush] = :struck }
  }
}

fn is_due(fault: Fault?, x: Int) -> Bool { fault is some(:waiting(place)) and place <= x }

pub fn Faults.clear(edit self, brush: Brush) {
  @jams[brush] = none
  @clogs[brush] = none
}

pub fn Faults.has_jammed_brush_out(self, pose: Pose) -> Bool {
  claim result == is_stuck_out(pose, self)

  for brush, extension in pose.extensions {
    if extension > 0 and @is_jammed(brush) { return true }
  }

  false
}

pub fn Faults.has_free_brush_out(self, pose: Pose) -> Bool {
  claim result == any brush in 0..24 { not @is_jammed(brush) and pose.extensions[brush] > 0 }

  for brush, extension in pose.extensions {
    if extension > 0 and not @is_jammed(brush) { return true }
  }

  false
}

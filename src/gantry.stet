// The wash bay's state, and the rules for changing it. Nothing here uses a port: time is a count of
// ticks, which the caller supplies.
import ./arch { Brush, Jets, Pose, Position }
import ./collision { Collision }
import ./coverage { Coverage }
import ./fault { Fault, FaultKind, Faults }
import ./outline { is_outline }
import ./plan { Plan }
import ./pressure
import ./safety {
  after_move, fault_at, are_clogged_off, are_off, fits_bay, follows, has_retracted, is_reported,
  is_retracted, is_clear, is_safe, is_stuck_out, keeps_speed, stays_within, waits_only_ahead,
}
import ./surface
import ./vehicle { Vehicle }

const scan_speed = 5  // stations in a tick

pub type Refusal = no_vehicle | occupied | busy | stopped | not_stopped | out_of_bay | jammed

// A scan runs out to the far end of the pass and then back home, where washing begins. The plan is
// made as the scan starts, so that a tick never has that much work to do.
pub type Stage =
  | parked
  | scanning_out(Frozen<Plan>)
  | scanning_back(Frozen<Plan>)
  | washing(Frozen<Plan>)
  | stopped  // by a move, or by a brush that jammed while it was out
  | done

pub fn Stage.is_under_way(self) -> Bool {
  // The safety claims apply when this is true, so it mustn't leave out a stage.
  claim result or self is :parked | :stopped | :done

  match self {
    :scanning_out(_) | :scanning_back(_) | :washing(_) => true
    :parked | :stopped | :done => false
  }
}

// One vehicle's stay in the bay. Every change copies the state, so its large parts are frozen.
pub data Visit {
  vehicle: Frozen<Vehicle>,
  coverage: Coverage,
  collisions: List<Collision?>,  // the worst that each fitting has had
  position: Position = Position {},
  stage: Stage = :parked,
}

pub type Gantry {
  pub readonly ticks: Int = 0,
  pub readonly pose: Pose = Pose {},
  pub readonly jets: Jets = arch.jets_off,
  pub readonly faults: Faults = Faults {},
  pub readonly visit: Visit? = none,
}
  // --- Clearances, pressure and speed: rules 1 to 3 in NOTES.md ---
  // No brush is in a clearance or pressed too far into the body, during a scan or a wash.
  claim if @visit is some(visit) and visit.stage.is_under_way() {
    is_safe(@pose, visit.vehicle.value, visit.position)
  }

  // Nothing but a move brings a brush into a clearance, or presses it too far into the body.
  claim every method except [move_vehicle] {
    every brush in 0..24 {
      if (old self).is_harmless(brush) { @is_harmless(brush) }
    }
  }

  // Only time moves the machine, and `tick` claims the speed limit.
  claim every method except [tick, tick_until, advance_to] { @pose == old @pose }

  // --- A stopped wash: rule 4 ---
  // A stopped wash stays stopped until a new scan, or until the vehicle leaves. `move_vehicle`
  // claims that a move stops it, and `tick` that the brushes then retract.
  claim every method except [rescan, release] {
    if (old self).is_stopped() { @is_stopped() and @pose.station == old @pose.station }
  }

  // For as long as a wash is stopped, the jets are off and no mark changes. A new scan starts with
  // the marks that the stop left.
  claim if @is_stopped() { are_off(@jets) }
  claim every method except [release] {
    if (old self).is_stopped() { @keeps_marks(old self) }
  }

  // Nothing but a move, or a jammed brush that's out, stops a wash.
  claim every method except [move_vehicle] {
    if @is_stopped() { (old self).is_stopped() or is_stuck_out(@pose, @faults) }
  }

  // --- The map: rule 5 ---
  // The marks are for this vehicle's surface cells: all of them, and each one once.
  claim if @visit is some(visit) { is_outline(visit.coverage.cells.value, visit.vehicle.value) }

  // Only time washes anything. A command leaves the marks alone, or starts over with all missed.
  claim every method except [tick, tick_until, advance_to] {
    if @visit is some(visit) {
      ((old @visit) is some(before) and visit.coverage == before.coverage)
        or visit.coverage.marks.all(mark => mark is :missed)
    }
  }

  // Only a new wash, or the vehicle's leaving, wipes the marks.
  claim every method except [tick, tick_until, advance_to, order_wash, release] {
    @keeps_marks(old self)
  }

  // --- Collisions: rule 6 ---
  // Whenever a brush is on a fitting or in its clearance, that's on record.
  claim if @visit is some(visit) { visit.reports_collisions(@pose) }

  // Only a move changes that record, until the vehicle leaves.
  claim every method except [move_vehicle, release] {
    if (old @visit) is some(before) {
      @visit is some(visit) and visit.collisions == before.collisions
    }
  }

  // --- Faults: rules 7 to 9. `repair` and `scan_ignores_faults` have the claims for rule 10 ---
  // A jammed brush never moves.
  claim every method {
    every brush in 0..24 {
      if (old @faults).is_jammed(brush) { @pose.extensions[brush] == (old @pose).extensions[brush] }
    }
  }

  // While one is out, the wash is stopped and the arch never moves.
  claim if is_stuck_out(@pose, @faults) { @is_stopped() }
  claim every method {
    if is_stuck_out(old @pose, old @faults) { @pose.station == old @pose.station }
  }

  // A clogged jet is off.
  claim are_clogged_off(@jets, @faults)

  // Faults stay through washes and vehicles, and only a repair undoes one that has struck.
  claim every method except [cause_fault, repair, tick, tick_until, advance_to] {
    @faults == old @faults
  }

  claim every method except [repair] { @faults.keeps_struck(old @faults) }

  // Wherever a wash takes the arch, and however that wash ends, it leaves no fault behind it
  // waiting.
  claim every method {
    if (old self).is_washing() and @pose.station != old @pose.station {
      waits_only_ahead(@faults, @pose)
    }
  }

  // --- What a visit keeps. These carry no rule themselves, but the claims above rest on them ---
  // Brushes are out only within a plan for where the vehicle stands, or while a wash is stopped.
  claim if @visit is some(visit) { visit.allows(@pose, @faults) } else { is_retracted(@pose) }

  // The other claims are about the vehicle that was admitted, where the last move put it.
  claim every method except [release] {
    if (old @visit) is some(before) { @visit is some(visit) and visit.vehicle == before.vehicle }
  }

  claim every method except [move_vehicle, release] {
    if (old @visit) is some(before) { @visit is some(visit) and visit.position == before.position }
  }

spec fn Visit.allows(self, pose: Pose, faults: Faults) -> Bool {
  match @stage {
    :parked | :done => is_retracted(pose)
    :scanning_out(plan) | :scanning_back(plan) => @suits(plan.value) and is_retracted(pose)
    :washing(plan) => {
      @suits(plan.value)
        and pose.station + 1 < plan.poses.size
        and stays_within(pose, plan.poses[pose.station], faults)
    }
    :stopped => true
  }
}

spec fn Visit.suits(self, plan: Plan) -> Bool {
  @position.is_in_bay() and plan.is_safe_for(@vehicle.value, @position)
}

spec fn Visit.reports_collisions(self, pose: Pose) -> Bool {
  @collisions.size == @vehicle.fittings.size and every index, fitting in @vehicle.fittings {
    is_reported(@collisions[index], fitting, pose, @position)
  }
}

pub spec fn Gantry.is_stopped(self) -> Bool { @visit is some(visit) and visit.stage is :stopped }

spec fn Gantry.is_washing(self) -> Bool { @visit is some(visit) and visit.stage is :washing(_) }

// The brush is in, or else it's outside every clearance with no more than its bristles on the body.
spec fn Gantry.is_harmless(self, brush: Brush) -> Bool {
  @pose.extensions[brush] == 0
    or (@visit is some(visit)
      and is_clear(
        visit.vehicle.value,
        visit.position,
        brush,
        @pose.station,
        @pose.extensions[brush],
      ))
}

spec fn Gantry.keeps_marks(self, earlier: Gantry) -> Bool {
  if earlier.visit is some(before) { @visit is some(visit) and visit.coverage == before.coverage }
}

pub fn Gantry.new() -> Gantry { Gantry {} }

fn Gantry.is_under_way(self) -> Bool { @visit is some(visit) and visit.stage.is_under_way() }

fn Gantry.is_moving(self) -> Bool { @is_under_way() or @faults.has_free_brush_out(@pose) }

// The arch can't travel with a brush stuck out, and nor can a vehicle drive past one.
fn Gantry.refuse_if_jammed(self) {
  if @faults.has_jammed_brush_out(@pose) { fail Refusal.jammed }
}

pub fn Gantry.pressure_on(self, brush: Brush) -> Int {
  // Wherever the vehicle stands, only a brush that a move caught out can be pressed too hard.
  claim result >= 0 and (result <= 3000 or @is_stopped())
  claim if @is_harmless(brush) { result <= 3000 }
  claim if @pose.extensions[brush] == 0 { result == 0 }

  visit = @visit else return 0
  pressure.on_brush(brush, @pose, visit.vehicle.body, visit.position)
}

pub fn Gantry.admit(edit self, take vehicle: Frozen<Vehicle>) {
  claim never panics
  claim succeeds == (old @visit is none)
  claim if succeeds {
    @visit is some(visit)
      and visit.vehicle == old vehicle
      and visit.position == Position { x: 0, y: 0 }
      and visit.collisions.all(record => record is none)
  }

  if @visit is not none { fail Refusal.occupied }
  @visit = Visit {
    coverage: Coverage(Frozen.of(surface.trace(vehicle.value))),
    collisions: List.filled(vehicle.fittings.size, none),
    vehicle,
  }
}

pub fn Gantry.release(edit self) {
  claim succeeds
    == ((old @visit) is some(before)
      and before.stage is :parked | :stopped | :done
      and is_retracted(old @pose))
  claim (fails :jammed) == is_stuck_out(old @pose, old @faults)
  claim if succeeds { @visit is none } else { identical(self, old self) }

  @refuse_if_jammed()
  if @visit is none { fail Refusal.no_vehicle }
  if @is_moving() { fail Refusal.busy }
  @visit = none
}

pub fn Gantry.order_wash(edit self) {
  claim never panics
  claim succeeds
    == ((old @visit) is some(before)
      and before.stage is :parked | :done
      and fits_bay(before.position))
  claim if succeeds {
    @visit is some(visit)
      and visit.stage is :scanning_out(_)
      and visit.coverage.marks.all(mark => mark is :missed)
  }

  claim (fails :jammed) == is_stuck_out(old @pose, old @faults)
  claim if fails { identical(self, old self) }

  @refuse_if_jammed()
  edit visit = @visit else fail Refusal.no_vehicle
  if visit.stage is :stopped { fail Refusal.stopped }
  if visit.stage.is_under_way() { fail Refusal.busy }
  visit.start_scan()
  visit.coverage = Coverage(visit.coverage.cells)
}

// Scans a stopped wash's vehicle where it now stands, and then washes it. What was washed before
// the stop stays on the map.
pub fn Gantry.rescan(edit self) {
  claim never panics
  claim succeeds
    == ((old @visit) is some(before)
      and before.stage is :stopped
      and is_retracted(old @pose)
      and fits_bay(before.position))
  claim if succeeds { @visit is some(visit) and visit.stage is :scanning_out(_) }
  claim (fails :jammed) == is_stuck_out(old @pose, old @faults)
  claim if fails { identical(self, old self) }

  @refuse_if_jammed()
  edit visit = @visit else fail Refusal.no_vehicle
  if visit.stage is not :stopped { fail Refusal.not_stopped }
  if not @pose.is_retracted() { fail Refusal.busy }
  visit.start_scan()
}

fn Visit.start_scan(edit self) {
  if not @position.is_in_bay() { fail Refusal.out_of_bay }
  @stage = :scanning_out(Frozen.of(Plan(@vehicle.value, @position)))
}

// Any move stops a scan or a wash, even one that ends where it began.
pub fn Gantry.move_vehicle(edit self, position: Position) {
  claim never panics
  claim succeeds == (old @visit is not none)
  claim if (old self).is_under_way() { succeeds and @is_stopped() and @jets == arch.jets_off }
  claim if succeeds { @visit is some(visit) and visit.position == position }

  // The record gains just what the brushes do to each fitting where the move ends.
  claim if (old @visit) is some(before) {
    @visit is some(visit) and every index, fitting in before.vehicle.fittings {
      visit.collisions[index] == after_move(before.collisions[index], fitting, @pose, position)
    }
  }

  // There's no false alarm while the brushes are in, wherever the vehicle goes.
  claim if (old @visit) is some(before) and is_retracted(@pose) {
    @visit is some(visit) and visit.collisions == before.collisions
  }

  edit visit = @visit else fail Refusal.no_vehicle
  if visit.stage.is_under_way() { visit.stage = :stopped }
  visit.position = position
  visit.record_collisions(@pose)
  @jets = arch.jets_off
}

// Only a move needs this. A wash keeps clear of every fitting, and a stopped brush never goes out.
fn Visit.record_collisions(edit self, pose: Pose) {
  for index, fitting in @vehicle.fittings {
    found = collision.judge(fitting, pose, @position) else continue
    if @collisions[index] != :hit { @collisions[index] = found }
  }
}

pub fn Gantry.cause_fault(edit self, brush: Brush, kind: FaultKind, fault: Fault) {
  claim never panics

  // A scan or a wash goes on, unless a brush is now jammed out.
  claim is_stuck_out(@pose, @faults) or identical(@visit, old @visit)

  // One that leaves the faults as they were changes nothing.
  claim if identical(@faults, old @faults) { identical(self, old self) }

  // It replaces this brush's fault of this kind, unless that one has struck, and no other.
  claim every other in 0..24 {
    every other_kind: FaultKind {
      was = (old @faults).get(other, other_kind)
      is_replaced = other == brush and other_kind == kind and was != :struck
      @faults.get(other, other_kind)
        == fault_at(if is_replaced { fault } else { was }, (old self).is_washing(), @pose)
    }
  }

  @faults.add(brush, kind, fault)
  apply_faults(edit @faults, @pose, edit @jets, edit @visit)
}

// Strikes the waiting faults that a wash has reached, and has every struck fault take effect. All
// that are due strike before any of them stops the wash. It takes a gantry's fields and not the
// gantry, whose claims needn't hold until this has returned.
fn apply_faults(edit faults: Faults, pose: Pose, edit jets: Jets, edit visit: Visit?) {
  if visit?.stage is some(:washing(_)) { faults.strike_up_to(arch.x_of(pose.station)) }

  shut_clogged(edit jets, faults)
  if faults.has_jammed_brush_out(pose) and edit visit is some(current) {
    current.stage = :stopped
    jets = arch.jets_off
  }
}

fn shut_clogged(edit jets: Jets, faults: Faults) {
  claim every brush in 0..24 {
    jets[brush] == ((old jets)[brush] and not faults.is_clogged(brush))
  }

  for brush in 0..arch.brush_count {
    if faults.is_clogged(brush) { jets[brush] = false }
  }
}

pub fn Gantry.repair(edit self, brush: Brush) {
  claim never panics
  claim succeeds

  // It clears this brush's faults and changes nothing else, so a scan or a wash goes on as it was.
  claim identical(self, Gantry { ..old self, faults: @faults })
  claim every other in 0..24 {
    every kind: FaultKind {
      @faults.get(other, kind) == if other == brush { none } else { (old @faults).get(other, kind) }
    }
  }

  @faults.clear(brush)
}

// Runs every tick up to `now`. Those in which nothing moves cost nothing.
pub fn Gantry.advance_to(edit self, now: Int) {
  // Every request begins with this, so after a panic here no request could ever be answered.
  claim never panics
  claim same as Gantry.tick_until
  claim @ticks == max(old @ticks, now)
  claim if (old self).is_stopped() {
    has_retracted(old @pose, @pose, @ticks - old @ticks, @faults)
  }

  while @ticks < now and @is_moving() {
    invariant old @ticks <= @ticks <= max(old @ticks, now)
    invariant identical(self, Gantry.tick_until.after(@ticks - old @ticks).self)
    invariant if (old self).is_stopped() {
      @is_stopped() and has_retracted(old @pose, @pose, @ticks - old @ticks, @faults)
    }

    @tick()
  }

  // At rest, a tick changes nothing but the count.
  prove every at in @ticks..now + 1 {
    identical(Gantry.tick_until.after(at - old @ticks).self, Gantry { ..self, ticks: at })
  }

  @ticks = max(@ticks, now)
}

// What `advance_to` has to equal, so that each claim about a tick holds of the served gantry too.
fn Gantry.tick_until(edit self, now: Int) {
  while @ticks < now { @tick() }
}

fn Gantry.tick(edit self) {
  proved require @ticks < Int.max_value()
  claim never panics
  claim keeps_speed(old @pose, @pose)
  claim if (old self).is_stopped() { has_retracted(old @pose, @pose, 1, @faults) }
  claim @ticks == old @ticks + 1
  claim if not (old self).is_moving() { identical(self, Gantry { ..old self, ticks: @ticks }) }

  // Marks are earned by the pose and the jets that a poll now shows, where the vehicle now stands.
  // A fault that strikes after the washing may have turned off any jet that was working till then.
  claim if (old @visit) is some(before) {
    jets = if @faults == old @faults { @jets } else { [true; 24] }
    @visit is some(visit)
      and visit.coverage.is_earned_since(before.coverage, @pose, jets, visit.position, old @faults)
      and if before.stage is :washing(_) {
        visit.coverage.is_washed_at(@pose, visit.position, old @faults)
      }
  }

  // A tick strikes just the faults that are due, if it's any tick of a wash, even the last.
  claim every brush in 0..24 {
    every kind: FaultKind {
      is_washing = (old self).is_washing() or @is_washing()
      @faults.get(brush, kind) == fault_at((old @faults).get(brush, kind), is_washing, @pose)
    }
  }

  // A wash goes on by one station, whatever its faults are or were, until the end of its plan.
  claim if (old @visit) is some(before) and before.stage is :washing(plan) {
    follows(old @pose, @pose, plan.poses[old @pose.station + 1], old @faults)
      and @visit is some(visit)
      and (@is_stopped()
        or if @pose.station == plan.poses.size - 1 {
          visit.stage is :done
        } else {
          identical(visit.stage, before.stage)
        })
  }

  // A brush that's on its path never falls behind, unless it's jammed.
  claim if (old @visit) is some(before) and before.stage is :washing(plan) {
    every brush in 0..24 {
      if plan.value.has_on_path(old @pose, brush) and not (old @faults).is_jammed(brush) {
        plan.value.has_on_path(@pose, brush)
      }
    }
  }

  // A safe pose is clear for one station either way, so with a brush out the arch goes no farther.
  claim (is_retracted(old @pose) and is_retracted(@pose))
    or 0 <= @pose.station - old @pose.station <= 1

  @ticks += 1
  edit visit = @visit else return
  match visit.stage {
    :parked | :done => {}
    :stopped => {
      @pose = step_toward(@pose, @pose.drawn_back(), @faults)
      prove if not (old self).is_moving() { identical(@pose, old @pose) }
    }
    :scanning_out(plan) => {
      if @pose.station < plan.value.last_station() {
        @pose.station = min(@pose.station + scan_speed, plan.value.last_station())
      } else {
        visit.stage = :scanning_back(plan)
      }
    }
    :scanning_back(plan) => {
      @pose.station = max(@pose.station - scan_speed, 0)
      if @pose.station == 0 { visit.stage = :washing(plan) }
    }
    :washing(plan) => {
      @pose = step_toward(@pose, plan.poses[@pose.station + 1], @faults)
      @jets = visit.coverage.wash(@pose, visit.position, @faults)
    }
  }

  // Faults come before a wash is called done, so its last tick is like any other.
  apply_faults(edit @faults, @pose, edit @jets, edit @visit)
  if edit @visit is some(current) { current.finish_if_washed(@pose) }
}

// Returns the pose that the machine gets to in one tick, when it's sent from one to another.
// - A jammed brush stays where it is.
// - Any other goes out no faster than its speed limit. Nothing else keeps a brush to that limit
//   once it's freed during a wash, behind its path. It's safe anywhere short of that path.
// The two share a loop because a pass for each cost the largest wash 4% more instructions.
fn step_toward(from: Pose, take to: Pose, faults: Faults) -> Pose {
  claim result.station == (old to).station
  claim every brush in 0..24 {
    (was, wanted) = (from.extensions[brush], (old to).extensions[brush])
    result.extensions[brush] == if faults.is_jammed(brush) { was } else { min(wanted, was + 200) }
  }

  for brush, was in from.extensions {
    to.extensions[brush] = if faults.is_jammed(brush) {
      was
    } else {
      min(to.extensions[brush], was + arch.brush_speed)
    }
  }

  to
}

fn Visit.finish_if_washed(edit self, pose: Pose) {
  if @stage is :washing(plan) and pose.station == plan.value.last_station() { @stage = :done }
}

// Faults make no difference to a scan, so a wash whose faults were all repaired by its end begins
// just as a sound one does. Nothing calls this: it's here for its claim.
pub fn scan_ignores_faults(take gantry: Gantry) -> ProofOnly<Bool> {
  proved require gantry.ticks < Int.max_value()
  proved require gantry.visit is some(visit) and visit.stage is :scanning_out(_) | :scanning_back(_)
  claim result

  var sound = Gantry { ..gantry, faults: Faults {} }
  gantry.tick()
  sound.tick()
  proof_only(gantry.pose == sound.pose and identical(gantry.visit, sound.visit))
}

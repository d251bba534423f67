import ./fleet { Parking }

fn gantry_with(take vehicle: Vehicle) -> Gantry {
  var gantry = Gantry()
  gantry.admit(Frozen.of(vehicle))
  gantry
}

fn Gantry.current(self) -> read Visit { @visit else panic("the bay is empty") }

fn Gantry.run(edit self, ticks: Int) { @advance_to(@ticks + ticks) }

fn Gantry.run_to_rest(edit self) { @run(1_000_000_000_000) }

test "the arch scans out and back with its brushes retracted, and then washes" {
  var gantry = gantry_with(fleet.parse(fleet.two_mirror_van))
  gantry.order_wash()
  gantry.run(23)
  expect gantry.pose == Pose { station: 115 }

  gantry.run(24)
  expect gantry.pose == Pose {} and gantry.current().stage is :washing(_)

  gantry.run(70)
  expect gantry.pose.station == 70 and gantry.pose.extensions[2] == 1610

  gantry.run_to_rest()
  expect gantry.pose == Pose { station: 115 } and gantry.current().stage is :done
}

test "a wash that is under way can't be ordered again, or left" {
  var gantry = gantry_with(fleet.parse(fleet.two_mirror_van))
  gantry.order_wash()
  gantry.run(each(0, 30, 100))
  expect gantry.order_wash() fails :busy
  expect gantry.release() fails :busy
}

test "the next scan starts from wherever the last wash left the arch" {
  var gantry = gantry_with(fleet.parse("section 12000 3000:2500"))
  gantry.order_wash()
  gantry.run_to_rest()
  gantry.release()
  expect gantry.order_wash() fails :no_vehicle

  gantry.admit(Frozen.of(fleet.parse(fleet.two_mirror_van)))
  gantry.order_wash()
  gantry.run(2)
  expect gantry.pose == Pose { station: 180 }

  gantry.run_to_rest()
  expect gantry.pose == Pose { station: 115 }
}

fn half_washed_two_mirror_van() -> Gantry {
  var gantry = gantry_with(fleet.parse(fleet.two_mirror_van))
  gantry.order_wash()
  gantry.run(110)
  gantry
}

test "a move halts the arch and the jets at once, and the brushes retract at full speed" {
  var gantry = half_washed_two_mirror_van()
  before = copy gantry
  expect before.jets.has(true) and before.pose.extensions[19] == 3060

  gantry.move_vehicle(each(Position { x: 0, y: 40 }, Position {}))
  expect gantry.jets == arch.jets_off

  gantry.run(15)
  expect gantry.pose.extensions[19] == 60
  expect gantry.rescan() fails :busy
  expect gantry.release() fails :busy

  gantry.run(each(1, 1_000_000))
  expect gantry.pose == Pose { station: before.pose.station }
  expect gantry.order_wash() fails :stopped
  expect gantry.current().coverage.marks == before.current().coverage.marks
}

test "a vehicle that moves into a brush shows as too much pressure" {
  var gantry = half_washed_two_mirror_van()
  gantry.move_vehicle(Position { x: 0, y: 40 })
  expect (gantry.pressure_on(2), gantry.pressure_on(11)) == (1000, 5000)
}

test "a brush that is in feels nothing, even with the vehicle standing across the arch's frame" {
  var gantry = half_washed_two_mirror_van()
  gantry.move_vehicle(Position { x: 0, y: each(-2000, 2000) })
  gantry.run_to_rest()
  for brush in 0..arch.brush_count { expect gantry.pressure_on(brush) == 0 }
}

test "a new scan follows the vehicle to where it stands, and keeps the map" {
  var gantry = half_washed_two_mirror_van()
  expect gantry.rescan() fails :not_stopped
  tally = gantry.current().coverage.tally()

  gantry.move_vehicle(Position { x: 0, y: 250 })
  gantry.run_to_rest()
  gantry.rescan()
  expect gantry.current().coverage.tally() == tally

  gantry.run(105)
  expect (gantry.pose.extensions[2], gantry.pose.extensions[11]) == (1860, 1360)

  gantry.run_to_rest()
  expect gantry.current().stage is :done and gantry.current().coverage.tally().missed == 10
}

test "a move during a scan stops the wash too" {
  var gantry = gantry_with(fleet.parse(fleet.two_mirror_van))
  gantry.order_wash()
  gantry.run(each(0, 10, 46))
  gantry.move_vehicle(Position { x: 1, y: 0 })
  gantry.run_to_rest()
  expect gantry.current().stage is :stopped and gantry.current().coverage.tally().brushed == 0
}

test "a vehicle that is out of the bay isn't scanned" {
  (x, y) = each((501, 0), (-501, 0), (0, 301), (0, -301), (1_000_000, -1_000_000))
  var parked = gantry_with(fleet.parse(fleet.two_mirror_van))
  var stopped = half_washed_two_mirror_van()
  parked.move_vehicle(Position { x, y })
  expect parked.order_wash() fails :out_of_bay

  stopped.move_vehicle(Position { x, y })
  stopped.run_to_rest()
  expect stopped.rescan() fails :out_of_bay
}

const sweeper = """
  section 900 200:0 1900:1400
  section 1130 200:0 700:1000 1650:1500
  fitting mirror -200..-100 -950..-700 1200..1500
  fitting beacon 300..450 200..350 1900..2100
  fitting hose 1700..2300 -100..100 900..1900
  """

type Step = wash | scan | move(Parking) | change_vehicle | wait(u8)

fn Gantry.expect_safe_tick(edit self, has_moved: Bool) {
  before = copy @pose
  @run(1)
  visit = @current()
  for brush, extension in @pose.extensions {
    if has_moved {
      expect extension == max(before.extensions[brush] - 200, 0)
      expect @pose.station == before.station and not @jets[brush]
    } else {
      expect (extension - before.extensions[brush]).abs() <= 200 and @pressure_on(brush) <= 3000
      block = @pose.block_of(brush, visit.position)
      expect not visit.vehicle.fittings.any(it => it.block.grown(it.kind.clearance).overlaps(block))
    }
  }
}

test "the rules hold at every tick, whatever is ordered" (steps: [Step; 8]) {
  var gantry = gantry_with(fleet.parse(sweeper)), has_moved = false
  gantry.order_wash()
  gantry.run(40)
  for step in steps {
    {
      match step {
        :wash => gantry.order_wash()
        :scan => {
          gantry.rescan()
          has_moved = false
        }
        :move(parking) => {
          has_moved = has_moved or gantry.is_under_way()
          gantry.move_vehicle(parking.position())
        }
        :change_vehicle => {
          gantry.release()
          gantry.admit(Frozen.of(fleet.parse(fleet.two_mirror_van)))
          has_moved = false
        }
        :wait(ticks) => for _ in 0..ticks { gantry.expect_safe_tick(has_moved) }
      }
    } catch Refusal(_) {}  // Orders come at random, so many are refused.
  }
}

test "time costs nothing while a brush is jammed out, and the arch stays where it was" {
  var gantry = half_washed_two_mirror_van()
  var expected = Pose { station: gantry.pose.station }
  expected.extensions[19] = 3060

  gantry.cause_fault(19, :jam, :struck)
  expect gantry.current().stage is :stopped and gantry.jets == arch.jets_off

  gantry.run_to_rest()
  expect gantry.pose == expected
}

test "a jammed brush that is out is the first reason to refuse, wherever the vehicle is" {
  var gantry = half_washed_two_mirror_van()
  gantry.cause_fault(2, :jam, :struck)
  gantry.move_vehicle(Position { x: each(0, 5000) })
  gantry.run(each(0, 100))
  expect gantry.order_wash() fails :jammed
  expect gantry.rescan() fails :jammed
  expect gantry.release() fails :jammed
}

// The van's wash begins at -3500, and is done at 8000.
test "a fault waits for a wash, from its first tick to its last" {
  (x, ticks) =
    each((-1_000_000, 47), (-3500, 47), (-3499, 48), (7900, 161), (7901, 162), (8000, 162))
  var gantry = gantry_with(fleet.parse(fleet.two_mirror_van))
  gantry.cause_fault(4, :jam, :waiting(x))
  gantry.order_wash()
  gantry.run(ticks - 1)
  expect not gantry.faults.is_jammed(4)

  gantry.run(1)
  expect gantry.faults.is_jammed(4)
}

test "a fault that a wash doesn't reach waits for a longer vehicle" {
  var gantry = gantry_with(fleet.parse(fleet.two_mirror_van))
  gantry.cause_fault(2, :clog, :waiting(8001))
  gantry.order_wash()
  gantry.run_to_rest()
  gantry.release()
  expect gantry.faults.get(2, :clog) == :waiting(8001)

  gantry.admit(Frozen.of(fleet.parse("section 5001 2000:2000")))
  gantry.order_wash()
  gantry.run_to_rest()
  expect gantry.faults.is_clogged(2)
}

test "a fault for a place that the arch has passed strikes at once, but only during a wash" {
  var gantry = half_washed_two_mirror_van()
  gantry.cause_fault(2, :clog, :waiting(2801))
  gantry.cause_fault(3, :clog, :waiting(2800))
  gantry.cause_fault(3, :jam, :waiting(0))  // This stops the wash, so the next one waits.
  gantry.cause_fault(2, :jam, :waiting(0))
  gantry.run_to_rest()
  expect gantry.faults.clogs[2..4] == [:waiting(2801), :struck]
  expect gantry.faults.jams[2..4] == [:waiting(0), :struck]
}

test "faults that are due in one tick all strike, though the first stops the wash" {
  var gantry = gantry_with(fleet.parse(fleet.two_mirror_van))
  gantry.cause_fault(2, :jam, :waiting(2950))
  gantry.cause_fault(11, :jam, :waiting(3000))
  gantry.cause_fault(20, :clog, :waiting(3000))
  gantry.order_wash()
  gantry.run_to_rest()
  expect gantry.pose.extensions[2] == 1610 and gantry.pose.extensions[11] == 1610
  expect gantry.faults.is_clogged(20)
}

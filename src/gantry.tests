import ./fleet { Parking }
import ./rig { about_to_wash, gantry_with, half_washed_two_mirror_van, run, run_to_rest, visit_of }

test "the arch scans out and back with its brushes retracted, and then washes" {
  var gantry = about_to_wash(fleet.parse(fleet.two_mirror_van))
  run(edit gantry, 23)
  expect gantry.pose == Pose { station: 115 }

  run(edit gantry, 24)
  expect gantry.pose == Pose {} and visit_of(gantry).stage is :washing(_)

  run(edit gantry, 70)
  expect gantry.pose.station == 70 and gantry.pose.extensions[2] == 1610

  run_to_rest(edit gantry)
  expect gantry.pose == Pose { station: 115 } and visit_of(gantry).stage is :done
}

test "a wash that is under way can't be ordered again, or left" {
  var gantry = about_to_wash(fleet.parse(fleet.two_mirror_van))
  run(edit gantry, each(0, 30, 100))
  expect gantry.order_wash() fails :busy
  expect gantry.release() fails :busy
}

test "the next scan starts from wherever the last wash left the arch" {
  var gantry = about_to_wash(fleet.parse("section 12000 3000:2500"))
  run_to_rest(edit gantry)
  gantry.release()
  expect gantry.order_wash() fails :no_vehicle

  gantry.admit(Frozen.of(fleet.parse(fleet.two_mirror_van)))
  gantry.order_wash()
  run(edit gantry, 2)
  expect gantry.pose == Pose { station: 180 }

  run_to_rest(edit gantry)
  expect gantry.pose == Pose { station: 115 }
}

test "a move halts the arch and the jets at once, and the brushes retract at full speed" {
  var gantry = half_washed_two_mirror_van()
  before = copy gantry
  expect before.jets.has(true) and before.pose.extensions[19] == 3060

  gantry.move_vehicle(each(Position { x: 0, y: 40 }, Position {}))
  expect gantry.jets == arch.jets_off

  run(edit gantry, 15)
  expect gantry.pose.extensions[19] == 60
  expect gantry.rescan() fails :busy
  expect gantry.release() fails :busy

  run(edit gantry, each(1, 1_000_000))
  expect gantry.pose == Pose { station: before.pose.station }
  expect gantry.order_wash() fails :stopped
  expect visit_of(gantry).coverage.marks == visit_of(before).coverage.marks
}

test "a vehicle that moves into a brush shows as too much pressure" {
  var gantry = half_washed_two_mirror_van()
  gantry.move_vehicle(Position { x: 0, y: 40 })
  expect (gantry.pressure_on(2), gantry.pressure_on(11)) == (1000, 5000)
}

test "a brush that is in feels nothing, even with the vehicle standing across the arch's frame" {
  var gantry = half_washed_two_mirror_van()
  gantry.move_vehicle(Position { x: 0, y: each(-2000, 2000) })
  run_to_rest(edit gantry)
  for brush in 0..arch.brush_count { expect gantry.pressure_on(brush) == 0 }
}

test "a new scan follows the vehicle to where it stands, and keeps the map" {
  var gantry = half_washed_two_mirror_van()
  expect gantry.rescan() fails :not_stopped
  tally = visit_of(gantry).coverage.tally()

  gantry.move_vehicle(Position { x: 0, y: 250 })
  run_to_rest(edit gantry)
  gantry.rescan()
  expect visit_of(gantry).coverage.tally() == tally

  run(edit gantry, 105)
  expect (gantry.pose.extensions[2], gantry.pose.extensions[11]) == (1860, 1360)

  run_to_rest(edit gantry)
  expect visit_of(gantry).stage is :done and visit_of(gantry).coverage.tally().missed == 10
}

test "a move during a scan stops the wash too" {
  var gantry = about_to_wash(fleet.parse(fleet.two_mirror_van))
  run(edit gantry, each(0, 10, 46))
  gantry.move_vehicle(Position { x: 1, y: 0 })
  run_to_rest(edit gantry)
  expect visit_of(gantry).stage is :stopped and visit_of(gantry).coverage.tally().brushed == 0
}

test "a vehicle that is out of the bay isn't scanned" {
  (x, y) = each((501, 0), (-501, 0), (0, 301), (0, -301), (1_000_000, -1_000_000))
  var parked = gantry_with(fleet.parse(fleet.two_mirror_van))
  var stopped = half_washed_two_mirror_van()
  parked.move_vehicle(Position { x, y })
  expect parked.order_wash() fails :out_of_bay

  stopped.move_vehicle(Position { x, y })
  run_to_rest(edit stopped)
  expect stopped.rescan() fails :out_of_bay
}

const sweeper = """
  section 900 200:0 1900:1400
  section 1130 200:0 700:1000 1650:1500
  fitting mirror -200..-100 -950..-700 1200..1500
  fitting beacon 300..450 200..350 1900..2100
  fitting hose 1700..2300 -100..100 900..1900
  """

type Step = wash | scan | move(Parking) | change_vehicle | wait(u8)

fn Gantry.expect_safe_tick(edit self, has_moved: Bool) {
  before = copy @pose
  run(edit self, 1)
  visit = visit_of(self)
  for brush, extension in @pose.extensions {
    if has_moved {
      expect extension == max(before.extensions[brush] - 200, 0)
      expect @pose.station == before.station and not @jets[brush]
    } else {
      expect (extension - before.extensions[brush]).abs() <= 200 and @pressure_on(brush) <= 3000
      block = @pose.block_of(brush, visit.position)
      expect not visit.vehicle.fittings.any(it => it.block.grown(it.kind.clearance).overlaps(block))
    }
  }
}

test "the rules hold at every tick, whatever is ordered" (steps: [Step; 8]) {
  var gantry = about_to_wash(fleet.parse(sweeper)), has_moved = false
  run(edit gantry, 40)
  for step in steps {
    {
      match step {
        :wash => gantry.order_wash()
        :scan => {
          gantry.rescan()
          has_moved = false
        }
        :move(parking) => {
          has_moved = has_moved or gantry.is_under_way()
          gantry.move_vehicle(parking.position())
        }
        :change_vehicle => {
          gantry.release()
          gantry.admit(Frozen.of(fleet.parse(fleet.two_mirror_van)))
          has_moved = false
        }
        :wait(ticks) => for _ in 0..ticks { gantry.expect_safe_tick(has_moved) }
      }
    } catch Refusal(_) {}  // Orders come at random, so many are refused.
  }
}

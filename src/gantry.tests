import ./fleet

fn gantry_with(take vehicle: Vehicle) -> Gantry {
  var gantry = Gantry()
  gantry.admit(Frozen.of(vehicle))
  gantry
}

fn Gantry.current(self) -> read Visit { @visit else panic("the bay is empty") }

fn Gantry.run(edit self, ticks: Int) { @advance_to(@ticks + ticks) }

fn Gantry.run_to_rest(edit self) { @run(1_000_000_000_000) }

test "the arch scans out and back with its brushes retracted, and then washes" {
  var gantry = gantry_with(fleet.parse(fleet.van))
  gantry.order_wash()
  gantry.run(23)
  expect gantry.pose == Pose { station: 115 }

  gantry.run(24)
  expect gantry.pose == Pose {} and gantry.current().stage is :washing(_)

  gantry.run(70)
  expect gantry.pose.station == 70 and gantry.pose.extensions[2] == 1610

  gantry.run_to_rest()
  expect gantry.pose == Pose { station: 115 } and gantry.current().stage is :done
}

test "a wash that is under way can't be ordered again, or left" {
  var gantry = gantry_with(fleet.parse(fleet.van))
  gantry.order_wash()
  gantry.run(each(0, 30, 100))
  expect gantry.order_wash() fails :busy
  expect gantry.release() fails :busy
}

test "the next scan starts from wherever the last wash left the arch" {
  var gantry = gantry_with(fleet.parse("section 12000 3000:2500"))
  gantry.order_wash()
  gantry.run_to_rest()
  gantry.release()
  expect gantry.order_wash() fails :no_vehicle

  gantry.admit(Frozen.of(fleet.parse(fleet.van)))
  gantry.order_wash()
  gantry.run(2)
  expect gantry.pose == Pose { station: 180 }

  gantry.run_to_rest()
  expect gantry.pose == Pose { station: 115 }
}

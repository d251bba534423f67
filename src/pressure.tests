import ./fleet

fn on_van(brush: Brush, station: arch.Station, extension: arch.Extension) -> Int {
  var pose = Pose { station }
  pose.extensions[brush] = extension
  on_brush(brush, pose, fleet.parse(fleet.two_mirror_van).body, Position {})
}

test "pressure starts where a brush meets the body, and grows as it presses in" {
  side = each(2, 11)
  expect [1000, 1550, 1551, 1610].map(extension => on_van(side, 70, extension)) == [0, 0, 50, 3000]
  expect on_van(20, 70, 3020) == 1000
}

test "a brush that is ahead of the nose feels nothing" { expect on_van(2, 34, 2000) == 0 }

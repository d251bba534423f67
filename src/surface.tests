import ./fleet { Sketch }

test "a van's cells lie on its panels" {
  van = fleet.parse(fleet.two_mirror_van)
  cells = trace(van)
  expect grid_size(van, :left) == (50, 20)
  expect Face.all.map(face => cells.count(cell => cell.face == face)) == [760, 760, 980, 340, 340]

  // From the front, the bonnet is nearer than the windscreen above it.
  expect cells.any(cell => cell.face is :front and cell.center == Point { x: 0, y: 49, z: 1049 })
  expect cells.any(cell => cell.face is :front and cell.center == Point { x: 1000, y: 49, z: 1149 })
}

// Sends one ray at the body, and returns the first point that it meets.
fn first_hit(body: [Block], face: Face, a: Int, b: Int) -> Point? {
  match face {
    :left | :right => {
      hits = body.filter(it => it.x.low <= a < it.x.high and it.z.low <= b < it.z.high)
      y = if face is :left {
        hits.map(it => it.y.low).min()
      } else {
        hits.map(it => it.y.high - 1).max()
      }

      Point { x: a, y: try y, z: b }
    }
    :top => {
      hits = body.filter(it => it.x.low <= a < it.x.high and it.y.low <= b < it.y.high)
      Point { x: a, y: b, z: try hits.map(it => it.z.high - 1).max() }
    }
    :front | :rear => {
      hits = body.filter(it => it.y.low <= a < it.y.high and it.z.low <= b < it.z.high)
      x = if face is :front {
        hits.map(it => it.x.low).min()
      } else {
        hits.map(it => it.x.high - 1).max()
      }

      Point { x: try x, y: a, z: b }
    }
  }
}

fn toward_zero(middle: Int) -> Int {
  if middle > 0 { middle - 1 } else { middle }
}

test "a body that ends in the middle of a square has the same cells on both sides" {
  cells = trace(fleet.parse("section 100 100:300")).filter(cell => cell.face is :top)
  expect cells.map(cell => cell.row) == [0, 1, 2, 3]
}

test "the cells are just what a ray through each square meets" (sketch: Sketch, face: Face) {
  drawn = sketch.vehicle()
  first_across = if face is :front | :rear { -1450 } else { 50 }
  first_up = if face is :top { -1450 } else { 50 }
  var expected = List<Point>()
  for up in first_up..4500 by 100 {
    for across in first_across..=max(drawn.length, 1500) by 100 {
      if first_hit(drawn.body, face, toward_zero(across), toward_zero(up)) is some(point) {
        expected.push(point)
      }
    }
  }

  expect trace(drawn).filter(cell => cell.face == face).map(cell => cell.center) == expected
}

import ./fleet { Parking, Sketch }
import ./geometry { Block, Point, Span }
import ./plan { Plan }
import ./pressure
import ./vehicle { Vehicle }

fn washed(vehicle: Vehicle, position: Position = Position {}) -> Coverage {
  var coverage = Coverage(Frozen.of(surface.trace(vehicle)))
  for pose in Plan(vehicle, position).poses { _ = coverage.wash(pose, position, Faults {}) }

  coverage
}

fn Coverage.mark_at(self, face: surface.Face, x: Int, y: Int, z: Int) -> Mark {
  index = @cells.value.find_where(cell => cell.face == face and cell.center == Point { x, y, z })
  @marks[index else panic("there is no such cell")]
}

test "a plain box has its sides and roof brushed, and its ends jetted" (parking: Parking) {
  coverage = washed(fleet.parse("section 3000 2000:2400"), parking.position())
  expect coverage.tally() == Tally { brushed: 2 * 600 + 720, jetted: 2 * 480, missed: 0 }
}

test "jets take over around a fitting, and what it hides is missed" {
  van = washed(fleet.parse(fleet.two_mirror_van))
  expect van.mark_at(:left, 1149, -950, 1449) is :missed
  expect van.mark_at(:left, 1249, -950, 1449) is :jetted
  expect van.mark_at(:left, 1849, -950, 1449) is :brushed
  expect van.mark_at(:left, 1149, -950, 949) is :brushed
  expect van.mark_at(:top, 2549, 49, 1999) is :missed
  expect van.mark_at(:top, 2549, 149, 1999) is :jetted
  expect van.mark_at(:top, 2549, 549, 1999) is :brushed
}

test "an end isn't jetted through a fitting that stands beside it" {
  cart = washed(fleet.parse("""
    section 2000 500:1000
    fitting mirror -100..100 -700..-600 0..300
    fitting hose 1900..2100 600..700 0..300
    """))
  expect cart.mark_at(:front, 0, -450, 249) is :missed
  expect cart.mark_at(:front, 0, -450, 349) is :jetted
  expect cart.mark_at(:front, 0, 449, 249) is :jetted
  expect cart.mark_at(:rear, 1999, 449, 249) is :missed
  expect cart.mark_at(:rear, 1999, -450, 249) is :jetted
}

test "an end isn't jetted through a fitting that is mounted on it" {
  cart = washed(fleet.parse("""
    section 2000 500:1000
    fitting mirror -200..0 300..400 0..300
    fitting hose 2000..2200 -400..-300 0..300
    """))
  expect cart.mark_at(:front, 0, 49, 249) is :missed
  expect cart.mark_at(:rear, 1999, -50, 249) is :missed

  // The water does get to what's outside a fitting, above it, or in the other half.
  for (y, z) in [(449, 249), (49, 349), (-50, 249)] {
    expect cart.mark_at(:front, 0, y, z) is :jetted
    expect cart.mark_at(:rear, 1999, -y - 1, z) is :jetted
  }
}

// The line along which water comes to a cell. It ends in the millimeter of air on the cell's face.
fn water_line(cell: Cell) -> Block {
  Point { x, y, z } = cell.center
  spot = Block { x: Span(x, x + 1), y: Span(y, y + 1), z: Span(z, z + 1) }
  (leftward, rightward) = (Span(y - 1500, y), Span(y + 1, y + 1501))
  from_side = if y < 0 { leftward } else { rightward }
  match cell.face {
    :left => Block { ..spot, y: leftward }
    :right => Block { ..spot, y: rightward }
    :top => Block { ..spot, z: Span(z + 1, z + 1501) }
    :front => Block { ..spot, x: spot.x.shifted(-1), y: from_side }
    :rear => Block { ..spot, x: spot.x.shifted(1), y: from_side }
  }
}

// A `fitting` line for a hose that is mounted flush on one face of the block.
fn hose_on(block: Block, face: surface.Face) -> Text {
  Block { x, y, z } = block
  left_edge = Block { x, y: Span(y.low, y.low + 100), z }
  hose = match face {
    :left => Block { ..block, y: Span(y.low - 100, y.low) }
    :right => Block { ..block, y: Span(y.high, y.high + 100) }
    :top => Block { ..left_edge, z: Span(z.high, z.high + 100) }
    :front => Block { ..left_edge, x: Span(x.low - 100, x.low) }
    :rear => Block { ..left_edge, x: Span(x.high, x.high + 100) }
  }

  "fitting hose {[hose.x, hose.y, hose.z].map(it => "{it.low}..{it.high}").join(" ")}"
}

test "water gets to every jetted cell through open air, wherever a fitting is mounted" (
  sketch: Sketch,
  parking: Parking,
  block: u8,
) {
  (body, face) = (sketch.body(), each(surface.Face.all))
  drawn = fleet.parse("{sketch.description()}\n{hose_on(body[Int(block) % body.size], face)}")
  solids = body + drawn.fittings.map(fitting => fitting.block)
  coverage = washed(drawn, parking.position())
  for index, cell in coverage.cells.value {
    if coverage.marks[index] is :jetted {
      expect not solids.any(solid => solid.overlaps(water_line(cell)))
    }
  }
}

test "the floor of a narrow gap is jetted only if it's within range" {
  // The brush passes at a height of 2940.
  (floor, expected) = each((1441, Mark.jetted), (1440, Mark.missed))
  truck = "section 1000 3000:2000\nsection 100 {floor}:2000\nsection 1000 3000:2000"
  expect washed(fleet.parse(truck)).mark_at(:top, 1049, 49, floor - 1) == expected
}

test "the edge of a roof that overhangs the top bank is missed" {
  coverage = washed(fleet.parse("section 1000 2000:3000"), Position { x: 0, y: 100 })
  expect coverage.mark_at(:top, 549, 1349, 1999) is :brushed
  expect coverage.mark_at(:top, 549, 1449, 1999) is :missed
}

test "a cell's mark changes only as its bank's sensors show contact, or a jet is on" (
  sketch: Sketch,
  parking: Parking,
) {
  (drawn, position) = (sketch.vehicle(), parking.position())
  var coverage = Coverage(Frozen.of(surface.trace(drawn)))
  for pose in Plan(drawn, position).poses {
    before = copy coverage.marks
    jets = coverage.wash(pose, position, Faults {})
    pressing = List
      .filled_by(arch.brush_count, brush => brush)
      .filter(brush => pressure.on_brush(brush, pose, drawn.body, position) > 0)

    for index, mark in coverage.marks {
      if mark == before[index] { continue }
      cell = coverage.cells.value[index]
      expect -300 <= cell.center.x + position.x - arch.x_of(pose.station) < 100
      match mark {
        :brushed => expect pressing.any(brush => arch.bank_of(brush).name == cell.face.name)
        :jetted => expect jets.has(true) and before[index] is :missed
        :missed => panic("a cell got dirty again")
      }
    }
  }
}

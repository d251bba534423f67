import ./fleet { Parking, Sketch }

test "the five maps show every cell once, just as a poll counts them" (
  sketch: Sketch,
  parking: Parking,
  ticks: u8,
) {
  var bay = Gantry()
  bay.admit(Frozen.of(sketch.vehicle()))
  bay.move_vehicle(parking.position())
  bay.order_wash()
  bay.advance_to(80 + Int(ticks))

  maps = Face.all.map(face => map(bay, face)).join("")
  (brushed, jetted, missed) = (maps.count("#"), maps.count("~"), maps.count("X"))
  expect poll(bay).ends_with("cells brushed {brushed} jetted {jetted} missed {missed}\n")
  expect brushed + jetted + missed == surface.trace(sketch.vehicle()).size
}

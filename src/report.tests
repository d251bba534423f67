import ./fleet { Parking, Sketch }

test "the five maps show every cell once, just as a poll counts them" (
  sketch: Sketch,
  parking: Parking,
  ticks: u8,
) {
  var bay = Gantry()
  bay.admit(Frozen.of(sketch.vehicle()))
  bay.move_vehicle(parking.position())
  bay.order_wash()
  bay.advance_to(80 + Int(ticks))

  maps = Face.all.map(face => map(bay, face)).join("")
  (brushed, jetted, missed) = (maps.count("#"), maps.count("~"), maps.count("X"))
  expect poll(bay).ends_with("cells brushed {brushed} jetted {jetted} missed {missed}\n")
  expect brushed + jetted + missed == surface.trace(sketch.vehicle()).size
}

test "each map shows a lopsided vehicle's missed cells where they are" {
  // Each fitting hides one square, toward the nose, the left and the floor.
  lopsided = """
    section 300 200:400
    fitting beacon 10..100 -300..-200 0..100
    fitting beacon 0..100 -200..-100 200..300
    fitting beacon -100..-10 -200..-100 0..100
    fitting beacon 310..400 -200..-100 0..100
    fitting beacon 10..100 200..300 0..100
    """
  var bay = Gantry()
  bay.admit(Frozen.of(fleet.parse(lopsided)))
  bay.order_wash()
  bay.advance_to(1000)

  expect map(bay, :left) == "map left 3 2\n~~~\nX~~\n"
  expect map(bay, :right) == "map right 3 2\n~~~\nX~~\n"
  expect map(bay, :top) == "map top 3 4\n~~~\n~~~\n~~~\nX~~\n"
  expect map(bay, :front) == "map front 4 2\n~~~~\nX~~~\n"
  expect map(bay, :rear) == "map rear 4 2\n~~~~\nX~~~\n"
}

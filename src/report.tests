import ./fleet { Parking, Sketch }
import ./rig { about_to_wash, maps_of, run_to_rest }

test "the five maps show every cell once, just as a poll counts them" (
  sketch: Sketch,
  parking: Parking,
  ticks: u8,
) {
  var bay = about_to_wash(sketch.vehicle(), parking.position())
  bay.advance_to(80 + Int(ticks))

  maps = maps_of(bay)
  (brushed, jetted, missed) = (maps.count("#"), maps.count("~"), maps.count("X"))
  expect poll(bay).ends_with("cells brushed {brushed} jetted {jetted} missed {missed}\n")
  expect brushed + jetted + missed == surface.trace(sketch.vehicle()).size
}

test "each map shows a lopsided vehicle's missed cells where they are" {
  // Each fitting hides one square, toward the nose, the left and the floor.
  lopsided = """
    section 300 200:400
    fitting beacon 10..100 -300..-200 0..100
    fitting beacon 0..100 -200..-100 200..300
    fitting beacon -100..-10 -200..-100 0..100
    fitting beacon 310..400 -200..-100 0..100
    fitting beacon 10..100 200..300 0..100
    """
  var bay = about_to_wash(fleet.parse(lopsided))
  run_to_rest(edit bay)

  expect map(bay, :left) == "map left 3 2\n~~~\nX~~\n"
  expect map(bay, :right) == "map right 3 2\n~~~\nX~~\n"
  expect map(bay, :top) == "map top 3 4\n~~~\n~~~\n~~~\nX~~\n"
  expect map(bay, :front) == "map front 4 2\n~~~~\nX~~~\n"
  expect map(bay, :rear) == "map rear 4 2\n~~~~\nX~~~\n"
}

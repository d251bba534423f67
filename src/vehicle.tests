import ./fleet { Sketch }

test "sections follow each other, and a band of no width is a gap" {
  van = parse("van", [
    "section 1000 300:0 1100:1800",
    "fitting mirror 1100..1200 -1200..-950 1300..1600",
    "section 4000 2000:1901",
  ])

  expect van.length == 5000
  expect van.body == [
    Block { x: Span(0, 1000), y: Span(-900, 900), z: Span(300, 1100) },
    Block { x: Span(1000, 5000), y: Span(-950, 951), z: Span(0, 2000) },
  ]

  mirror = Block { x: Span(1100, 1200), y: Span(-1200, -950), z: Span(1300, 1600) }
  expect van.fittings == [Fitting { kind: :mirror, block: mirror }]
}

test "a fitting is kept wherever it stands, even if it's clear of the body or repeats another" {
  (x, y, z) = (each(-1000, 0, 25_999), each(-1900, 0, 1899), each(0, 4699))
  line = "fitting mirror {x}..{x + 1} {y}..{y + 1} {z}..{z + 1}"
  block = Block { x: Span(x, x + 1), y: Span(y, y + 1), z: Span(z, z + 1) }
  expect parse("bus", [line, "section 9000 3000:2500", line]).fittings
    == List.filled(2, Fitting { kind: :mirror, block })
}

test "a bad line is refused by its number" {
  cases: List<(Text, Problem)> = [
    ("section 100", :line),
    ("fitting mirror 0..1 0..1", :line),
    ("section 0 100:100", :length),
    ("section long 100:100", :length),
    ("section 100 100", :band),
    ("section 100 0:100", :band),
    ("section 100 200:100 200:50", :band),
    ("section 100 100:-1", :band),
    ("section 24901 100:100", :too_large),
    ("section 9223372036854775807 100:100", :too_large),
    ("section 100 4501:100", :too_large),
    ("section 100 100:3001", :too_large),
    ("section 100 100:9223372036854775807", :too_large),
    ("fitting aerial 0..1 0..1 0..1", :kind),
    ("fitting hose 5..5 0..1 0..1", :span),
    ("fitting hose 0..1 1 0..1", :span),
    ("fitting hose 0..1 0..1901 0..1", :too_large),
    ("fitting hose -9223372036854775808..1 0..1 0..1", :too_large),
  ]

  for (line, expected) in cases {
    _ = parse("van", ["section 100 100:100", line]) catch e {
      expect (line, e) == (line, BadDescription { line_number: 3, problem: expected })
      continue
    }

    panic("accepted {line}")
  }
}

test "a description has room for the largest body, and no more lines" {
  expect parse("bus", ["section 25000 4500:3000"]).body == [body_space]

  sections = List.filled_by(251, i => "section 10 100:{i + 1}")
  expect parse("bus", sections) fails BadDescription { line_number: 252, problem: :too_many }

  fittings = List.filled_by(101, i => "fitting hose 0..1 0..1 0..{i + 1}")
  expect parse("bus", fittings) fails BadDescription { line_number: 102, problem: :too_many }

  bands = List.filled_by(46, i => "{i + 1}:10").join(" ")
  expect parse("bus", ["section 10 {bands}"]) fails BadDescription { problem: :too_many, .. }
}

expect parse("v/n", []) fails BadDescription { line_number: 1, problem: :name }

expect parse("van", ["section 100 100:0"]) fails BadDescription {
  line_number: 3,
  problem: :no_body,
}

test "any words or numbers are refused, or make a vehicle that fits" (word: Text, n: [Int; 4]) {
  line = each(
    word,
    "section {n[0]} {n[1]}:{n[2]}",
    "section 100 {word}",
    "fitting hose {n[0]}..{n[1]} {n[2]}..{n[3]} 0..1",
    "fitting hose {word} 0..1 0..1",
  )
  parsed = parse("van", ["section 100 100:100", line]) catch e {
    expect e.line_number == 3
    return
  }

  expect parsed.length <= 25_000
    and parsed.body.all(it => it.y.size() <= 3000 and it.z.high <= 4500)
}

// A blank line, and where it goes. Each of its characters is a tab or a space.
data Blank { place: u8, tabs: [Bool?; 3] }

test "blank lines change no vehicle, and only the line number of a refusal" (
  sketch: Sketch,
  blanks: [Blank; 6],
  bad_place: u8,
) {
  plain: List<Text> = sketch.description().lines().map(line => "{line}")
  var spaced = copy plain
  for blank in blanks {
    line = blank.tabs.filter_map(is_tab => some(if try is_tab { "\t" } else { " " })).join("")
    spaced.insert(Int(blank.place) % (spaced.size + 1), line)
  }

  expect parse("odd", spaced) == parse("odd", plain)

  at = Int(bad_place) % (spaced.size + 1)
  spaced.insert(at, "wax")
  expect parse("odd", spaced) fails BadDescription { line_number: at + 2, problem: :line }
}

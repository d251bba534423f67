// Vehicles for the tests to wash.
import ./arch { Position }
import ./geometry { Block, Span }
import ./vehicle { Fitting, FittingKind, Vehicle }

// README.md's van, with a mirror on its left. A sound wash misses 7 cells: 3 behind the mirror, and
// 4 under the beacon.
pub const one_mirror_van = """
  section 1000 300:0 1100:1800
  section 4000 300:0 2000:1900
  fitting mirror 1100..1200 -1200..-950 1300..1600
  fitting beacon 2500..2700 -100..100 2000..2200
  """

// The same van with a mirror on its right too, which hides 3 more cells. A sound wash misses 10.
pub const two_mirror_van = """
  section 1000 300:0 1100:1800
  section 4000 300:0 2000:1900
  fitting mirror 1100..1200 -1200..-950 1300..1600
  fitting mirror 1100..1200 950..1200 1300..1600
  fitting beacon 2500..2700 -100..100 2000..2200
  """

pub fn parse(description: Str) -> Vehicle {
  lines: List<Text> = description.lines().map(line => "{line}")
  vehicle.parse("test", lines) catch e { panic("a test's vehicle is bad: {e}") }
}

type Length = Int where 1 <= it <= 1500
type Rise = Int where 1 <= it <= 1125
type Width = Int where 0 <= it <= 3000
type Extent = Int where 1 <= it <= 500
type FittingX = Int where -1000 <= it <= 6000
type FittingY = Int where -1900 <= it <= 1400
type FittingZ = Int where 0 <= it <= 4200

data SectionSketch { length: Length, bands: [(Rise, Width); 4] }
data FittingSketch { kind: FittingKind, x: FittingX, y: FittingY, z: FittingZ, size: [Extent; 3] }

// Generated numbers from which a vehicle of any odd shape can be described.
pub type Sketch { sections: [SectionSketch; 5], fittings: [FittingSketch?; 4] }

pub fn Sketch.vehicle(self) -> Vehicle { parse(@description()) }

pub fn Sketch.description(self) -> Text {
  var description = ""
  for section in @sections {
    description.add("section {section.length}")
    var height = 0
    for (rise, width) in section.bands {
      height += rise
      description.add(" {height}:{width}")
    }

    description.add("\n")
  }

  for slot in @fittings {
    FittingSketch { kind, x, y, z, size } = slot else continue
    description.add(
      "fitting {kind.name} {x}..{x + size[0]} {y}..{y + size[1]} {z}..{z + size[2]}\n"
    )
  }

  "{description}section 600 900:1200"  // Every other width may be 0.
}

// The body that the description stands for, worked out without the parser.
pub fn Sketch.body(self) -> List<Block> {
  var body = List<Block>(), front = 0
  for section in @sections {
    x = Span(front, front + section.length)
    var bottom = 0
    for (rise, width) in section.bands {
      y = Span(-(width / 2), (width + 1) / 2)
      if width > 0 { body.push(Block { x, y, z: Span(bottom, bottom + rise) }) }
      bottom += rise
    }

    front = x.high
  }

  body + [Block { x: Span(front, front + 600), y: Span(-600, 600), z: Span(0, 900) }]
}

// Likewise its fittings.
pub fn Sketch.marked(self) -> List<Fitting> {
  @fittings.filter_map(slot => {
    FittingSketch { kind, x, y, z, size } = try slot
    block = Block { x: Span(x, x + size[0]), y: Span(y, y + size[1]), z: Span(z, z + size[2]) }
    some(Fitting { kind, block })
  })
}

type Along = Int where -500 <= it <= 500
type Across = Int where -300 <= it <= 300

// A generated position that is in the bay.
pub type Parking { x: Along, y: Across }

pub fn Parking.position(self) -> Position { Position { x: @x, y: @y } }

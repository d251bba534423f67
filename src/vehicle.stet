// A vehicle's shape, and how it's read from a caller's description.
import ./description { as_slabs, is_fitting_line, marks_fittings, spells_fitting, spells_span }
import ./geometry { Block, Span }

// A body has to fit in this, and a fitting in the other. That keeps every clearance inside the
// arch's frame, even when the vehicle stands off center.
pub const body_space = Block { x: Span(0, 25_000), y: Span(-1500, 1500), z: Span(0, 4500) }
pub const fitting_space = Block { x: Span(-1000, 26_000), y: Span(-1900, 1900), z: Span(0, 4700) }

// These are enough to give the longest and tallest body a width for every 100 mm square.
const max_sections = 250
const max_bands = 45
const max_fittings = 100
const max_name_size = 64
pub const max_description_lines = max_sections + max_fittings

pub table FittingKind | clearance: Int {
  mirror              | 150
  beacon              | 100
  hose                | 300
}

pub data Fitting { kind: FittingKind, block: Block }

pub type Vehicle {
  pub readonly name: Text,
  pub readonly length: Int = 0,
  pub readonly body: List<Block> = [],
  pub readonly fittings: List<Fitting> = [],
  section_count: Int = 0,
}
  claim 0 <= @length <= body_space.x.high
  claim every block in @body { block.is_solid() and body_space.encloses(block) }
  claim every fitting in @fittings {
    fitting.block.is_solid() and fitting_space.encloses(fitting.block)
  }

  // The cells' grids rely on this to hold the whole body.
  claim every block in @body { block.x.high <= @length and -block.y.high <= block.y.low }

pub table Problem | message: Str {
  name            | "a name is 1 to 64 letters, digits, hyphens or underscores"
  line            | "expected section, fitting or end"
  length          | "a section's length is a number above 0"
  band            | "expected HEIGHT:WIDTH, with heights rising from above 0"
  kind            | "a fitting is a mirror, a beacon or a hose"
  span            | "expected LOW..HIGH, with LOW below HIGH"
  too_large       | "too large for the arch"
  too_many        | "too many sections, bands or fittings"
  no_body         | "the vehicle has no body"
}

// The `vehicle` line that opens a description is line 1.
pub data BadDescription { line_number: Int, problem: Problem }

// Reads the lines between `vehicle NAME` and `end`. One bad line refuses them all, since washing a
// vehicle without one of its fittings would tear that fitting off.
pub fn parse(name: Str, lines: [Text]) -> Vehicle {
  claim never panics
  claim if succeeds { marks_fittings(lines, result.fittings) }
  claim if succeeds { as_slabs(result.body) == description.slabs_of(lines) }
  claim if succeeds { result.length == description.total_length(lines) }
  claim if fails BadDescription { line_number, .. } and 2 <= line_number < lines.size + 2 {
    not description.is_blank_line(lines[line_number - 2])
  }

  if not is_name(name) { fail BadDescription { line_number: 1, problem: :name } }

  var vehicle = Vehicle { name }
  for index, line in lines {
    invariant marks_fittings(lines[..index], vehicle.fittings)
    invariant as_slabs(vehicle.body) == description.slabs_of(lines[..index])
    invariant vehicle.length == description.total_length(lines[..index])

    vehicle.add_line(line) catch problem { fail BadDescription { line_number: index + 2, problem } }
  }

  if vehicle.body.is_empty() {
    fail BadDescription { line_number: lines.size + 2, problem: :no_body }
  }

  vehicle
}

// `Str.is_blank` would pass over other white space too, such as a form feed or a no-break space.
pub fn is_blank(line: Str) -> Bool { line.bytes.all(c => c is ' ' | '\t') }

fn is_name(name: Str) -> Bool {
  1 <= name.size <= max_name_size
    and name.bytes.all(c => c.is_letter() or c.is_digit() or c is '-' | '_')
}

fn Vehicle.add_line(edit self, line: Str) {
  claim if description.is_blank_line(line) { succeeds and identical(self, old self) }
  claim if succeeds and is_fitting_line(line) {
    @fittings.last() is some(added)
      and @fittings == old @fittings + [added]
      and spells_fitting(line, added)
  }

  claim if succeeds and not is_fitting_line(line) { @fittings == old @fittings }
  claim if succeeds {
    as_slabs(@body) == as_slabs(old @body) + description.slabs_of_line(line, old @length)
      and @length == old @length + description.length_of(line)
  }

  if is_blank(line) { return }

  words = line.words().list()
  match words {
    ["section", length, _, ..] => @add_section(length.to_int() else fail Problem.length, words[2..])
    ["fitting", kind, x, y, z] => @add_fitting(Fitting {
      kind: FittingKind.from_name(kind) else fail Problem.kind,
      block: Block { x: parse_span(x), y: parse_span(y), z: parse_span(z) },
    })
    else => fail Problem.line
  }
}

// Adds a row of the grid behind the others. Each band gives the width up to its height.
fn Vehicle.add_section(edit self, length: Int, bands: [Str]) {
  claim if succeeds {
    as_slabs(@body) == as_slabs(old @body) + description.slabs_of_bands(bands, old @length, @length)
      and @length == old @length + length
  }

  if length <= 0 { fail Problem.length }
  if length > body_space.x.high - @length { fail Problem.too_large }
  if @section_count >= max_sections or bands.size > max_bands { fail Problem.too_many }

  x = Span(@length, @length + length)
  @length = x.high
  var bottom = 0
  for at, band in bands {
    invariant bottom == description.height_of(bands[..at])
    invariant as_slabs(@body)
      == as_slabs(old @body) + description.slabs_of_bands(bands[..at], x.low, x.high)

    (height, width) = parse_band(band) else fail Problem.band
    if height <= bottom or width < 0 { fail Problem.band }

    block = Block { x, y: Span(-(width / 2), width - width / 2), z: Span(bottom, height) }
    if not body_space.encloses(block) { fail Problem.too_large }
    if width > 0 { @body.push(block) }
    bottom = height
  }

  @section_count += 1
}

fn Vehicle.add_fitting(edit self, fitting: Fitting) {
  proved require fitting.block.is_solid()

  if not fitting_space.encloses(fitting.block) { fail Problem.too_large }
  if @fittings.size >= max_fittings { fail Problem.too_many }
  @fittings.push(fitting)
}

fn parse_band(text: Str) -> (Int, Int)? {
  (height, width) = text.cut(':')
  (try height.to_int(), try (try width).to_int())
}

fn parse_span(text: Str) -> Span {
  claim if succeeds { spells_span(text, result) }

  (before, after) = text.cut_text("..")
  low = before.to_int() else fail Problem.span
  high = after?.to_int() else fail Problem.span
  if low >= high { fail Problem.span }
  Span(low, high)
}

// What a description means, for the parser's claims. It reads the text a second time, from
// README.md's words, so that a slip in the parser can't hide here too.
import ./geometry { Block, Span }
import ./vehicle { Fitting, FittingKind }

// The word is LOW..HIGH.
pub spec fn spells_span(word: [u8], span: Span) -> Bool {
  dots = first_split_index(word, "..", 0)
  0 <= dots <= word.size - 2
    and parsed_int(word[..dots]) == span.low
    and parsed_int(word[dots + 2..]) == span.high
}

spec fn spells_kind(word: [u8], kind: FittingKind) -> Bool {
  match kind {
    :mirror => word == "mirror"
    :beacon => word == "beacon"
    :hose => word == "hose"
  }
}

pub spec fn is_blank_line(line: [u8]) -> Bool {
  every byte in line { byte == ' ' or byte == '\t' }
}

pub spec fn is_fitting_line(line: [u8]) -> Bool {
  line.word_list().size > 0 and line.word_list()[0] == "fitting"
}

pub spec fn spells_fitting(line: [u8], fitting: Fitting) -> Bool {
  words = line.word_list()
  words.size == 5
    and spells_kind(words[1], fitting.kind)
    and spells_span(words[2], fitting.block.x)
    and spells_span(words[3], fitting.block.y)
    and spells_span(words[4], fitting.block.z)
}

// There is one fitting for each `fitting` line, in order, with that line's kind and box.
pub spec fn marks_fittings(lines: [Text], fittings: [Fitting]) -> Bool {
  marked = lines.filter(line => is_fitting_line(line))
  fittings.size == marked.size and every at, line in marked { spells_fitting(line, fittings[at]) }
}

// A block of the body, with numbers of any size.
pub spec data Slab { front: Int, back: Int, left: Int, right: Int, bottom: Int, top: Int }

pub spec fn as_slabs(body: [Block]) -> [Slab] {
  body.map(block => Slab {
    front: block.x.low,
    back: block.x.high,
    left: block.y.low,
    right: block.y.high,
    bottom: block.z.low,
    top: block.z.high,
  })
}

spec fn width_of(band: [u8]) -> Int { parsed_int(band.cut(':').1 else []) else 0 }

// How high a section stands once these HEIGHT:WIDTH bands are stacked.
pub spec fn height_of(bands: [[u8]]) -> Int {
  last = bands.last() else return 0
  parsed_int(last.cut(':').0) else 0
}

// Each band stands on the one before, and is centered. An odd millimeter goes on the right.
pub spec fn slabs_of_bands(bands: [[u8]], front: Int, back: Int) -> [Slab] {
  last = bands.last() else return []
  lower = bands[..bands.size - 1]
  (width, bottom, top) = (width_of(last), height_of(lower), height_of(bands))
  slab = Slab { front, back, left: -(width / 2), right: (width + 1) / 2, bottom, top }
  slabs_of_bands(lower, front, back) + if width == 0 { [] } else { [slab] }
}

spec fn is_section_line(line: [u8]) -> Bool {
  line.word_list().size >= 2 and line.word_list()[0] == "section"
}

pub spec fn length_of(line: [u8]) -> Int {
  if is_section_line(line) { parsed_int(line.word_list()[1]) else 0 } else { 0 }
}

pub spec fn slabs_of_line(line: [u8], front: Int) -> [Slab] {
  if not is_section_line(line) { return [] }
  slabs_of_bands(line.word_list()[2..], front, front + length_of(line))
}

pub spec fn total_length(lines: [Text]) -> Int { lines.sum(line => length_of(line)) }

// Each section begins where those before it end.
pub spec fn slabs_of(lines: [Text]) -> [Slab] {
  last = lines.last() else return []
  earlier = lines[..lines.size - 1]
  slabs_of(earlier) + slabs_of_line(last, total_length(earlier))
}

// What a description means, for the parser's claims. It reads the text a second time, from
// README.md's words, so that a slip in the parser can't hide here too.
import ./geometry { Block, Span }
import ./vehicle { Fitting, FittingKind }

// The word is LOW..HIGH.
pub spec fn spells_span(word: [u8], span: Span) -> Bool {
  dots = first_split_index(word, "..", 0)
  0 <= dots <= word.size - 2
    and parsed_int(word[..dots]) == span.low
    and parsed_int(word[dots + 2..]) == span.high
}

spec fn spells_kind(word: [u8], kind: FittingKind) -> Bool {
  match kind {
    :mirror => word == "mirror"
    :beacon => word == "beacon"
    :hose => word == "hose"
  }
}

pub spec fn is_fitting_line(line: [u8]) -> Bool {
  line.word_list().size > 0 and line.word_list()[0] == "fitting"
}

pub spec fn spells_fitting(line: [u8], fitting: Fitting) -> Bool {
  words = line.word_list()
  words.size == 5
    and spells_kind(words[1], fitting.kind)
    and spells_span(words[2], fitting.block.x)
    and spells_span(words[3], fitting.block.y)
    and spells_span(words[4], fitting.block.z)
}

// There is one fitting for each `fitting` line, in order, with that line's kind and box.
pub spec fn marks_fittings(lines: [Text], fittings: [Fitting]) -> Bool {
  marked = lines.filter(line => is_fitting_line(line))
  fittings.size == marked.size and every at, line in marked { spells_fitting(line, fittings[at]) }
}

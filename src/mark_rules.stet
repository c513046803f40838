// What a half-line's marks mean, and when they can't be read. `typed` has the half-line's glyphs,
// and the numbers are positions in it.
part of marked_text

// A `placement` is its opening <, and the rest of it is `bracketed`.
spec type GlyphKind = letter | space | punctuation | stress | slash | bar | placement | bracketed

// Says that `at` comes after a <, and no later than the > that closes it.
spec fn is_bracketed(typed: [Text], at: Int) -> Bool {
  0 < at <= typed.size
    and typed[at - 1] != ">"
    and (typed[at - 1] == "<" or is_bracketed(typed, at - 1))
}

spec fn kind_at(typed: [Text], at: Int) -> GlyphKind {
  if not 0 <= at < typed.size or is_bracketed(typed, at) { return :bracketed }
  match typed[at] {
    "^" => :stress
    "/" => :slash
    "|" => :bar
    "<" => :placement
    " " => :space
    else => if words.is_letter(typed[at]) { :letter } else { :punctuation }
  }
}

// The positions before `end` that are sung: all but the marks, and any space that's left at the
// start or after another once they're gone.
spec fn sung(typed: [Text], end: Int) -> [Int] {
  claim every at in result { 0 <= at < end and at < typed.size }

  if end <= 0 { return [] }
  before = sung(typed, end - 1)
  match kind_at(typed, end - 1) {
    :letter | :punctuation => before + [end - 1]
    :space if before.last() is some(last) and typed[last] != " " => before + [end - 1]
    else => before
  }
}

pub spec fn sung_text(typed: [Text]) -> [u8] {
  words.spelling(sung(typed, typed.size).map(at => typed.get(at) else ""))
}

// Reads "2" or "2-3".
spec fn placement_named(text: [u8]) -> Placement? {
  (from, to) = text.cut('-')
  first = try from.parse_digits(10)
  last = try (to else from).parse_digits(10)
  if 1 <= first <= last <= Size.largest() { Placement { first, last } } else { none }
}

// The notes that the | or the < at `at` gives.
spec fn placement_at(typed: [Text], at: Int) -> Placement? {
  if kind_at(typed, at) == :bar { return Placement { first: 1, last: 1 } }
  if kind_at(typed, at) != :placement { return none }
  size = try typed[at + 1..].find_where(inside => inside == ">")
  placement_named(typed[at + 1..at + 1 + size].join(""))
}

spec fn is_placement(typed: [Text], at: Int) -> Bool { kind_at(typed, at) is :bar | :placement }

// Says that there's no letter between `mark` and `at`, so that a letter at `at` gets that mark.
spec fn reaches(typed: [Text], mark: Int, at: Int) -> Bool {
  every between in mark..at { kind_at(typed, between) != :letter }
}

spec fn is_after(typed: [Text], kind: GlyphKind, at: Int) -> Bool {
  any mark in 0..at { kind_at(typed, mark) == kind and reaches(typed, mark, at) }
}

// How many glyphs are sung before the first slash that reaches `at`.
spec fn slash_before(typed: [Text], at: Int) -> Int? {
  claim (result is not none) == is_after(typed, :slash, at)

  if at <= 0 or kind_at(typed, at - 1) == :letter { return none }
  if slash_before(typed, at - 1) is some(earlier) { return earlier }
  if kind_at(typed, at - 1) == :slash { sung(typed, at - 1).size } else { none }
}

// Says that `marks` has every mark that reaches `at`, and no other.
spec fn are_marks_before(typed: [Text], at: Int, marks: GlyphMarks) -> Bool {
  marks.syllable.is_stressed == is_after(typed, :stress, at)
    and marks.slash == slash_before(typed, at)
    and (marks.syllable.placement is not none) == is_after_placement(typed, at)
    and every mark in 0..at {
      if is_placement(typed, mark) and reaches(typed, mark, at) {
        marks.syllable.placement == placement_at(typed, mark)
      }
    }
}

spec fn are_marks_of(typed: [Text], at: Int, marks: GlyphMarks) -> Bool {
  if kind_at(typed, at) == :letter {
    are_marks_before(typed, at, marks)
  } else {
    marks == GlyphMarks {}
  }
}

// Says that the glyphs are just what's sung before `end`, and that each has its own marks.
spec fn is_reading(typed: [Text], end: Int, glyphs: [Text], marks: [GlyphMarks]) -> Bool {
  sources = sung(typed, end)
  glyphs.size == sources.size
    and marks.size == sources.size
    and (every at in 0..sources.size { glyphs[at] == typed[sources[at]] })
    and every at in 0..sources.size { are_marks_of(typed, sources[at], marks[at]) }
}

spec fn is_after_placement(typed: [Text], at: Int) -> Bool {
  is_after(typed, :bar, at) or is_after(typed, :placement, at)
}

// Any mark but a | has to touch its word.
spec fn needs_letter(typed: [Text], at: Int) -> Bool {
  is_after(typed, :stress, at) or is_after(typed, :slash, at) or is_after(typed, :placement, at)
}

// Says that the last thing before `at`, apart from marks, is a letter.
spec fn follows_letter(typed: [Text], at: Int) -> Bool {
  at > 0 and match kind_at(typed, at - 1) {
    :letter => true
    :space | :punctuation => false
    else => follows_letter(typed, at - 1)
  }
}

// Says that `at` is reached by a mark, other than a |, that was typed straight after a letter.
spec fn is_after_trailing_mark(typed: [Text], at: Int) -> Bool {
  any mark in 0..at {
    kind_at(typed, mark) is :stress | :slash | :placement
      and follows_letter(typed, mark)
      and reaches(typed, mark, at)
  }
}

spec fn is_mistake(typed: [Text], at: Int) -> Bool {
  match kind_at(typed, at) {
    :space => needs_letter(typed, at)
    :punctuation => is_after_trailing_mark(typed, at) and not words.is_apostrophe(typed[at])
    :bar => any earlier in 0..at { is_placement(typed, earlier) }
    :placement => placement_at(typed, at) is none or is_after_placement(typed, at)
    else => false
  }
}

pub spec fn is_well_marked(typed: [Text]) -> Bool {
  (every at in 0..typed.size { not is_mistake(typed, at) })
    and not needs_letter(typed, typed.size)
    and not is_after(typed, :bar, typed.size)
}

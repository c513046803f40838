// Where a half-line is divided, and what each syllable has to get.
part of syllables

// A syllable's glyphs, which are those in `from..to`.
pub spec data Span { from: Int, to: Int, ends_word: Bool }

spec fn has_slash(marked: MarkedText, word: Word) -> Bool {
  any at in word.from..word.to { marked.marks.get(at)?.slash is not none }
}

// Where the first slash before each of the letters in `from..to` was typed.
spec fn slashes_in(marked: MarkedText, from: Int, to: Int) -> [Int] {
  decreases to - from

  if to <= from { return [] }
  before = slashes_in(marked, from, to - 1)
  if marked.marks.get(to - 1)?.slash is some(slash) { before + [Int(slash)] } else { before }
}

// The places in a word where its slashes divide it, or else the list does.
spec fn cuts_in(marked: MarkedText, word: Word, list: SyllableList) -> List<Int>? {
  if not word.from <= word.to <= marked.glyphs.size { return none }
  if has_slash(marked, word) { return slashes_in(marked, word.from + 1, word.to) }

  breaks = try list.breaks_in(marked.glyphs[word.from..word.to])
  breaks.map(offset => word.from + offset)
}

pub spec fn has_every_word(marked: MarkedText, list: SyllableList) -> Bool {
  every word in words.find_words(marked.glyphs) { cuts_in(marked, word, list) is not none }
}

// How much of the gap between two words goes to the first.
spec fn closing_size(gap: [Text]) -> Int {
  claim 0 <= result <= gap.size

  if gap.find_last_where(glyph => glyph == " ") is some(space) { return space + 1 }
  last = gap.find_last_where(glyph => not words.can_open_word(glyph)) else return gap.size
  if words.is_dash(gap[last]) { last + 1 } else { gap.size }
}

// Where the text of word `at` begins, with any punctuation that opens it.
spec fn edge(glyphs: [Text], found: [Word], at: Int) -> Int {
  if at <= 0 { return 0 }
  if at >= found.size { return glyphs.size }
  found[at - 1].to + closing_size(glyphs.slice(found[at - 1].to, found[at].from) else [])
}

spec fn word_spans(marked: MarkedText, list: SyllableList, found: [Word], at: Int) -> [Span] {
  word = found.get(at) else return []
  cuts = cuts_in(marked, word, list) else return []
  range_list(0, cuts.size + 1).map(index => Span {
    from: cuts.get(index - 1) else edge(marked.glyphs, found, at),
    to: cuts.get(index) else edge(marked.glyphs, found, at + 1),
    ends_word: index == cuts.size,
  })
}

// The syllables of the first `count` words.
pub spec fn spans(marked: MarkedText, list: SyllableList, found: [Word], count: Int) -> [Span] {
  if count <= 0 { return [] }
  spans(marked, list, found, count - 1) + word_spans(marked, list, found, count - 1)
}

// Says that a syllable has the text in its span, and all the marks there but no others.
spec fn is_syllable_at(marked: MarkedText, span: Span, syllable: Syllable) -> Bool {
  0 <= span.from <= span.to <= marked.glyphs.size
    and syllable.ends_word == span.ends_word
    and syllable.text.bytes == words.spelling(marked.glyphs[span.from..span.to])
    and gathers(marked, span.from, span.to, syllable.marks)
}

spec fn gathers(marked: MarkedText, from: Int, to: Int, marks: Marks) -> Bool {
  0 <= from <= to <= marked.marks.size
    and marks.is_stressed == (any at in from..to { marked.marks[at].syllable.is_stressed })
    and (marks.placement is none)
      == (every at in from..to { marked.marks[at].syllable.placement is none })
    and every at in from..to {
      given = marked.marks[at].syllable.placement
      given is none or given == marks.placement
    }
}

pub spec fn are_syllables_at(marked: MarkedText, places: [Span], syllables: [Syllable]) -> Bool {
  syllables.size == places.size
    and every at in 0..places.size { is_syllable_at(marked, places[at], syllables[at]) }
}

spec fn has_placement_inside(marked: MarkedText, from: Int, to: Int) -> Bool {
  0 <= from <= to <= marked.marks.size and any at in from..to {
    marked.marks[at].syllable.placement is not none
      and not words.has_no_letter(marked.glyphs, from, at)
  }
}

spec fn can_divide_word(marked: MarkedText, list: SyllableList, found: [Word], at: Int) -> Bool {
  found.get(at) is some(word)
    and cuts_in(marked, word, list) is not none
    and every span in word_spans(marked, list, found, at) {
      not has_placement_inside(marked, span.from, span.to)
    }
}

pub spec fn can_divide(marked: MarkedText, list: SyllableList, found: [Word]) -> Bool {
  found.size > 0 and every at in 0..found.size { can_divide_word(marked, list, found, at) }
}

// Says that the spans run from 0 to `end` with no gap or overlap, and that none is empty.
spec fn covers(places: [Span], end: Int) -> Bool {
  (every span in places { 0 <= span.from < span.to <= end })
    and (places.first()?.from else 0) == 0
    and (places.last()?.to else 0) == end
    and every at in 1..places.size { places[at - 1].to == places[at].from }
}

spec fn have_letters(glyphs: [Text], places: [Span]) -> Bool {
  every span in places {
    any at in span.from..span.to { glyphs.get(at) is some(glyph) and words.is_letter(glyph) }
  }
}

// Says that `at` is between a dash and a word, where there are only signs that can open one.
spec fn opens_word(glyphs: [Text], at: Int) -> Bool {
  0 <= at < glyphs.size and any dash in 0..at {
    words.is_dash(glyphs[dash]) and any letter in at + 1..glyphs.size {
      words.is_letter(glyphs[letter])
        and every between in dash + 1..letter { words.can_open_word(glyphs[between]) }
    }
  }
}

// The text that some syllables add up to.
pub spec fn spelling(syllables: [Syllable]) -> [u8] {
  syllables.flat_map(syllable => syllable.text.bytes)
}

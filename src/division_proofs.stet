// These proofs show that a division by division_rules.stet loses nothing and repeats nothing, and
// that it keeps each word with what opens it.
part of syllables

// A slash is kept on its letter, which comes before the next slash.
proof fn slashes_rise(marked: MarkedText, first: Int, end: Int) {
  spec cuts = slashes_in(marked, first + 1, end)

  require 0 <= first < end <= marked.glyphs.size, words.is_letter(marked.glyphs[first])
  decreases end - first

  claim every cut in cuts { first < cut < end }
  claim every at in 0..cuts.size {
    any letter in cuts[at]..(cuts.get(at + 1) else end) {
      letter < end and words.is_letter(marked.glyphs[letter])
    }
  }

  if end > first + 1 { slashes_rise(marked, first, end - 1) }
}

// Wherever a word's slashes are, each of its syllables has a letter.
//
// Keep this, though nothing calls it. It's a result and not a step, and README.md relies on it.
pub proof fn slashes_leave_letters(marked: MarkedText, list: SyllableList, found: [Word], at: Int) {
  require words.are_words(marked.glyphs, found, marked.glyphs.size), 0 <= at < found.size
  claim if has_slash(marked, found[at]) {
    have_letters(marked.glyphs, word_spans(marked, list, found, at))
  }

  slashes_rise(marked, found[at].from, found[at].to)
}

proof fn cuts_rise(marked: MarkedText, word: Word, list: SyllableList) {
  require word.from < word.to <= marked.glyphs.size, words.is_letter(marked.glyphs[word.from])
  claim if cuts_in(marked, word, list) is some(cuts) {
    (every cut in cuts { word.from < cut < word.to })
      and every at in 1..cuts.size { cuts[at - 1] < cuts[at] }
  }

  slashes_rise(marked, word.from, word.to)
}

proof fn spans_cover(marked: MarkedText, list: SyllableList, found: [Word], count: Int) {
  require words.are_words(marked.glyphs, found, marked.glyphs.size)
  require can_divide(marked, list, found), 0 <= count <= found.size
  decreases count
  claim covers(spans(marked, list, found, count), edge(marked.glyphs, found, count))

  if count > 0 {
    spans_cover(marked, list, found, count - 1)
    cuts_rise(marked, found[count - 1], list)
  }
}

proof fn syllables_add_up(marked: MarkedText, places: [Span], syllables: [Syllable], end: Int) {
  require are_syllables_at(marked, places, syllables), covers(places, end)
  require 0 <= end <= marked.glyphs.size
  decreases places.size
  claim spelling(syllables) == words.spelling(marked.glyphs[..end])

  if places.last() is some(last) {
    syllables_add_up(marked, places[..places.size - 1], syllables[..places.size - 1], last.from)
  }
}

proof fn edge_keeps_opening(glyphs: [Text], word: Word, next: Word) {
  require word.from < word.to <= next.from < glyphs.size
  require words.is_letter(glyphs[word.to - 1]), words.is_letter(glyphs[next.from])
  require words.has_no_letter(glyphs, word.to, next.from)
  claim not opens_word(glyphs, word.to + closing_size(glyphs[word.to..next.from]) - 1)
}

// No dash is inside a word, so neither is anything that opens one.
proof fn word_opens_nothing(glyphs: [Text], word: Word) {
  require word.from < word.to <= glyphs.size, words.is_letter(glyphs[word.from])
  require every at in word.from..word.to {
    words.is_letter(glyphs[at]) or words.is_apostrophe(glyphs[at])
  }

  claim every at in word.from..word.to { not opens_word(glyphs, at) }

  prove every at in word.from..word.to {
    if words.is_apostrophe(glyphs[at]) { words.can_open_word(glyphs[at]) }
  }
}

proof fn openings_stay(marked: MarkedText, list: SyllableList, found: [Word], count: Int) {
  require words.are_words(marked.glyphs, found, marked.glyphs.size)
  require can_divide(marked, list, found), 0 <= count <= found.size
  decreases count
  claim every span in spans(marked, list, found, count) {
    not opens_word(marked.glyphs, span.to - 1)
  }

  if count > 0 {
    openings_stay(marked, list, found, count - 1)
    cuts_rise(marked, found[count - 1], list)
    word_opens_nothing(marked.glyphs, found[count - 1])
    if count < found.size {
      edge_keeps_opening(marked.glyphs, found[count - 1], found[count])
    }

    prove not opens_word(marked.glyphs, edge(marked.glyphs, found, count) - 1)
  }
}

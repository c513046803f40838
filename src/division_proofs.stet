// These proofs show that a division by division_rules.stet loses nothing and repeats nothing.
part of syllables

proof fn cuts_rise(marked: MarkedText, word: Word, list: SyllableList) {
  claim if cuts_in(marked, word, list) is some(cuts) {
    (every cut in cuts { word.from < cut < word.to })
      and every at in 1..cuts.size { cuts[at - 1] < cuts[at] }
  }
}

proof fn spans_cover(marked: MarkedText, list: SyllableList, found: [Word], count: Int) {
  require words.are_words(marked.glyphs, found, marked.glyphs.size)
  require can_divide(marked, list, found), 0 <= count <= found.size
  decreases count
  claim covers(spans(marked, list, found, count), edge(marked.glyphs, found, count))

  if count > 0 {
    spans_cover(marked, list, found, count - 1)
    cuts_rise(marked, found[count - 1], list)
  }
}

proof fn syllables_add_up(marked: MarkedText, places: [Span], syllables: [Syllable], end: Int) {
  require are_syllables_at(marked, places, syllables), covers(places, end)
  require 0 <= end <= marked.glyphs.size
  decreases places.size
  claim spelling(syllables) == words.spelling(marked.glyphs[..end])

  if places.last() is some(last) {
    syllables_add_up(marked, places[..places.size - 1], syllables[..places.size - 1], last.from)
  }
}

// These proofs show that a division by division_rules.stet loses nothing and repeats nothing.
part of syllables

proof fn slashes_rise(marked: MarkedText, from: Int, to: Int) {
  spec cuts = range_list(from, to).filter(at => marked.marks.get(at)?.is_break else false)

  decreases to - from

  claim every cut in cuts { from <= cut < to }
  claim every at in 1..cuts.size { cuts[at - 1] < cuts[at] }

  if from < to { slashes_rise(marked, from, to - 1) }
}

proof fn cuts_rise(marked: MarkedText, word: Word, list: SyllableList) {
  claim if cuts_in(marked, word, list) is some(cuts) {
    (every cut in cuts { word.from < cut < word.to })
      and every at in 1..cuts.size { cuts[at - 1] < cuts[at] }
  }

  slashes_rise(marked, word.from + 1, word.to)
}

proof fn spans_cover(marked: MarkedText, list: SyllableList, found: [Word], count: Int) {
  require words.are_words(marked.glyphs, found, marked.glyphs.size)
  require can_divide(marked, list, found), 0 <= count <= found.size
  decreases count
  claim covers(spans(marked, list, found, count), edge(marked.glyphs, found, count))

  if count > 0 {
    spans_cover(marked, list, found, count - 1)
    cuts_rise(marked, found[count - 1], list)
  }
}

proof fn syllables_add_up(marked: MarkedText, places: [Span], syllables: [Syllable], end: Int) {
  require are_syllables_at(marked, places, syllables), covers(places, end)
  require 0 <= end <= marked.glyphs.size
  decreases places.size
  claim spelling(syllables) == words.spelling(marked.glyphs[..end])

  if places.last() is some(last) {
    syllables_add_up(marked, places[..places.size - 1], syllables[..places.size - 1], last.from)
  }
}

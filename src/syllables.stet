// Divides a half-line into syllables.
part division_rules, division_proofs

import ./fitting { Marks }
import ./marked_text { MarkedText }
import ./problems { Problem }
import ./syllable_list { SyllableList }
import ./words { Word }

// `text` includes the punctuation around the syllable and the space after it, so a half-line's
// syllables add up to its whole text.
pub data Syllable { text: Text, marks: Marks, ends_word: Bool }

// A word with a / in it is divided only as it's marked, so "/blessed" has one syllable.
fn breaks_in(marked: MarkedText, word: Word, list: SyllableList) -> List<Size>? {
  claim (result is none) == (cuts_in(marked, word, list) is none)
  claim if result is some(breaks) and cuts_in(marked, word, list) is some(cuts) {
    cuts.size == breaks.size and every at in 0..cuts.size { cuts[at] == word.from + breaks[at] }
  }

  marks = marked.marks[word.from..word.to]
  if not marks.any(mark => mark.slash is not none) {
    return list.breaks_in(marked.glyphs[word.from..word.to])
  }

  var breaks = List<Size>()
  for at in 1..marks.size {
    if marks[at].slash is some(slash) { breaks.push(slash - word.from) }
  }

  breaks
}

// Returns where the text of the next word begins. Punctuation after a space opens that word, and so
// do opening signs that are alone after a dash. Any other closes this one.
fn boundary(glyphs: [Text], word: Word, next: Word) -> Size {
  claim result == word.to + closing_size(glyphs[word.to..next.from])

  gap = glyphs[word.to..next.from]
  if gap.find_last_where(glyph => glyph == " ") is some(space) { return word.to + space + 1 }

  if gap.find_last_where(glyph => words.is_dash(glyph)) is some(dash)
      and gap[dash + 1..].all(glyph => words.can_open_word(glyph)) {
    return word.to + dash + 1
  }

  next.from
}

fn syllable_in(marked: MarkedText, from: Size, to: Size, ends_word: Bool) -> Syllable {
  claim fails == has_placement_inside(marked, from, to)
  claim if succeeds { is_syllable_at(marked, Span { from, to, ends_word }, result) }

  text = marked.glyphs[from..to].join("")
  proof words.spelling_is_join(marked.glyphs[from..to])

  var marks = Marks {}, has_begun = false
  for at in from..to {
    invariant gathers(marked, from, at, marks) and not has_placement_inside(marked, from, at)
    invariant has_begun == not words.has_no_letter(marked.glyphs, from, at)

    given = marked.marks[at].syllable
    if given.is_stressed { marks.is_stressed = true }
    if given.placement is some(placement) {
      // Moving it to the start of the syllable would be a guess at what the editor meant.
      if has_begun { fail Problem.placement_inside(text.trim()) }
      marks.placement = placement
    }

    if words.is_letter(marked.glyphs[at]) { has_begun = true }
  }

  Syllable { text, marks, ends_word }
}

// Returns the words that have no / and aren't in the list.
pub fn unlisted_words(marked: MarkedText, list: SyllableList) -> List<Text> {
  claim result.is_empty() == has_every_word(marked, list)

  words.find_words(marked.glyphs)
    .filter(word => breaks_in(marked, word, list) is none)
    .map(word => marked.glyphs[word.from..word.to].join(""))
}

pub fn divide(marked: MarkedText, list: SyllableList) -> List<Syllable> {
  spec all_words = words.find_words(marked.glyphs)
  spec places = spans(marked, list, all_words, all_words.size)
  claim succeeds == can_divide(marked, list, all_words)
  claim if succeeds { are_syllables_at(marked, places, result) }

  // Every glyph, and so every mark, goes to exactly one syllable.
  claim if succeeds { covers(places, marked.glyphs.size) }
  claim if succeeds { spelling(result) == words.spelling(marked.glyphs) }

  // No syllable ends with what opens the next word, so no | or break of a row can part the two.
  claim if succeeds {
    every span in places { not opens_word(marked.glyphs, span.to - 1) }
  }

  found = words.find_words(marked.glyphs)
  if found.is_empty() { fail Problem.no_words }

  var syllables = List<Syllable>(), from = Size(0)
  for at, word in found {
    invariant from == edge(marked.glyphs, found, at)
    invariant are_syllables_at(marked, spans(marked, list, found, at), syllables)
    invariant every done in 0..at { can_divide_word(marked, list, found, done) }

    breaks = breaks_in(marked, word, list) else fail Problem.unlisted(unlisted_words(marked, list))
    spec own = word_spans(marked, list, found, at)
    prove own.size == breaks.size + 1
    for index, offset in breaks {
      invariant from == own[index].from
      invariant are_syllables_at(marked, spans(marked, list, found, at) + own[..index], syllables)
      invariant every done in 0..index {
        not has_placement_inside(marked, own[done].from, own[done].to)
      }

      syllables.push(syllable_in(marked, from, word.from + offset, ends_word: false))
      from = word.from + offset
    }

    to = if found.get(at + 1) is some(next) {
      boundary(marked.glyphs, word, next)
    } else {
      marked.glyphs.size
    }

    syllables.push(syllable_in(marked, from, to, ends_word: true))
    from = to
  }

  proof spans_cover(marked, list, found, found.size)
  proof openings_stay(marked, list, found, found.size)
  proof syllables_add_up(marked, places, syllables, marked.glyphs.size)
  syllables
}

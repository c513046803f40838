// Divides a half-line into syllables.
import ./fitting { Marks }
import ./marked_text { MarkedText }
import ./problems { Problem }
import ./syllable_list { SyllableList }
import ./words { Word }

// `text` includes the punctuation around the syllable and the space after it, so a half-line's
// syllables add up to its whole text.
pub data Syllable { text: Text, marks: Marks, ends_word: Bool }

// A word with a / in it is divided only as it's marked, so "/blessed" has one syllable.
fn breaks_in(marked: MarkedText, word: Word, list: SyllableList) -> List<Size>? {
  marks = marked.marks[word.from..word.to]
  if not marks.any(mark => mark.is_break) {
    return list.breaks_in(marked.glyphs[word.from..word.to])
  }

  var breaks = List<Size>()
  for at in 1..marks.size {
    if marks[at].is_break { breaks.push(at) }
  }

  breaks
}

// Returns where the text of the next word begins. Punctuation after a space opens that word, and
// any other closes this one.
fn boundary(glyphs: [Text], word: Word, next: Word) -> Size {
  space = glyphs[word.to..next.from].find_last_where(glyph => glyph == " ") else return next.from
  word.to + space + 1
}

fn syllable_in(marked: MarkedText, from: Size, to: Size, ends_word: Bool) -> Syllable {
  text = marked.glyphs[from..to].join("")
  var marks = Marks {}, has_begun = false
  for at in from..to {
    given = marked.marks[at].syllable
    if given.is_stressed { marks.is_stressed = true }
    if given.placement is some(placement) {
      // Moving it to the start of the syllable would be a guess at what the editor meant.
      if has_begun { fail Problem.placement_inside(text.trim()) }
      marks.placement = placement
    }

    if words.is_letter(marked.glyphs[at]) { has_begun = true }
  }

  Syllable { text, marks, ends_word }
}

// Returns the words that have no / and aren't in the list.
pub fn unlisted_words(marked: MarkedText, list: SyllableList) -> List<Text> {
  words.find_words(marked.glyphs)
    .filter(word => breaks_in(marked, word, list) is none)
    .map(word => marked.glyphs[word.from..word.to].join(""))
}

pub fn divide(marked: MarkedText, list: SyllableList) -> List<Syllable> {
  found = words.find_words(marked.glyphs)
  if found.is_empty() { fail Problem.no_words }

  var syllables = List<Syllable>(), from = Size(0)
  for at, word in found {
    breaks = breaks_in(marked, word, list) else fail Problem.unlisted(unlisted_words(marked, list))
    for offset in breaks {
      syllables.push(syllable_in(marked, from, word.from + offset, ends_word: false))
      from = word.from + offset
    }

    to = if found.get(at + 1) is some(next) {
      boundary(marked.glyphs, word, next)
    } else {
      marked.glyphs.size
    }

    syllables.push(syllable_in(marked, from, to, ends_word: true))
    from = to
  }

  syllables
}

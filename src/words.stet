// Finds the words in a text. Text is handled as a list of glyphs, the characters that a reader
// sees, so that nothing can come between a letter and its accent.
import unicode

// The glyphs in `from..to`.
pub data Word { from: Size, to: Size }

pub fn glyphs_of(text: Str) -> List<Text> { unicode.graphemes(text).map(glyph => Text(glyph)) }

// Digits and & count as letters, because they're sung too.
pub fn is_letter(glyph: Str) -> Bool {
  glyph.chars.any(char => unicode.is_letter(char) or unicode.is_digit(char) or char == '&')
}

pub fn is_apostrophe(glyph: Str) -> Bool { glyph == "'" or glyph == "’" }

// A word is a run of letters, which may have apostrophes between them. So "loving-kindness" is two.
pub fn find_words(glyphs: [Text]) -> List<Word> {
  var words = List<Word>()
  for at, glyph in glyphs {
    if not is_letter(glyph) { continue }

    if edit words.last() is some(word) and glyphs[word.to..at].all(gap => is_apostrophe(gap)) {
      word.to = at + 1
    } else {
      words.push(Word { from: at, to: at + 1 })
    }
  }

  words
}

// Two words have the same key if they differ only in case, or in how an accent or an apostrophe
// was typed. It has an item for each glyph, so such words can be divided at the same positions.
pub fn key_of(word: [Text]) -> List<Text> {
  word.map(glyph => if is_apostrophe(glyph) { Text("'") } else { unicode.name_key(glyph) })
}

test "words end at spaces and punctuation, apart from an apostrophe inside one" {
  glyphs = glyphs_of("'Tis thy name’s loving-kindness—'ſe\u{301}' & 40!")
  expect find_words(glyphs).map(word => glyphs[word.from..word.to].join(""))
    == ["Tis", "thy", "name’s", "loving", "kindness", "ſe\u{301}", "&", "40"]
}

// Finds the words in a text. Text is handled as a list of glyphs, the characters that a reader
// sees, so that nothing can come between a letter and its accent.
import unicode

// The glyphs in `from..to`.
pub data Word { from: Size, to: Size }

// The text that some glyphs add up to.
pub spec fn spelling(glyphs: [Text]) -> [u8] { glyphs.flat_map(glyph => glyph.bytes) }

pub proof fn spelling_is_join(glyphs: [Text]) {
  claim glyphs.join("") == spelling(glyphs)

  if glyphs.size > 0 { spelling_is_join(glyphs[..glyphs.size - 1]) }
}

pub fn glyphs_of(text: Str) -> List<Text> {
  claim spelling(result) == text.bytes

  var glyphs = List<Text>(), reader = unicode.graphemes(text)
  while not reader.rest.is_empty() {
    invariant spelling(glyphs) + reader.rest.bytes == text.bytes

    glyphs.push(reader.next() else panic("any text begins with a glyph"))
  }

  glyphs
}

// Digits and & count as letters, because they're sung too. The apostrophe ʼ doesn't, though
// Unicode calls it one.
pub fn is_letter(glyph: Str) -> Bool {
  glyph.chars.any(char => unicode.is_letter(char) or unicode.is_digit(char) or char == '&')
    and not is_apostrophe(glyph)
}

// Accepts what keyboards and autocorrect put in an apostrophe's place, too.
pub fn is_apostrophe(glyph: Str) -> Bool { glyph is "'" | "’" | "‘" | "ʼ" | "´" | "`" | "′" }

// Accepts any hyphen or dash.
pub fn is_dash(glyph: Str) -> Bool {
  glyph.chars.any(char => unicode.category(char) == :dash_punctuation) and not is_letter(glyph)
}

pub fn can_open_word(glyph: Str) -> Bool {
  claim if result { not is_letter(glyph) and not is_dash(glyph) }

  is_apostrophe(glyph) or glyph is "\"" | "“" | "«" | "(" | "["
}

// A word is a run of letters, which may have apostrophes between them. So "loving-kindness" is two.
spec fn is_word(glyphs: [Text], word: Word) -> Bool {
  word.from < word.to <= glyphs.size
    and is_letter(glyphs[word.from])
    and is_letter(glyphs[word.to - 1])
    and every at in word.from..word.to { is_letter(glyphs[at]) or is_apostrophe(glyphs[at]) }
}

pub spec fn has_no_letter(glyphs: [Text], from: Int, to: Int) -> Bool {
  every at in from..to { 0 <= at < glyphs.size and not is_letter(glyphs[at]) }
}

// Says that `words` has every word before `end`, whole and in order.
pub spec fn are_words(glyphs: [Text], words: [Word], end: Int) -> Bool {
  (every word in words { is_word(glyphs, word) and word.to <= end })
    and has_no_letter(glyphs, 0, words.first()?.from else end)
    and has_no_letter(glyphs, words.last()?.to else 0, end)
    and every next in 1..words.size {
      has_no_letter(glyphs, words[next - 1].to, words[next].from)
        and any at in words[next - 1].to..words[next].from { not is_apostrophe(glyphs[at]) }
    }
}

// Says that a letter at `at` would be in the same word as an earlier one.
pub spec fn continues_word(glyphs: [Text], at: Int) -> Bool {
  at <= glyphs.size and any letter in 0..at {
    is_letter(glyphs[letter]) and every gap in letter + 1..at { is_apostrophe(glyphs[gap]) }
  }
}

pub proof fn words_begin_afresh(glyphs: [Text], words: [Word]) {
  require are_words(glyphs, words, glyphs.size)
  claim every word in words { not continues_word(glyphs, word.from) }
}

pub fn find_words(glyphs: [Text]) -> List<Word> {
  claim are_words(glyphs, result, glyphs.size)

  var words = List<Word>()
  for at, glyph in glyphs {
    // The last word may still grow, but it's whole as far as `at`.
    invariant are_words(glyphs, words, at)

    if not is_letter(glyph) { continue }

    if edit words.last() is some(word) and glyphs[word.to..at].all(gap => is_apostrophe(gap)) {
      word.to = at + 1
    } else {
      words.push(Word { from: at, to: at + 1 })
    }
  }

  words
}

// Two words have the same key if they differ only in case, or in how an accent or an apostrophe
// was typed. It has an item for each glyph, so such words can be divided at the same positions.
pub fn key_of(word: [Text]) -> List<Text> {
  word.map(glyph => if is_apostrophe(glyph) { Text("'") } else { unicode.name_key(glyph) })
}

test "words end at spaces and punctuation, apart from an apostrophe inside one" {
  glyphs = glyphs_of("'Tis thy name’s loving-kindness—'ſe\u{301}' & 40!")
  expect find_words(glyphs).map(word => glyphs[word.from..word.to].join(""))
    == ["Tis", "thy", "name’s", "loving", "kindness", "ſe\u{301}", "&", "40"]
}

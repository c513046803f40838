// The volunteer's list of words, with hyphens between their syllables, as in "shep-herd".
import unicode
import ./input { Line }
import ./words

// `breaks` has the position in the word of each syllable but the first.
data Division { breaks: List<Size>, line_number: Int }

pub type SyllableList { divisions: Map<List<Text>, Division> }
  claim every key, division in @divisions { are_breaks(division.breaks, key.size) }

// Says that cutting a word of `size` glyphs at `breaks` leaves no syllable empty.
pub spec fn are_breaks(breaks: [Size], size: Int) -> Bool {
  (every position in breaks { 0 < position < size })
    and every at in 1..breaks.size { breaks[at - 1] < breaks[at] }
}

// Returns the position of each syllable but the first, or none if the word isn't listed.
pub fn SyllableList.breaks_in(self, word: [Text]) -> List<Size>? {
  claim if result is some(breaks) { are_breaks(breaks, word.size) }

  @divisions.get(words.key_of(word))?.breaks
}

fn is_syllable(glyphs: [Text]) -> Bool {
  glyphs.any(glyph => words.is_letter(glyph))
    and glyphs.all(glyph => words.is_letter(glyph) or words.is_apostrophe(glyph))
}

fn SyllableList.add(edit self, line: Line, typed: Str) {
  var glyphs = List<Text>(), starts = List<Size>()
  for piece in typed.split('-') {
    invariant every at in 0..starts.size {
      starts[at] < (starts.get(at + 1) else glyphs.size) <= glyphs.size
        and not words.has_no_letter(glyphs, starts[at], starts.get(at + 1) else glyphs.size)
    }

    syllable = words.glyphs_of(piece)
    if not is_syllable(syllable) {
      fail line.mistake("\"{typed}\" isn't a word: write it like shep-herd, with no other marks")
    }

    starts.push(glyphs.size)
    glyphs.extend(syllable)
  }

  // This leaves out an apostrophe at either end, as a verse's words do.
  [word] = words.find_words(glyphs) else panic("letters and apostrophes make one word")
  division = Division {
    breaks: starts[1..].map(start => Size(start - word.from)),
    line_number: line.number,
  }

  listed = @divisions.get_or_insert(words.key_of(glyphs[word.from..word.to]), division)
  if listed.breaks != division.breaks {
    fail line.mistake("\"{typed}\" is divided another way on line {listed.line_number}")
  }
}

// Some editors show it as a hyphen and some hide it, so either reading would be a guess. The line's
// own text has lost its soft hyphens, so this looks at what was typed.
fn refuse_soft_hyphen(line: Line, typed: [u8]) {
  if not typed.contains("\u{ad}") { return }
  for word in unicode.words(typed.utf8_lossy()) {
    if word.contains("\u{ad}") and not input.visible(word).is_empty() {
      fail line.mistake("\"{word}\" has a soft hyphen: type - in its place, or delete it")
    }
  }
}

pub fn parse(contents: [u8]) -> SyllableList {
  var list = SyllableList { divisions: Map() }
  typed_lines = input.typed_lines(contents)
  for line in input.read_lines(contents) {
    if line.is_comment() { continue }

    refuse_soft_hyphen(line, typed_lines[line.number - 1])
    for typed in line.text.words() { list.add(line, typed) }
  }

  list
}

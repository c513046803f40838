// What the input files have in common.
import unicode

// A mistake that makes a whole file unusable. It has no line number if something is missing.
pub data Mistake { line_number: Int?, message: Text }

// `text` has no soft hyphens. `soft_hyphenated` is the first word that had one, as it was typed.
pub data Line { number: Int, text: Text, soft_hyphenated: Text? = none }

pub fn Line.mistake(self, message: Str) -> Mistake { Mistake { line_number: @number, message } }

pub fn Line.is_comment(self) -> Bool { @text.starts_with("#") }

// Some editors show these as the end of a line, and some don't.
fn is_line_break(char: Char) -> Bool {
  char is '\r' | '\u{b}' | '\u{c}' | '\u{85}' | '\u{2028}' | '\u{2029}'
}

// Leaves out soft hyphens, zero-width spaces, word joiners and byte-order marks. They come with
// pasted text and joined files, and would split a word where the volunteer can see nothing.
fn visible(typed: Str) -> Text {
  var text = ""
  for char in typed.chars {
    if char is not '\u{ad}' | '\u{200b}' | '\u{2060}' | '\u{feff}' { text.push_char(char) }
  }

  text
}

fn first_soft_hyphenated(typed: Str) -> Text? {
  if not typed.contains("\u{ad}") { return none }
  unicode.words(typed).first_where(word => word.contains("\u{ad}") and not visible(word).is_empty())
}

pub fn none_left_out(_line: Line) -> Bool { false }

// Returns the lines that aren't blank, with one space between their words and none at the ends.
// A line that's left out may have characters that can't be printed.
pub fn read_lines(contents: [u8], is_left_out: fn(Line) -> Bool = none_left_out) -> List<Line> {
  var lines = List<Line>(), number = 0
  for bytes in contents.split('\n') {
    number += 1
    decoded = bytes.utf8()
    text = if decoded is some(typed) { visible(typed) } else { visible(bytes.utf8_lossy()) }
    soft_hyphenated = first_soft_hyphenated(decoded else "")
    line = Line { number, text: unicode.words(text).join(" "), soft_hyphenated }
    if decoded is none and not is_left_out(line) { fail line.mistake("this line isn't UTF-8 text") }

    // It could part two verses, or just the halves of one, so either reading would be a guess. Even
    // in a line that's left out, a verse that's kept could come after it.
    if unicode.trim(text).chars.any(char => is_line_break(char)) {
      fail line.mistake("this line has an unusual line break in it: retype it with Enter")
    }

    if line.text.chars.any(char => char.is_unsafe_to_print()) and not is_left_out(line) {
      fail line.mistake("this line has a control character or a text direction mark")
    }

    if not line.text.is_empty() { lines.push(line) }
  }

  lines
}

// What the input files have in common.
import unicode

// A mistake that makes a whole file unusable. It has no line number if something is missing.
pub data Mistake { line_number: Int?, message: Text }

pub data Line { number: Int, text: Text }

pub fn Line.mistake(self, message: Str) -> Mistake { Mistake { line_number: @number, message } }

pub fn Line.is_comment(self) -> Bool { @text.starts_with("#") }

// Some editors show these as the end of a line, and some don't.
fn is_line_break(char: Char) -> Bool {
  char is '\r' | '\u{b}' | '\u{c}' | '\u{85}' | '\u{2028}' | '\u{2029}'
}

// Leaves out soft hyphens, zero-width spaces, word joiners and byte-order marks. They come with
// pasted text and joined files, and would split a word where the volunteer can see nothing.
fn visible(typed: Str) -> Text {
  var text = ""
  for char in typed.chars {
    if char is not '\u{ad}' | '\u{200b}' | '\u{2060}' | '\u{feff}' { text.push_char(char) }
  }

  text
}

// Returns the lines that aren't blank, with one space between their words and none at the ends.
pub fn read_lines(contents: [u8]) -> List<Line> {
  var lines = List<Line>(), number = 0
  for bytes in contents.split('\n') {
    number += 1
    typed = bytes.utf8()
      else fail Mistake { line_number: number, message: "this line isn't UTF-8 text" }

    text = visible(typed)
    line = Line { number, text: unicode.words(text).join(" ") }

    // It could part two verses, or just the halves of one, so either reading would be a guess.
    if unicode.trim(text).chars.any(char => is_line_break(char)) {
      fail line.mistake("this line has an unusual line break in it: retype it with Enter")
    }

    if line.text.chars.any(char => char.is_unsafe_to_print()) {
      fail line.mistake("this line has a control character or a text direction mark")
    }

    if not line.text.is_empty() { lines.push(line) }
  }

  lines
}

// What the input files have in common.
import unicode

// An option or a file that can't be used. `message` names it, and says why.
pub data BadInput { message: Text }

// A mistake that makes a whole file unusable. It has no line number if something is missing.
pub data Mistake { line_number: Int?, message: Text }

// `text` has no invisible characters, one space between its words, and none at its ends.
pub data Line { number: Int, text: Text }

pub fn Line.mistake(self, message: Str) -> Mistake { Mistake { line_number: @number, message } }

// In the list and the pattern, a # begins a comment, which is skipped.
pub fn Line.is_comment(self) -> Bool { @text.starts_with("#") }

// Among the verses, a # begins a heading, which is printed.
pub fn Line.is_heading(self) -> Bool { @text.starts_with("#") }

// Some editors show these as the end of a line, and some don't.
fn is_line_break(char: Char) -> Bool {
  char is '\r' | '\u{b}' | '\u{c}' | '\u{85}' | '\u{2028}' | '\u{2029}'
}

// Leaves out soft hyphens, zero-width spaces, word joiners and byte-order marks. They come with
// pasted text and joined files, and would split a word where the volunteer can see nothing.
pub fn visible(typed: Str) -> Text {
  var text = ""
  text.reserve(typed.size)
  for char in typed.chars {
    if char is not '\u{ad}' | '\u{200b}' | '\u{2060}' | '\u{feff}' { text.push_char(char) }
  }

  text
}

// Returns every line just as it was typed. The first is line 1.
pub fn typed_lines(contents: [u8]) -> List<[u8]> { contents.split('\n').list() }

// What makes a line unusable. One that's excusable does no harm in a line that's left out.
table Flaw    | is_excusable: Bool | message: Str {
  not_utf8    | true               | "this line isn't UTF-8 text"

  // It could part two verses, or just the halves of one, so either reading would be a guess. Even
  // in a line that's left out, a verse that's kept could come after it.
  line_break  | false              | "this line has an unusual line break in it: retype it with Enter"
  unprintable | true               | "this line has a control character or a text direction mark"
}

// Returns a line's tidied text, and its flaws.
fn decode(typed: [u8]) -> (Text, List<Flaw>) {
  utf8 = typed.utf8()
  shown = if utf8 is some(valid) { visible(valid) } else { visible(typed.utf8_lossy()) }
  text = unicode.words(shown).join(" ")

  var flaws = List<Flaw>()
  if utf8 is none { flaws.push(:not_utf8) }
  if unicode.trim(shown).chars.any(char => is_line_break(char)) { flaws.push(:line_break) }
  if text.chars.any(char => char.is_unsafe_to_print()) { flaws.push(:unprintable) }
  (text, flaws)
}

pub fn none_left_out(_line: Line) -> Bool { false }

// Returns the lines that aren't blank, or refuses the file for its first flaw that isn't excused.
pub fn read_lines(contents: [u8], is_left_out: fn(Line) -> Bool = none_left_out) -> List<Line> {
  var lines = List<Line>()
  for at, typed in typed_lines(contents) {
    (text, flaws) = decode(typed)
    line = Line { number: at + 1, text }
    if flaws.first_where(flaw => not (flaw.is_excusable and is_left_out(line))) is some(flaw) {
      fail line.mistake(flaw.message)
    }

    if not line.text.is_empty() { lines.push(line) }
  }

  lines
}

// Reads the file of verses, in which each line is a heading or a verse that may have a number.
import unicode
import ./input { Line, Mistake }

// Returns the lines that aren't blank, with those that are left out among them.
pub fn parse(contents: [u8], is_left_out: fn(Line) -> Bool) -> List<Line> {
  lines = input.read_lines(contents, is_left_out)
  if lines.all(line => line.is_heading()) {
    fail Mistake { line_number: none, message: "there are no verses" }
  }

  lines
}

// Accepts 4, 4., 4b and 23:4, but not "4The", where a word would go unsung.
fn is_verse_number(word: Str) -> Bool {
  (number, suffix) = unicode.split_prefix_where(word, char => char is '0'..='9' | '.' | ':')
  number.bytes.any(byte => byte.is_digit()) and (suffix.is_empty() or suffix is "a" | "b" | "c")
}

// Returns a verse's number, which may be empty, and the text that's sung.
pub fn split_number(verse: Str) -> (Str, Str) {
  claim result == ("", verse) or verse == "{result.0} {result.1}"

  // No word is taken for a number.
  claim every at, byte in result.0.bytes {
    byte is '0'..='9' | '.' | ':' or (0 < at == result.0.size - 1 and byte is 'a' | 'b' | 'c')
  }

  if verse.cut(' ') is (first, some(rest)) and is_verse_number(first) {
    (first, rest)
  } else {
    ("", verse)
  }
}

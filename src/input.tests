test "spacing is tidied, and blank lines are counted but left out" {
  expect read_lines("\u{feff}  Praise\tthe\u{a0} Lord \r\n\r\nAmen")
    == [Line { number: 1, text: "Praise the Lord" }, Line { number: 3, text: "Amen" }]
}

test "a line that can't be printed is refused" {
  expect read_lines(['a', '\n', 0xe9]) fails Mistake { line_number: some(2), .. }
  expect read_lines("a\n\nb\u{1b}[2J") fails Mistake { line_number: some(3), .. }
}

test "a line with several flaws is refused for the first that isn't excused" {
  flawed = concat(["a\u{1b}\u{2028}b", [u8(0xe9)]])
  expect read_lines(flawed) fails Mistake { message: "this line isn't UTF-8 text", .. }
  expect read_lines(flawed, is_left_out: _ => true) fails Mistake {
    message: "this line has an unusual line break in it: retype it with Enter",
    ..,
  }
}

// Every character that's assigned to one of these categories.
fn chars_in(categories: [unicode.Category]) -> List<Char> {
  var chars = List<Char>()
  for code in 0..0x11_0000 {
    if Char.of(u32(code)) is some(char) and categories.has(unicode.category(char)) {
      chars.push(char)
    }
  }

  chars
}

// Returns none if the file is refused.
fn texts_of(contents: Str) -> List<Text>? {
  (some(read_lines(contents).map(line => line.text))) catch _ { none }
}

test "nothing that might end a line is ever taken for a space between words" {
  two_lines: List<Text> = ["Psalm 23", "The Lord"]
  for char in chars_in([:control, :line_separator, :paragraph_separator]) {
    if char == '\t' { continue }
    for gap in ["{char}", " {char}", "{char} ", "\t{char}{char}\t"] {
      if texts_of("Psalm 23{gap}The Lord") is some(texts) { expect texts == two_lines }
    }
  }
}

test "any space parts two words, and white space at a line's ends does no harm" {
  for space in chars_in([:space_separator]) + ['\t'] {
    expect texts_of("The{space}Lord") == ["The Lord"]
  }

  edge = each("\r", "\r\r", "\u{b}", "\u{c}", "\u{85}", "\u{2028}", "\u{2029}")
  expect texts_of("{edge} The Lord {edge}\n{edge}\n") == ["The Lord"]
}

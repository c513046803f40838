// Writes each glyph's marks after it, in brackets.
fn described(half_line: Str) -> Text {
  marked = parse(half_line)
  var text = ""
  for at, marks in marked.marks {
    text.add(marked.glyphs[at])
    if marks.syllable.is_stressed { text.add("[stress]") }
    if marks.slash is some(slash) { text.add("[slash at {slash}]") }
    if marks.syllable.placement is some(placed) { text.add("[{placed.first} to {placed.last}]") }
  }

  text
}

test "each mark belongs to the next letter" {
  expect described("^bless/ed ^\"<2-3>Lord,\" <4>O")
    == "b[stress]lesse[slash at 5]d \"L[stress][2 to 3]ord,\" O[4 to 4]"
}

test "a bar may stand apart, and leaves no extra space" {
  expect described(each("my | God", "my |God", "my| God")) == "my G[1 to 1]od"
  expect described("| God") == "G[1 to 1]od"
}

test "a mark with no syllable is refused" {
  expect parse(each("Lord^ is", "Lord ^", "a / b", "<2> b", "Lord |", "Lord ^;")) fails :stray_mark
}

test "a mark at the end of a word is refused, whatever follows" {
  marks = each("^", "/", "<1>", "|^", "^|", "<1-2>/^")
  expect parse(
    "Lord{marks}{each("—is", ",is", "-^is", "'—is", "' is", "'", "—<0>is")}"
  ) fails :stray_mark
}

test "a mark may come after the punctuation between two words, and a bar before it" {
  expect described("Lord—^is—^\"good\"") == "Lord—i[stress]s—\"g[stress]ood\""
  expect described("Lord|—^is") == "Lord—i[stress][1 to 1]s"
}

test "a mark may come before an apostrophe inside a word" {
  apostrophe = each("'", "’", "ʼ", "''")
  expect described("Name^{apostrophe}s—sake") == "Name{apostrophe}s[stress]—sake"
}

test "a placement names notes of the ending, in order" {
  inside = each("", "0", "3-2", "2-", "-2", "x", "1-2-3", "99999999999999999999")
  expect parse("<{inside}>Lord") fails :bad_placement
  expect parse("<2 Lord") fails :bad_placement
}

test "placements that contradict each other are refused" {
  expect parse(each("<1><2>Lord", "| <2>Lord")) fails :two_placements
  expect parse(each("| my | God", "<1>my | God")) fails :late_bar
}

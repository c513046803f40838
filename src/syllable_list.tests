import ./input { Mistake }

fn breaks(list: Str, word: Str) -> List<Size>? { parse(list).breaks_in(words.glyphs_of(word)) }

test "a line may list several words, and a comment lists none" {
  list = "# Words\nLord re-stor-eth\n"
  expect breaks(list, "restoreth") == [2, 6]
  expect breaks(list, "Lord") == []
  expect breaks(list, "Words") is none
}

test "a word is found whatever its case, and however its accents and apostrophes were typed" {
  expect breaks("Dó-mi-nus", "DO\u{301}MINUS") == [2, 4]
  expect breaks("Dó-mi-nus", "Dominus") is none
  expect breaks("o'er-flow", "O’erflow") == [4]
  expect breaks("'ti-sn't", "tisn't") == [2]
}

test "a word may be listed twice, but not divided two ways" {
  expect breaks("bless-ed\nBless-ed", "blessed") == [5]
  expect breaks("bless-ed\n\nblessed", "blessed") fails Mistake {
    line_number: some(3),
    message: "\"blessed\" is divided another way on line 1",
  }
}

test "every syllable has letters, and no marks" {
  word = each("shep--herd", "-herd", "shep-", "^shep-herd", "Lord,", "o-'-er")
  expect breaks("a\n{word}", "a") fails Mistake { line_number: some(2), .. }
}

test "a line's soft hyphen is refused before its words, but after an earlier line's" {
  expect parse("a\n\nb, c\u{ad}\u{200b}d") fails Mistake {
    line_number: some(3),
    message: "\"c\u{ad}\u{200b}d\" has a soft hyphen: type - in its place, or delete it",
  }

  expect parse("b,\nc\u{ad}d") fails Mistake { line_number: some(1), .. }
}

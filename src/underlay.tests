import ./pattern
import ./pointing
import ./syllable_list

// Returns the row of notes and the row of text.
fn rows(melody: Str, typed: Str, intonation: [pattern.Step] = []) -> (Text, Text) {
  notes = pattern.melody_of(melody)
  list = syllable_list.parse("O he re-stor-eth my soul mer-ci-ful 主 よ")
  :pointed(pointed) = pointing.point(typed, notes, list, intonation) else panic("it was flagged")
  all = blocks(pointed)
  (
    all.map(block => block.notes).join("").trim_end(),
    all.map(block => block.text).join("").trim_end(),
  )
}

test "a spare note is shown only if it's sung" {
  (notes, text) = rows("c | ^d (c) (c) b", "O my ^merciful")
  expect notes == "c    | ^d  (c) b"
  expect text == "O my | mer-ci- ful"
}

test "the ending may begin inside a word, and a slurred note joins the syllable before it" {
  (notes, text) = rows("c | b c d ^a (g) ~g", "He restoreth my ^soul;")
  expect notes == "c      | b    c   d  ^a~g"
  expect text == "He re- | stor-eth my soul;"
}

test "a line with nothing to recite has no reciting note" {
  expect rows("c | b ^a", "my ^soul") == ("| b  ^a", "| my soul")
}

test "placed notes are slurred or repeated" {
  expect rows("c | b ^a (g) f", "my <2-4>soul") == ("| b  ^a~f", "| my soul")
  expect rows("c | ^a (g) f", "<1-2>my soul") == ("| ^a~(g) f", "| my     soul")
  expect rows("c | ^a f", "^mer<2>ci<2>ful") == ("| ^a  f  f", "| mer-ci-ful")
}

test "columns allow for long pitches and wide letters" {
  expect rows("sol | ^la sol", "O ^主 よ") == ("sol | ^la sol", "O   | 主  よ")
}

test "an intoned syllable is under its step, and the reciting note may be inside a word" {
  expect rows("c | ^d", "He restoreth my ^soul", ["f", "g~a"])
    == ("f  g~a c          | ^d", "He re- storeth my | soul")
  expect rows("c | ^d", "merci^ful", ["f"]) == ("f   c   | ^d", "mer-ci- | ful")
}

test "an intonation may lead straight to the ending, and the bar keeps its space" {
  expect rows("c | ^d c", "He re^storeth", ["f", "g"]) == ("f  g   | ^d   c", "He re- | stor-eth")
  expect rows("c | ^d c", "re^storeth", ["f~g~a"]) == ("f~g~a | ^d   c", "re-   | stor-eth")
  expect rows("c | ^d", "my ^soul", ["f"]) == ("f  | ^d", "my | soul")
  expect rows("c | ^d", "my—^soul", ["f"]) == ("f  | ^d", "my—| soul")
}

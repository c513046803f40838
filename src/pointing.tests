import ./input

fn pointed(typed: Str) -> Part {
  melody = pattern.parse(input.read_lines("first: c | b ^a (g) g\nsecond: c | c")).first
  point(typed, melody, syllable_list.parse(input.read_lines("the Lord is my shep-herd")))
}

fn reason(typed: Str) -> Text {
  :flagged(_, problem) = pointed(typed) else return "not flagged"
  problem.message()
}

test "a half-line's syllables get their notes" {
  expect pointed("The ^Lord is my ^shepherd;") is :pointed(pointing)
    and pointing.starts == [0, 0, 0, 1, 2, 4]
}

test "a flag says why the line doesn't fit" {
  expect reason("^shepherd") == "the ending needs 3 syllables, but this has only 2"
  expect reason("The ^Lord is my shepherd")
    == "no marked stress falls where an accented note needs one"
  expect reason("is | my shepherd") == "no marked stress falls where an accented note needs one"
  expect reason("The | Lord is my ^shepherd")
    == "the syllables don't fit the notes around the placements"
  expect reason("my ^shep<5>herd") == "a placement names note 5, but the ending stops at note 4"
}

test "a line that can't be divided is flagged too" {
  expect reason("The Lord my ^God reigns") == "not in the syllable list: God reigns"
  expect reason("The Lord^ is") == "a mark has to come just before its syllable"
}

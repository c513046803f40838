fn pointed(typed: Str, intonation: [Step] = []) -> Outcome {
  melody = pattern.melody_of("c | b ^a (g) g")
  list = syllable_list.parse("the Lord is my shep-herd")
  point(typed, melody, list, intonation)
}

fn reason(typed: Str, intonation: [Step] = []) -> Text {
  :flagged(_, problem) = pointed(typed, intonation) else return "not flagged"
  problem.message()
}

test "a half-line's syllables get their notes" {
  expect pointed("The ^Lord is my ^shepherd;") is :pointed(pointing)
    and pointing.starts == [0, 0, 0, 1, 2, 4]
}

test "a flag says why the line doesn't fit" {
  expect reason("^shepherd") == "the ending needs 3 syllables, but this has only 2"
  expect reason("The ^Lord is my shepherd")
    == "no marked stress falls where an accented note needs one"
  expect reason("is | my shepherd") == "no marked stress falls where an accented note needs one"
  expect reason("The | Lord is my ^shepherd")
    == "the syllables don't fit the notes around the placements"
  expect reason("my ^shep<5>herd") == "a placement names note 5, but the ending stops at note 4"
}

test "a line that can't be divided is flagged too" {
  expect reason("The Lord my ^God reigns") == "not in the syllable list: God reigns"
  expect reason("The Lord^ is") == "a mark has to come just before its syllable"
}

const two_steps: List<Step> = ["f", "g~a"]

test "an intonation takes the first syllables, stressed or not, and the rest are fitted" {
  expect pointed("The ^Lord is my ^shepherd;", two_steps) is :pointed(pointing)
    and pointing.steps == two_steps
    and pointing.intoned.map(syllable => syllable.text) == ["The ", "Lord "]
    and pointing.starts == [0, 1, 2, 4]
  expect pointed("^Lord is | my ^shepherd;", two_steps) is :pointed(pointing)
    and pointing.steps == two_steps
    and pointing.starts == [1, 2, 4]
}

test "a placement on a syllable that would be intoned drops the whole intonation" {
  typed = each("| my ^shepherd", "is | my ^shepherd", "my <2>shepherd", "<1-4>Lord", "my <9>Lord")
  expect pointed(typed, two_steps) == pointed(typed)
}

test "a flag blames the intonation only if the line would fit without it" {
  expect reason(each("is my ^shepherd", "my ^shepherd", "my ^shep<4>herd"), two_steps)
    == "there isn't room for both the intonation and the ending"

  typed = each("^Lord", "^shepherd", "The Lord is my shepherd", "is my shep<5>herd", "my ^God", "")
  expect pointed(typed) is :flagged(_, _)
  expect pointed(typed, two_steps) == pointed(typed)
}

fn pointed(text: Str) -> List<Entry> {
  chant = pattern.parse(input.read_lines("first: c | d\nsecond: g | f"))
  point(input.read_lines(text), chant, syllable_list.parse(input.read_lines("sing praise")))
}

fn summary(entry: Entry) -> Text {
  match entry {
    :heading(text) => text
    :verse(verse) => {
      parts = verse.parts.map(part => match part {
        :pointed(half) => "on {half.melody[0].pitch}"
        :flagged(typed, _) => "flagged {typed}"
      })

      "{verse.group.name} [{verse.number}] {parts.join(", ")}"
    }
  }
}

test "the groups take turns, whatever the numbers, headings and flags" {
  text = """
    # Psalm 1
    2 sing * praise
    4b sing * loudly

    # Gloria
    sing praise
    sing * sing * praise
    5 * praise
    """
  expected: List<Text> = [
    "Psalm 1",
    "a [2] on c, on g",
    "b [4b] on c, flagged loudly",
    "Gloria",
    "a [] flagged sing praise",
    "b [] flagged sing * sing * praise",
    "a [5] flagged , on g",
  ]
  expect pointed(text).map(entry => summary(entry)) == expected
}

test "a verse's number is set aside, but never a word" {
  number = each("4", "4.", "4b", "23:4")
  expect split_number("{number} Sing praise") == (number, "Sing praise")

  verse = each("4The Lord", "4O God", "a song", "... and", "4")
  expect split_number(verse) == ("", verse)
}

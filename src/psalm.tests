fn entries_of(text: Str) -> List<Entry> {
  chant = pattern.parse("first: c | d\nsecond: g | f")
  point(input.read_lines(text), chant, syllable_list.parse("sing praise"))
}

fn summary(entry: Entry) -> Text {
  match entry {
    :heading(text) => text
    :verse(verse) => {
      parts = verse.parts.map(part => match part.outcome {
        :pointed(pointed) => "on {pointed.melody[0].pitch}"
        :flagged(typed, _) => "flagged {typed}"
      })

      "{verse.group.name} [{verse.number}] {parts.join(", ")}"
    }
  }
}

test "the groups take turns, whatever the numbers, headings and flags" {
  text = """
    # Psalm 1
    2 sing * praise
    4b sing * loudly

    # Gloria
    sing praise
    sing * sing * praise
    5 * praise
    """
  expected: List<Text> = [
    "Psalm 1",
    "a [2] on c, on g",
    "b [4b] on c, flagged loudly",
    "Gloria",
    "a [] flagged sing praise",
    "b [] flagged sing * sing * praise",
    "a [5] flagged , on g",
  ]
  expect entries_of(text).map(entry => summary(entry)) == expected
}

// Returns how many steps are sung in each part of each verse, with ! for one that's flagged.
fn steps_sung(text: Str, is_canticle: Bool = false) -> List<Text> {
  chant = pattern.parse("intonation: g a\nflex: c | a\nfirst: c | d\nsecond: g | f")
  list = syllable_list.parse("O")
  entries = point(input.read_lines(text), chant, list, is_canticle)
  entries.filter_map(entry => {
    :verse(verse) = entry else return none
    counts = verse.parts.map(part => match part.outcome {
      :pointed(pointed) => "{pointed.steps.size}"
      :flagged(_, _) => Text("!")
    })

    some(counts.join(" "))
  })
}

test "the first verse is intoned, and so is the first after each heading" {
  verse = "O O O * O O O"
  expect steps_sung("{verse}\n\n1 {verse}\n# Psalm 2\n#\n7 {verse}\n{verse}")
    == ["2 0", "0 0", "2 0", "0 0"]
}

test "every verse of a canticle is intoned, unless it's flagged or placed" {
  verses = "O O O * O\nO O * O\nO | O * O\nO O O † O * O"
  expect steps_sung(verses, is_canticle: true) == ["2 0", "! 0", "0 0", "2 0 0"]
}

test "an intonation is passed on to no other verse or half-line" {
  (verse, expected) = each(
    ("O O O † O O O * O O O", "2 0 0"),
    ("O † O O O * O O O", "! 0 0"),
    ("O † | O * O O O", "! 0 0"),
    ("| O † O O O * O O O", "0 0 0"),
    ("O O * O O O", "! 0"),
    ("O O O † O † O * O O O", "! 0"),
    ("O O O", "!"),
  )
  expect steps_sung("{verse}\nO O O * O O O") == [expected, "0 0"]
}

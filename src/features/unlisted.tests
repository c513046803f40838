// Tests --unlisted. only.tests has its tests together with --only.
import random
import server/scenarios { CommandResult }
import ../drawn { one_of }
import ../main { flex_tone, full_tone, run_point, tone, word_list }

test "--unlisted prints each missing word once, in a form that the list accepts" with scenarios {
  verses = "1 'Twas my God, * my GOD’s Zi/on\n2 My god * is my ^King."
  missing = run_point(verses, "--unlisted")
  expect missing == CommandResult { stdout: "Twas\nGod\nGOD’s\nKing\n" }
  expect run_point(verses, "--unlisted", list: word_list + missing.stdout) == CommandResult {}
}

test "--unlisted finds the words of a line that has another mistake too" with scenarios {
  verses = "sh<1>epherd, my ^God * I shall not ^want\nthe Lord is my ^King"
  expect run_point(verses, "--unlisted") == CommandResult { stdout: "God\nKing\n" }
}

test "--unlisted exits with 0 if it passes over nothing, whatever is flagged" with scenarios {
  verses = "1 The Lord is good * I lack\n2 The Lord is zork therefore can I blah ^nothing."
  expect run_point(verses, "--unlisted") == CommandResult { stdout: "zork\nblah\n" }
}

test "--unlisted says when it passes over a half-line, and lists the rest" with scenarios {
  verses = """
    1 The Lord is ^good * therefore can I lack ^nothing.
    2 The Lord^ is zork * therefore can I blah ^nothing.
    """
  stderr = "point: verses:2: first half: a mark has to come just before its syllable\n"
  expect run_point(verses, "--unlisted") == CommandResult { exit_code: 1, stdout: "blah\n", stderr }
}

test "--unlisted says what's wrong with the marks of a verse that has no *" with scenarios {
  verses = """
    # Psalm
    1 The Lord is ^good * therefore can I lack ^nothing.
    2 The Lord | is zork therefore | can I lack ^nothing.
    """
  stderr = "point: verses:3: a half-line can have one |, before any other placement\n"
  expect run_point(verses, "--unlisted") == CommandResult { exit_code: 1, stderr }
}

test "--unlisted names the flex, and reads a second half that has a †" with scenarios {
  verses = "1 O praise the Lord^ † all ye ^heathen; * praise him, † all ye ^kindreds."
  stderr = "point: verses:1: flex: a mark has to come just before its syllable\n"
  expect run_point(verses, "--unlisted", pattern: full_tone)
    == CommandResult { exit_code: 1, stdout: "heathen\nkindreds\n", stderr }
}

test "--unlisted takes each stretch between †s for a half-line, if there's a flex" with scenarios {
  verses = """
    1 my ^God † O Lord^ † my ^King * | my † | Zion
    2 | my rock † | my tower † O^
    """
  stray = "a mark has to come just before its syllable"
  late_bar = "a half-line can have one |, before any other placement"
  expect run_point(verses, "--unlisted") == CommandResult {
    exit_code: 1,
    stderr: """
      point: verses:1: first half: {stray}
      point: verses:1: second half: {late_bar}
      point: verses:2: {late_bar}

      """,
  }

  expect run_point(verses, "--unlisted", pattern: flex_tone) == CommandResult {
    exit_code: 1,
    stdout: "God\nKing\nZion\nrock\ntower\n",
    stderr: "point: verses:1: first half: {stray}\npoint: verses:2: {stray}\n",
  }
}

test "--unlisted prints just the missing words, whatever else flags their lines" (seed: u64)
    with scenarios {
  // These can all be read, though some can't be sung, and a verse may get any number of halves.
  known: List<Text> = ["my", "^soul,", "Zi/on", "sh<1>epherd", "<9>Lord", "<1>I", "—", "*"]
  var rng = random.new(seed), verses = "", expected = ""
  for number in 1..=1 + rng.below(4) {
    verses.add("\n{number} my")
    for at in 0..rng.below(9) {
      if rng.below(3) == 0 {
        verses.add(" ^new{number}x{at};")
        expected.add("new{number}x{at}\n")
      } else {
        verses.add(" {one_of(edit rng, known)}")
      }
    }
  }

  expect run_point(verses, "--unlisted") == CommandResult { stdout: expected }
}

test "--unlisted either lists a drawn half-line's missing word, or says why it can't" (seed: u64)
    with scenarios {
  has_flex = each(false, true)
  readable: List<Text> = ["", "^soul,", "sh<1>epherd", "<9>Lord", "Name^'s", "Lord|—is"]
  unreadable: List<(Text, Text)> = [
    ("Lord^ is", "a mark has to come just before its syllable"),
    ("Lord/—is", "a mark has to come just before its syllable"),
    ("<0>Lord", "write a placement like <2> or <2-3>, counting the ending's notes from 1"),
    ("| O | Lord", "a half-line can have one |, before any other placement"),
    ("<1><2>Lord", "a syllable has two placements"),
  ]
  var rng = random.new(seed), verses = "# Psalm", expected = CommandResult {}
  for line in 2..=2 + rng.below(4) {
    var halves = List<Text>()
    size = 1 + rng.below(3)
    for at in 0..size {
      var stretches = List<Text>()
      count = if has_flex { 1 + rng.below(3) } else { 1 }
      for index in 0..count {
        word = if rng.below(2) == 0 { Text("my") } else { "new{line}x{at}x{index}" }
        if rng.below(4) == 0 {
          (typed, reason) = one_of(edit rng, unreadable)
          name = match (size, at, count, index) {
            (2, 0, 2, 0) => "flex: "
            (2, 0, _, _) => "first half: "
            (2, _, _, _) => "second half: "
            else => ""
          }

          stretches.push("{word} {typed}")
          expected.stderr.add("point: verses:{line}: {name}{reason}\n")
          expected.exit_code = 1
        } else {
          stretches.push("{word} {one_of(edit rng, readable)}")
          if word != "my" { expected.stdout.add("{word}\n") }
        }
      }

      halves.push(stretches.join(one_of(edit rng, ["†", " † "])))
    }

    verses.add("\n{halves.join(" * ")}")
  }

  expect run_point(verses, "--unlisted", pattern: if has_flex { flex_tone } else { tone })
    == expected
}

// Tests what comes with text that's pasted from elsewhere: line breaks, control characters, soft
// hyphens and other invisible characters, and the many kinds of apostrophe.
import random
import server/scenarios { CommandResult }
import ../drawn { one_of }
import ../main { key, refused, run_point, tone, word_list }

test "a file may have a byte-order mark, CR LF, tabs and separate accents" with scenarios {
  verses =
    "\u{feff}# Psalmus 116\r\n\r\n1\tLaudáte  ^DO\u{301}MINUM * laudáte eum omnes ^pópuli.\r\n"
  list = "lau-dá-te Dó-mi-num\r\ne-um om-nes pó-pu-li\r\n"
  pattern = "first: c | ^d (c) ~c\r\nsecond: c | b c ^a (g) ~g\r\n"
  expected = """
    Psalmus 116

         c       | ^d (c) c
    A 1  Laudáte | DO\u{301}-MI- NUM *
           c           | b  c   ^a (g) g
           laudáte eum | om-nes pó-pu- li.
    """
  expect run_point(verses, list: list, pattern: pattern) == CommandResult { stdout: expected + key }
}

test "a word processor's line break doesn't hide a verse in the heading above it" with scenarios {
  verse = "my ^soul * I shall not ^want"
  expect run_point("# Psalm 23\u{2028}1 {verse}\n2 {verse}")
    == refused("verses:1: this line has an unusual line break in it: retype it with Enter")
}

test "a word processor's line break doesn't hide a kept verse in one that's left out"
    with scenarios {
  verse = "my ^soul * I shall not ^want"
  expect run_point("1 {verse}\u{2028}2 {verse}\n3 {verse}", "--only 2-3")
    == refused("verses:1: this line has an unusual line break in it: retype it with Enter")
}

test "a character that can't be printed does no harm in a verse that's left out" with scenarios {
  (byte, reason) = each(
    (u8(0xe9), "this line isn't UTF-8 text"),
    (0x1b, "this line has a control character or a text direction mark"),
  )
  verse = "my ^soul * I shall not ^want"
  verses = concat(["1 {verse}\n2 my", [byte], " {verse}"])
  expect run_point(verses, "--only 1") == run_point("1 {verse}")
  expect run_point(verses, "--only 1 --unlisted") == CommandResult {}
  expect run_point(verses, "--only 2") == refused("verses:2: {reason}")
  expect run_point(verses) == refused("verses:2: {reason}")

  // With the character in its number, there's no telling which verse it is.
  expect run_point(concat(["1 {verse}\n2", [byte], " {verse}"]), "--only 1")
    == refused("verses:2: {reason}")
}

test "a kept verse keeps its group when the one that's left out has a control character"
    with scenarios {
  verses = """
    1 The Lord is my\u{1b} ^shepherd; * therefore can I lack ^nothing.
    2 O praise the ^Lord, * for he is ^merciful.
    """
  expected = """
         c            | ^d~c
    B 2  O praise the | Lord, *
           c   | b  c  ^a  (g) g
           for | he is mer-ci- ful.
    """
  expect run_point(verses, "--only 2") == CommandResult { stdout: expected + key }
}

test "a soft hyphen doesn't split a word, and an invisible line takes no turn" with scenarios {
  verse = "my ^shepherd * I shall not ^want"
  pasted = "{verse.replace("shep", "shep\u{ad}")}\n\u{200b}\n{verse}"
  expect run_point(pasted) == run_point("{verse}\n{verse}")
}

test "a soft hyphen does no harm in a comment, a verse or the pattern" with scenarios {
  expected = """
         c              | ^d   c
    A 1  The Lord is my | shep-herd; *
           c             | b c    ^a   g
           therefore can | I lack noth-ing.
    """
  verse = "1 The Lord is my ^shep\u{ad}herd; * therefore can I lack ^nothing."
  list = "# Sylla\u{ad}bles\n{word_list.replace("noth-", "noth\u{200b}-")}"
  pattern = "# Type ^ and ~, not ˆ and ˜\n{tone.replace("second", "sec\u{ad}ond")}"
  expect run_point(verse, "", list, pattern) == CommandResult { stdout: expected + key }
}

test "a soft hyphen in a word of the list is refused" with scenarios {
  advice = "has a soft hyphen: type - in its place, or delete it"
  verse = "1 The Lord is my ^shepherd; * therefore can I lack ^nothing."
  list = "# Psalm 23\n{word_list.replace("shep-herd", "shep\u{ad}herd")}"
  expect run_point(verse, each("", "--unlisted"), list)
    == refused("list:2: \"shep\u{ad}herd\" {advice}")
}

test "a soft hyphen anywhere in the list is refused if it's in a word, and else does no harm" (
  seed: u64,
) with scenarios {
  var rng = random.new(seed)
  given = drawn.psalm_from(edit rng)
  lines: List<Text> = ["# A shep-herd", "", " a \t b ", drawn.list]
  mode = each("", "--unlisted")
  plain = run_point(given.verses_file(), mode, lines.join("\n"), given.pattern_file())
  for index, line in lines {
    // It may come between two characters, or take the place of a hyphen.
    var chars = line.char_list(), retyped = copy lines
    at = rng.below(chars.size + 1)
    if chars.get(at) == '-' and rng.below(2) == 0 { chars.remove(at) }
    chars.insert(at, '\u{ad}')
    retyped[index] = chars.map(char => "{char}").join("")

    word = retyped[index].words().first_where(typed => typed.contains("\u{ad}"))
      else panic("it was just put there")
    expect run_point(given.verses_file(), mode, retyped.join("\n"), given.pattern_file())
      == if line.starts_with("#") or word == "\u{ad}" {
        plain
      } else {
        refused("list:{index + 1}: \"{word}\" has a soft hyphen: type - in its place, or delete it")
      }
  }
}

// Scatters the characters through a text, after a blank line.
fn scattered(edit rng: random.Rng, chars: [Char], text: Str) -> Text {
  var retyped = ""
  for char in "\n{text}".chars {
    while rng.below(8) == 0 { retyped.push_char(one_of(edit rng, chars)) }
    retyped.push_char(char)
  }

  retyped
}

test "a drawn psalm is pointed the same, with invisible characters anywhere in its files" (
  seed: u64,
) with scenarios {
  invisible: List<Char> = ['\u{ad}', '\u{200b}', '\u{2060}', '\u{feff}']
  var rng = random.new(seed)
  given = drawn.psalm_from(edit rng)
  verses = scattered(edit rng, invisible, given.verses_file())
  pattern = scattered(edit rng, invisible, given.pattern_file())

  // A soft hyphen is refused in a word of the list, as the test above shows.
  list = scattered(edit rng, invisible[1..], drawn.list)
  expect run_point(verses, given.options(), list, pattern) == run_point(
    "\n{given.verses_file()}",
    given.options(),
    "\n{drawn.list}",
    "\n{given.pattern_file()}",
  )
}

const apostrophes: List<Char> = ['\'', '’', '‘', 'ʼ', '´', '`', '′']

// Types each apostrophe as any one of `kinds`.
fn with_apostrophes(edit rng: random.Rng, kinds: [Char], text: Str) -> Text {
  var retyped = ""
  for char in text.chars {
    retyped.push_char(if apostrophes.has(char) { one_of(edit rng, kinds) } else { char })
  }

  retyped
}

test "a drawn psalm is pointed the same, however each apostrophe was typed" (seed: u64)
    with scenarios {
  var rng = random.new(seed)
  given = drawn.psalm_from(edit rng)
  var outcomes = List<CommandResult>()
  straight = apostrophes[..1]
  for kinds in [straight, apostrophes[..]] {
    verses = with_apostrophes(edit rng, kinds, given.verses_file())
    list = with_apostrophes(edit rng, kinds, drawn.list)
    pattern = with_apostrophes(edit rng, kinds, given.pattern_file())
    outcomes.push(run_point(verses, given.options(), list, pattern))
  }

  (plain, mixed) = (outcomes[0], outcomes[1])
  expect mixed.exit_code == plain.exit_code
  expect with_apostrophes(edit rng, straight, mixed.stdout) == plain.stdout
}

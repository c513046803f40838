// These tests run the real main on a simulated machine.
import random
import server/scenarios { CommandResult, run_command, start_command, write_file }
import ./drawn
import ./proofreader

pub const tone = "first: c | ^d (c) ~c\nsecond: c | b c ^a (g) ~g\n"
pub const flex_tone = "flex: c | ^c (a) ~a\n{tone}"
pub const full_tone = "intonation: g a\n{flex_tone}"

// Some tests rely on a word that this lacks, such as God, King, Zion, light or rock.
pub const word_list = """
  the Lord is my shep-herd there-fore can I lack noth-ing shall not want he re-stor-eth soul
  all and art as be com-fort con-vert Da-vid doth e-vil ev-er Fa-ther fear for Ghost glo-ry good
  hath him his hol-pen ho-ly Is-ra-el kind-ness lov-ing mag-ni-fy me mer-cy name Name's na-tions no
  O peo-ple praise prom-ised re-gard-ed re-mem-ber re-mem-ber-ing rod sake ser-vant Son staff that
  thou thy tis to trou-ble will with ye

  """

pub const key = "\n\nKey: | leave the reciting note, ^ accent, ( ) extra note, ~ same syllable\n"
const arguments = "verses -s list -p tone"

fn with_files(verses: [u8], list: Str = word_list, pattern: Str = tone, scene: fn()) {
  files: List<(Str, [u8])> = [("verses", verses), ("list", list), ("tone", pattern)]
  scenarios.run(main, autostart: false, files: files, () => scene())
}

// Runs the command on a fresh machine, where its three files are named verses, list and tone.
pub fn run_point(
  verses: [u8],
  options: Str = "",
  list: Str = word_list,
  pattern: Str = tone,
) -> CommandResult {
  var outcome = CommandResult {}
  with_files(verses, list, pattern, () => { outcome = run_command("{arguments} {options}") })
  outcome
}

pub fn refused(message: Str) -> CommandResult {
  CommandResult { exit_code: 2, stderr: "point: {message}\n" }
}

test "a file that can't be used is named, and no copy is printed" with scenarios {
  verses = "# Psalm 23"
  expect run_point(verses) == refused("verses: there are no verses")
  expect run_point(verses, list: "bless-ed\nblessed")
    == refused("list:2: \"blessed\" is divided another way on line 1")
  with_files(verses, () => {
    expect run_command("gone -s list -p tone") == refused("gone: no such file or folder")
    expect run_command("verses -s list -p list") == refused(
      "list:1: expected \"first:\" or \"second:\", or an optional \"intonation:\" or \"flex:\""
    )
  })
}

test "a reader that goes away ends the tool with 141" with scenarios {
  with_files("my ^soul * I shall not ^want", () => {
    process = start_command(arguments)
    process.close_output()
    expect process.wait_for_exit(1m) == 141
  })
}

const examples = embed "../examples/"

fn example(name: Str) -> Text {
  (_, contents) = examples.first_where(file => file.0 == name) else panic("there's no such example")
  contents.utf8_lossy()
}

test "each example gives its copy" with scenarios {
  (verses, pattern, options, expected) = each(
    ("psalm-23.txt", "tone-8.txt", "", "psalm-23-pointed.txt"),
    ("psalm-117.txt", "tone-8-full.txt", "", "psalm-117-pointed.txt"),
    ("psalm-23.txt", "tone-8-full.txt", "--only 2,5-6", "psalm-23-only.txt"),
  )
  expect run_point(example(verses), options, example("syllables.txt"), example(pattern))
    == CommandResult { stdout: example(expected) }
}

// The tests below still use these, until each moves to its feature's file.
fn with_verses(verses: Str, scene: fn()) { with_files(verses, () => scene()) }

fn run_with(verses: Str, pattern: Str, options: Str = "") -> CommandResult {
  write_file("verses", verses)
  write_file("tone", pattern)
  run_command(arguments + options)
}

const three_verses = """
  1 The Lord is my ^shepherd; * therefore can I lack ^nothing.
  2 He shall convert my ^soul, * for thou art ^with me.
  3 I will fear no ^evil; * thy rod and thy staff ^comfort me.
  """

const psalm_and_gloria = """
  # Psalm
  1 The ^Lord is my ^shepherd; * therefore can I lack ^nothing.
  2 O praise the Lord, all ye ^nations; * praise him, all ye ^people.
  3 My soul doth magnify the ^Lord, * and holy is his ^Name.
  4 He remembering his ^mercy † hath holpen his servant ^Israel; * as he promised for ^ever.
  5 O Lord, remember ^David, * remember all his ^trouble.
  6 For the Lord is ^good, * and his mercy is for ^ever.
  Glory be to the Father, and to the ^Son, * and to the Holy ^Ghost.
  """

test "--only keeps the file's order, with its heading and its Gloria" with scenarios {
  expected = """
    Psalm

         g   a    c     | ^d   c
    A 1  The Lord is my | shep-herd; *
           c             | b c    ^a   g
           therefore can | I lack noth-ing.

         c                         | ^d c
    B 2  O praise the Lord, all ye | na-tions; *
           c           | b   c  ^a  g
           praise him, | all ye peo-ple.

         c                | ^d c
    A 5  O Lord, remember | Da-vid, *
           c        | b   c   ^a   g
           remember | all his trou-ble.

         c               | ^d~c
    B 6  For the Lord is | good, *
           c             | b  c   ^a g
           and his mercy | is for ev-er.

         c                                  | ^d~c
    A    Glory be to the Father, and to the | Son, *
           c          | b  c  ^a~g
           and to the | Ho-ly Ghost.
    """
  with_verses("", () => {
    expect run_with(psalm_and_gloria, full_tone, " --only 5-9,1-2,2")
      == CommandResult { stdout: expected + key }
  })
}

test "the first verse that's kept is intoned" with scenarios {
  expected = """
    Psalm

         g  a    c                | ^d~c
    A 3  My soul doth magnify the | Lord, *
           c        | b  c   ^a~g
           and holy | is his Name.

         c                  | ^c  a
    B 4  He remembering his | mer-cy †
         c                       | ^d (c) c
         hath holpen his servant | Is-ra- el; *
           c           | b    c   ^a g
           as he prom- | ised for ev-er.

         c                                  | ^d~c
    A    Glory be to the Father, and to the | Son, *
           c          | b  c  ^a~g
           and to the | Ho-ly Ghost.
    """
  with_verses("", () => {
    expect run_with(psalm_and_gloria, full_tone, " --only 3-4")
      == CommandResult { stdout: expected + key }
  })
}

test "--only keeps a number in every psalm, and --canticle intones all that it keeps"
    with scenarios {
  verses = """
    # Psalm 23
    23:3 The ^Lord is my ^shepherd; * therefore can I lack ^nothing.
    23:4 O praise the Lord, all ye ^nations; * praise him, all ye ^people.
    23:5 O Lord, remember ^David, * remember all his ^trouble.
    23:6 For the Lord is ^good, * and his mercy is for ^ever.
    # Canticle
    4a My soul doth magnify the ^Lord, * and holy is his ^Name.
    4b He remembering his ^mercy † hath holpen his servant ^Israel; * as he promised for ^ever.
    5. O Lord, remember ^David, * remember all his ^trouble.
    """
  expected = """
    Psalm 23

            g   a    c     | ^d   c
    A 23:3  The Lord is my | shep-herd; *
              c             | b c    ^a   g
              therefore can | I lack noth-ing.

            g a      c                | ^d c
    B 23:4  O praise the Lord, all ye | na-tions; *
              c           | b   c  ^a  g
              praise him, | all ye peo-ple.

    Canticle

            g  a    c                | ^d~c
    A 4a    My soul doth magnify the | Lord, *
              c        | b  c   ^a~g
              and holy | is his Name.

            g  a  c             | ^c  a
    B 4b    He re-membering his | mer-cy †
            c                       | ^d (c) c
            hath holpen his servant | Is-ra- el; *
              c           | b    c   ^a g
              as he prom- | ised for ev-er.
    """
  with_verses("", () => {
    expect run_with(verses, full_tone, " --only 3-4 --canticle")
      == CommandResult { stdout: expected + key }
  })
}

test "a verse that's left out is never flagged, and doesn't widen the margin" with scenarios {
  verses = """
    7 The ^Lord is my ^shepherd; * therefore can I lack ^nothing.
    8 O praise the Lord, all ye ^nations; * praise him, all ye ^people.
    9 The Lord is my ^light * and my sal^vation.
    10 O praise the ^Lord.
    """
  expected = """
         c              | ^d   c
    A 7  The Lord is my | shep-herd; *
           c             | b c    ^a   g
           therefore can | I lack noth-ing.

         c                         | ^d c
    B 8  O praise the Lord, all ye | na-tions; *
           c           | b   c  ^a  g
           praise him, | all ye peo-ple.
    """
  with_verses("", () => {
    expect run_with(verses, tone, " --only 7,8") == CommandResult { stdout: expected + key }
  })
}

test "a kept verse is flagged under the file's own line number" with scenarios {
  verses = """
    1 The ^Lord is my ^shepherd; * therefore can I lack ^nothing.
    2 O praise the Lord, all ye ^nations; * praise him, all ye ^people.
    3 O ^praise him, * and holy is his ^Name.
    4 For the Lord is ^good, * and his mercy is for ^ever.
    """
  expected = """
         !! there isn't room for both the intonation and the ending
    A 3  O ^praise him, *
           c        | b  c   ^a~g
           and holy | is his Name.

         c               | ^d~c
    B 4  For the Lord is | good, *
           c             | b  c   ^a g
           and his mercy | is for ev-er.
    """
  stderr = "point: verses:3: first half: there isn't room for both the intonation and the ending\n"
  with_verses("", () => {
    expect run_with(verses, full_tone, " --only 3-4")
      == CommandResult { exit_code: 1, stdout: expected + key, stderr }
  })
}

test "--unlisted doesn't read a verse that's left out" with scenarios {
  verses = """
    1 The Lord is my ^light * and my sal^vation.
    2 O praise the Lord^ * for ^ever.
    3 The Lord is my ^rock * and holy is his ^Name.
    4 For the Lord is ^good, * and his mercy is for ^ever.
    """
  with_verses("", () => {
    expect run_with(verses, tone, " --only 3-4 --unlisted") == CommandResult { stdout: "rock\n" }
  })
}

// Returns the group and any number of each verse in a copy.
fn labels(printed: Str) -> Text {
  rows = printed.lines().filter(row => row.starts_with("A ") or row.starts_with("B "))
  rows.map(row => row.cut_text("  ").0).join(", ")
}

test "the first kept verse has its group from the full copy, and then the groups take turns"
    with scenarios {
  (typed, expected) = each(
    ("1,3", "A 1, B 3, A"),
    ("2-3", "B 2, A 3, B"),
    ("2,4,6", "B 2, A 4, B 6, A"),
    ("2,5-6", "B 2, A 5, B 6, A"),
  )
  with_verses("", () => {
    expect labels(run_with(psalm_and_gloria, full_tone, " --only {typed}").stdout) == expected
  })
}

test "a character that can't be printed does no harm in a verse that's left out" with scenarios {
  (byte, reason) = each(
    (u8(0xe9), "this line isn't UTF-8 text"),
    (0x1b, "this line has a control character or a text direction mark"),
  )
  verse = "my ^soul * I shall not ^want"
  with_verses("1 {verse}", () => {
    alone = run_command(arguments)
    write_file("verses", concat(["1 {verse}\n2 my", [byte], " {verse}"]))
    expect run_command("{arguments} --only 1") == alone
    expect run_command("{arguments} --only 1 --unlisted") == CommandResult {}
    expect run_command("{arguments} --only 2") == refused("verses:2: {reason}")
    expect run_command(arguments) == refused("verses:2: {reason}")

    // With the character in its number, there's no telling which verse it is.
    write_file("verses", concat(["1 {verse}\n2", [byte], " {verse}"]))
    expect run_command("{arguments} --only 1") == refused("verses:2: {reason}")
  })
}

test "a word processor's line break doesn't hide a kept verse in one that's left out"
    with scenarios {
  verse = "my ^soul * I shall not ^want"
  with_verses("1 {verse}\u{2028}2 {verse}\n3 {verse}", () => {
    expect run_command("{arguments} --only 2-3")
      == refused("verses:1: this line has an unusual line break in it: retype it with Enter")
  })
}

test "a bad item of --only is quoted, and nothing is printed" with scenarios {
  bad_form = "isn't a number or a range: write the list like 1-6,9,13-18"
  (typed, message) = each(
    ("1-2,13-18", Text("\"13-18\" covers no verse of the file")),
    ("1-2,6-5", "\"6-5\" runs backward"),
    ("'1, 2'", "\" 2\" {bad_form}"),
    ("-x,1", "\"-x\" {bad_form}"),
    ("''", "\"\" {bad_form}"),
  )
  with_verses("", () => {
    expect run_with(psalm_and_gloria, full_tone, " --only {typed}{each("", " --unlisted")}")
      == refused("--only: {message}")
  })
}

test "every --only counts" with scenarios {
  expected = """
         c              | ^d   c
    A 1  The Lord is my | shep-herd; *
           c             | b c    ^a   g
           therefore can | I lack noth-ing.

         c                   | ^d~c
    B 2  He shall convert my | soul, *
           c   | b    c   ^a   g
           for | thou art with me.
    """
  with_verses(three_verses, () => {
    expect run_command("{arguments} --only 2 --only 1-2 --only 1")
      == CommandResult { stdout: expected + key }
    expect labels(run_command("{arguments} --only 1 --only 3").stdout) == "A 1, B 3"
    expect run_command("{arguments} --only junk --only 3")
      == refused("--only: \"junk\" isn't a number or a range: write the list like 1-6,9,13-18")
  })
}

// Numbers a drawn psalm's verses from 1 to 12, in any order and style, and returns each entry's
// number.
fn renumber(edit rng: random.Rng, edit given: drawn.Psalm) -> List<Int?> {
  var numbers = List<Int?>()
  for edit entry in given.entries {
    if edit entry is :verse(verse) and not verse.number.is_empty() {
      number = 1 + rng.below(12)
      styles: List<Text> = ["{number}", "{number}.", "{number}b", "{1 + rng.below(12)}:{number}"]
      verse.number = styles[rng.below(styles.size)]
      numbers.push(number)
    } else {
      numbers.push(none)
    }
  }

  numbers
}

// Shares the items among any number of --only options, keeping their order.
fn only_options(edit rng: random.Rng, items: [Text]) -> Text {
  var options = ""
  for at, item in items {
    options.add(if at == 0 or rng.below(2) == 0 { " --only {item}" } else { ",{item}" })
  }

  options
}

test "several lists are kept or refused just as one is that joins them" (seed: u64) with scenarios {
  choices: List<Text> = ["1", "2", "3", "2-3", "3-9", "1", "2", "3", "7", "8-9", "3-2", "x", "''"]
  var rng = random.new(seed)
  items = List.filled_by(2 + rng.below(3), _ => choices[rng.below(choices.size)])
  command = arguments + each("", " --unlisted")
  with_verses(three_verses, () => {
    // This lacks words of verses 2 and 3, so the flags and --unlisted show which were kept.
    write_file("list", "the Lord is my shep-herd there-fore can I lack noth-ing he shall soul for")
    expect run_command(command + only_options(edit rng, items))
      == run_command("{command} --only {items.join(",")}")
  })
}

test "--only gives a true copy of a drawn psalm's kept verses, and reports only those" (seed: u64)
    with scenarios {
  var rng = random.new(seed), given = drawn.psalm_from(edit rng)
  numbers = renumber(edit rng, edit given)
  present = numbers.filter_map(number => number)
  if present.is_empty() { return }

  var items = List<Text>(), appointed = Set<Int>()
  for _ in 0..=rng.below(3) {
    number = present[rng.below(present.size)]
    (first, last) = (number - rng.below(2), number + rng.below(3))
    items.push(if first == last { "{first}" } else { "{first}-{last}" })
    for covered in first..=last { appointed.add(covered) }
  }

  // In `blanked`, the verses that are left out are blank lines, so the others keep their places.
  var kept = drawn.Psalm { ..given, entries: [] }, blanked = "", groups = List<Text>(), turn = 0
  for at, line in given.verses_file().lines() {
    is_verse = given.entries[at] is :verse(_)
    if numbers[at].map(number => appointed.has(number)) else true {
      kept.entries.push(given.entries[at])
      blanked.add(line)
      if is_verse {
        groups.push(if turn % 2 == 0 { "A" } else { "B" })
      }
    }

    blanked.add("\n")
    if is_verse { turn += 1 }
  }

  width = 1 + rng.below(100)
  command = "{arguments} --width {width}{given.options()}"
  only = only_options(edit rng, items)
  with_verses(given.verses_file(), () => {
    write_file("list", drawn.list)
    write_file("tone", given.pattern_file())
    outcome = run_command(command + only)
    unlisted = run_command("{command}{only} --unlisted")
    flags = proofreader.proofread(outcome.stdout, kept, width, first_group: groups[0])
    expect outcome.exit_code == if flags > 0 { 1 } else { 0 }

    write_file("verses", blanked)
    expect outcome.stderr == run_command(command).stderr
    expect unlisted == run_command("{command} --unlisted")
  })
}

// Points a drawn psalm, after passing each of its three files, with its name, through `retype`.
fn point_retyped(given: drawn.Psalm, retype: fn(Str, Str) -> Text) -> CommandResult {
  write_file("verses", retype("verses", given.verses_file()))
  write_file("list", retype("list", drawn.list))
  write_file("tone", retype("tone", given.pattern_file()))
  run_command(arguments + given.options())
}

const apostrophes: List<Char> = ['\'', '’', '‘', 'ʼ', '´', '`', '′']

fn with_apostrophes(text: Str, choose: fn() -> Char) -> Text {
  var retyped = ""
  for char in text.chars {
    retyped.push_char(if apostrophes.has(char) { choose() } else { char })
  }

  retyped
}

fn straightened(text: Str) -> Text { with_apostrophes(text, () => '\'') }

test "a drawn psalm is pointed the same, however each apostrophe was typed" (seed: u64)
    with scenarios {
  var rng = random.new(seed)
  given = drawn.psalm_from(edit rng)
  with_verses("", () => {
    plain = point_retyped(given, (_, file) => straightened(file))
    mixed = point_retyped(
      given,
      (_, file) => with_apostrophes(file, () => apostrophes[rng.below(apostrophes.size)]),
    )
    expect mixed.exit_code == plain.exit_code
    expect straightened(mixed.stdout) == plain.stdout
  })
}

test "a drawn psalm is pointed the same, with invisible characters anywhere in its files" (
  seed: u64,
) with scenarios {
  invisible: List<Char> = ['\u{ad}', '\u{200b}', '\u{2060}', '\u{feff}']
  var rng = random.new(seed)
  given = drawn.psalm_from(edit rng)
  with_verses("", () => {
    plain = point_retyped(given, (_, file) => "\n{file}")
    pasted = point_retyped(given, (name, file) => {
      // A soft hyphen is refused in a word of the list, as the next test shows.
      allowed = if name == "list" { invisible[1..] } else { invisible[..] }
      var retyped = ""
      for char in "\n{file}".chars {
        while rng.below(8) == 0 { retyped.push_char(allowed[rng.below(allowed.size)]) }
        retyped.push_char(char)
      }

      retyped
    })

    expect pasted == plain
  })
}

test "a soft hyphen anywhere in the list is refused if it's in a word, and else does no harm" (
  seed: u64,
) with scenarios {
  var rng = random.new(seed)
  given = drawn.psalm_from(edit rng)
  lines: List<Text> = ["# A shep-herd", "", " a \t b ", drawn.list]
  command = arguments + each("", " --unlisted")
  with_verses(given.verses_file(), () => {
    write_file("tone", given.pattern_file())
    write_file("list", lines.join("\n"))
    plain = run_command(command)
    for index, line in lines {
      // It may come between two characters, or take the place of a hyphen.
      var chars = line.char_list(), retyped = copy lines
      at = rng.below(chars.size + 1)
      if chars.get(at) == '-' and rng.below(2) == 0 { chars.remove(at) }
      chars.insert(at, '\u{ad}')
      retyped[index] = chars.map(char => "{char}").join("")
      write_file("list", retyped.join("\n"))

      word = retyped[index].words().first_where(typed => typed.contains("\u{ad}"))
        else panic("it was just put there")
      expect run_command(command)
        == if line.starts_with("#") or word == "\u{ad}" {
          plain
        } else {
          refused(
            "list:{index + 1}: \"{word}\" has a soft hyphen: type - in its place, or delete it"
          )
        }
    }
  })
}

test "a comment after a melody is refused, and isn't sung" with scenarios {
  advice =
    "a pitch can't begin with #: a comment needs a line of its own, and a sharp goes after its note"
  with_verses("1 The ^Lord is my ^shepherd; * I ^shall not ^want.", () => {
    write_file("tone", "first: c | ^d (c) ~c # mediant\nsecond: c | b c ^a (g) ~g\n")
    expect run_command(arguments) == refused("tone:1: {advice}")

    write_file("tone", "# Tone 8\nfirst: c | ^d (c) ~c\nsecond: c | b c ^a (g) ~g #final\n")
    expect run_command(arguments) == refused("tone:3: {advice}")
  })
}

test "a look-alike of a sign is refused, and isn't taken for part of a pitch" with scenarios {
  with_verses(three_verses, () => {
    write_file("tone", "# Tone 8\nfirst: c | ˆd (c) ˜c\nsecond: c | b c ^a (g) ~g\n")
    expect run_command(arguments + each("", " --unlisted"))
      == refused("tone:2: \"ˆd\" has a look-alike of a sign: type ^ in place of ˆ")
  })
}

test "a pattern may have sharps, and comments on lines of their own" with scenarios {
  expected = """
         d              | ^e   d
    A 1  The Lord is my | shep-herd; *
           d             | c# d    ^b   a
           therefore can | I  lack noth-ing.
    """
  with_verses("1 The ^Lord is my ^shepherd; * therefore can I lack ^nothing.", () => {
    write_file("tone", "# Tone 8, up a tone\nfirst: d | ^e (d) ~d\nsecond: d | c# d ^b (a) ~a\n")
    expect run_command(arguments) == CommandResult { stdout: expected + key }
  })
}

test "a word processor's line break doesn't hide a verse in the heading above it" with scenarios {
  with_verses(
    "# Psalm 23\u{2028}1 my ^soul * I shall not ^want\n2 my ^soul * I shall not ^want",
    () => {
      expect run_command(arguments)
        == refused("verses:1: this line has an unusual line break in it: retype it with Enter")
    },
  )
}

test "a soft hyphen doesn't split a word, and an invisible line takes no turn" with scenarios {
  verse = "my ^shepherd * I shall not ^want"
  with_verses("{verse}\n{verse}", () => {
    plain = run_command(arguments)
    write_file("verses", "{verse.replace("shep", "shep\u{ad}")}\n\u{200b}\n{verse}")
    expect run_command(arguments) == plain
  })
}

test "a soft hyphen in a word of the list is refused" with scenarios {
  advice = "has a soft hyphen: type - in its place, or delete it"
  with_verses(three_verses, () => {
    write_file("list", "# Psalm 23\n{word_list.replace("shep-herd", "shep\u{ad}herd")}")
    expect run_command(arguments + each("", " --unlisted"))
      == refused("list:2: \"shep\u{ad}herd\" {advice}")
  })
}

test "a soft hyphen does no harm in a comment, a verse or the pattern" with scenarios {
  expected = """
         c              | ^d   c
    A 1  The Lord is my | shep-herd; *
           c             | b c    ^a   g
           therefore can | I lack noth-ing.
    """
  with_verses("1 The Lord is my ^shep\u{ad}herd; * therefore can I lack ^nothing.", () => {
    write_file("list", "# Sylla\u{ad}bles\n{word_list.replace("noth-", "noth\u{200b}-")}")
    write_file("tone", "# Type ^ and ~, not ˆ and ˜\n{tone.replace("second", "sec\u{ad}ond")}")
    expect run_command(arguments) == CommandResult { stdout: expected + key }
  })
}

// These tests run the real main on a simulated machine.
import random
import server/scenarios { CommandResult, run_command, start_command, write_file }
import ./drawn

pub const tone = "first: c | ^d (c) ~c\nsecond: c | b c ^a (g) ~g\n"
pub const flex_tone = "flex: c | ^c (a) ~a\n{tone}"
pub const full_tone = "intonation: g a\n{flex_tone}"

// Some tests rely on a word that this lacks, such as God, King, Zion, light or rock.
pub const word_list = """
  the Lord is my shep-herd there-fore can I lack noth-ing shall not want he re-stor-eth soul
  all and art as be com-fort con-vert Da-vid doth e-vil ev-er Fa-ther fear for Ghost glo-ry good
  hath him his hol-pen ho-ly Is-ra-el kind-ness lov-ing mag-ni-fy me mer-cy name Name's na-tions no
  O peo-ple praise prom-ised re-gard-ed re-mem-ber re-mem-ber-ing rod sake ser-vant Son staff that
  thou thy tis to trou-ble will with ye

  """

pub const key = "\n\nKey: | leave the reciting note, ^ accent, ( ) extra note, ~ same syllable\n"
const arguments = "verses -s list -p tone"

fn with_files(verses: [u8], list: Str = word_list, pattern: Str = tone, scene: fn()) {
  files: List<(Str, [u8])> = [("verses", verses), ("list", list), ("tone", pattern)]
  scenarios.run(main, autostart: false, files: files, () => scene())
}

// Runs the command on a fresh machine, where its three files are named verses, list and tone.
pub fn run_point(
  verses: [u8],
  options: Str = "",
  list: Str = word_list,
  pattern: Str = tone,
) -> CommandResult {
  var outcome = CommandResult {}
  with_files(verses, list, pattern, () => { outcome = run_command("{arguments} {options}") })
  outcome
}

pub fn refused(message: Str) -> CommandResult {
  CommandResult { exit_code: 2, stderr: "point: {message}\n" }
}

test "a file that can't be used is named, and no copy is printed" with scenarios {
  verses = "# Psalm 23"
  expect run_point(verses) == refused("verses: there are no verses")
  expect run_point(verses, list: "bless-ed\nblessed")
    == refused("list:2: \"blessed\" is divided another way on line 1")
  with_files(verses, () => {
    expect run_command("gone -s list -p tone") == refused("gone: no such file or folder")
    expect run_command("verses -s list -p list") == refused(
      "list:1: expected \"first:\" or \"second:\", or an optional \"intonation:\" or \"flex:\""
    )
  })
}

test "a reader that goes away ends the tool with 141" with scenarios {
  with_files("my ^soul * I shall not ^want", () => {
    process = start_command(arguments)
    process.close_output()
    expect process.wait_for_exit(1m) == 141
  })
}

const examples = embed "../examples/"

fn example(name: Str) -> Text {
  (_, contents) = examples.first_where(file => file.0 == name) else panic("there's no such example")
  contents.utf8_lossy()
}

test "each example gives its copy" with scenarios {
  (verses, pattern, options, expected) = each(
    ("psalm-23.txt", "tone-8.txt", "", "psalm-23-pointed.txt"),
    ("psalm-117.txt", "tone-8-full.txt", "", "psalm-117-pointed.txt"),
    ("psalm-23.txt", "tone-8-full.txt", "--only 2,5-6", "psalm-23-only.txt"),
  )
  expect run_point(example(verses), options, example("syllables.txt"), example(pattern))
    == CommandResult { stdout: example(expected) }
}

// The tests below still use these, until each moves to its feature's file.
fn with_verses(verses: Str, scene: fn()) { with_files(verses, () => scene()) }

const three_verses = """
  1 The Lord is my ^shepherd; * therefore can I lack ^nothing.
  2 He shall convert my ^soul, * for thou art ^with me.
  3 I will fear no ^evil; * thy rod and thy staff ^comfort me.
  """

test "a character that can't be printed does no harm in a verse that's left out" with scenarios {
  (byte, reason) = each(
    (u8(0xe9), "this line isn't UTF-8 text"),
    (0x1b, "this line has a control character or a text direction mark"),
  )
  verse = "my ^soul * I shall not ^want"
  with_verses("1 {verse}", () => {
    alone = run_command(arguments)
    write_file("verses", concat(["1 {verse}\n2 my", [byte], " {verse}"]))
    expect run_command("{arguments} --only 1") == alone
    expect run_command("{arguments} --only 1 --unlisted") == CommandResult {}
    expect run_command("{arguments} --only 2") == refused("verses:2: {reason}")
    expect run_command(arguments) == refused("verses:2: {reason}")

    // With the character in its number, there's no telling which verse it is.
    write_file("verses", concat(["1 {verse}\n2", [byte], " {verse}"]))
    expect run_command("{arguments} --only 1") == refused("verses:2: {reason}")
  })
}

test "a word processor's line break doesn't hide a kept verse in one that's left out"
    with scenarios {
  verse = "my ^soul * I shall not ^want"
  with_verses("1 {verse}\u{2028}2 {verse}\n3 {verse}", () => {
    expect run_command("{arguments} --only 2-3")
      == refused("verses:1: this line has an unusual line break in it: retype it with Enter")
  })
}

// Points a drawn psalm, after passing each of its three files, with its name, through `retype`.
fn point_retyped(given: drawn.Psalm, retype: fn(Str, Str) -> Text) -> CommandResult {
  write_file("verses", retype("verses", given.verses_file()))
  write_file("list", retype("list", drawn.list))
  write_file("tone", retype("tone", given.pattern_file()))
  run_command(arguments + given.options())
}

const apostrophes: List<Char> = ['\'', '’', '‘', 'ʼ', '´', '`', '′']

fn with_apostrophes(text: Str, choose: fn() -> Char) -> Text {
  var retyped = ""
  for char in text.chars {
    retyped.push_char(if apostrophes.has(char) { choose() } else { char })
  }

  retyped
}

fn straightened(text: Str) -> Text { with_apostrophes(text, () => '\'') }

test "a drawn psalm is pointed the same, however each apostrophe was typed" (seed: u64)
    with scenarios {
  var rng = random.new(seed)
  given = drawn.psalm_from(edit rng)
  with_verses("", () => {
    plain = point_retyped(given, (_, file) => straightened(file))
    mixed = point_retyped(
      given,
      (_, file) => with_apostrophes(file, () => apostrophes[rng.below(apostrophes.size)]),
    )
    expect mixed.exit_code == plain.exit_code
    expect straightened(mixed.stdout) == plain.stdout
  })
}

test "a drawn psalm is pointed the same, with invisible characters anywhere in its files" (
  seed: u64,
) with scenarios {
  invisible: List<Char> = ['\u{ad}', '\u{200b}', '\u{2060}', '\u{feff}']
  var rng = random.new(seed)
  given = drawn.psalm_from(edit rng)
  with_verses("", () => {
    plain = point_retyped(given, (_, file) => "\n{file}")
    pasted = point_retyped(given, (name, file) => {
      // A soft hyphen is refused in a word of the list, as the next test shows.
      allowed = if name == "list" { invisible[1..] } else { invisible[..] }
      var retyped = ""
      for char in "\n{file}".chars {
        while rng.below(8) == 0 { retyped.push_char(allowed[rng.below(allowed.size)]) }
        retyped.push_char(char)
      }

      retyped
    })

    expect pasted == plain
  })
}

test "a soft hyphen anywhere in the list is refused if it's in a word, and else does no harm" (
  seed: u64,
) with scenarios {
  var rng = random.new(seed)
  given = drawn.psalm_from(edit rng)
  lines: List<Text> = ["# A shep-herd", "", " a \t b ", drawn.list]
  command = arguments + each("", " --unlisted")
  with_verses(given.verses_file(), () => {
    write_file("tone", given.pattern_file())
    write_file("list", lines.join("\n"))
    plain = run_command(command)
    for index, line in lines {
      // It may come between two characters, or take the place of a hyphen.
      var chars = line.char_list(), retyped = copy lines
      at = rng.below(chars.size + 1)
      if chars.get(at) == '-' and rng.below(2) == 0 { chars.remove(at) }
      chars.insert(at, '\u{ad}')
      retyped[index] = chars.map(char => "{char}").join("")
      write_file("list", retyped.join("\n"))

      word = retyped[index].words().first_where(typed => typed.contains("\u{ad}"))
        else panic("it was just put there")
      expect run_command(command)
        == if line.starts_with("#") or word == "\u{ad}" {
          plain
        } else {
          refused(
            "list:{index + 1}: \"{word}\" has a soft hyphen: type - in its place, or delete it"
          )
        }
    }
  })
}

test "a comment after a melody is refused, and isn't sung" with scenarios {
  advice =
    "a pitch can't begin with #: a comment needs a line of its own, and a sharp goes after its note"
  with_verses("1 The ^Lord is my ^shepherd; * I ^shall not ^want.", () => {
    write_file("tone", "first: c | ^d (c) ~c # mediant\nsecond: c | b c ^a (g) ~g\n")
    expect run_command(arguments) == refused("tone:1: {advice}")

    write_file("tone", "# Tone 8\nfirst: c | ^d (c) ~c\nsecond: c | b c ^a (g) ~g #final\n")
    expect run_command(arguments) == refused("tone:3: {advice}")
  })
}

test "a look-alike of a sign is refused, and isn't taken for part of a pitch" with scenarios {
  with_verses(three_verses, () => {
    write_file("tone", "# Tone 8\nfirst: c | ˆd (c) ˜c\nsecond: c | b c ^a (g) ~g\n")
    expect run_command(arguments + each("", " --unlisted"))
      == refused("tone:2: \"ˆd\" has a look-alike of a sign: type ^ in place of ˆ")
  })
}

test "a pattern may have sharps, and comments on lines of their own" with scenarios {
  expected = """
         d              | ^e   d
    A 1  The Lord is my | shep-herd; *
           d             | c# d    ^b   a
           therefore can | I  lack noth-ing.
    """
  with_verses("1 The ^Lord is my ^shepherd; * therefore can I lack ^nothing.", () => {
    write_file("tone", "# Tone 8, up a tone\nfirst: d | ^e (d) ~d\nsecond: d | c# d ^b (a) ~a\n")
    expect run_command(arguments) == CommandResult { stdout: expected + key }
  })
}

test "a word processor's line break doesn't hide a verse in the heading above it" with scenarios {
  with_verses(
    "# Psalm 23\u{2028}1 my ^soul * I shall not ^want\n2 my ^soul * I shall not ^want",
    () => {
      expect run_command(arguments)
        == refused("verses:1: this line has an unusual line break in it: retype it with Enter")
    },
  )
}

test "a soft hyphen doesn't split a word, and an invisible line takes no turn" with scenarios {
  verse = "my ^shepherd * I shall not ^want"
  with_verses("{verse}\n{verse}", () => {
    plain = run_command(arguments)
    write_file("verses", "{verse.replace("shep", "shep\u{ad}")}\n\u{200b}\n{verse}")
    expect run_command(arguments) == plain
  })
}

test "a soft hyphen in a word of the list is refused" with scenarios {
  advice = "has a soft hyphen: type - in its place, or delete it"
  with_verses(three_verses, () => {
    write_file("list", "# Psalm 23\n{word_list.replace("shep-herd", "shep\u{ad}herd")}")
    expect run_command(arguments + each("", " --unlisted"))
      == refused("list:2: \"shep\u{ad}herd\" {advice}")
  })
}

test "a soft hyphen does no harm in a comment, a verse or the pattern" with scenarios {
  expected = """
         c              | ^d   c
    A 1  The Lord is my | shep-herd; *
           c             | b c    ^a   g
           therefore can | I lack noth-ing.
    """
  with_verses("1 The Lord is my ^shep\u{ad}herd; * therefore can I lack ^nothing.", () => {
    write_file("list", "# Sylla\u{ad}bles\n{word_list.replace("noth-", "noth\u{200b}-")}")
    write_file("tone", "# Type ^ and ~, not ˆ and ˜\n{tone.replace("second", "sec\u{ad}ond")}")
    expect run_command(arguments) == CommandResult { stdout: expected + key }
  })
}

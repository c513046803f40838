// Runs the real main on a simulated machine. This file has what all such tests share, and tests the
// command as a whole. Each feature has its own file in features/.
import server/scenarios { CommandResult, run_command, start_command }

pub const tone = "first: c | ^d (c) ~c\nsecond: c | b c ^a (g) ~g\n"
pub const flex_tone = "flex: c | ^c (a) ~a\n{tone}"
pub const full_tone = "intonation: g a\n{flex_tone}"

// Some tests rely on a word that this lacks, such as God, King, Zion, light or rock.
pub const word_list = """
  the Lord is my shep-herd there-fore can I lack noth-ing shall not want he re-stor-eth soul
  all and are art as be bless-ed com-fort con-vert Da-vid doth ev-er e-vil Fa-ther fear for Ghost
  glo-ry good hath him his hol-pen ho-ly in Is-ra-el kind-ness lov-ing mag-ni-fy me mer-ci-ful
  mer-cy name Name's na-tions no O of peo-ple praise prom-ised re-gard-ed re-mem-ber re-mem-ber-ing
  rod sake sanc-tu-ar-y ser-vant Son staff that thou thy tis to trou-ble will with ye

  """

pub const key = "\n\nKey: | leave the reciting note, ^ accent, ( ) extra note, ~ same syllable\n"
const arguments = "verses -s list -p tone"

fn with_files(verses: [u8], list: Str = word_list, pattern: Str = tone, scene: fn()) {
  files: List<(Str, [u8])> = [("verses", verses), ("list", list), ("tone", pattern)]
  scenarios.run(main, autostart: false, files: files, () => scene())
}

// Runs the command on a fresh machine, where its three files are named verses, list and tone.
pub fn run_point(
  verses: [u8],
  options: Str = "",
  list: Str = word_list,
  pattern: Str = tone,
) -> CommandResult {
  var outcome = CommandResult {}
  with_files(verses, list, pattern, () => { outcome = run_command("{arguments} {options}") })
  outcome
}

pub fn refused(message: Str) -> CommandResult {
  CommandResult { exit_code: 2, stderr: "point: {message}\n" }
}

test "a file that can't be used is named, and no copy is printed" with scenarios {
  verses = "# Psalm 23"
  expect run_point(verses) == refused("verses: there are no verses")
  expect run_point(verses, list: "bless-ed\nblessed")
    == refused("list:2: \"blessed\" is divided another way on line 1")
  with_files(verses, () => {
    expect run_command("gone -s list -p tone") == refused("gone: no such file or folder")
    expect run_command("verses -s list -p list") == refused(
      "list:1: expected \"first:\" or \"second:\", or an optional \"intonation:\" or \"flex:\""
    )
  })
}

test "a word that's divided two ways is refused, whatever its case" with scenarios {
  verse = "1 The Lord is my ^shepherd; * therefore can I lack ^nothing."
  expect run_point(verse, list: "the Lord is my shep-herd\nbless-ed are they\nBlessed\n")
    == refused("list:3: \"Blessed\" is divided another way on line 2")
}

test "a reader that goes away ends the tool with 141" with scenarios {
  with_files("my ^soul * I shall not ^want", () => {
    process = start_command(arguments)
    process.close_output()
    expect process.wait_for_exit(1m) == 141
  })
}

const examples = embed "../examples/"

fn example(name: Str) -> Text {
  (_, contents) = examples.first_where(file => file.0 == name) else panic("there's no such example")
  contents.utf8_lossy()
}

test "each example gives its copy" with scenarios {
  (verses, list, pattern, options, expected) = each(
    ("first-verses.txt", "first-syllables.txt", "tone-8.txt", "", "first-pointed.txt"),
    ("psalm-23.txt", "syllables.txt", "tone-8.txt", "", "psalm-23-pointed.txt"),
    ("psalm-117.txt", "syllables.txt", "tone-8-full.txt", "", "psalm-117-pointed.txt"),
    ("psalm-23.txt", "syllables.txt", "tone-8-full.txt", "--only 2,5-6", "psalm-23-only.txt"),
  )
  expect run_point(example(verses), options, example(list), example(pattern))
    == CommandResult { stdout: example(expected) }
}

const readme: Str = embed "../README.md"

test "README.md shows each file of its first example whole" {
  name = each("first-verses.txt", "first-syllables.txt", "tone-8.txt", "first-pointed.txt")
  file = example(name)
  indented = file.lines().map(line => if line.is_empty() { Text("") } else { "    {line}" })
  expect readme.contains("\n\n{indented.join("\n")}\n\n")
}

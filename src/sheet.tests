// Checks the finished copy against what was typed, with none of the program's own word finding.
import random
import ./drawn { one_of }
import ./input
import ./pattern
import ./proofreader
import ./syllable_list

test "a drawn psalm's copy has just its words, each under its own notes, at any width" (seed: u64) {
  var rng = random.new(seed)
  list = syllable_list.parse(input.read_lines(drawn.list))
  for _ in 0..5 {
    given = drawn.psalm_from(edit rng)
    chant = pattern.parse(input.read_lines(given.pattern_file()))
    entries = psalm.point(input.read_lines(given.verses_file()), chant, list, given.is_canticle)
    for width in [1, 2 + rng.below(40), 40 + rng.below(60), Int.max_value()] {
      _ = proofreader.proofread(render(entries, width), given, width)
    }
  }
}

fn copy_of(verses: Str, width: Int) -> Text {
  // The pitches are symbols, so that rows of notes can be told from rows of words.
  chant = pattern.parse(input.read_lines("first: ♩ | ^♩ (♩) ~♩\nsecond: ♩ | ♩♩♩♩ ^♩ (♩) ♩"))
  list = syllable_list.parse(input.read_lines("O Lord shep-herd mer-ci-ful o'er-flow Dó-mi-ne"))
  render(psalm.point(input.read_lines(verses), chant, list), width)
}

// Returns the rows of words, without those of notes and flags, or the key.
fn sung_rows(printed: Str) -> List<Text> {
  printed.lines()
    .filter(row => not (row.is_empty() or row.contains("♩") or row.contains("!!") or row == key))
    .map(row => Text(row))
}

// Leaves out the spacing, hyphens and marks, which the copy may add or remove.
fn without_marks(text: Str) -> List<Char> {
  text.char_list()
    .filter(char => char is not ' ' | '\n' | '-' | '|' | '^' | '/' | '<' | '>' | '0'..='9')
}

const vocabulary: List<Text> = [
  "O",
  "^O",
  "^Lord",
  "Lord,",
  "“^Lord!”",
  "^shepherd",
  "^shepherd;",
  "^merciful",
  "(^merciful)",
  "o’er^flow",
  "^DO\u{301}mine",
  "Lord-^shepherd",
  "O—O",
  "—",
  "^Zi/on",
]

const editing: List<Text> = ["|", "shep|herd", "<2>O", "<1-2>Lord", "<4>O", "unlisted", "^", "*"]

fn random_half(edit rng: random.Rng) -> Text {
  var chosen = List<Text>()
  for _ in 0..rng.below(9) {
    source = if rng.below(12) == 0 { editing } else { vocabulary }
    chosen.push(one_of(edit rng, source))
  }

  chosen.join(" ")
}

test "the copy has every letter and punctuation mark in order, with the groups in turn" (
  seed: u64,
) {
  var rng = random.new(seed), verses = "", expected = ""
  for group in ["A", "B", "A", "B", "A"] {
    verse = "{random_half(edit rng)} * {random_half(edit rng)}\n"
    verses.add(verse)
    expected.add("{group} {verse}")
  }

  printed = copy_of(verses, width: 1 + rng.below(80))
  expect without_marks(sung_rows(printed).join("\n")) == without_marks(expected)
}

test "a pointed line's words are neither joined nor split" (seed: u64) {
  var rng = random.new(seed)
  half = List.filled_by(8, _ => one_of(edit rng, vocabulary)).join(" ") + " O ^shepherd"
  printed = copy_of("{half} * {half}", width: 1 + rng.below(80))
  expect not printed.contains("!!")

  // A hyphen, or a dash with no space before it, joins what's on each side.
  spaced = sung_rows(printed).join(" ").replace("|", " ").words().list().join(" ")
  words = half.replace("^", "").replace("/", "").replace("-", "").replace("— ", "—")
  expect spaced.replace("- ", "").replace("-", "").replace("— ", "—") == "A {words} * {words}"
}

const scraps: List<Text> = [
  "O",
  "Lord",
  "shep",
  "herd",
  " ",
  " ",
  "*",
  "^",
  "/",
  "|",
  "<",
  ">",
  "<1>",
  "<2-3>",
  "2",
  "-",
  "'",
  "\u{301}",
  "\u{200d}",
  "\u{600}",
  "主",
  "\n",
  "#",
]

test "no jumble of marks stops the copy from being printed" (seed: u64) {
  var rng = random.new(seed)
  first = List.filled_by(rng.below(9), _ => one_of(edit rng, scraps)).join("")
  second = List.filled_by(rng.below(9), _ => one_of(edit rng, scraps)).join("")
  expect copy_of("{first} * {second}", width: 20).ends_with("{key}\n")
}

// Checks the finished copy against what was typed, with none of the program's own word finding.
import random
import ./drawn { one_of }
import ./input
import ./pattern
import ./proofreader
import ./syllable_list

test "a drawn psalm's copy has just its words, each under its own notes, at any width" (seed: u64) {
  var rng = random.new(seed)
  list = syllable_list.parse(drawn.list)
  for _ in 0..5 {
    given = drawn.psalm_from(edit rng)
    chant = pattern.parse(given.pattern_file())
    entries = psalm.point(input.read_lines(given.verses_file()), chant, list, given.is_canticle)
    for width in [1, 2 + rng.below(40), 40 + rng.below(60), Int.max_value()] {
      _ = proofreader.proofread(render(entries, width), given, width)
    }
  }
}

fn copy_of(verses: Str, width: Int) -> Text {
  chant = pattern.parse("first: ♩ | ^♩ (♩) ~♩\nsecond: ♩ | ♩♩♩♩ ^♩ (♩) ♩")
  list = syllable_list.parse(drawn.list)
  render(psalm.point(input.read_lines(verses), chant, list), width)
}

// The proofreader asks the program's own search whether a half-line fits, and this doesn't.
test "a readable half-line with no placements isn't flagged if its last words fit" (seed: u64) {
  var rng = random.new(seed)
  for stretch in drawn.psalm_from(edit rng).stretches() {
    sung = stretch.syllables else continue
    if sung.any(syllable => syllable.marks.placement is not none) { continue }

    half = "{stretch.typed} O ^shepherd"
    expect not copy_of("{half} * {half}", width: 1 + rng.below(80)).contains("!!")
  }
}

const scraps: List<Text> = [
  "O",
  "Lord",
  "shep",
  "herd",
  " ",
  " ",
  "*",
  "^",
  "/",
  "|",
  "<",
  ">",
  "<1>",
  "<2-3>",
  "2",
  "-",
  "'",
  "\u{301}",
  "\u{200d}",
  "\u{600}",
  "主",
  "\n",
  "#",
]

test "no jumble of marks stops the copy from being printed" (seed: u64) {
  var rng = random.new(seed)
  first = List.filled_by(rng.below(9), _ => one_of(edit rng, scraps)).join("")
  second = List.filled_by(rng.below(9), _ => one_of(edit rng, scraps)).join("")
  expect copy_of("{first} * {second}", width: 20).ends_with("{key}\n")
}

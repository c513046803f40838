// Draws psalms for tests. A psalm is built up from its syllables, so a test knows what it should
// come to without using any of the code that reads it.
import random { Rng }
import ./fitting { Marks, Placement }
import ./pattern { Melody, Note, NoteKind }
import ./syllables { Syllable }

// `syllables` is none if the text has a mistake, and so can't be divided.
pub data Stretch { typed: Text, syllables: List<Syllable>? }

// `dagger` goes between the stretches. There's just one stretch unless the psalm has a flex.
pub data Half { stretches: List<Stretch>, dagger: Text }

// A verse may have one half or several, by mistake.
pub data Verse { number: Text, halves: List<Half> }

pub type Entry = heading(Text) | verse(Verse)

pub data Psalm {
  intonation: List<Text>,
  flex: Melody?,
  melodies: List<Melody>,
  entries: List<Entry>,
  is_canticle: Bool,
}

pub const list = "O Lord shep-herd mer-ci-ful o'er-flow Dó-mi-ne 主-よ 4-0 7 & bless-ed"

// A · divides a word as the list does. A word that has a / is divided by its marks.
const vocabulary: List<Text> = [
  "O",
  "Lord",
  "shep·herd",
  "Mer·ci·ful",
  "o’er·flow",
  "DO\u{301}·mi·ne",
  "主·よ",
  "4·0",
  "7",
  "&",
  "Zi·/on",
  "/Zi·/on",
  "/blessed",
  "/1·/23",
  "/ev·/'ry",
  "/heav’·/n·/’s",
]

const openings: List<Text> = ["“", "(", "'", "\"", "«", "[", "’", "ʼ", "(“‘", "`´′"]
const closings: List<Text> = ["", "", "", "", ",", ";", "!”", " !", " -", " —", " — —"]
const gaps: List<Text> = [" ", " ", " ", " ", " ", "-", "—", " — "]
const dashes: List<Text> = ["-", "—", "--", "\u{2010}", "\u{2011}", "–", "―", "!”—", "'—"]
const other_joins: List<Text> = [",", "…", "—”", "—»", "-)", "—¿", "—'!"]

const daggers: List<Text> = [" † ", " † ", "†", "† ", " †"]
const steps: List<Text> = ["φ", "χ", "φ~χ", "ψ#~ω音~φ", "ω-flat"]

const mistakes: List<Text> = [
  "unlisted", "^", "<0>O", "<1><2>O", "L<2>ord", "O-/", "O^—O", "O/-O", "O<1>,O",
  "| <2>O", "<2>O | O",
]

const numbers: List<Text> = ["", "", "4", "12.", "4b", "119:105"]
const headings: List<Text> = ["Psalm 23", "119:1-8", "A 1 * ^B | <2>", "#2"]

pub fn one_of<T: Copy>(edit rng: Rng, choices: [T]) -> T { choices[rng.below(choices.size)] }

// Returns the kinds of a melody's notes, with at most `longest` in its ending.
pub fn note_kinds(edit rng: Rng, longest: Int) -> List<NoteKind> {
  var kinds: List<NoteKind> = [:reciting, one_of(edit rng, [NoteKind.plain, :accented])]
  for _ in 0..rng.below(longest) { kinds.push(one_of(edit rng, NoteKind.all[1..])) }
  kinds
}

// Each note has its own Greek letter, so that it can be told from the others and from the words.
fn melody(edit rng: Rng, letters: Str) -> Melody {
  var notes = List<Note>()
  for at, kind in note_kinds(edit rng, longest: 6) {
    suffix = one_of(edit rng, ["", "", "", "#", "-flat", "音"])
    notes.push(Note { pitch: "{letters.char_list()[at]}{suffix}", kind })
  }

  Melody(notes)
}

// Returns marks for the syllable after `earlier`. A placement is drawn near the note that the
// syllable would take anyway, or on the one before's last, so that many can be kept. A few fall
// anywhere.
fn marks(edit rng: Rng, earlier: [Syllable], likely_note: Int, can_place: Bool) -> Marks {
  is_stressed = rng.below(3) > 0
  first: Int = if earlier.last()?.marks.placement is some(placed) and rng.below(3) == 0 {
    placed.last
  } else if can_place and likely_note > 0 and rng.below(3) == 0 {
    max(1, likely_note - rng.below(3))
  } else if can_place and rng.below(60) == 0 {
    1 + rng.below(4)
  } else {
    return Marks { is_stressed }
  }

  Marks { is_stressed, placement: Placement { first, last: first + max(0, rng.below(6) - 2) } }
}

fn typed_syllable(edit rng: Rng, spelled: Str, given: Marks, can_use_bar: Bool) -> Text {
  placement = match given.placement {
    none => Text("")
    some(placed) if placed.last == 1 and can_use_bar => Text("|")
    some(placed) if placed.first == placed.last => "<{placed.first}>"
    some(placed) => "<{placed.first}-{placed.last}>"
  }

  if not given.is_stressed { return placement + spelled }
  match rng.below(3) {
    0 => "^{placement}{spelled}"
    1 => "{placement}^{spelled}"
    else => placement + if spelled.has('r') { spelled.replace("r", "^r") } else { "^{spelled}" }
  }
}

fn ends_with_space_or_dash(text: Str) -> Bool {
  text.ends_with(" ") or dashes.any(dash => text.ends_with(dash))
}

// Puts a mistake at the end of a text, or anywhere among its words.
fn with_mistake(edit rng: Rng, typed: Str) -> Text {
  var words = typed.words().map(word => Text(word))
  match rng.below(8) {
    0 => words.push("|")
    1..=4 => words.push(one_of(edit rng, mistakes))
    else => words.insert(rng.below(words.size + 1), one_of(edit rng, mistakes))
  }

  words.join(" ")
}

fn stretch(edit rng: Rng, last_note: Int, has_flex: Bool) -> Stretch {
  words = List.filled_by(rng.below(12), _ => one_of(edit rng, vocabulary))
  can_place = rng.below(2) == 0
  var typed = "", divided = List<Syllable>(), left = words.sum(word => word.count("·") + 1)
  for at, word in words {
    // A verse that began with a bare 7 would have that for its number.
    has_opening = (at == 0 and word.bytes[0].is_digit()) or rng.below(7) < 3
    opening = if has_opening { one_of(edit rng, openings) } else { "" }
    choices = match rng.below(10) {
      0 if not has_flex => daggers[..4]
      1 => dashes[..]
      2 => other_joins[..]
      else => gaps[..]
    }

    gap = if at + 1 < words.size { one_of(edit rng, choices) } else { "" }
    closing = one_of(edit rng, closings)
    pieces = word.split_text("·").list()
    for index, spelled in pieces {
      left -= 1
      given = marks(edit rng, divided, last_note - left, can_place)
      can_use_bar = divided.all(syllable => syllable.marks.placement is none) and rng.below(3) > 0
      ends_word = index + 1 == pieces.size
      before = if index == 0 { opening } else { "" }
      after = if not ends_word {
        ""
      } else if gap.ends_with(" ") or gap.is_empty() {
        closing + gap
      } else {
        gap
      }

      // The marks may come on either side of what opens the word.
      (outside, inside) = if rng.below(3) == 0 { ("", before) } else { (before, "") }
      var marked = outside + typed_syllable(edit rng, inside + spelled, given, can_use_bar)

      // A bar may stand apart from its word.
      if marked.starts_with("|") and (typed.is_empty() or typed.ends_with(" ")) {
        marked.insert(1, one_of(edit rng, ["", " "]))
      }

      typed.add(marked + after)

      // Unless it comes straight after a space or a dash, it closes the word before.
      var text = spelled.trim_prefix("/") + after
      if edit divided.last() is some(previous) and not ends_with_space_or_dash(previous.text) {
        previous.text.add(before)
      } else {
        text.insert(0, before)
      }

      divided.push(Syllable { text, marks: given, ends_word })
    }
  }

  // A dash may stand alone at the start, even with no word after it.
  if rng.below(12) == 0 {
    typed = "— {typed}".trim()
    if edit divided.first() is some(first) { first.text.insert(0, "— ") }
  }

  if rng.below(12) == 0 {
    return Stretch { typed: with_mistake(edit rng, typed), syllables: none }
  }

  Stretch { typed, syllables: if divided.is_empty() { none } else { divided } }
}

// A first half often has one †, and now and then either half has too many.
fn half(edit rng: Rng, own: Melody, flex: Melody?, is_first: Bool) -> Half {
  var stretches = List<Stretch>()
  if flex is some(notes) {
    count = if rng.below(8) == 0 { 1 + rng.below(3) } else if is_first { rng.below(2) } else { 0 }
    for _ in 0..count {
      stretches.push(stretch(edit rng, notes.size - 1, has_flex: true))
    }
  }

  stretches.push(stretch(edit rng, own.size - 1, has_flex: flex is not none))
  Half { stretches, dagger: one_of(edit rng, daggers) }
}

fn verse(edit rng: Rng, melodies: [Melody], flex: Melody?) -> Verse {
  size = if rng.below(10) > 0 { 2 } else { one_of(edit rng, [1, 1, 3, 3, 4, 5]) }
  var halves = List.filled_by(size, at => half(edit rng, melodies[at % 2], flex, at == 0))

  // With no * and no words, it wouldn't be a verse at all.
  if halves is [only] and only.typed().is_empty() { halves[0].stretches[0].typed = "—" }
  Verse { number: one_of(edit rng, numbers), halves }
}

pub fn psalm_from(edit rng: Rng) -> Psalm {
  melodies: List<Melody> = [melody(edit rng, "αβγδεζη"), melody(edit rng, "θικλμνξ")]
  flex: Melody? = if rng.below(2) == 0 {
    none
  } else {
    Melody(melodies[0][..1] + melody(edit rng, "αοπρστυ")[1..])
  }

  size = if rng.below(2) == 0 { 0 } else { 1 + rng.below(4) }
  intonation = List.filled_by(size, _ => one_of(edit rng, steps))

  var entries = List<Entry>()
  for _ in 0..=rng.below(5) {
    if rng.below(4) == 0 { entries.push(:heading(one_of(edit rng, headings))) }
    entries.push(:verse(verse(edit rng, melodies, flex)))
  }

  Psalm { intonation, flex, melodies, entries, is_canticle: size > 0 and rng.below(2) == 0 }
}

pub fn Half.typed(self) -> Text { @stretches.map(piece => piece.typed).join(@dagger) }

pub fn Verse.typed(self) -> Text { @halves.map(each_half => each_half.typed()).join(" * ") }

pub fn Psalm.stretches(self) -> List<Stretch> {
  var found = List<Stretch>()
  for entry in @entries {
    :verse(drawn) = entry else continue
    for each_half in drawn.halves { found.extend(each_half.stretches) }
  }

  found
}

pub fn Psalm.verses_file(self) -> Text {
  lines = @entries.map(entry => match entry {
    :heading(text) => "# {text}"
    :verse(drawn) => "{drawn.number} {drawn.typed()}"
  })

  lines.join("\n")
}

fn typed_melody(notes: [Note]) -> Text {
  typed = notes.map(note => match note.kind {
    :reciting => "{note.pitch} |"
    :plain => note.pitch
    :accented => "^{note.pitch}"
    :spare => "({note.pitch})"
    :slurred => "~{note.pitch}"
  })

  typed.join(" ")
}

pub fn Psalm.pattern_file(self) -> Text {
  var file = "first: {typed_melody(@melodies[0])}\nsecond: {typed_melody(@melodies[1])}\n"
  if @flex is some(notes) { file.add("flex: {typed_melody(notes)}\n") }
  if not @intonation.is_empty() { file.add("intonation: {@intonation.join(" ")}\n") }
  file
}

pub fn Psalm.options(self) -> Text {
  if @is_canticle { " --canticle" } else { "" }
}

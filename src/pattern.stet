// A chant's pattern, which has a melody for each half of a verse. The first two lines are optional:
//
//     intonation: g a~c
//     flex:       c | ^c (a) ~a
//     first:      c | ^d (c) ~c
//     second:     c | b c ^a (g) ~g
import ./input { Line, Mistake }

// A melody can be sung with no syllable on an optional note.
pub table NoteKind | is_optional: Bool {
  reciting         | true   // The repeated note, which takes any number of syllables.
  plain            | false  // Takes one syllable.
  accented         | false  // Takes one stressed syllable.
  spare            | true   // Takes one syllable, or else is left out.
  slurred          | true   // Takes one syllable, or else is sung on the syllable before.
}

pub data Note { pitch: Text, kind: NoteKind }

// Note 0 is the reciting note, and the notes of the ending count from 1.
pub type Melody = List<Note> where is_melody(it)

// The notes for one syllable of an intonation, as they're written and printed: g or g~a.
pub type Step = Text

// `intonation` is empty if the chant has none.
pub data Pattern {
  intonation: List<Step> = [],
  flex: Melody? = none,
  first: Melody,
  second: Melody,
}

// The ending's first note is never optional, so that there's always a place to leave the reciting
// note.
fn is_melody(notes: [Note]) -> Bool {
  notes.size >= 2
    and notes[0].kind == :reciting
    and not notes[1].kind.is_optional
    and notes[1..].all(note => note.kind != :reciting)
}

// What a line of the pattern begins with, before a colon. `separator` can part two of its pitches,
// and `repeated` is the message for a second such line.
table Label  | is_optional: Bool | separator: Str | repeated: Str {
  first      | false             | "|"            | "the first half already has a melody"
  second     | false             | "|"            | "the second half already has a melody"
  intonation | true              | "~"            | "there's already an intonation"
  flex       | true              | "|"            | "the flex already has a melody"
}

fn Label.typed(self) -> Text { "{@name}:" }

fn Label.begins(self, line: Line) -> Bool { line.text.starts_with(@typed()) }

const signs = ascii_set("|^~()")

fn is_pitch(text: Str) -> Bool { not text.is_empty() and text.find_in(signs) is none }

fn parse_note(word: Str) -> Note? {
  note = if word.strip_prefix("^") is some(pitch) {
    Note { pitch, kind: :accented }
  } else if word.strip_prefix("~") is some(pitch) {
    Note { pitch, kind: :slurred }
  } else if word.strip_prefix("(") is some(rest) {
    Note { pitch: try rest.strip_suffix(")"), kind: :spare }
  } else {
    Note { pitch: word, kind: :plain }
  }

  if is_pitch(note.pitch) { note } else { none }
}

// What some keyboards give in place of a sign.
table LookAlike      | typed: Str | sign: Str {
  circumflex         | "\u{2c6}"  | "^"
  small_tilde        | "\u{2dc}"  | "~"
  tilde_operator     | "\u{223c}" | "~"
  wide_circumflex    | "\u{ff3e}" | "^"
  wide_tilde         | "\u{ff5e}" | "~"
  wide_left_bracket  | "\u{ff08}" | "("
  wide_right_bracket | "\u{ff09}" | ")"
}

// Splits a line at its spaces and at `separator`, which needs no space around it.
fn words_of(line: Line, separator: Str) -> List<Text> {
  line.text.replace(separator, " ").words().map(word => Text(word))
}

// Refuses what would pass for a pitch, but surely wasn't meant as one.
fn refuse_false_pitches(line: Line, label: Label) {
  // Dropping the rest of the line would be a guess, since "f #" may be a mistyped sharp.
  if words_of(line, label.separator).any(word => word.trim_chars(signs).starts_with("#")) {
    fail line.mistake(
      "a pitch can't begin with #: a comment needs a line of its own, and a sharp goes after its note"
    )
  }

  // The copy would seem to show the sign. A step such as g~a is quoted whole.
  for word in words_of(line, "|") {
    found = LookAlike.all.filter(look_alike => word.contains(look_alike.typed))
    if found.is_empty() { continue }

    advice = found.map(look_alike => "{look_alike.sign} in place of {look_alike.typed}")
    fail line.mistake("\"{word}\" has a look-alike of a sign: type {advice.join(", and ")}")
  }
}

fn parse_melody(line: Line) -> Melody {
  (before, some(ending)) = line.text.cut('|')
    else fail line.mistake("expected a | between the reciting note and the ending")

  reciting = before.trim()
  if reciting.has(' ') or parse_note(reciting)?.kind != :plain {
    fail line.mistake("expected one reciting note before the |")
  }

  var notes: List<Note> = [Note { pitch: reciting, kind: :reciting }]
  for word in ending.words() {
    note = parse_note(word)
      else fail line.mistake("\"{word}\" isn't a note: write it like g, ^g, (g) or ~g")
    notes.push(note)
  }

  Melody.of(notes) else fail line.mistake("the ending has to begin with a plain or accented note")
}

// Returns the line that begins with the label, without it.
fn find_line(lines: [Line], label: Label) -> Line? {
  found = lines.filter(line => label.begins(line))
  if found.get(1) is some(again) { fail again.mistake(label.repeated) }

  labeled = try found.first()
  line = Line { ..labeled, text: labeled.text.trim_prefix(label.typed()) }
  refuse_false_pitches(line, label)
  line
}

fn find_melody(lines: [Line], label: Label) -> Melody {
  line = find_line(lines, label)
    else fail Mistake { line_number: none, message: "no line begins with \"{label.typed()}\"" }
  parse_melody(line)
}

fn find_flex(lines: [Line], first: Melody) -> Melody? {
  line = try find_line(lines, :flex)
  flex = parse_melody(line)
  if flex[0] != first[0] {
    fail line.mistake("the flex has to have the first half's reciting note, {first[0].pitch}")
  }

  flex
}

fn find_intonation(lines: [Line]) -> List<Step> {
  line = find_line(lines, :intonation) else return []
  var steps = List<Step>()
  for word in line.text.words() {
    if not word.split('~').all(pitch => is_pitch(pitch)) {
      fail line.mistake("\"{word}\" isn't a step of an intonation: write it like g or g~a")
    }

    steps.push(word)
  }

  if steps.is_empty() { fail line.mistake("an intonation needs at least one step") }
  steps
}

fn quoted_labels(is_optional: Bool) -> Text {
  labels = Label.all.filter(label => label.is_optional == is_optional)
  labels.map(label => "\"{label.typed()}\"").join(" or ")
}

pub fn parse(contents: [u8]) -> Pattern {
  lines = input.read_lines(contents)
  for line in lines {
    if not (line.is_comment() or Label.all.any(label => label.begins(line))) {
      required = quoted_labels(is_optional: false)
      fail line.mistake("expected {required}, or an optional {quoted_labels(is_optional: true)}")
    }
  }

  first = find_melody(lines, :first)
  second = find_melody(lines, :second)
  Pattern { intonation: find_intonation(lines), flex: find_flex(lines, first), first, second }
}

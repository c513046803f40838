import random
import ./drawn { one_of }

// Reads one melody, such as "c | b ^a", for the tests of other modules.
pub fn melody_of(typed: Str) -> Melody { parse("first: {typed}\nsecond: c | c").first }

fn refusal(text: Str) -> Text {
  _ = parse(text) catch e { return "{e.line_number else 0}: {e.message}" }
  "accepted"
}

test "reads each kind of note, with the halves in either order" {
  pattern = parse("# A tone\nsecond:f#|sol\nfirst: c | b ^d (c) ~Bb\n")
  expect pattern.first.map(note => note.pitch).join(" ") == "c b d c Bb"
  expect pattern.first.map(note => note.kind) == [:reciting, :plain, :accented, :spare, :slurred]
  expect pattern.second
    == [Note { pitch: "f#", kind: :reciting }, Note { pitch: "sol", kind: :plain }]
}

test "each half needs exactly one melody" {
  expect refusal("") == "0: no line begins with \"first:\""
  expect refusal("first: c | d") == "0: no line begins with \"second:\""
  expect refusal("first: c | d\nfirst: c | e") == "2: the first half already has a melody"
  expect refusal("first: c | d\nthird: c | e")
    == "2: expected \"first:\" or \"second:\", or an optional \"intonation:\" or \"flex:\""
}

const halves = "first: c | d\nsecond: g | f\n"

test "a flex is optional, and may come anywhere, once" {
  expect parse(halves).flex is none
  expect parse(each("flex: c | ^a\n{halves}", "{halves}flex:c|^a")).flex is some(flex)
    and flex == [Note { pitch: "c", kind: :reciting }, Note { pitch: "a", kind: :accented }]
  expect refusal("flex: c | a\n{halves}flex: c | a") == "4: the flex already has a melody"
}

test "a flex is written like the other melodies, on the first half's reciting note" {
  expect refusal("{halves}flex: c a") == "3: expected a | between the reciting note and the ending"
  expect refusal("flex: {each("g", "C", "c#")} | a\n{halves}")
    == "1: the flex has to have the first half's reciting note, c"
}

test "an intonation is optional, and may come anywhere, once" {
  expect parse(halves).intonation == []
  text = each("intonation: f# g~a~Bb\n{halves}", "{halves}intonation:f#  g~a~Bb")
  expect parse(text).intonation == ["f#", "g~a~Bb"]
  expect refusal("intonation: g\n{halves}intonation: g") == "4: there's already an intonation"
}

test "an intonation has steps, which are pitches with no sign but a ~ between them" {
  expect refusal("{halves}intonation:") == "3: an intonation needs at least one step"

  word = each("^a", "(a)", "~a", "a~", "~", "g~~a", "g~^a", "|", "g|a")
  expect refusal("{halves}intonation: g {word} a")
    == "3: \"{word}\" isn't a step of an intonation: write it like g or g~a"
}

test "no pitch of an intonation begins with #" {
  expect refusal("{halves}intonation:{each("#g", " g~#a", " g a # tone 8")}")
    .starts_with("3: a pitch can't begin with #")
}

test "a melody needs a reciting note and a bar" {
  expect refusal("first: c d") == "1: expected a | between the reciting note and the ending"
  expect refusal("first: {each("", "a c", "^c", "(c)")} | d")
    == "1: expected one reciting note before the |"
}

test "an ending can't be empty or begin with an optional note" {
  expect refusal("first: c | {each("", "(d) c", "~d c")}")
    == "1: the ending has to begin with a plain or accented note"
}

test "a note has a pitch and at most one sign" {
  word = each("^", "()", "(d", "d)", "^~d", "d^", "|")
  expect refusal("first: c | d {word}")
    == "1: \"{word}\" isn't a note: write it like g, ^g, (g) or ~g"
}

test "a # is refused even where it touches the label or the bar" {
  expect refusal(each("first:#f | d", "first: c |#d")).starts_with("1: a pitch can't begin with #")
}

test "a drawn pattern is read back note for note" (seed: u64) {
  var rng = random.new(seed)
  psalm = drawn.psalm_from(edit rng)
  expect parse(psalm.pattern_file()) == Pattern {
    intonation: psalm.intonation,
    flex: psalm.flex,
    first: psalm.melodies[0],
    second: psalm.melodies[1],
  }
}

test "a comment or a stray sharp, anywhere in a drawn melody, is neither sung nor dropped" (
  seed: u64,
) {
  strays: List<Text> = ["#", "#f", "##", "# see p. 3 (Tone 8)", "^#f", "~#", "(#)", "(#f)"]
  var rng = random.new(seed)
  melodies = drawn.psalm_from(edit rng).pattern_file().lines().map(line => Text(line))
  for index, melody in melodies {
    words = melody.words().map(word => Text(word))
    for at in 1..=words.size {
      // It may come between two words, or take the place of a note.
      end = if at < words.size and words[at] != "|" { at + rng.below(2) } else { at }
      var lines = copy melodies
      lines[index] = "{words[..at].join(" ")} {one_of(edit rng, strays)} {words[end..].join(" ")}"
      expect refusal(lines.join("\n")).starts_with("{index + 1}: a pitch can't begin with #")
    }
  }
}

// Each look-alike, and the sign that's meant.
const mistyped: List<(Char, Char)> = [
  ('\u{2c6}', '^'),
  ('\u{2dc}', '~'),
  ('\u{223c}', '~'),
  ('\u{ff3e}', '^'),
  ('\u{ff5e}', '~'),
  ('\u{ff08}', '('),
  ('\u{ff09}', ')'),
]

test "a look-alike is refused in any note of a drawn pattern, but not in a comment" (seed: u64) {
  var rng = random.new(seed)
  file = drawn.psalm_from(edit rng).pattern_file()
  for index, melody in file.lines() {
    words = melody.words().map(word => Text(word))
    for at in 1..words.size {
      if words[at] == "|" { continue }

      // It may come anywhere in the note, or take the place of a character.
      (typed, meant) = one_of(edit rng, mistyped)
      var chars = words[at].char_list()
      place = rng.below(chars.size + 1)
      if place < chars.size and rng.below(2) == 0 { chars.remove(place) }
      chars.insert(place, typed)
      note = chars.map(char => "{char}").join("")

      // The label and the bar need no spaces around them.
      var line = "{words[..at].join(" ")} {note} {words[at + 1..].join(" ")}"
      if rng.below(2) == 0 { line = line.replace(": ", ":").replace(" | ", "|") }

      var lines = file.lines().map(other => Text(other))
      lines[index] = line
      expect refusal(lines.join("\n"))
        == "{index + 1}: \"{note}\" has a look-alike of a sign: type {meant} in place of {typed}"
      expect parse("# {line}\n{file}") == parse(file)
    }
  }
}

test "each look-alike in a note is named" {
  expect refusal("first: c | ^d （c） ˜c")
    == "1: \"（c）\" has a look-alike of a sign: type ( in place of （, and ) in place of ）"
}

test "a | parts the pitches of a melody, and a ~ those of an intonation" {
  expect refusal("first: c | d~#c") == "1: \"d~#c\" isn't a note: write it like g, ^g, (g) or ~g"
  expect refusal("{halves}intonation: g|#a").starts_with("3: \"g|#a\" isn't a step")
  expect refusal("{halves}intonation: g~ˆa").starts_with("3: \"g~ˆa\" has a look-alike")
  expect refusal("{halves}intonation: g|ˆa").starts_with("3: \"ˆa\" has a look-alike")
}

test "a # is refused before a look-alike, wherever it is in the line" {
  expect refusal("first: c | ˆd # mediant").starts_with("1: a pitch can't begin with #")
}

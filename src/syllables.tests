import random
import ./drawn

fn divided(half_line: Str) -> List<Syllable> {
  list = syllable_list.parse("he re-stor-eth my soul bless-ed lov-ing kind-ness")
  divide(marked_text.parse(half_line), list)
}

fn texts(half_line: Str) -> Text { divided(half_line).map(syllable => syllable.text).join("·") }

test "words are divided as the list says, and keep their spelling and punctuation" {
  expect texts("“He RESTORETH (my) soul !”") == "“He ·RE·STOR·ETH ·(my) ·soul !”"
  expect texts("my loving-kindness—my soul") == "my ·lov·ing-·kind·ness—·my ·soul"
  expect divided("he restoreth").map(syllable => syllable.ends_word) == [true, false, false, true]
}

test "after a dash, a word keeps its opening signs only if there's nothing else between" {
  expect texts("he—“'my--(soul-[he–«my") == "he—·“'my--·(soul-·[he–·«my"
  expect texts("he—”my—”“soul—(…he,“my") == "he—”·my—”“·soul—(…·he,“·my"
}

test "a dash after a space opens the next word, like any punctuation there" {
  expect texts("he —my —'soul — 'he") == "he ·—my ·—'soul — ·'he"
}

test "an apostrophe that was typed backward doesn't make two words of one" {
  list = syllable_list.parse("name name's s")
  expect divide(marked_text.parse("Name‘s"), list).map(syllable => syllable.text) == ["Name‘s"]
}

test "a slash overrules the list, and needs no entry in it" {
  expect texts("blessed /blessed ble/ssed Zi/on") == "bless·ed ·blessed ·ble·ssed ·Zi·on"
}

// Every run of at most `size` slashes and apostrophes.
fn runs(size: Int) -> List<Text> {
  if size == 0 { return [""] }
  var found: List<Text> = [""]
  for rest in runs(size - 1) { found.extend(["/{rest}", "'{rest}"]) }
  found
}

// Puts a · for the first slash, and drops the others.
fn as_divided(run: Str) -> Text {
  (before, some(after)) = run.cut('/') else return run
  "{before}·{after.replace("/", "")}"
}

test "slashes divide a word once between two letters, at the first, and never before its first" {
  for opening in runs(2) {
    for first in runs(3) {
      for second in runs(3) {
        word = "{opening}a{first}b{second}c"
        if not word.has('/') { continue }

        expected = "{opening.replace("/", "")}a{as_divided(first)}b{as_divided(second)}c"
        expect texts("{word} he—{word}") == "{expected} ·he—·{expected}"
      }
    }
  }
}

test "a stress mark may be anywhere in its syllable" {
  expect divided(each("re^storeth", "rest^oreth")).map(syllable => syllable.marks.is_stressed)
    == [false, true, false]
}

test "a placement has to be at the start of its syllable" {
  expect divided("re|storeth (<4>my)").map(syllable => syllable.marks.placement?.first else 0)
    == [0, 1, 0, 4]
  expect divided("rest|oreth") fails :placement_inside("stor")
}

test "a word that isn't listed is never guessed at" {
  expect divided("my God & my soul") fails Problem.unlisted(["God", "&"])
  expect divided(each("", "—")) fails :no_words
}

test "a drawn half-line is divided into the syllables that it was made from" (seed: u64) {
  var rng = random.new(seed)
  list = syllable_list.parse(drawn.list)
  for stretch in drawn.psalm_from(edit rng).stretches() {
    found = (some(divide(marked_text.parse(stretch.typed), list))) catch _ { none }
    expect found == stretch.syllables
  }
}

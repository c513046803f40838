// Points a file of verses, and shares them between the two groups.
import unicode
import ./input { Line }
import ./pattern { Pattern }
import ./pointing { Part }
import ./syllable_list { SyllableList }
import ./words

pub type Group = a | b

// `parts` has the verse's two halves, or the whole verse, flagged, if it doesn't have two.
// `number` is empty if the verse has none.
pub data Verse { line_number: Int, number: Text, group: Group, parts: List<Part> }

pub type Entry = heading(Text) | verse(Verse)

// Accepts 4, 4., 4b and 23:4, but not "4The", where a word would go unsung.
fn is_verse_number(word: Str) -> Bool {
  (number, suffix) = unicode.split_prefix_where(word, char => char is '0'..='9' | '.' | ':')
  number.bytes.any(byte => byte.is_digit()) and (suffix.is_empty() or suffix is "a" | "b" | "c")
}

// Returns a verse's number, which may be empty, and the text that's sung.
pub fn split_number(verse: Str) -> (Str, Str) {
  if verse.cut(' ') is (first, some(rest)) and is_verse_number(first) {
    (first, rest)
  } else {
    ("", verse)
  }
}

fn point_verse(line: Line, group: Group, chant: Pattern, list: SyllableList) -> Verse {
  (number, text) = split_number(line.text)
  parts: List<Part> = match text.split('*').list() {
    [first, second] => [
      pointing.point(first.trim(), chant.first, list),
      pointing.point(second.trim(), chant.second, list),
    ]
    else => [:flagged(text, :not_two_halves)]
  }

  Verse { line_number: line.number, number, group, parts }
}

spec fn groups_of(entries: [Entry]) -> [Group] {
  entries.filter_map(entry => if entry is :verse(verse) { some(verse.group) } else { none })
}

spec fn take_turns(groups: [Group]) -> Bool {
  every at in 0..groups.size { (groups[at] == :a) == (at % 2 == 0) }
}

pub fn point(lines: [Line], chant: Pattern, list: SyllableList) -> List<Entry> {
  // No line is lost, and the verses keep their order.
  claim result.size == lines.size
  claim every at in 0..lines.size {
    match result[at] {
      :heading(_) => lines[at].is_comment()
      :verse(verse) => not lines[at].is_comment() and verse.line_number == lines[at].number
    }
  }

  // Group A begins, and neither a heading nor a flag changes whose turn it is.
  claim take_turns(groups_of(result))

  var entries = List<Entry>(), group = Group.a
  for line in lines {
    invariant take_turns(groups_of(entries)) and (group == :a) == (groups_of(entries).size % 2 == 0)

    if line.is_comment() {
      entries.push(:heading(line.text.trim_prefix("#").trim()))
    } else {
      entries.push(:verse(point_verse(line, group, chant, list)))
      group = if group == :a { :b } else { :a }
    }
  }

  entries
}

// Returns each word that flagged a line by being missing from the syllable list, as it was first
// spelled.
pub fn unlisted_words(entries: [Entry]) -> List<Text> {
  var seen = Set<List<Text>>(), unlisted = List<Text>()
  for entry in entries {
    :verse(verse) = entry else continue
    for part in verse.parts {
      :flagged(_, :unlisted(missing)) = part else continue
      for word in missing {
        if seen.add(words.key_of(words.glyphs_of(word))) { unlisted.push(word) }
      }
    }
  }

  unlisted
}

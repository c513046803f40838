// Finds the words that the syllable list lacks, for --unlisted.
import ./flags { Flag }
import ./marked_text
import ./pattern { Pattern }
import ./psalm { Entry, Part }
import ./syllable_list { SyllableList }
import ./syllables
import ./words

// Says that a half-line's marks can be read, and that each of its words is listed or has a slash.
spec fn is_covered(half: Str, list: SyllableList) -> Bool {
  marked = marked_text.parse(half) catch _ { return false }
  syllables.has_every_word(marked, list)
}

// With a flex, the words on each side of a † are read apart.
spec fn is_half_covered(half: Str, chant: Pattern, list: SyllableList) -> Bool {
  if chant.flex is none { return is_covered(half, list) }
  every stretch in half.split_text("†") { is_covered(stretch, list) }
}

// A pointed part was divided, so it can't have an unlisted word.
spec fn is_part_covered(part: Part, chant: Pattern, list: SyllableList) -> Bool {
  :flagged(typed, _) = part.outcome else return true
  every half in typed.split('*').list() { is_half_covered(half, chant, list) }
}

spec fn are_covered(entries: [Entry], chant: Pattern, list: SyllableList) -> Bool {
  every entry in entries {
    if entry is :verse(verse) {
      every part in verse.parts { is_part_covered(part, chant, list) }
    }
  }
}

// Splits a flagged part's text at each *, and at each † if the chant has a flex.
fn half_lines(typed: Str, chant: Pattern) -> List<Str> {
  halves = typed.split('*').list()
  if chant.flex is none { halves } else { halves.flat_map(half => half.split_text("†")) }
}

// Returns each word that the list lacks, as it was first spelled, and a flag for each half-line
// that was passed over. A part has only the first problem that was found, so this looks at the text
// of every flagged part.
pub fn find(entries: [Entry], chant: Pattern, list: SyllableList) -> (List<Text>, List<Flag>) {
  claim if result.0.is_empty() and result.1.is_empty() { are_covered(entries, chant, list) }

  var seen = Set<List<Text>>(), unlisted = List<Text>(), passed_over = List<Flag>()
  for index, entry in entries {
    // Until there's something to report, the list covers all that has been looked at.
    invariant if unlisted.is_empty() and passed_over.is_empty() {
      seen.is_empty() and are_covered(entries[..index], chant, list)
    }

    :verse(verse) = entry else continue
    for at, part in verse.parts {
      invariant if unlisted.is_empty() and passed_over.is_empty() {
        seen.is_empty()
          and are_covered(entries[..index], chant, list)
          and every done in 0..at { is_part_covered(verse.parts[done], chant, list) }
      }

      :flagged(typed, _) = part.outcome else continue
      spec was_empty = unlisted.is_empty() and passed_over.is_empty()
      halves = half_lines(typed, chant)
      for count, half in halves {
        invariant if unlisted.is_empty() and passed_over.is_empty() {
          was_empty
            and seen.is_empty()
            and every done in 0..count { is_covered(halves[done], list) }
        }

        // If its marks can't be read, there's no telling what its words are.
        marked = marked_text.parse(half) catch problem {
          passed_over.push(Flag(verse.line_number, part.role, problem))
          continue
        }

        for word in syllables.unlisted_words(marked, list) {
          if seen.add(words.key_of(words.glyphs_of(word))) { unlisted.push(word) }
        }
      }
    }
  }

  (unlisted, passed_over)
}

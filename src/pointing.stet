// Points one half-line, or says why it can't be pointed.
import ./fitting { Marks }
import ./marked_text
import ./pattern { Melody }
import ./problems { Problem }
import ./syllable_list { SyllableList }
import ./syllables { Syllable }
import ./words

// `starts` has the number of the note on which each syllable starts.
pub type Pointing {
  pub readonly melody: Melody,
  pub readonly syllables: List<Syllable>,
  pub readonly starts: List<Size>,
}
  // Nothing that breaks a rule of chant can reach the choir's copy as a pointed line.
  claim fitting.is_fit(@melody, @syllables.map(syllable => syllable.marks), @starts)

pub type Part = pointed(Pointing) | flagged(typed: Text, problem: Problem)

// Explains why there's no fit, so that the volunteer knows what to change.
fn diagnose(melody: Melody, marks: [Marks]) -> Problem {
  placements = marks.filter_map(syllable => syllable.placement)
  if placements.first_where(placed => placed.last >= melody.size) is some(placed) {
    return :no_such_note(placed.last, melody.size - 1)
  }

  all_stressed = marks.map(syllable => Marks { ..syllable, is_stressed: true })
  if fitting.fit(melody, all_stressed) is not none { return :no_stress_for_accent }
  if not placements.is_empty() { return :placements_dont_fit }
  :too_few_syllables(marks.size, melody.count(note => not note.kind.is_optional))
}

pub fn point(typed: Str, melody: Melody, list: SyllableList) -> Part {
  claim if result is :flagged(text, _) { text == typed }
  claim if result is :pointed(pointing) { pointing.melody == melody }

  // A pointed line has the words that were typed, with the marks that were typed.
  claim if result is :pointed(pointing) {
    pointing.syllables == syllables.divide(marked_text.parse(typed), list)
      and syllables.spelling(pointing.syllables) == marked_text.sung_text(words.glyphs_of(typed))
  }

  // A line that can be read and divided is flagged only if there's no way to sing it.
  claim if result is :flagged(_, _) and marked_text.is_well_marked(words.glyphs_of(typed)) {
    marked = marked_text.parse(typed)
    if syllables.can_divide(marked, list, words.find_words(marked.glyphs)) {
      given = syllables.divide(marked, list).map(syllable => syllable.marks)
      every starts: List<Size> { not fitting.is_fit(melody, given, starts) }
    }
  }

  divided = syllables.divide(marked_text.parse(typed), list) catch problem {
    return :flagged(typed, problem)
  }

  marks = divided.map(syllable => syllable.marks)
  starts = fitting.fit(melody, marks) else return :flagged(typed, diagnose(melody, marks))
  :pointed(Pointing { melody, syllables: divided, starts })
}

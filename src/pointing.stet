// Points one half-line, or says why it can't be pointed.
import ./fitting { Marks }
import ./marked_text
import ./pattern { Melody, Step }
import ./problems { Problem }
import ./syllable_list { SyllableList }
import ./syllables { Syllable }
import ./words

// `intoned` has a syllable for each of the intonation's `steps`, and `syllables` has the rest.
// `starts` has the number of the note on which each of those starts.
pub type Pointing {
  pub readonly steps: List<Step>,
  pub readonly intoned: List<Syllable>,
  pub readonly melody: Melody,
  pub readonly syllables: List<Syllable>,
  pub readonly starts: List<Size>,
}
  // Nothing that breaks a rule of chant can reach the choir's copy as a pointed line.
  claim fitting.is_fit(@melody, @syllables.map(syllable => syllable.marks), @starts)
  claim @intoned.size == @steps.size
  claim every syllable in @intoned { syllable.marks.placement is none }

pub type Outcome = pointed(Pointing) | flagged(typed: Text, problem: Problem)

// Explains why there's no fit, so that the volunteer knows what to change.
fn diagnose(melody: Melody, marks: [Marks]) -> Problem {
  placements = marks.filter_map(syllable => syllable.placement)
  if placements.first_where(placed => placed.last >= melody.size) is some(placed) {
    return :no_such_note(placed.last, melody.size - 1)
  }

  all_stressed = marks.map(syllable => Marks { ..syllable, is_stressed: true })
  if fitting.fit(melody, all_stressed) is not none { return :no_stress_for_accent }
  if not placements.is_empty() { return :placements_dont_fit }
  :too_few_syllables(marks.size, melody.count(note => not note.kind.is_optional))
}

// An intonation is sung whole, unless the editor placed a syllable that it would take.
spec fn steps_to_sing(intonation: [Step], given: [Syllable]) -> [Step] {
  is_overruled = any at in 0..given.size {
    at < intonation.size and given[at].marks.placement is not none
  }

  if is_overruled { [] } else { intonation }
}

// Says that there's no way to sing the syllables that are left once `skipped` have been intoned.
spec fn cannot_fit(melody: Melody, given: [Syllable], skipped: Size) -> Bool {
  skipped > given.size or every starts: List<Size> {
    not fitting.is_fit(melody, given[skipped..].map(syllable => syllable.marks), starts)
  }
}

// `intonation` is empty unless the half-line is due one.
pub fn point(typed: Str, melody: Melody, list: SyllableList, intonation: [Step] = []) -> Outcome {
  claim if result is :flagged(text, _) { text == typed }
  claim if result is :pointed(pointing) { pointing.melody == melody }

  // A pointed line has the words that were typed, with the marks that were typed.
  claim if result is :pointed(pointing) {
    sung = pointing.intoned + pointing.syllables
    sung == syllables.divide(marked_text.parse(typed), list)
      and syllables.spelling(sung) == marked_text.sung_text(words.glyphs_of(typed))
  }

  claim if result is :pointed(pointing) {
    pointing.steps == steps_to_sing(intonation, pointing.intoned + pointing.syllables)
  }

  // A line that can be read and divided is flagged only if there's no way to sing it. The flag
  // blames the intonation just when the line could be sung without it.
  claim if result is :flagged(_, problem) and marked_text.is_well_marked(words.glyphs_of(typed)) {
    marked = marked_text.parse(typed)
    if syllables.can_divide(marked, list, words.find_words(marked.glyphs)) {
      given = syllables.divide(marked, list)
      cannot_fit(melody, given, steps_to_sing(intonation, given).size)
        and (problem == :no_room_for_intonation) == not cannot_fit(melody, given, 0)
    }
  }

  divided = syllables.divide(marked_text.parse(typed), list) catch problem {
    return :flagged(typed, problem)
  }

  marks = divided.map(syllable => syllable.marks)
  is_placed = marks.first_items(intonation.size).any(syllable => syllable.placement is not none)
  steps = if is_placed { [] } else { intonation }
  if steps.size <= marks.size and fitting.fit(melody, marks[steps.size..]) is some(starts) {
    intoned = copy divided[..steps.size]
    var rest = divided
    rest.remove_range(0, steps.size)
    return :pointed(Pointing { steps, intoned, melody, syllables: rest, starts })
  }

  if not steps.is_empty() and fitting.fit(melody, marks) is not none {
    return :flagged(typed, :no_room_for_intonation)
  }

  :flagged(typed, diagnose(melody, marks))
}

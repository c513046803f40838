// Fits a half-line's syllables to a melody. A fit is a list that gives, for each syllable, the
// number of the note on which it starts.
import ./pattern { Melody, Note, NoteKind }

// The notes of the ending, from `first` to `last`, that an editor has given to one syllable.
pub data Placement { first: Size, last: Size } where 1 <= first <= last

// All that fitting needs to know about a syllable.
pub data Marks { is_stressed: Bool = false, placement: Placement? = none }

// The last note that belongs to a syllable which starts on the note `start`.
pub fn Marks.last_note(self, start: Size) -> Size { @placement?.last else start }

fn can_start_on(notes: [Note], syllable: Marks, start: Size) -> Bool {
  if start >= notes.size { return false }
  if syllable.placement is some(placed) {
    return start == placed.first and placed.last < notes.size
  }

  syllable.is_stressed or notes[start].kind != :accented
}

fn can_skip(notes: [Note], from: Int, to: Int) -> Bool {
  for number in from..to {
    if not notes[number].kind.is_optional { return false }
  }

  true
}

fn can_follow(
  notes: [Note],
  previous: Marks,
  previous_start: Size,
  next: Marks,
  start: Size,
) -> Bool {
  reached = previous.last_note(previous_start)
  if start == reached {
    start == 0 or (previous.placement is not none and next.placement is not none)
  } else {
    start > reached and can_skip(notes, reached + 1, start)
  }
}

// Returns, for each syllable, the notes on which it could start if nothing came after it.
fn possible_starts(melody: Melody, syllables: [Marks]) -> List<List<Size>> {
  var rows = List<List<Size>>()
  numbers = List.filled_by(melody.size, number => Size(number))
  for at, syllable in syllables {
    row = numbers.filter(
      start => can_start_on(melody, syllable, start)
        and if at == 0 {
          can_skip(melody, 0, start)
        } else {
          rows[at - 1].any(before => can_follow(melody, syllables[at - 1], before, syllable, start))
        }
    )
    rows.push(row)
  }

  rows
}

// A syllable takes an accented note if it can, and a spare note only if it must.
table preference(kind: NoteKind) -> Int {
  :accented                       => 2
  :reciting or :plain or :slurred => 1
  :spare                          => 0
}

// Works backward from the last syllable, and gives each the best note that still leaves a way to
// sing the ones before it. Of two equally good notes, it takes the later. Returns none if the
// syllables can't fit the melody.
pub fn fit(melody: Melody, syllables: [Marks]) -> List<Size>? {
  if syllables.is_empty() { return none }

  rows = possible_starts(melody, syllables)
  var starts = List.filled(syllables.size, Size(0))
  for at in reverse 0..syllables.size {
    choices = rows[at].filter(start => if at == syllables.size - 1 {
      can_skip(melody, syllables[at].last_note(start) + 1, melody.size)
    } else {
      can_follow(melody, syllables[at], start, syllables[at + 1], starts[at + 1])
    })

    starts[at] = try choices.max_by(start => (preference(melody[start].kind), start))
  }

  starts
}

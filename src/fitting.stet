// Fits a half-line's syllables to a melody. A fit is a list that gives, for each syllable, the
// number of the note on which it starts.
part fit_rules, fit_proofs

import ./pattern { Melody, Note, NoteKind }

// The notes of the ending, from `first` to `last`, that an editor has given to one syllable.
pub data Placement { first: Size, last: Size } where 1 <= first <= last

// All that fitting needs to know about a syllable.
pub data Marks { is_stressed: Bool = false, placement: Placement? = none }

// The last note that belongs to a syllable which starts on the note `start`.
pub fn Marks.last_note(self, start: Size) -> Size { @placement?.last else start }

fn can_start_on(notes: [Note], syllable: Marks, start: Size) -> Bool {
  claim result == suits(notes, syllable, start)

  if start >= notes.size { return false }
  if syllable.placement is some(placed) {
    return start == placed.first and placed.last < notes.size
  }

  syllable.is_stressed or notes[start].kind != :accented
}

fn can_skip(notes: [Note], from: Int, to: Int) -> Bool {
  claim result == skips(notes, from, to)

  for number in from..to {
    if not notes[number].kind.is_optional { return false }
  }

  true
}

fn can_follow(
  notes: [Note],
  previous: Marks,
  previous_start: Size,
  next: Marks,
  start: Size,
) -> Bool {
  claim result == follows(notes, previous, previous_start, next, start)

  reached = previous.last_note(previous_start)
  if start == reached {
    start == 0 or (previous.placement is not none and next.placement is not none)
  } else {
    start > reached and can_skip(notes, reached + 1, start)
  }
}

// Returns, for each syllable, the notes on which it could start if nothing came after it.
fn possible_starts(melody: Melody, syllables: [Marks]) -> List<List<Size>> {
  claim result.size == syllables.size and are_rows(melody, syllables, result)

  var rows = List<List<Size>>()
  numbers = List.filled_by(melody.size, number => Size(number))
  for at, syllable in syllables {
    invariant rows.size == at and are_rows(melody, syllables, rows)

    row = numbers.filter(
      start => can_start_on(melody, syllable, start)
        and if at == 0 {
          can_skip(melody, 0, start)
        } else {
          rows[at - 1].any(before => can_follow(melody, syllables[at - 1], before, syllable, start))
        }
    )
    rows.push(row)
  }

  rows
}

// A syllable takes an accented note if it can, and a spare note only if it must.
table preference(kind: NoteKind) -> Int {
  :accented                       => 2
  :reciting or :plain or :slurred => 1
  :spare                          => 0
}

// Works backward from the last syllable, and gives each the best note that still leaves a way to
// sing the ones before it. Of two equally good notes, it takes the later. Returns none if the
// syllables can't fit the melody.
pub fn fit(melody: Melody, syllables: [Marks]) -> List<Size>? {
  claim if result is some(starts) { is_fit(melody, syllables, starts) }
  claim if result is none {
    every starts: List<Size> { not is_fit(melody, syllables, starts) }
  }

  rows = possible_starts(melody, syllables)
  prove every other: List<Size> {
    if is_fit(melody, syllables, other) { can_finish(melody, syllables, rows) }
  } by {
    fit_can_finish(melody, syllables, rows, other)
  }

  if syllables.is_empty() { return none }

  var starts = List.filled(syllables.size, Size(0))
  for at in reverse 0..syllables.size {
    invariant every done in at..starts.size { rows[done].has(starts[done]) }
    invariant every done in at..starts.size - 1 {
      follows(melody, syllables[done], starts[done], syllables[done + 1], starts[done + 1])
    }

    invariant if at < starts.size {
      skips(melody, end_of(syllables[starts.size - 1], starts[starts.size - 1]) + 1, melody.size)
    }

    choices = rows[at].filter(start => if at == syllables.size - 1 {
      can_skip(melody, syllables[at].last_note(start) + 1, melody.size)
    } else {
      can_follow(melody, syllables[at], start, syllables[at + 1], starts[at + 1])
    })

    // Only the last syllable can be left with no choice, since each row leads on from the one
    // above.
    prove if at < starts.size - 1 { not choices.is_empty() } by {
      prove is_row(melody, syllables, at + 1, rows[at], rows[at + 1])
      prove any before in rows[at] {
        follows(melody, syllables[at], before, syllables[at + 1], starts[at + 1])
      }
    }

    starts[at] = try choices.max_by(start => (preference(melody[start].kind), start))
  }

  proof chain_is_fit(melody, syllables, starts)
  starts
}

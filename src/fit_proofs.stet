// The search only compares each syllable with its neighbor. These proofs show that the chains that
// it builds that way are exactly the fits that fit_rules.stet describes, and that it misses none.
part of fitting

spec fn skips(notes: [Note], from: Int, to: Int) -> Bool {
  every note in from..to {
    0 <= note < notes.size and notes[note].kind is not :plain | :accented
  }
}

spec fn suits(notes: [Note], syllable: Marks, start: Int) -> Bool {
  0 <= start <= end_of(syllable, start) < notes.size
    and if syllable.placement is some(placed) {
      start == placed.first
    } else {
      syllable.is_stressed or notes[start].kind != :accented
    }
}

spec fn follows(notes: [Note], previous: Marks, before: Int, next: Marks, start: Int) -> Bool {
  reached = end_of(previous, before)
  if start == reached {
    start == 0 or (previous.placement is not none and next.placement is not none)
  } else {
    start > reached and skips(notes, reached + 1, start)
  }
}

spec fn is_chain(notes: [Note], syllables: [Marks], starts: [Size]) -> Bool {
  last = starts.size - 1
  starts.size == syllables.size
    and last >= 0
    and (every at in 0..starts.size { suits(notes, syllables[at], starts[at]) })
    and skips(notes, 0, starts[0])
    and (every at in 0..last {
      follows(notes, syllables[at], starts[at], syllables[at + 1], starts[at + 1])
    })
    and skips(notes, end_of(syllables[last], starts[last]) + 1, notes.size)
}

// Says that `row` has just the notes on which syllable `at` can start, given the row before it.
spec fn is_row(notes: [Note], syllables: [Marks], at: Int, above: [Size], row: [Size]) -> Bool {
  0 <= at < syllables.size and every start: Size {
    row.has(start)
      == (suits(notes, syllables[at], start)
        and if at == 0 {
          skips(notes, 0, start)
        } else {
          any before in above {
            follows(notes, syllables[at - 1], before, syllables[at], start)
          }
        })
  }
}

spec fn are_rows(notes: [Note], syllables: [Marks], rows: [List<Size>]) -> Bool {
  every at in 0..rows.size { is_row(notes, syllables, at, rows[max(at - 1, 0)], rows[at]) }
}

proof fn chain_is_fit(notes: [Note], syllables: [Marks], starts: [Size]) {
  require is_chain(notes, syllables, starts)
  claim is_fit(notes, syllables, starts)
}

pub proof fn never_runs_backward(notes: [Note], syllables: [Marks], starts: [Size], to: Int) {
  require is_in_order(notes, syllables, starts), 0 <= to <= starts.size
  decreases to
  claim every late in 0..to {
    every early in 0..late { end_of(syllables[early], starts[early]) <= starts[late] }
  }

  if to > 0 { never_runs_backward(notes, syllables, starts, to - 1) }
}

proof fn fit_is_chain(melody: Melody, syllables: [Marks], starts: [Size]) {
  require is_fit(melody, syllables, starts)
  claim is_chain(melody, syllables, starts)

  never_runs_backward(melody, syllables, starts, starts.size)
}

proof fn rows_hold_chain(
  notes: [Note],
  syllables: [Marks],
  rows: [List<Size>],
  starts: [Size],
  at: Int,
) {
  require is_chain(notes, syllables, starts), are_rows(notes, syllables, rows)
  require 0 <= at < rows.size, rows.size == syllables.size
  decreases at
  claim rows[at].has(starts[at])

  if at > 0 { rows_hold_chain(notes, syllables, rows, starts, at - 1) }
}

// The last row has a note from which the rest of the melody can be skipped.
spec fn can_finish(notes: [Note], syllables: [Marks], rows: [List<Size>]) -> Bool {
  last = syllables.size - 1
  0 <= last < rows.size
    and any start in rows[last] { skips(notes, end_of(syllables[last], start) + 1, notes.size) }
}

proof fn fit_can_finish(melody: Melody, syllables: [Marks], rows: [List<Size>], starts: [Size]) {
  require are_rows(melody, syllables, rows), rows.size == syllables.size
  claim if is_fit(melody, syllables, starts) { can_finish(melody, syllables, rows) }

  if is_fit(melody, syllables, starts) {
    fit_is_chain(melody, syllables, starts)
    rows_hold_chain(melody, syllables, rows, starts, rows.size - 1)
  }
}

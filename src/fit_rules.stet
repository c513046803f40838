// What it means for syllables to fit a melody.
part of fitting

spec fn end_of(syllable: Marks, start: Int) -> Int {
  if syllable.placement is some(placed) { placed.last } else { start }
}

// Each syllable is sung once, on notes that the melody has, and the melody never runs backward.
spec fn is_in_order(notes: [Note], syllables: [Marks], starts: [Size]) -> Bool {
  starts.size == syllables.size
    and (every at in 0..starts.size {
      starts[at] <= end_of(syllables[at], starts[at]) < notes.size
    })
    and every at in 1..starts.size { end_of(syllables[at - 1], starts[at - 1]) <= starts[at] }
}

// Two syllables share a note of the ending only if an editor placed them both.
spec fn crowds_no_note(syllables: [Marks], starts: [Size]) -> Bool {
  every at in 1..starts.size {
    if starts[at] > 0 and starts[at] == end_of(syllables[at - 1], starts[at - 1]) {
      syllables[at - 1].placement is not none and syllables[at].placement is not none
    }
  }
}

spec fn has_syllable(syllables: [Marks], starts: [Size], note: Int) -> Bool {
  any at in 0..starts.size { starts[at] <= note <= end_of(syllables[at], starts[at]) }
}

spec fn loses_no_note(notes: [Note], syllables: [Marks], starts: [Size]) -> Bool {
  every note in 0..notes.size {
    if notes[note].kind is :plain | :accented { has_syllable(syllables, starts, note) }
  }
}

spec fn accents_take_stresses(notes: [Note], syllables: [Marks], starts: [Size]) -> Bool {
  every at in 0..starts.size {
    if notes[starts[at]].kind == :accented {
      syllables[at].is_stressed or syllables[at].placement is not none
    }
  }
}

spec fn keeps_placements(syllables: [Marks], starts: [Size]) -> Bool {
  every at in 0..starts.size {
    if syllables[at].placement is some(placed) { starts[at] == placed.first }
  }
}

pub spec fn is_fit(notes: [Note], syllables: [Marks], starts: [Size]) -> Bool {
  is_in_order(notes, syllables, starts)
    and crowds_no_note(syllables, starts)
    and loses_no_note(notes, syllables, starts)
    and accents_take_stresses(notes, syllables, starts)
    and keeps_placements(syllables, starts)
}

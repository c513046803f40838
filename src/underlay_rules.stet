// Which notes of the ending are shown over each syllable.
part of underlay

// A syllable has the notes that the fit gave it, apart from spare ones in the middle of a
// placement, and then the slurred notes that come before the next syllable's.
spec fn is_shown(pointed: Pointing, at: Int, number: Int) -> Bool {
  if not (0 <= at < pointed.starts.size and 0 <= number < pointed.melody.size) { return false }

  first = pointed.starts[at]
  last = pointed.syllables[at].marks.placement?.last else first
  kind = pointed.melody[number].kind
  if number <= last {
    number == first or number == last or (number > first and kind != :spare)
  } else {
    kind == :slurred and number < (pointed.starts.get(at + 1) else pointed.melody.size)
  }
}

spec fn rises(numbers: [Size]) -> Bool {
  every at in 1..numbers.size { numbers[at - 1] < numbers[at] }
}

// Only a spare note is ever left out, and no other is left to a syllable that's recited.
//
// Keep this, though nothing calls it. It's a result and not a step, and README.md relies on it.
pub proof fn no_note_is_lost(pointed: Pointing, number: Int) {
  require 1 <= number < pointed.melody.size, pointed.melody[number].kind != :spare
  claim any at in 0..pointed.starts.size {
    pointed.starts[at] > 0 and is_shown(pointed, at, number)
  }

  // It goes to the last syllable that starts on it or before it.
  if pointed.starts.find_last_where(start => start <= number) is some(singer) {
    fitting.never_runs_backward(
      pointed.melody,
      pointed.syllables.map(syllable => syllable.marks),
      pointed.starts,
      pointed.starts.size,
    )
    prove pointed.starts[singer] > 0
    prove is_shown(pointed, singer, number)
  }
}

// Which notes of the ending are shown over each syllable.
part of underlay

// A syllable has the notes that the fit gave it, apart from spare ones in the middle of a
// placement, and then the slurred notes that come before the next syllable's.
spec fn is_shown(half: Pointing, at: Int, number: Int) -> Bool {
  if not (0 <= at < half.starts.size and 0 <= number < half.melody.size) { return false }

  first = half.starts[at]
  last = half.syllables[at].marks.placement?.last else first
  kind = half.melody[number].kind
  if number <= last {
    number == first or number == last or (number > first and kind != :spare)
  } else {
    kind == :slurred and number < (half.starts.get(at + 1) else half.melody.size)
  }
}

spec fn rises(numbers: [Size]) -> Bool {
  every at in 1..numbers.size { numbers[at - 1] < numbers[at] }
}

// Only a spare note is ever left out, and no other is left to a syllable that's recited.
pub proof fn no_note_is_lost(half: Pointing, number: Int) {
  require 1 <= number < half.melody.size, half.melody[number].kind != :spare
  claim any at in 0..half.starts.size { half.starts[at] > 0 and is_shown(half, at, number) }

  // It goes to the last syllable that starts on it or before it.
  if half.starts.find_last_where(start => start <= number) is some(singer) {
    fitting.never_runs_backward(
      half.melody,
      half.syllables.map(syllable => syllable.marks),
      half.starts,
      half.starts.size,
    )
    prove half.starts[singer] > 0
    prove is_shown(half, singer, number)
  }
}

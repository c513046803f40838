import random
import ./drawn

// Fits syllables, written as `x` or `^x`, to an ending, and returns their notes' numbers.
fn fitted(ending: Str, line: Str, placed: [(Int, Placement)] = []) -> Text {
  melody = pattern.melody_of("c | {ending}")
  var syllables = line.words().map(word => Marks { is_stressed: word.starts_with("^") })
  for (at, placement) in placed { syllables[at].placement = placement }
  starts = fit(melody, syllables) else return "no fit"
  starts.map(start => "{start}").join(" ")
}

fn on(note: Size) -> Placement { Placement { first: note, last: note } }

test "a spare note is used only for a syllable that's left over" {
  expect fitted("^d (c) c", "is my ^shep herd") == "0 0 1 3"
  expect fitted("^d (c) c", "is ^mer ci ful") == "0 1 2 3"
  expect fitted("^d (c) c", "the ^sanc tu ar y") == "no fit"
  expect fitted("^d (c) (c) c", "the ^sanc tu ar y") == "0 1 2 3 4"
  expect fitted("^d ~c (c) b", "is ^mer ci ful") == "0 1 2 4"
}

test "the notes before an accent take the syllables before it, stressed or not" {
  expect fitted("b c ^a (g) g", "be ^side the ^still ^wa ters") == "0 0 1 2 3 5"
}

test "the last stress takes the accent if the notes after it can be slurred" {
  expect fitted("^a (g) ~g", "I ^shall not ^want") == "0 0 0 1"
  expect fitted("^a (g) g", "I ^shall not ^want") == "0 1 2 3"
}

test "a nearer stress is passed over if the accent before it would be left with none" {
  expect fitted("^b a ^g (a) ~a", "^praise him ^all ^lands") == "1 2 3 5"
  expect fitted("^b ~a ^g (a) ~a", "^praise him ^all ^lands") == "0 0 1 3"
}

test "a short line may have nothing on the reciting note, but needs every other plain note" {
  expect fitted("b c ^a g", "and for ^ev er") == "1 2 3 4"
  expect fitted("b c ^a g", "for ^ev er") == "no fit"
  expect fitted("b", "") == "no fit"
}

test "a placement overrules the stresses" {
  expect fitted("^a (g) ~g", "I ^shall not ^want", [(2, on(1))]) == "0 0 1 3"
  expect fitted("^a (g) ~g", "I ^shall not ^want", [(1, on(1))]) == "0 1 2 3"
}

test "placements can slur notes or share one" {
  expect fitted("b c ^a g", "for ^ev er", [(0, Placement { first: 1, last: 2 })]) == "1 3 4"
  expect fitted("^d c", "^mer ci ful", [(1, on(2)), (2, on(2))]) == "1 2 2"
}

test "a placement that can't be kept is never dropped to make a line fit" {
  expect fitted("^d c", "is my ^shep herd", [(0, on(1))]) == "no fit"
  expect fitted("^d c", "is my ^shep herd", [(3, on(3))]) == "no fit"
  expect fitted("^d c", "is my ^shep herd", [(2, on(2)), (3, on(1))]) == "no fit"
}

// The model looks at a fit from the side of each note, and tries every fit that there is.
fn model_allows(kinds: [NoteKind], syllables: [Marks], starts: [Size]) -> Bool {
  var singers = List.filled(kinds.size, List<Marks>()), reached = 0
  for at, syllable in syllables {
    if starts[at] < reached { return false }
    reached = starts[at]
    if syllable.placement is some(placed) {
      if placed.first != starts[at] or placed.last >= kinds.size { return false }
      reached = placed.last
    }

    for note in starts[at]..=reached { singers[note].push(syllable) }
  }

  for note in 1..kinds.size {
    unplaced = singers[note].filter(singer => singer.placement is none)
    if singers[note].is_empty() and kinds[note] is :plain | :accented { return false }
    if singers[note].size > 1 and not unplaced.is_empty() { return false }
    if kinds[note] == :accented and unplaced.any(singer => not singer.is_stressed) { return false }
  }

  true
}

fn rising_lists(size: Int, below: Int) -> List<List<Size>> {
  if size == 0 { return [List<Size>()] }
  var lists = List<List<Size>>()
  for last in 0..below {
    for list in rising_lists(size - 1, last + 1) { lists.push(list + [Size(last)]) }
  }

  lists
}

fn model_fit(kinds: [NoteKind], syllables: [Marks]) -> List<Size>? {
  fits = rising_lists(syllables.size, kinds.size)
    .filter(starts => model_allows(kinds, syllables, starts))
  fits.max_by(starts => starts.reversed()
    .map(note => { (kinds[note] == :accented, kinds[note] != :spare, note) }))
}

test "matches a model that tries every fit" (seed: u64) {
  var rng = random.new(seed)
  kinds = drawn.note_kinds(edit rng, longest: 5)
  melody = Melody(kinds.map(kind => Note { pitch: "g", kind }))

  for size in 0..=6 {
    var syllables = List.filled_by(size, _ => Marks { is_stressed: rng.below(2) == 0 })
    for edit syllable in syllables {
      if rng.below(6) > 0 { continue }
      first = 1 + rng.below(kinds.size)
      syllable.placement = Placement { first, last: first + rng.below(3) / 2 }
    }

    expect fit(melody, syllables) == model_fit(kinds, syllables)
  }
}

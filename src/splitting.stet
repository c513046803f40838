// Splits a verse at its * and †. Both the pointing and --unlisted work from these pieces.
part splitting_rules

import ./pattern { Melody, Pattern }
import ./problems { Problem }

// What a piece is to its verse. `prefix` names it on standard error, and `suffix` follows its
// words.
pub table Role | prefix: Str     | suffix: Str {
  whole        | ""              | ""
  flex         | "flex: "        | " †"
  first        | "first half: "  | " *"
  second       | "second half: " | ""
}

// A piece is one half-line, or else a verse or a half with the wrong number of *s or †s. Such a one
// is flagged whole, but its words can still be read from the stretches between those signs.
pub type Form = half_line(read Melody) | misdivided(problem: Problem, stretches: List<Str>)

pub data Piece { role: Role, typed: Str, form: Form }

// With no flex, a † is just punctuation.
fn stretches_of(half: Str, chant: Pattern) -> List<Str> {
  if chant.flex is none { [half] } else { half.split_text("†").list() }
}

fn first_half_pieces(half: Str, chant: Pattern) -> List<Piece> {
  claim is_first_half_of(result, half, chant)

  match stretches_of(half, chant) {
    [_] => [Piece { role: :first, typed: half, form: :half_line(chant.first) }]
    [before, after] if chant.flex is some(flex) => [
      Piece { role: :flex, typed: before.trim(), form: :half_line(flex) },
      Piece { role: :first, typed: after.trim(), form: :half_line(chant.first) },
    ]
    stretches => [
      Piece { role: :first, typed: half, form: :misdivided(:misplaced_dagger, stretches) },
    ]
  }
}

fn second_half_piece(half: Str, chant: Pattern) -> Piece {
  claim is_second_half_of(result, half, chant)

  form: Form = match stretches_of(half, chant) {
    [_] => :half_line(chant.second)
    stretches => :misdivided(:misplaced_dagger, stretches)
  }

  Piece { role: :second, typed: half, form }
}

// Returns the verse's flex, if it has one, and then its two halves. Or else it returns the whole
// verse, if that doesn't have two.
pub fn split(verse: Str, chant: Pattern) -> List<Piece> {
  claim are_pieces_of(result, verse, chant)

  halves = verse.split('*').list()
  [first, second] = halves else {
    stretches = halves.flat_map(half => stretches_of(half, chant))
    return [Piece { role: :whole, typed: verse, form: :misdivided(:not_two_halves, stretches) }]
  }

  var pieces = first_half_pieces(first.trim(), chant)
  pieces.push(second_half_piece(second.trim(), chant))
  pieces
}

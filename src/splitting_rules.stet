// Which text and which melody each piece of a verse has to get.
part of splitting

spec fn is_half_line(piece: Piece, role: Role, text: Str, melody: Melody) -> Bool {
  piece.role == role and piece.typed == text and piece.form is :half_line(own) and own == melody
}

spec fn is_misdivided(
  piece: Piece,
  role: Role,
  text: Str,
  problem: Problem,
  stretches: [Str],
) -> Bool {
  piece.role == role
    and piece.typed == text
    and piece.form is :misdivided(reason, own)
    and reason == problem
    and own == stretches
}

spec fn has_misplaced_dagger(piece: Piece, role: Role, text: Str) -> Bool {
  is_misdivided(piece, role, text, :misplaced_dagger, text.split_text("†").list())
}

// Says that `pieces` has the words before a † on the flex's melody, and the rest on the first.
spec fn is_first_half_of(pieces: [Piece], text: Str, chant: Pattern) -> Bool {
  if chant.flex is some(flex) and text.cut_text("†") is (before, some(after)) {
    if after.contains("†") {
      pieces.size == 1 and has_misplaced_dagger(pieces[0], :first, text)
    } else {
      pieces.size == 2
        and is_half_line(pieces[0], :flex, before.trim(), flex)
        and is_half_line(pieces[1], :first, after.trim(), chant.first)
    }
  } else {
    pieces.size == 1 and is_half_line(pieces[0], :first, text, chant.first)
  }
}

spec fn is_second_half_of(piece: Piece, text: Str, chant: Pattern) -> Bool {
  if chant.flex is not none and text.contains("†") {
    has_misplaced_dagger(piece, :second, text)
  } else {
    is_half_line(piece, :second, text, chant.second)
  }
}

// Says that each half of the verse has its own text and its own melody.
spec fn are_pieces_of(pieces: [Piece], text: Str, chant: Pattern) -> Bool {
  if text.cut('*') is (first, some(second)) and not second.has('*') {
    last = pieces.size - 1
    last > 0
      and is_first_half_of(pieces[..last], first.trim(), chant)
      and is_second_half_of(pieces[last], second.trim(), chant)
  } else {
    halves = text.split('*').list()
    stretches = if chant.flex is none {
      halves
    } else {
      halves.flat_map(half => half.split_text("†").list())
    }

    pieces.size == 1 and is_misdivided(pieces[0], :whole, text, :not_two_halves, stretches)
  }
}

// Points a file of verses, and shares them between the two groups.
import ./input { Line }
import ./pattern { Pattern, Step }
import ./pointing { Outcome }
import ./splitting { Piece, Role }
import ./syllable_list { SyllableList }
import ./verse_file

pub type Group = a | b

pub fn Group.other(self) -> Group {
  if self == :a { :b } else { :a }
}

// A piece of a verse, once it's been pointed or flagged.
pub data Part { role: Role, outcome: Outcome }

// `number` is empty if the verse has none.
pub data Verse { line_number: Int, number: Text, group: Group, parts: List<Part> }

pub type Entry = heading(Text) | verse(Verse)

spec fn is_part_of(part: Part, piece: Piece, list: SyllableList, intonation: [Step]) -> Bool {
  part.role == piece.role and match piece.form {
    :half_line(melody) => part.outcome == pointing.point(piece.typed, melody, list, intonation)
    :misdivided(problem, _) =>
      part.outcome is :flagged(typed, reason) and typed == piece.typed and reason == problem
  }
}

// Says that each piece of the line was pointed from its own text, and to its own melody. Only the
// one that opens the verse gets the intonation. splitting_rules.stet says what the pieces are.
spec fn is_verse_of(
  verse: Verse,
  line: Line,
  chant: Pattern,
  list: SyllableList,
  intonation: [Step],
) -> Bool {
  (number, text) = verse_file.split_number(line.text)
  pieces = splitting.split(text, chant)
  verse.line_number == line.number
    and verse.number == number
    and verse.parts.size == pieces.size
    and every at in 0..pieces.size {
      is_part_of(verse.parts[at], pieces[at], list, if at == 0 { intonation } else { [] })
    }
}

fn point_piece(piece: Piece, list: SyllableList, intonation: [Step]) -> Part {
  claim is_part_of(result, piece, list, intonation)

  outcome: Outcome = match piece.form {
    :half_line(melody) => pointing.point(piece.typed, melody, list, intonation)
    :misdivided(problem, _) => :flagged(piece.typed, problem)
  }

  Part { role: piece.role, outcome }
}

fn point_verse(
  line: Line,
  group: Group,
  chant: Pattern,
  list: SyllableList,
  intonation: [Step],
) -> Verse {
  claim is_verse_of(result, line, chant, list, intonation) and result.group == group

  // The choir never starts an intonation in the middle of a verse, or breaks one off, and it goes
  // without one only where the editor placed one of its syllables.
  claim every at, part in result.parts {
    if part.outcome is :pointed(pointed) {
      first = pointed.syllables.first_items(intonation.size)
      (at == 0 and pointed.steps == intonation)
        or (pointed.steps.is_empty()
          and (at > 0 or first.any(syllable => syllable.marks.placement is not none)))
    }
  }

  (number, text) = verse_file.split_number(line.text)
  pieces = splitting.split(text, chant)
  parts = List.filled_by(
    pieces.size,
    at => point_piece(pieces[at], list, if at == 0 { intonation } else { [] }),
  )
  Verse { line_number: line.number, number, group, parts }
}

spec fn groups_of(entries: [Entry]) -> [Group] {
  entries.filter_map(entry => if entry is :verse(verse) { some(verse.group) } else { none })
}

spec fn take_turns(groups: [Group], first: Group) -> Bool {
  every at in 0..groups.size { (groups[at] == first) == (at % 2 == 0) }
}

// The first verse is due the intonation, and so is the first after each heading. In a
// canticle, every verse is.
spec fn intonation_due(lines: [Line], at: Int, chant: Pattern, is_canticle: Bool) -> [Step] {
  is_due = is_canticle or (lines.get(at - 1)?.is_heading() else true)
  if is_due { chant.intonation } else { [] }
}

pub fn point(
  lines: [Line],
  chant: Pattern,
  list: SyllableList,
  is_canticle: Bool = false,
  first_group: Group = :a,
) -> List<Entry> {
  // No line is lost, and the verses keep their order.
  claim result.size == lines.size
  claim every at in 0..lines.size {
    match result[at] {
      :heading(text) => lines[at].is_heading() and text == lines[at].text[1..].trim()
      :verse(verse) => not lines[at].is_heading()
        and is_verse_of(
          verse,
          lines[at],
          chant,
          list,
          intonation_due(lines, at, chant, is_canticle),
        )
    }
  }

  // Neither a heading nor a flag changes whose turn it is.
  claim take_turns(groups_of(result), first_group)

  var entries = List<Entry>(), group = first_group
  for at, line in lines {
    invariant (group == first_group) == (groups_of(entries).size % 2 == 0)

    if line.is_heading() {
      entries.push(:heading(line.text.trim_prefix("#").trim()))
    } else {
      is_intoned = is_canticle or at == 0 or lines[at - 1].is_heading()
      intonation = if is_intoned { chant.intonation[..] } else { [] }
      entries.push(:verse(point_verse(line, group, chant, list, intonation)))
      group = group.other()
    }
  }

  entries
}

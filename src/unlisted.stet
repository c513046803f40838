// Finds the words that the syllable list lacks, for --unlisted.
import ./flags { Flag }
import ./input { Line }
import ./marked_text
import ./pattern { Pattern }
import ./splitting { Piece, Role }
import ./syllable_list { SyllableList }
import ./syllables
import ./verse_file
import ./words

// `missing` has each word that the list lacks, by its key, as it was first spelled. `passed_over`
// has a flag for each half-line whose marks can't be read.
pub data Findings { missing: Map<List<Text>, Text> = Map(), passed_over: List<Flag> = [] }

spec fn Findings.is_empty(self) -> Bool { @missing.is_empty() and @passed_over.is_empty() }

// Says that a half-line's marks can be read, and that each of its words is listed or has a slash.
spec fn is_covered(half_line: Str, list: SyllableList) -> Bool {
  marked = marked_text.parse(half_line) catch _ { return false }
  syllables.has_every_word(marked, list)
}

spec fn is_piece_covered(piece: Piece, list: SyllableList) -> Bool {
  match piece.form {
    :half_line(_) => is_covered(piece.typed, list)
    :misdivided(_, stretches) => every stretch in stretches { is_covered(stretch, list) }
  }
}

// splitting_rules.stet says what a verse's pieces are.
spec fn is_line_covered(line: Line, chant: Pattern, list: SyllableList) -> Bool {
  line.is_heading() or every piece in splitting.split(verse_file.split_number(line.text).1, chant) {
    is_piece_covered(piece, list)
  }
}

fn Findings.read_half_line(edit self, typed: Str, line: Line, role: Role, list: SyllableList) {
  claim if @is_empty() { (old self).is_empty() and is_covered(typed, list) }

  // If its marks can't be read, there's no telling what its words are.
  marked = marked_text.parse(typed) catch problem {
    @passed_over.push(Flag(line.number, role, problem))
    return
  }

  for word in syllables.unlisted_words(marked, list) {
    _ = @missing.get_or_insert(words.key_of(words.glyphs_of(word)), word)
  }
}

fn Findings.read_piece(edit self, piece: Piece, line: Line, list: SyllableList) {
  claim if @is_empty() { (old self).is_empty() and is_piece_covered(piece, list) }

  match piece.form {
    :half_line(_) => @read_half_line(piece.typed, line, piece.role, list)
    :misdivided(_, stretches) => for stretch in stretches {
      @read_half_line(stretch, line, piece.role, list)
    }
  }
}

fn Findings.read_line(edit self, line: Line, chant: Pattern, list: SyllableList) {
  claim if @is_empty() { (old self).is_empty() and is_line_covered(line, chant, list) }

  if line.is_heading() { return }
  (_, text) = verse_file.split_number(line.text)
  pieces = splitting.split(text, chant)
  for piece in pieces { @read_piece(piece, line, list) }
}

// Nothing is fitted to a melody, so no other flag can hide a word.
pub fn find(lines: [Line], chant: Pattern, list: SyllableList) -> Findings {
  claim if result.is_empty() {
    every line in lines { is_line_covered(line, chant, list) }
  }

  var findings = Findings {}
  for at, line in lines {
    invariant if findings.is_empty() {
      every done in 0..at { is_line_covered(lines[done], chant, list) }
    }

    findings.read_line(line, chant, list)
  }

  findings
}

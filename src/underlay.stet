// Sets a pointed half-line's syllables under their notes.
part underlay_rules

import unicode
import ./fitting
import ./pattern { Note }
import ./pointing { Pointing }

// A stretch of text, and the notes to print above it. If there are notes, both are padded to the
// same width.
pub data Block { notes: Text = "", text: Text = "" }

// The columns that it needs at the end of a row, where its padding is left out.
pub fn Block.printed_width(self) -> Int {
  max(unicode.display_width(@notes.trim_end()), unicode.display_width(@text.trim_end()))
}

// Adds a column, which is wide enough to leave a space after its notes.
fn Block.add(edit self, notes: Str, text: Str) {
  notes_width = if notes.is_empty() { 0 } else { unicode.display_width(notes) + 1 }
  width = max(notes_width, unicode.display_width(text))
  @notes.add(unicode.pad_end(notes, width))
  @text.add(unicode.pad_end(text, width))
}

fn sign(note: Note) -> Text {
  match note.kind {
    :accented => "^{note.pitch}"
    :spare => "({note.pitch})"
    :reciting | :plain | :slurred => note.pitch
  }
}

// Returns the notes of a syllable in the ending: its own, and any slurred ones that no other takes.
// A placement's range leaves out the spare notes inside it, which are only for extra syllables.
fn note_numbers(pointed: Pointing, at: Size) -> List<Size> {
  require at < pointed.starts.size
  claim result.first() == pointed.starts[at] and rises(result)
  claim every number: Size { result.has(number) == is_shown(pointed, at, number) }

  start = pointed.starts[at]
  last = pointed.syllables[at].marks.last_note(start)
  next = pointed.starts.get(at + 1) else pointed.melody.size

  var numbers: List<Size> = [start]
  for number in start + 1..max(last + 1, next) {
    invariant every done: Size {
      numbers.has(done) == (done < number and is_shown(pointed, at, done))
    }

    if number == last or pointed.melody[number].kind != :spare { numbers.push(number) }
  }

  numbers
}

fn notes_for(pointed: Pointing, at: Size) -> Text {
  note_numbers(pointed, at).map(number => sign(pointed.melody[number])).join("~")
}

// Returns a block for each intoned or recited word, and then one for the whole ending. A word in
// which the ending begins belongs to the ending.
pub fn blocks(pointed: Pointing) -> List<Block> {
  recited = pointed.starts.count(start => start == 0)
  var done = List<Block>(), block = Block {}
  for at, syllable in pointed.intoned {
    is_before_bar = recited == 0 and at + 1 == pointed.intoned.size
    hyphen = if syllable.ends_word { "" } else if is_before_bar { "- " } else { "-" }
    block.add(pointed.steps[at], syllable.text + hyphen)
    if syllable.ends_word { done.push(replace(edit block, Block {})) }
  }

  // The reciting note is shown just once.
  var pitch = pointed.melody[0].pitch, word = ""
  for syllable in pointed.syllables[..recited] {
    word.add(syllable.text)
    if syllable.ends_word {
      block.add(replace(edit pitch, ""), replace(edit word, ""))
      done.push(replace(edit block, Block {}))
    }
  }

  if not word.is_empty() { block.add(pitch, "{word}- ") }
  block.add("|", "|")
  for at in recited..pointed.syllables.size {
    syllable = pointed.syllables[at]
    hyphen = if syllable.ends_word { "" } else { "-" }
    block.add(notes_for(pointed, at), syllable.text + hyphen)
  }

  done.push(block)
  done
}

// These proofs help to show that `parse` reads a half-line as mark_rules.stet says, and that no
// mark moves to another word.
part of marked_text

// The reader passes over a whole placement at once. This shows that it misses nothing by that.
proof fn brackets_are_silent(typed: [Text], open: Int, end: Int) {
  require kind_at(typed, open) == :placement, open < end <= typed.size
  require every at in open + 1..end - 1 { typed[at] != ">" }
  decreases end - open
  claim every at in open + 1..end { is_bracketed(typed, at) }
  claim sung(typed, end) == sung(typed, open)
  claim slash_before(typed, end) == slash_before(typed, open)

  if end > open + 1 { brackets_are_silent(typed, open, end - 1) }
}

// In a half-line with no mistake, only apostrophes are sung between a trailing mark and its letter.
proof fn trailing_marks_stay(typed: [Text], end: Int, glyphs: [Text]) {
  spec sources = sung(typed, end)

  require 0 <= end <= typed.size, every at in 0..end { not is_mistake(typed, at) }
  require sources.size <= glyphs.size
  require every at in 0..sources.size { glyphs[at] == typed[sources[at]] }
  decreases end

  claim if follows_letter(typed, end) {
    sources.size > 0 and words.is_letter(glyphs[sources.size - 1])
  }

  claim if is_after_trailing_mark(typed, end) { words.continues_word(glyphs, sources.size) }
  claim every at in 0..sources.size {
    if is_after_trailing_mark(typed, sources[at]) { words.continues_word(glyphs, at) }
  }

  if end > 0 { trailing_marks_stay(typed, end - 1, glyphs) }
}

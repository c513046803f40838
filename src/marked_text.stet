// Separates a half-line's marks from its text. Each mark belongs to the next letter:
//
//     ^       its syllable is stressed
//     /       its syllable begins here, whatever the list says
//     |       its syllable takes the first note of the ending
//     <2>     its syllable takes that note, and <2-3> those notes
part mark_rules, mark_proofs

import ./fitting { Marks, Placement }
import ./problems { Problem }
import ./words

// `slash` is the position of the glyph that comes after a letter's first slash. That may be an
// apostrophe and not the letter itself, as in "ev/'ry".
pub data GlyphMarks { syllable: Marks = Marks {}, slash: Size? = none }

// `marks` has an item for each glyph.
pub type MarkedText { pub readonly glyphs: List<Text>, pub readonly marks: List<GlyphMarks> }
  where glyphs.size == marks.size
  claim only_letters_are_marked(@glyphs, @marks)
  claim every at, given in @marks { slash_reaches(@glyphs, given, at) }

spec fn only_letters_are_marked(glyphs: [Text], marks: [GlyphMarks]) -> Bool {
  glyphs.size == marks.size
    and every at in 0..marks.size { words.is_letter(glyphs[at]) or marks[at] == GlyphMarks {} }
}

// Says that there's no letter between a slash and `at`.
spec fn slash_reaches(glyphs: [Text], marks: GlyphMarks, at: Int) -> Bool {
  slash = marks.slash else return true
  slash <= at and words.has_no_letter(glyphs, slash, at)
}

fn parse_placement(text: Str) -> Placement? {
  claim result == placement_named(text.bytes)

  (from, to) = text.cut('-')
  first = try Size.of(try from.parse_digits(10))
  last = try Size.of(try (to else from).parse_digits(10))
  if 1 <= first <= last { Placement { first, last } } else { none }
}

// Refuses a second placement, since keeping either one would overrule the other.
fn place(edit marks: Marks, placement: Placement) {
  if marks.placement is not none { fail Problem.two_placements }
  marks.placement = placement
}

fn ends_with_letter(glyphs: [Text]) -> Bool {
  glyphs.last() is some(last) and words.is_letter(last)
}

pub fn parse(half_line: Str) -> MarkedText {
  spec given = words.glyphs_of(half_line)
  claim succeeds == is_well_marked(given)
  claim if succeeds { is_reading(given, given.size, result.glyphs, result.marks) }
  claim if succeeds { words.spelling(result.glyphs) == sung_text(given) }

  // No word gets a mark that was typed at the end of another, unless it's a |.
  claim if succeeds {
    every word in words.find_words(result.glyphs) {
      not is_after_trailing_mark(given, sung(given, given.size)[word.from])
    }
  }

  typed = words.glyphs_of(half_line)
  var glyphs = List<Text>(), marks = List<GlyphMarks>(), at = 0
  var pending = GlyphMarks {}, has_placement = false

  // Only a | may stand apart from its word. "Lord^ is" could well mean a stress on "Lord".
  var is_awaiting_letter = false

  // A mark straight after a letter needs more of the same word, as in "con^vert" or "Name^'s".
  var has_trailing_mark = false

  while at < typed.size {
    invariant 0 <= at <= typed.size and not is_bracketed(typed, at)
    invariant is_reading(typed, at, glyphs, marks)
    invariant only_letters_are_marked(glyphs, marks)
    invariant every done, earlier in marks { slash_reaches(glyphs, earlier, done) }
    invariant slash_reaches(glyphs, pending, glyphs.size)
    invariant are_marks_before(typed, at, pending)
    invariant is_awaiting_letter == needs_letter(typed, at)
    invariant has_trailing_mark == is_after_trailing_mark(typed, at)
    invariant follows_letter(typed, at) == ends_with_letter(glyphs)
    invariant has_placement == any earlier in 0..at { is_placement(typed, earlier) }
    invariant every earlier in 0..at { not is_mistake(typed, earlier) }

    spec start = at
    glyph = typed[at]
    at += 1
    if glyph is "^" | "/" | "<" and ends_with_letter(glyphs) { has_trailing_mark = true }
    match glyph {
      "^" => {
        pending.syllable.is_stressed = true
        is_awaiting_letter = true
      }
      "/" => {
        if pending.slash is none { pending.slash = glyphs.size }
        is_awaiting_letter = true
      }
      "|" => {
        prove is_mistake(typed, at - 1) == has_placement
        if has_placement { fail Problem.late_bar }
        place(edit pending.syllable, Placement { first: 1, last: 1 })
        has_placement = true
      }
      "<" => {
        size = typed[at..].find_where(inside => inside == ">") else fail Problem.bad_placement
        placement = parse_placement(typed[at..at + size].join("")) else fail Problem.bad_placement
        place(edit pending.syllable, placement)
        proof brackets_are_silent(typed, at - 1, at + size + 1)
        at += size + 1
        has_placement = true
        is_awaiting_letter = true
      }
      " " if is_awaiting_letter => fail Problem.stray_mark
      " " if glyphs.is_empty() or glyphs.last() == " " => {}
      _ if words.is_letter(glyph) => {
        glyphs.push(glyph)
        marks.push(replace(edit pending, GlyphMarks {}))
        is_awaiting_letter = false
        has_trailing_mark = false
      }
      _ if has_trailing_mark and not words.is_apostrophe(glyph) => fail Problem.stray_mark
      else => {
        glyphs.push(glyph)
        marks.push(GlyphMarks {})
      }
    }

    prove not is_mistake(typed, start)
  }

  if pending != GlyphMarks {} { fail Problem.stray_mark }
  prove glyphs == sung(typed, typed.size).map(source => typed.get(source) else "")
  proof trailing_marks_stay(typed, typed.size, glyphs)
  proof words.words_begin_afresh(glyphs, words.find_words(glyphs))
  MarkedText { glyphs, marks }
}

// The reasons for flagging a line. None of them stops the other lines from being pointed.
pub type Problem =
  | stray_mark
  | bad_placement
  | late_bar
  | two_placements
  | placement_inside(syllable: Text)
  | no_words
  | unlisted(words: List<Text>)
  | not_two_halves
  | misplaced_dagger
  | no_such_note(note: Size, last: Size)
  | too_few_syllables(found: Size, needed: Size)
  | no_stress_for_accent
  | placements_dont_fit
  | no_room_for_intonation

pub fn Problem.message(self) -> Text {
  match self {
    :stray_mark => "a mark has to come just before its syllable"
    :bad_placement => "write a placement like <2> or <2-3>, counting the ending's notes from 1"
    :late_bar => "a half-line can have one |, before any other placement"
    :two_placements => "a syllable has two placements"
    :placement_inside(syllable) => "a placement is in the middle of the syllable \"{syllable}\""
    :no_words => "there are no words to sing"
    :unlisted(words) => "not in the syllable list: {words.join(" ")}"
    :not_two_halves => "a verse needs exactly one * between its halves"
    :misplaced_dagger => "a verse can have one †, before its *"
    :no_such_note(note, last) =>
      "a placement names note {note}, but the ending stops at note {last}"
    :too_few_syllables(found, needed) =>
      "the ending needs {needed} syllables, but this has only {found}"
    :no_stress_for_accent => "no marked stress falls where an accented note needs one"
    :placements_dont_fit => "the syllables don't fit the notes around the placements"
    :no_room_for_intonation => "there isn't room for both the intonation and the ending"
  }
}

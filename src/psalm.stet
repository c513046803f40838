// Points a file of verses, and shares them between the two groups.
import ./input { Line }
import ./marked_text
import ./pattern { Pattern, Step }
import ./pointing { Part }
import ./syllable_list { SyllableList }
import ./syllables
import ./verse_file
import ./words

pub type Group = a | b

pub fn Group.other(self) -> Group {
  if self == :a { :b } else { :a }
}

// `parts` has the verse's flex, if it has one, and then its two halves. Or else it has the whole
// verse, flagged, if that doesn't have two. `number` is empty if the verse has none.
pub data Verse { line_number: Int, number: Text, group: Group, parts: List<Part> }

// What a part is to its verse. `prefix` names it on standard error, and `suffix` follows its words.
pub table Role | prefix: Str     | suffix: Str {
  whole        | ""              | ""
  flex         | "flex: "        | " †"
  first        | "first half: "  | " *"
  second       | "second half: " | ""
}

pub fn Verse.role_of(self, part: Size) -> Role {
  if @parts.size == 1 { return :whole }
  match @parts.size - part {
    1 => :second
    2 => :first
    else => :flex
  }
}

pub type Entry = heading(Text) | verse(Verse)

// Says that `parts` has the words before a † on the flex's melody, and the rest on the first.
// Only the part that opens the verse gets the intonation.
spec fn is_first_half_of(
  parts: [Part],
  text: Str,
  chant: Pattern,
  list: SyllableList,
  intonation: [Step],
) -> Bool {
  if chant.flex is some(flex) and text.cut_text("†") is (before, some(after)) {
    if after.contains("†") {
      parts is [:flagged(whole, :misplaced_dagger)] and whole == text
    } else {
      parts.size == 2
        and parts[0] == pointing.point(before.trim(), flex, list, intonation)
        and parts[1] == pointing.point(after.trim(), chant.first, list)
    }
  } else {
    parts.size == 1 and parts[0] == pointing.point(text, chant.first, list, intonation)
  }
}

spec fn is_second_half_of(part: Part, text: Str, chant: Pattern, list: SyllableList) -> Bool {
  if chant.flex is not none and text.contains("†") {
    part is :flagged(whole, :misplaced_dagger) and whole == text
  } else {
    part == pointing.point(text, chant.second, list)
  }
}

// Says that each half of the line was pointed from its own text, and to its own melody.
spec fn is_verse_of(
  verse: Verse,
  line: Line,
  chant: Pattern,
  list: SyllableList,
  intonation: [Step],
) -> Bool {
  (number, text) = verse_file.split_number(line.text)
  verse.line_number == line.number
    and verse.number == number
    and if text.cut('*') is (first, some(second)) and not second.has('*') {
      last = verse.parts.size - 1
      last > 0
        and is_first_half_of(verse.parts[..last], first.trim(), chant, list, intonation)
        and is_second_half_of(verse.parts[last], second.trim(), chant, list)
    } else {
      verse.parts is [:flagged(whole, :not_two_halves)] and whole == text
    }
}

fn point_first_half(
  text: Str,
  chant: Pattern,
  list: SyllableList,
  intonation: [Step],
) -> List<Part> {
  claim is_first_half_of(result, text, chant, list, intonation)

  if chant.flex is some(flex) and text.contains("†") {
    [before, after] = text.split_text("†") else return [:flagged(text, :misplaced_dagger)]
    [
      pointing.point(before.trim(), flex, list, intonation),
      pointing.point(after.trim(), chant.first, list),
    ]
  } else {
    [pointing.point(text, chant.first, list, intonation)]
  }
}

fn point_second_half(text: Str, chant: Pattern, list: SyllableList) -> Part {
  claim is_second_half_of(result, text, chant, list)

  if chant.flex is not none and text.contains("†") { return :flagged(text, :misplaced_dagger) }
  pointing.point(text, chant.second, list)
}

fn point_verse(
  line: Line,
  group: Group,
  chant: Pattern,
  list: SyllableList,
  intonation: [Step],
) -> Verse {
  claim is_verse_of(result, line, chant, list, intonation) and result.group == group

  // The choir never starts an intonation in the middle of a verse, or breaks one off, and it goes
  // without one only where the editor placed one of its syllables.
  claim every at, part in result.parts {
    if part is :pointed(half) {
      first = half.syllables.first_items(intonation.size)
      (at == 0 and half.steps == intonation)
        or (half.steps.is_empty()
          and (at > 0 or first.any(syllable => syllable.marks.placement is not none)))
    }
  }

  (number, text) = verse_file.split_number(line.text)
  parts: List<Part> = match text.split('*').list() {
    [first, second] => {
      var halves = point_first_half(first.trim(), chant, list, intonation)
      halves.push(point_second_half(second.trim(), chant, list))
      halves
    }
    else => [:flagged(text, :not_two_halves)]
  }

  Verse { line_number: line.number, number, group, parts }
}

spec fn groups_of(entries: [Entry]) -> [Group] {
  entries.filter_map(entry => if entry is :verse(verse) { some(verse.group) } else { none })
}

spec fn take_turns(groups: [Group], first: Group) -> Bool {
  every at in 0..groups.size { (groups[at] == first) == (at % 2 == 0) }
}

// The first verse is due the intonation, and so is the first after each heading. In a
// canticle, every verse is.
spec fn intonation_due(lines: [Line], at: Int, chant: Pattern, is_canticle: Bool) -> [Step] {
  is_due = is_canticle or (lines.get(at - 1)?.is_heading() else true)
  if is_due { chant.intonation } else { [] }
}

pub fn point(
  lines: [Line],
  chant: Pattern,
  list: SyllableList,
  is_canticle: Bool = false,
  first_group: Group = :a,
) -> List<Entry> {
  // No line is lost, and the verses keep their order.
  claim result.size == lines.size
  claim every at in 0..lines.size {
    match result[at] {
      :heading(text) => lines[at].is_heading() and text == lines[at].text[1..].trim()
      :verse(verse) => not lines[at].is_heading()
        and is_verse_of(
          verse,
          lines[at],
          chant,
          list,
          intonation_due(lines, at, chant, is_canticle),
        )
    }
  }

  // Neither a heading nor a flag changes whose turn it is.
  claim take_turns(groups_of(result), first_group)

  var entries = List<Entry>(), group = first_group
  for at, line in lines {
    invariant (group == first_group) == (groups_of(entries).size % 2 == 0)

    if line.is_heading() {
      entries.push(:heading(line.text.trim_prefix("#").trim()))
    } else {
      is_intoned = is_canticle or at == 0 or lines[at - 1].is_heading()
      intonation = if is_intoned { chant.intonation[..] } else { chant.intonation[..0] }
      entries.push(:verse(point_verse(line, group, chant, list, intonation)))
      group = group.other()
    }
  }

  entries
}

// Reads the printed copy of a drawn psalm as a singer would, and accounts for every character of
// it. The only code that it shares with the program is the search for a fit.
import ./drawn { Psalm, Stretch, Verse }
import ./fitting
import ./pattern { Note }
import ./syllables { Syllable }

// Something that the copy has to show, and the notes that have to begin right above it. `text` ends
// with a space if one has to follow it.
data Item { text: Text, notes: Text = "", can_begin_row: Bool = true }

data Part { items: List<Item>, is_flagged: Bool }

fn columns(text: Str) -> Int {
  text.char_list().sum(char => match char {
    '\u{301}' => 0
    '主' | 'よ' | '音' => 2
    else => 1
  })
}

// Asks of each note of the ending who sings it, and returns each syllable's notes.
fn notes_of_ending(melody: [Note], sung: [Syllable], starts: [Size]) -> List<List<Text>> {
  var notes = List.filled(sung.size, List<Text>())
  for number in 1..melody.size {
    Note { pitch, kind } = melody[number]
    sign = if kind == :accented { "^{pitch}" } else if kind == :spare { "({pitch})" } else { pitch }
    var singers = List<Int>()
    for at, syllable in sung {
      if starts[at] == number or syllable.marks.placement?.last == number { singers.push(at) }
    }

    if singers.is_empty() and kind != :spare {
      singers.push(starts.find_last_where(start => 0 < start < number) else panic("it's lost"))
    }

    for at in singers { notes[at].push(sign) }
  }

  notes
}

// The first syllables take `steps`, and have 0 in `starts`, as the recited ones do.
fn pointed(melody: [Note], sung: [Syllable], starts: [Size], steps: [Text]) -> Part {
  notes = notes_of_ending(melody, sung, starts)
  var items = List<Item>()
  for at, syllable in sung {
    is_mid_word = at > 0 and not sung[at - 1].ends_word
    text = syllable.text + if syllable.ends_word { "" } else { "-" }
    if at < steps.size {
      items.push(Item { text, notes: steps[at], can_begin_row: not is_mid_word })
      continue
    }

    if starts[at] == 0 {
      if at == steps.size {
        items.push(Item { text: "", notes: melody[0].pitch, can_begin_row: not is_mid_word })
      } else if not is_mid_word {
        items.push(Item { text: "" })
      }

      items[items.size - 1].text.add(syllable.text)
      continue
    }

    if at == 0 or starts[at - 1] == 0 {
      if is_mid_word {
        items[items.size - 1].text.add(if at == steps.size { " " } else { "- " })
      }

      items.push(Item { text: "| ", notes: "|", can_begin_row: not is_mid_word })
    }

    items.push(Item { text, notes: notes[at].join("~"), can_begin_row: false })
  }

  Part { items, is_flagged: false }
}

fn flagged(typed: Str) -> Part {
  Part { items: typed.words().map(word => Item { text: "{word} " }), is_flagged: true }
}

fn part_for(stretch: Stretch, melody: pattern.Melody, intonation: [Text] = []) -> Part {
  sung = stretch.syllables else return flagged(stretch.typed)
  marks = sung.map(syllable => syllable.marks)
  first_placed = marks.find_where(given => given.placement is not none) else intonation.size
  count = if first_placed < intonation.size { 0 } else { intonation.size }
  if count >= sung.size { return flagged(stretch.typed) }

  starts = fitting.fit(melody, marks[count..]) else return flagged(stretch.typed)
  pointed(melody, sung, List.filled(count, Size(0)) + starts, intonation[..count])
}

fn closed_by(sign: Str, take part: Part) -> Part {
  var items = take part.items
  if edit items.last() is some(last) { last.text = "{last.text.trim_end()} " }
  items.push(Item { text: sign, can_begin_row: items.is_empty() })
  Part { items, is_flagged: part.is_flagged }
}

fn parts_for(psalm: Psalm, verse: Verse, intonation: [Text]) -> List<Part> {
  [first, second] = verse.halves else return [flagged(verse.typed())]
  var parts: List<Part> = match first.stretches {
    [only] => [closed_by("*", part_for(only, psalm.melodies[0], intonation))]
    [before, after] if psalm.flex is some(flex) => [
      closed_by("†", part_for(before, flex, intonation)),
      closed_by("*", part_for(after, psalm.melodies[0])),
    ]
    else => [closed_by("*", flagged(first.typed()))]
  }

  parts.push(match second.stretches {
    [only] => part_for(only, psalm.melodies[1])
    else => flagged(second.typed())
  })

  parts
}

type Reader { rows: List<Text>, next: Size = 0, width: Int }

fn Reader.row(edit self) -> Text {
  expect @next < @rows.size
  @next += 1
  @rows[@next - 1]
}

// Returns each group of notes in the next row with its column, if that's a row of notes.
fn Reader.notes(edit self) -> List<(Int, Text)> {
  var found = List<(Int, Text)>(), column = 0
  if not @rows[@next].chars.any(char => char is 'α'..='ω') { return found }
  for word in @row().split(' ') {
    if not word.is_empty() { found.push((column, word)) }
    column += columns(word) + 1
  }

  found
}

// Reads a row of words and any notes above it, and returns how many of the items it has.
fn Reader.read_row(edit self, label: Str, items: [Item]) -> Size {
  notes = @notes()
  row = @row()
  expect row.starts_with(label)

  var rest = row.trim_prefix(label), count = Size(0), expected_notes = List<(Int, Text)>()
  while not rest.is_empty() {
    expect count < items.size
    item = items[count]
    if count == 0 {
      expect item.can_begin_row and rest.starts_with(" ")
    } else {
      // Only a space that was typed, or the room that its notes need, parts two syllables.
      before = items[count - 1]
      expect rest.starts_with(" ")
        == (before.text.ends_with(" ") or columns(before.notes) >= columns(before.text))
    }

    rest = rest.trim_start()
    column = columns(row) - columns(rest)
    if not item.notes.is_empty() { expected_notes.push((column, item.notes)) }
    expect rest.starts_with(item.text.trim_end())
    rest = rest.trim_prefix(item.text.trim_end())
    count += 1
  }

  expect notes == expected_notes
  expect count > 0 or items.is_empty()
  if items[..count].count(item => item.can_begin_row) > 1 {
    expect columns(row) <= @width
    expect notes.all(((column, text)) => column + columns(text) <= @width)
  }

  count
}

fn Reader.read_part(edit self, label: Str, part: Part) {
  if part.is_flagged { expect @row().trim_start().starts_with("!! ") }
  var done = @read_row(label, part.items)
  while done < part.items.size { done += @read_row("", part.items[done..]) }
}

// Fails the test unless `printed` is a true copy of the psalm. Returns how many flags it has.
pub fn proofread(printed: Str, psalm: Psalm, width: Int, first_group: Str = "A") -> Int {
  var reader = Reader { rows: printed.lines().map(row => Text(row)), width }
  var group = first_group, flags = 0, is_opening = true
  for entry in psalm.entries {
    match entry {
      :heading(text) => {
        expect reader.row() == text
        is_opening = true
      }
      :verse(verse) => {
        steps = if is_opening or psalm.is_canticle { psalm.intonation.size } else { 0 }
        for at, part in parts_for(psalm, verse, psalm.intonation[..steps]) {
          reader.read_part(if at == 0 { "{group} {verse.number}".trim_end() } else { "" }, part)
          if part.is_flagged { flags += 1 }
        }

        group = if group == "A" { "B" } else { "A" }
        is_opening = false
      }
    }

    expect reader.row() == ""
  }

  expect reader.row().starts_with("Key: ")
  expect reader.next == reader.rows.size
  flags
}

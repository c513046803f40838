// Reads the printed copy of a drawn psalm as a singer would, and accounts for every character of
// it. The only code that it shares with the program is the search for a fit.
import ./drawn { Half, Psalm, Verse }
import ./fitting
import ./pattern { Note }
import ./syllables { Syllable }

// Something that the copy has to show, and the notes that have to begin right above it. `text` ends
// with a space if one has to follow it.
data Item { text: Text, notes: Text = "", can_begin_row: Bool = true }

data Part { items: List<Item>, is_flagged: Bool }

fn columns(text: Str) -> Int {
  text.char_list().sum(char => match char {
    '\u{301}' => 0
    '主' | 'よ' | '音' => 2
    else => 1
  })
}

// Asks of each note of the ending who sings it, and returns each syllable's notes.
fn notes_of_ending(melody: [Note], sung: [Syllable], starts: [Size]) -> List<List<Text>> {
  var notes = List.filled(sung.size, List<Text>())
  for number in 1..melody.size {
    Note { pitch, kind } = melody[number]
    sign = if kind == :accented { "^{pitch}" } else if kind == :spare { "({pitch})" } else { pitch }
    var singers = List<Int>()
    for at, syllable in sung {
      if starts[at] == number or syllable.marks.placement?.last == number { singers.push(at) }
    }

    if singers.is_empty() and kind != :spare {
      singers.push(starts.find_last_where(start => 0 < start < number) else panic("it's lost"))
    }

    for at in singers { notes[at].push(sign) }
  }

  notes
}

fn pointed(melody: [Note], sung: [Syllable], starts: [Size]) -> Part {
  notes = notes_of_ending(melody, sung, starts)
  var items = List<Item>()
  for at, syllable in sung {
    is_mid_word = at > 0 and not sung[at - 1].ends_word
    if starts[at] == 0 {
      if not is_mid_word { items.push(Item { text: "" }) }
      items[items.size - 1].text.add(syllable.text)
      items[0].notes = melody[0].pitch
      continue
    }

    if at == 0 or starts[at - 1] == 0 {
      if is_mid_word { items[items.size - 1].text.add("- ") }
      items.push(Item { text: "| ", notes: "|", can_begin_row: not is_mid_word })
    }

    text = syllable.text + if syllable.ends_word { "" } else { "-" }
    items.push(Item { text, notes: notes[at].join("~"), can_begin_row: false })
  }

  Part { items, is_flagged: false }
}

fn flagged(typed: Str) -> Part {
  Part { items: typed.words().map(word => Item { text: "{word} " }), is_flagged: true }
}

fn part_for(half: Half, melody: pattern.Melody) -> Part {
  sung = half.syllables else return flagged(half.typed)
  starts = fitting.fit(melody, sung.map(syllable => syllable.marks)) else return flagged(half.typed)
  pointed(melody, sung, starts)
}

fn parts_for(psalm: Psalm, verse: Verse) -> List<Part> {
  [first, second] = verse.halves else return [flagged(verse.typed())]
  var parts: List<Part> = [part_for(first, psalm.melodies[0]), part_for(second, psalm.melodies[1])]
  edit items = parts[0].items
  if edit items.last() is some(last) { last.text = "{last.text.trim_end()} " }
  items.push(Item { text: "*", can_begin_row: items.is_empty() })
  parts
}

type Reader { rows: List<Text>, next: Size = 0, width: Int }

fn Reader.row(edit self) -> Text {
  expect @next < @rows.size
  @next += 1
  @rows[@next - 1]
}

// Returns each group of notes in the next row with its column, if that's a row of notes.
fn Reader.notes(edit self) -> List<(Int, Text)> {
  var found = List<(Int, Text)>(), column = 0
  if not @rows[@next].chars.any(char => char is 'α'..='ω') { return found }
  for word in @row().split(' ') {
    if not word.is_empty() { found.push((column, word)) }
    column += columns(word) + 1
  }

  found
}

// Reads a row of words and any notes above it, and returns how many of the items it has.
fn Reader.read_row(edit self, label: Str, items: [Item]) -> Size {
  notes = @notes()
  row = @row()
  expect row.starts_with(label)

  var rest = row.trim_prefix(label), count = Size(0), expected_notes = List<(Int, Text)>()
  while not rest.is_empty() {
    expect count < items.size
    item = items[count]
    if count == 0 {
      expect item.can_begin_row and rest.starts_with(" ")
    } else {
      // Only a space that was typed, or the room that its notes need, parts two syllables.
      before = items[count - 1]
      expect rest.starts_with(" ")
        == (before.text.ends_with(" ") or columns(before.notes) >= columns(before.text))
    }

    rest = rest.trim_start()
    column = columns(row) - columns(rest)
    if not item.notes.is_empty() { expected_notes.push((column, item.notes)) }
    expect rest.starts_with(item.text.trim_end())
    rest = rest.trim_prefix(item.text.trim_end())
    count += 1
  }

  expect notes == expected_notes
  expect count > 0 or items.is_empty()
  if items[..count].count(item => item.can_begin_row) > 1 {
    expect columns(row) <= @width
    expect notes.all(((column, text)) => column + columns(text) <= @width)
  }

  count
}

fn Reader.read_part(edit self, label: Str, part: Part) {
  if part.is_flagged { expect @row().trim_start().starts_with("!! ") }
  var done = @read_row(label, part.items)
  while done < part.items.size { done += @read_row("", part.items[done..]) }
}

// Fails the test unless `printed` is a true copy of the psalm. Returns how many flags it has.
pub fn proofread(printed: Str, psalm: Psalm, width: Int) -> Int {
  var reader = Reader { rows: printed.lines().map(row => Text(row)), width }
  var group = "A", flags = 0
  for entry in psalm.entries {
    match entry {
      :heading(text) => expect reader.row() == text
      :verse(verse) => {
        for at, part in parts_for(psalm, verse) {
          reader.read_part(if at == 0 { "{group} {verse.number}".trim_end() } else { "" }, part)
          if part.is_flagged { flags += 1 }
        }

        group = if group == "A" { "B" } else { "A" }
      }
    }

    expect reader.row() == ""
  }

  expect reader.row().starts_with("Key: ")
  expect reader.next == reader.rows.size
  flags
}

// Lays out the choir's copy.
import unicode
import ./psalm { Entry, Group, Part, Verse }
import ./underlay { Block }

const key = "Key: | leave the reciting note, ^ accent, ( ) extra note, ~ same syllable"

// How much further in a verse's second half begins.
const indent = "  "

fn name_of(group: Group) -> Text { unicode.upper(group.name) }

fn label(verse: Verse) -> Text { "{name_of(verse.group)} {verse.number}".trim_end() }

// Joins blocks into rows. A block that's too wide for any row gets one to itself.
fn wrap(blocks: [Block], width: Int) -> List<Block> {
  var rows = List<Block>(), used = 0
  for block in blocks {
    if edit rows.last() is some(row) and used + block.printed_width() <= width {
      row.notes.add(block.notes)
      row.text.add(block.text)
    } else {
      rows.push(block)
      used = 0
    }

    used += unicode.display_width(block.text)
  }

  rows
}

// The last block ends with the † or the *, if one follows this part.
fn blocks_of(part: Part) -> List<Block> {
  var blocks = match part.outcome {
    :pointed(pointed) => underlay.blocks(pointed)
    :flagged(typed, _) => typed.split(' ').map(word => Block { text: "{word} " })
  }

  edit last = blocks.last() else panic("even an empty part has a block")
  last.text = "{last.text.trim_end()}{part.role.suffix}".trim_start()
  blocks
}

fn verse_text(verse: Verse, margin_width: Int, width: Int) -> Text {
  var lines = List<Text>()
  for at, part in verse.parts {
    margin = " ".repeat(margin_width) + if part.role == :second { indent } else { "" }
    if part.outcome is :flagged(_, problem) { lines.push("{margin}!! {problem.message()}") }

    for index, row in wrap(blocks_of(part), width - margin.size) {
      if not row.notes.is_blank() { lines.push(margin + row.notes) }
      start = if at == 0 and index == 0 {
        unicode.pad_end(label(verse), margin_width)
      } else {
        margin
      }

      lines.push(start + row.text)
    }
  }

  lines.map(line => line.trim_end()).join("\n")
}

// Wraps a line that's wider than `width` columns, since a terminal or a printer that did so would
// part the words from their notes.
pub fn render(entries: [Entry], width: Int) -> Text {
  var margin_width = 0
  for entry in entries {
    if entry is :verse(verse) {
      margin_width = max(margin_width, unicode.display_width(label(verse)) + 2)
    }
  }

  paragraphs = entries.map(entry => match entry {
    :heading(text) => text
    :verse(verse) => verse_text(verse, margin_width, width)
  })

  "{paragraphs.join("\n\n")}\n\n{key}\n"
}

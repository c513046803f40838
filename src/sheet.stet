// Lays out the choir's copy.
import unicode
import ./pointing { Part }
import ./psalm { Entry, Group, Verse }
import ./underlay

const key = "Key: | leave the reciting note, ^ accent, ( ) extra note, ~ same syllable"

// How much further in a verse's second half begins.
const indent = "  "

fn name_of(group: Group) -> Text { unicode.upper(group.name) }

fn label(verse: Verse) -> Text { "{name_of(verse.group)} {verse.number}".trim_end() }

// Returns two rows: the notes or the flag, and then the words.
fn rows(part: Part, margin: Str, suffix: Str) -> List<Text> {
  (above, words) = match part {
    :flagged(typed, problem) => ("!! {problem.message()}", typed)
    :pointed(half) => {
      blocks = underlay.blocks(half)
      (blocks.map(block => block.notes).join(""), blocks.map(block => block.text).join(""))
    }
  }

  blank = " ".repeat(unicode.display_width(margin))
  [blank + above.trim_end(), "{margin}{words.trim_end()}{suffix}".trim_end()]
}

fn verse_text(verse: Verse, margin_width: Int) -> Text {
  var lines = List<Text>()
  for at, part in verse.parts {
    margin = if at == 0 {
      unicode.pad_end(label(verse), margin_width)
    } else {
      " ".repeat(margin_width) + indent
    }

    lines.append(rows(part, margin, suffix: if at + 1 < verse.parts.size { " *" } else { "" }))
  }

  lines.join("\n")
}

pub fn render(entries: [Entry]) -> Text {
  var margin_width = 0
  for entry in entries {
    if entry is :verse(verse) {
      margin_width = max(margin_width, unicode.display_width(label(verse)) + 2)
    }
  }

  paragraphs = entries.map(entry => match entry {
    :heading(text) => text
    :verse(verse) => verse_text(verse, margin_width)
  })

  "{paragraphs.join("\n\n")}\n\n{key}\n"
}

// Reads the LIST of --only, and chooses the lines that it keeps.
import ./input { BadInput, Line }
import ./psalm { Group }
import ./verse_file

// A whole number of any length. `digits` has no zeros at its start, so the longer of two numbers is
// the larger.
type Number { length: Size, digits: Text }

Number is Ordered

fn Number.parse(typed: Str) -> Number? {
  if typed.is_empty() or not typed.bytes.all(byte => byte.is_digit()) { return none }
  digits = typed.trim_start_chars("0")
  Number { length: digits.size, digits }
}

// A number or a range in the LIST.
pub type Item { typed: Text, first: Number, last: Number }

pub type Items = List<Item> where not it.is_empty()

// The verses that were asked for. With no --only, that's all of them.
pub type Selection = all | only(Items)

fn bad_item(typed: Str, reason: Str) -> BadInput {
  BadInput { message: "--only: \"{typed}\" {reason}" }
}

fn parse_item(typed: Str) -> Item {
  (start, end) = typed.cut('-')
  (some(first), some(last)) = (Number.parse(start), Number.parse(end else start))
    else fail bad_item(typed, "isn't a number or a range: write the list like 1-6,9,13-18")

  if last < first { fail bad_item(typed, "runs backward") }
  Item { typed, first, last }
}

// Joins the lists, of which there's one for each --only.
pub fn parse(lists: [Text]) -> Selection {
  items = lists.flat_map(list => list.split(',').map(typed => parse_item(typed)))
  if items.is_empty() { :all } else { :only(items) }
}

const separators = ascii_set_where(char => char is not '0'..='9')

// Returns the last run of digits in a verse's number, so 4, 4., 4b and 23:4 are all verse 4.
fn number_of(line: Line) -> Number? {
  (label, _) = verse_file.split_number(line.text)
  Number.parse(try label.split_in(separators).last_where(run => not run.is_empty()))
}

fn Item.covers(self, number: Number) -> Bool { @first <= number and number <= @last }

spec fn is_covered_by(line: Line, item: Item) -> Bool {
  number_of(line) is some(number) and not (number < item.first or item.last < number)
}

spec fn is_kept(line: Line, selection: Selection) -> Bool {
  :only(items) = selection else return true
  line.is_heading() or number_of(line) is none or any item in items { is_covered_by(line, item) }
}

// A line with no number, such as a heading, is never left out.
pub fn Selection.leaves_out(self, line: Line) -> Bool {
  claim result == not is_kept(line, self)
  claim if verse_file.split_number(line.text).0.is_empty() { not result }

  :only(items) = self else return false
  number_of(line) is some(number) and not items.any(item => item.covers(number))
}

pub fn Selection.kept_lines(self, take lines: List<Line>) -> List<Line> {
  claim succeeds == match self {
    :all => true
    :only(items) => every item in items {
      any line in lines { is_covered_by(line, item) }
    }
  }

  claim if succeeds { result == lines.filter(line => is_kept(line, self)) }

  // No list costs the choir a heading or the Gloria, or leaves it with nothing to sing.
  claim if succeeds {
    every line in lines {
      if line.is_heading() or verse_file.split_number(line.text).0.is_empty() { result.has(line) }
    }
  }

  claim if succeeds and self is :only(_) {
    any line in result { not line.is_heading() }
  }

  :only(items) = self else return lines
  numbers = lines.filter_map(line => number_of(line))
  for item in items {
    if not numbers.any(number => item.covers(number)) {
      fail bad_item(item.typed, "covers no verse of the file")
    }
  }

  kept = lines.filter(line => not @leaves_out(line))
  prove if items.first() is some(item) {
    lines.find_where(line => is_covered_by(line, item)) is some(at)
      and not lines[at].is_heading()
      and kept.has(lines[at])
  }

  kept
}

// Returns the group that the first kept verse has in the full copy. The later ones can't all keep
// theirs, since one group would then sing both sides of a gap of one verse.
pub fn Selection.first_group(self, lines: [Line]) -> Group {
  claim if lines.find_where(line => not line.is_heading() and is_kept(line, self)) is some(at) {
    (result == :a) == (lines[..at].count(line => not line.is_heading()) % 2 == 0)
  }

  var group = Group.a
  for at, line in lines {
    invariant (group == :a) == (lines[..at].count(done => not done.is_heading()) % 2 == 0)

    if line.is_heading() { continue }
    if not @leaves_out(line) { break }
    group = group.other()
  }

  group
}

// Reads the LIST of --only, and chooses the lines that it keeps.
import ./input { Line }
import ./psalm { Group }
import ./verse_file

// A whole number of any length. `digits` has no zeros at its start, so the longer of two numbers is
// the larger.
type Number { length: Size, digits: Text }

Number is Ordered

fn Number.parse(typed: Str) -> Number? {
  if typed.is_empty() or not typed.bytes.all(byte => byte.is_digit()) { return none }
  digits = typed.trim_start_chars("0")
  Number { length: digits.size, digits }
}

// A number or a range in the LIST.
pub type Item { typed: Text, first: Number, last: Number }

pub data BadItem { message: Text }

fn bad_item(typed: Str, reason: Str) -> BadItem {
  BadItem { message: "--only: \"{typed}\" {reason}" }
}

fn parse_item(typed: Str) -> Item {
  (start, end) = typed.cut('-')
  (some(first), some(last)) = (Number.parse(start), Number.parse(end else start))
    else fail bad_item(typed, "isn't a number or a range: write the list like 1-6,9,13-18")

  if last < first { fail bad_item(typed, "runs backward") }
  Item { typed, first, last }
}

pub fn parse(list: Str) -> List<Item> { list.split(',').map(typed => parse_item(typed)) }

const separators = ascii_set_where(char => char is not '0'..='9')

// Returns the last run of digits in a verse's number, so 4, 4., 4b and 23:4 are all verse 4.
fn number_of(line: Line) -> Number? {
  (label, _) = verse_file.split_number(line.text)
  Number.parse(try label.split_in(separators).last_where(run => not run.is_empty()))
}

fn Item.covers(self, number: Number) -> Bool { @first <= number and number <= @last }

spec fn is_covered_by(line: Line, item: Item) -> Bool {
  number_of(line) is some(number) and not (number < item.first or item.last < number)
}

spec fn is_kept(line: Line, items: [Item]) -> Bool {
  line.is_heading() or number_of(line) is none or any item in items { is_covered_by(line, item) }
}

// A heading has no number, so it's never left out.
pub fn leaves_out(items: [Item], line: Line) -> Bool {
  claim result == not is_kept(line, items)

  number_of(line) is some(number) and not items.any(item => item.covers(number))
}

pub fn kept_lines(items: [Item], lines: [Line]) -> List<Line> {
  claim succeeds == every item in items {
    any line in lines { is_covered_by(line, item) }
  }

  claim if succeeds { result == lines.filter(line => is_kept(line, items)) }

  // No list costs the choir a heading or the Gloria, or leaves it with nothing to sing.
  claim if succeeds {
    every line in lines {
      if line.is_heading() or verse_file.split_number(line.text).0.is_empty() { result.has(line) }
    }
  }

  claim if succeeds and not items.is_empty() {
    any line in result { not line.is_heading() }
  }

  numbers = lines.filter_map(line => number_of(line))
  for item in items {
    if not numbers.any(number => item.covers(number)) {
      fail bad_item(item.typed, "covers no verse of the file")
    }
  }

  kept = lines.filter(line => not leaves_out(items, line))
  prove if items.first() is some(item) {
    lines.find_where(line => is_covered_by(line, item)) is some(at)
      and not lines[at].is_heading()
      and kept.has(lines[at])
  }

  kept
}

// Returns the group that the first kept verse has in the full copy. The later ones can't all keep
// theirs, since one group would then sing both sides of a gap of one verse.
pub fn first_group(items: [Item], lines: [Line]) -> Group {
  claim if lines.find_where(line => not line.is_heading() and is_kept(line, items)) is some(at) {
    (result == :a) == (lines[..at].count(line => not line.is_heading()) % 2 == 0)
  }

  var group = Group.a
  for at, line in lines {
    invariant (group == :a) == (lines[..at].count(done => not done.is_heading()) % 2 == 0)

    if line.is_heading() { continue }
    if not leaves_out(items, line) { break }
    group = if group == :a { :b } else { :a }
  }

  group
}

// Returns the first word of each line that's kept.
fn kept(list: Str, verses: Str) -> Text {
  lines = parse([list]).kept_lines(input.read_lines(verses))
  lines.map(line => line.text.cut(' ').0).join(" ")
}

fn refusal(list: Str, verses: Str = "1 O") -> Text {
  _ = kept(list, verses) catch BadInput(bad) { return bad.message }
  "not refused"
}

test "items may overlap and come in any order, and a range may run past the last verse" {
  verses = "1 O\n2 O\n3 O\n9 O\n10 O\n11 O\n100 O"
  expect kept("10-500,2,1-2,02,2-2", verses) == "1 2 10 11 100"
  expect kept("0-1,4-10", verses) == "1 9 10"
}

test "with no list, every line is kept" {
  lines = input.read_lines("# Psalm\n2 O\nGlory")
  expect parse([]).kept_lines(lines) == lines
  expect parse([]).first_group(lines) == :a
}

test "the last run of digits counts, in every psalm" {
  verses = "4 O\n4. O\n4:23 O\n# 5 O\n4b O\n23:4 O\n1.2:04.c O\n44 O\n4.5 O\n4 O"
  expect kept("4", verses) == "4 4. # 4b 23:4 1.2:04.c 4"
}

test "headings and verses with no number are kept, but no item covers them" {
  verses = "#2 O\n1 O\n2 O\nGlory 2\n3The Lord\n4\n# 5 O"
  expect kept("1", verses) == "#2 1 Glory 3The 4 #"
  expect refusal("1,3-5", verses) == "--only: \"3-5\" covers no verse of the file"
}

test "numbers are compared by their values" (first: u8, last: u16, number: u8) {
  list = "{first.zero_pad(2)}-{last}"
  if first > last {
    expect refusal(list) == "--only: \"{list}\" runs backward"
  } else {
    line = Line { number: 1, text: "{number.zero_pad(3)} O" }
    expect parse([list]).leaves_out(line) == (number < first or number > last)
  }
}

test "a number may be too large for an Int" {
  huge = "9".repeat(30)
  verses = "0 O\n{huge}7 O\n{huge}8 O"
  expect kept("0-{huge}7", verses) == "0 {huge}7"
  expect refusal("{huge}8-{huge}7", verses).ends_with("runs backward")
}

test "an item in any other form is quoted" {
  item =
    each("", " 2", "2 ", "-", "-2", "2-", "1-2-3", "1--2", "+2", "4b", "4.", "23:4", "1–2", "٢")
  expect refusal(each(Text(item), "1,{item}", "{item},1"))
    == "--only: \"{item}\" isn't a number or a range: write the list like 1-6,9,13-18"
}

test "each item has to cover a verse, even if it's inside another" {
  expect refusal("1-9,2,7", "1 O\n3 O") == "--only: \"2\" covers no verse of the file"
}

// The reader passes over a whole placement at once. This shows that it misses nothing by that.
part of marked_text

proof fn brackets_are_silent(typed: [Text], open: Int, end: Int) {
  require role_at(typed, open) == :placement, open < end <= typed.size
  require every at in open + 1..end - 1 { typed[at] != ">" }
  decreases end - open
  claim every at in open + 1..end { is_bracketed(typed, at) }
  claim sung(typed, end) == sung(typed, open)

  if end > open + 1 { brackets_are_silent(typed, open, end - 1) }
}

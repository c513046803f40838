// Tests what a volunteer might type in the pattern besides its notes.
import server/scenarios { CommandResult }
import ../main { key, refused, run_point }

test "a pattern may have sharps, and comments on lines of their own" with scenarios {
  expected = """
         d              | ^e   d
    A 1  The Lord is my | shep-herd; *
           d             | c# d    ^b   a
           therefore can | I  lack noth-ing.
    """
  verse = "1 The ^Lord is my ^shepherd; * therefore can I lack ^nothing."
  pattern = "# Tone 8, up a tone\nfirst: d | ^e (d) ~d\nsecond: d | c# d ^b (a) ~a\n"
  expect run_point(verse, pattern: pattern) == CommandResult { stdout: expected + key }
}

test "a comment after a melody is refused, and isn't sung" with scenarios {
  advice =
    "a pitch can't begin with #: a comment needs a line of its own, and a sharp goes after its note"
  (pattern, line) = each(
    ("first: c | ^d (c) ~c # mediant\nsecond: c | b c ^a (g) ~g\n", 1),
    ("# Tone 8\nfirst: c | ^d (c) ~c\nsecond: c | b c ^a (g) ~g #final\n", 3),
  )
  expect run_point("1 The ^Lord is my ^shepherd; * I ^shall not ^want.", pattern: pattern)
    == refused("tone:{line}: {advice}")
}

test "a look-alike of a sign is refused, and isn't taken for part of a pitch" with scenarios {
  pattern = "# Tone 8\nfirst: c | ˆd (c) ˜c\nsecond: c | b c ^a (g) ~g\n"
  expect run_point(
    "1 The Lord is my ^shepherd; * therefore can I lack ^nothing.",
    each("", "--unlisted"),
    pattern: pattern,
  ) == refused("tone:2: \"ˆd\" has a look-alike of a sign: type ^ in place of ˆ")
}

// Tests the layout of the copy, and its flags.
import random
import server/scenarios { CommandResult }
import ../drawn
import ../main { key, run_point }
import ../proofreader

test "prints the choir's copy" with scenarios {
  verses = """
    # Psalm 23
    1 The ^Lord is my ^shepherd; * I ^shall not ^want.
    He re^storeth * my ^soul, my |shepherd <3>is the Lord.
    """
  expected = """
    Psalm 23

         c              | ^d   c
    A 1  The Lord is my | shep-herd; *
           c | b     c   ^a~g
           I | shall not want.

         c      | ^d   c
    B    He re- | stor-eth *
           c           | b    c    ^a (g) g
           my soul, my | shep-herd is the Lord.
    """
  expect run_point(verses) == CommandResult { stdout: expected + key }
}

test "a flagged line is printed as it was typed, and the rest is still pointed" with scenarios {
  expected = """
       c           | ^d   c
    A  The Lord my | shep-herd *
         !! the ending needs 3 syllables, but this has only 2
         my ^soul.

       !! a verse needs exactly one * between its halves
    B  I ^shall not ^want.
    """
  stderr = """
    point: verses:1: second half: the ending needs 3 syllables, but this has only 2
    point: verses:3: a verse needs exactly one * between its halves

    """
  expect run_point("The Lord my ^shepherd * my ^soul.\n\nI ^shall not ^want.")
    == CommandResult { exit_code: 1, stdout: expected + key, stderr }
}

test "an ending may have two accents, and each needs a stress" with scenarios {
  verses = """
    1 He hath holpen his ^servant ^Israel; * and ^holy is his ^Name.
    2 The Lord is ^merciful for ^ever; * O ^praise the ^Lord.
    """
  pattern = "first: d | ^f (e) e ^d (e) ~e\nsecond: d | ^e (d) (d) d ^c (b) ~b\n"
  expected = """
         d                  | ^f  e    ^d (e) e
    A 1  He hath holpen his | ser-vant Is-ra- el; *
           d   | ^e (d) (d) d   ^c~b
           and | ho-ly  is  his Name.

         !! no marked stress falls where an accented note needs one
    B 2  The Lord is ^merciful for ^ever; *
           d | ^e     d   ^c~b
           O | praise the Lord.
    """
  stderr = """
    point: verses:2: first half: no marked stress falls where an accented note needs one

    """
  expect run_point(verses, pattern: pattern)
    == CommandResult { exit_code: 1, stdout: expected + key, stderr }
}

test "a long line wraps between words, and keeps its ending whole" with scenarios {
  expected = """
       c
    A  The Lord is my shepherd,
       I shall not want, he
           | ^d   c
       re- | stor-eth *
         !! not in the syllable list: God
         the Lord is my
         shepherd, my ^God.
    """
  verse =
    "The Lord is my shepherd, I shall not want, he re^storeth * the Lord is my shepherd, my ^God."
  expect run_point(verse, "--width 27").stdout == expected + key
  expect run_point(verse, "--width 0").exit_code == 2
}

test "a drawn psalm gets a true copy, and each of its flags is reported" (seed: u64)
    with scenarios {
  var rng = random.new(seed)
  given = drawn.psalm_from(edit rng)
  width = 1 + rng.below(100)
  options = "--width {width}{given.options()}"
  outcome = run_point(given.verses_file(), options, drawn.list, given.pattern_file())
  flags = proofreader.proofread(outcome.stdout, given, width)
  expect outcome.stderr.lines().size == flags
  expect outcome.exit_code == if flags > 0 { 1 } else { 0 }
}

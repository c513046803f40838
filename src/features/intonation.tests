// Tests the intonation, and --canticle.
import server/scenarios { CommandResult }
import ../main { flex_tone, full_tone, key, refused, run_point, tone }

test "a psalm opens with its intonation, and a long verse has a flex" with scenarios {
  verses = """
    1 The ^Lord is my ^shepherd; * therefore can I lack ^nothing.
    2 He remembering his ^mercy † hath holpen his servant ^Israel; * as he promised for ^ever.
    # Psalm 117
    1 O praise the Lord, all ye ^nations; * praise him, all ye ^people.
    """
  expected = """
         g   a    c     | ^d   c
    A 1  The Lord is my | shep-herd; *
           c             | b c    ^a   g
           therefore can | I lack noth-ing.

         c                  | ^c  a
    B 2  He remembering his | mer-cy †
         c                       | ^d (c) c
         hath holpen his servant | Is-ra- el; *
           c           | b    c   ^a g
           as he prom- | ised for ev-er.

    Psalm 117

         g a      c                | ^d c
    A 1  O praise the Lord, all ye | na-tions; *
           c           | b   c  ^a  g
           praise him, | all ye peo-ple.
    """
  expect run_point(verses, pattern: full_tone) == CommandResult { stdout: expected + key }
}

test "a short first verse is flagged, unless a placement drops its intonation" with scenarios {
  verses = """
    1 Praise ^Israel, * and holy is his ^Name.
    2 O ^praise him, * for the Lord is ^good.
    # Placed
    1 O | ^praise him, * for the Lord is ^good.
    # Unstressed
    1 O praise him, * for the Lord is ^good.
    """
  expected = """
         !! there isn't room for both the intonation and the ending
    A 1  Praise ^Israel, *
           c        | b  c   ^a~g
           and holy | is his Name.

         c | ^d     c
    B 2  O | praise him, *
           c       | b    c  ^a~g
           for the | Lord is good.

    Placed

         c | ^d     c
    A 1  O | praise him, *
           c       | b    c  ^a~g
           for the | Lord is good.

    Unstressed

         !! no marked stress falls where an accented note needs one
    B 1  O praise him, *
           c       | b    c  ^a~g
           for the | Lord is good.
    """
  stderr = """
    point: verses:1: first half: there isn't room for both the intonation and the ending
    point: verses:6: first half: no marked stress falls where an accented note needs one

    """
  expect run_point(verses, pattern: full_tone)
    == CommandResult { exit_code: 1, stdout: expected + key, stderr }
}

test "an intonation needs no flex, and may stop inside a word" with scenarios {
  verses = "1 He remembering his ^mercy † hath holpen ^Israel; * as he promised for ^ever."
  expected = """
         g  a~g g~c c                              | ^d (c) c
    A 1  He re- mem-bering his mercy † hath holpen | Is-ra- el; *
           c           | b    c   ^a g
           as he prom- | ised for ev-er.
    """
  expect run_point(verses, pattern: "{tone}intonation: g a~g g~c")
    == CommandResult { stdout: expected + key }
}

test "an accent in an intonation is refused" with scenarios {
  verses = "1 O praise the ^Lord, * for the Lord is ^good."
  expect run_point(verses, pattern: "intonation: g ^a\n{flex_tone}")
    == refused("tone:1: \"^a\" isn't a step of an intonation: write it like g or g~a")
}

test "a canticle is intoned in every verse, and wraps between words" with scenarios {
  verses = """
    1 My soul doth magnify the ^Lord, * and holy is his ^Name.
    2 He remembering his ^mercy † hath holpen his servant ^Israel; * as he promised for ^ever.
    3 Lord, re^member * David, and all his ^trouble.
    """
  pattern = """
    intonation: f g~a
    flex: a | ^a (g) ~g
    first: a | ^g (a) ~a
    second: a | g f ^g (g) ~a
    """
  expected = """
         f  g~a  a
    A 1  My soul doth magnify the
         | ^g~a
         | Lord, *
           a        | g  f   ^g~a
           and holy | is his Name.

         f  g~a a             | ^a  g
    B 2  He re- membering his | mer-cy †
         a
         hath holpen his servant
         | ^g (a) a
         | Is-ra- el; *
           a           | g    f   ^g a
           as he prom- | ised for ev-er.

         f     g~a | ^g  a
    A 3  Lord, re- | mem-ber *
           a
           David, and
           | g   f   ^g   a
           | all his trou-ble.
    """
  expect run_point(verses, "--canticle --width 36", pattern: pattern)
    == CommandResult { stdout: expected + key }
}

test "--canticle is refused if the pattern has no intonation" with scenarios {
  expect run_point("my ^soul * I shall not ^want", "--canticle{each("", " --unlisted")}")
    == refused("tone: --canticle needs an intonation, but no line begins with \"intonation:\"")
}

test "a flex is no intonation for --canticle" with scenarios {
  verses = "1 O praise the ^Lord, * for the Lord is ^good."
  expect run_point(verses, "--canticle", pattern: flex_tone)
    == refused("tone: --canticle needs an intonation, but no line begins with \"intonation:\"")
}

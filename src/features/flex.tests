// Tests the † that ends a flex.
import server/scenarios { CommandResult }
import ../main { flex_tone, full_tone, key, run_point }

test "a † splits the first half, and each stretch is pointed or flagged alone" with scenarios {
  verses = """
    1 The Lord is my | shepherd†I shall not | want * I ^shall not ^want.
    2 The Lord is good † my ^shepherd * I ^shall not ^want.
    3 † my ^God * I ^shall not ^want.
    """
  expected = """
         c              | ^c   a
    A 1  The Lord is my | shep-herd †
         c           | ^d~c
         I shall not | want *
           c | b     c   ^a~g
           I | shall not want.

         !! no marked stress falls where an accented note needs one
    B 2  The Lord is good †
         c  | ^d   c
         my | shep-herd *
           c | b     c   ^a~g
           I | shall not want.

         !! there are no words to sing
    A 3  †
         !! not in the syllable list: God
         my ^God *
           c | b     c   ^a~g
           I | shall not want.
    """
  stderr = """
    point: verses:2: flex: no marked stress falls where an accented note needs one
    point: verses:3: flex: there are no words to sing
    point: verses:3: first half: not in the syllable list: God

    """
  expect run_point(verses, pattern: flex_tone)
    == CommandResult { exit_code: 1, stdout: expected + key, stderr }
}

test "a half with a † too many is flagged whole, unless there's no flex" with scenarios {
  expected = """
       !! a verse can have one †, before its *
    A  O ^Lord†my ^soul † my ^shepherd *
         !! a verse can have one †, before its *
         I † ^shall not ^want.
    """
  stderr = """
    point: verses:1: first half: a verse can have one †, before its *
    point: verses:1: second half: a verse can have one †, before its *

    """
  as_punctuation = """
       c                   | ^d   c
    A  O Lord†my soul † my | shep-herd *
         c   | b     c   ^a~g
         I † | shall not want.
    """
  verse = "O ^Lord†my ^soul † my ^shepherd * I † ^shall not ^want."
  expect run_point(verse) == CommandResult { stdout: as_punctuation + key }
  expect run_point(verse, pattern: flex_tone)
    == CommandResult { exit_code: 1, stdout: expected + key, stderr }
}

test "a flex has its own placements and flags, and a verse has one at most" with scenarios {
  verses = """
    1 O praise the <1-3>Lord,† all ye | nations; * praise him, all ye ^people.
    2 He remembering his mercy † hath holpen ^Israel; * as he promised for ^ever.
    3 O ^praise † the ^Lord † all ye ^nations; * praise him, all ye ^people.
    4 O praise the | ^Lord, † all ye | ^nations; * ^praise him, † all ye ^people.
    """
  expected = """
         g a      c   | ^c~a
    A 1  O praise the | Lord, †
         c      | ^d c
         all ye | na-tions; *
           c           | b   c  ^a  g
           praise him, | all ye peo-ple.

         !! no marked stress falls where an accented note needs one
    B 2  He remembering his mercy †
         c           | ^d (c) c
         hath holpen | Is-ra- el; *
           c           | b    c   ^a g
           as he prom- | ised for ev-er.

         !! a verse can have one †, before its *
    A 3  O ^praise † the ^Lord † all ye ^nations; *
           c           | b   c  ^a  g
           praise him, | all ye peo-ple.

         c            | ^c~a
    B 4  O praise the | Lord, †
         c      | ^d c
         all ye | na-tions; *
           !! a verse can have one †, before its *
           ^praise him, † all ye ^people.
    """
  stderr = """
    point: verses:2: flex: no marked stress falls where an accented note needs one
    point: verses:3: first half: a verse can have one †, before its *
    point: verses:4: second half: a verse can have one †, before its *

    """
  expect run_point(verses, pattern: full_tone)
    == CommandResult { exit_code: 1, stdout: expected + key, stderr }
}

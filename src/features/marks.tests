// Tests stresses, slashes and placements, and the punctuation around them.
import server/scenarios { CommandResult }
import ../main { key, run_point }

test "a mark at the end of a word is flagged, and doesn't jump to the next" with scenarios {
  verses = """
    1 The Lord^—is good * therefore can I lack ^nothing.
    2 O loving^-kindness * therefore can I lack ^nothing.
    3 The Lord<1>—is good * therefore can I lack ^nothing.
    """
  expected = """
         !! a mark has to come just before its syllable
    A 1  The Lord^—is good *
           c             | b c    ^a   g
           therefore can | I lack noth-ing.

         !! a mark has to come just before its syllable
    B 2  O loving^-kindness *
           c             | b c    ^a   g
           therefore can | I lack noth-ing.

         !! a mark has to come just before its syllable
    A 3  The Lord<1>—is good *
           c             | b c    ^a   g
           therefore can | I lack noth-ing.
    """
  stderr = """
    point: verses:1: first half: a mark has to come just before its syllable
    point: verses:2: first half: a mark has to come just before its syllable
    point: verses:3: first half: a mark has to come just before its syllable

    """
  expect run_point(verses) == CommandResult { exit_code: 1, stdout: expected + key, stderr }
}

test "a mark may open a word or come before its apostrophe, and a bar may end one" with scenarios {
  verses = """
    1 The Lord|—is good * therefore can I lack ^nothing.
    2 O loving-^kindness * therefore can I lack ^nothing.
    3 The Lord is ^"good" * therefore can I lack ^nothing.
    4 For my Name^'s sake * therefore can I lack ^nothing.
    """
  expected = """
         c        | ^d c
    A 1  The Lord—| is good *
           c             | b c    ^a   g
           therefore can | I lack noth-ing.

         c        | ^d   c
    B 2  O loving-| kind-ness *
           c             | b c    ^a   g
           therefore can | I lack noth-ing.

         c           | ^d~c
    A 3  The Lord is | "good" *
           c             | b c    ^a   g
           therefore can | I lack noth-ing.

         c      | ^d     c
    B 4  For my | Name's sake *
           c             | b c    ^a   g
           therefore can | I lack noth-ing.
    """
  expect run_point(verses) == CommandResult { stdout: expected + key }
}

test "a slash divides a word on the side of the apostrophe where it was typed" with scenarios {
  verses = """
    1 The Lord is my ^ev/'ry * therefore can I lack ^pow/’r.
    2 The Lord is my ^ev'/ry * therefore can I lack ^nothing.
    """
  expected = """
         c              | ^d c
    A 1  The Lord is my | ev-'ry *
           c             | b c    ^a  g
           therefore can | I lack pow-’r.

         c              | ^d  c
    B 2  The Lord is my | ev'-ry *
           c             | b c    ^a   g
           therefore can | I lack noth-ing.
    """
  expect run_point(verses) == CommandResult { stdout: expected + key }
}

test "after a dash, the bar comes before what opens the next word" with scenarios {
  verses = """
    1 The Lord is—“^shepherd;” * I will fear no evil—'tis my ^comfort.
    2 The Lord is—[my ^shepherd]; * I will fear no evil—|’tis my ^comfort.
    3 The Lord is--("^shepherd"); * “I will fear no evil—”thou art ^with me.
    """
  expected = """
         c           | ^d    c
    A 1  The Lord is—| “shep-herd;” *
           c                   | b    c  ^a  g
           I will fear no evil—| 'tis my com-fort.

         c               | ^d   c
    B 2  The Lord is—[my | shep-herd]; *
           c                   | b    c  ^a  g
           I will fear no evil—| ’tis my com-fort.

         c            | ^d     c
    A 3  The Lord is--| ("shep-herd"); *
           c                     | b    c   ^a   g
           “I will fear no evil—”| thou art with me.
    """
  expect run_point(verses) == CommandResult { stdout: expected + key }
}

test "after a dash, a row breaks before what opens the next word" with scenarios {
  verse =
    "1 The Lord is my ^shepherd; * I will fear no evil—'tis thy rod and thy staff that ^comfort me."
  expected = """
         c
    A 1  The Lord is my
         | ^d   c
         | shep-herd; *
           c
           I will fear no evil—
           'tis thy rod and thy
           | b     c    ^a  (g)  g
           | staff that com-fort me.
    """
  expect run_point(verse, "--width 30") == CommandResult { stdout: expected + key }
}

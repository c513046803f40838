// Tests stresses, slashes and placements, and the punctuation around them.
import server/scenarios { CommandResult }
import ../main { key, run_point }

test "placements rescue an ending that has too few syllables, or too many" with scenarios {
  verses = """
    1 O <1-3>Lord, * <1-2>my ^soul.
    2 Praise him in his ^sanc<2>tu<2>ar<3>y, * for the Lord is <1>merci<3>ful <4>and <5>ho<5>ly.
    """
  expected = """
         c | ^d~c
    A 1  O | Lord, *
           | b~c ^a~g
           | my  soul.

         c                 | ^d   (c) (c) c
    B 2  Praise him in his | sanc-tu- ar- y, *
           c               | b   c  ^a  (g) g  g
           for the Lord is | mer-ci-ful and ho-ly.
    """
  expect run_point(verses) == CommandResult { stdout: expected + key }
}

test "a placement that can't be sung is flagged" with scenarios {
  verses = """
    1 The Lord is my ^shep<4>herd; * my ^soul.
    2 The | Lord is my ^shepherd; * therefore can I lack ^nothing.
    3 O praise the ^Lord.
    """
  expected = """
         !! a placement names note 4, but the ending stops at note 3
    A 1  The Lord is my ^shep<4>herd; *
           !! the ending needs 3 syllables, but this has only 2
           my ^soul.

         !! the syllables don't fit the notes around the placements
    B 2  The | Lord is my ^shepherd; *
           c             | b c    ^a   g
           therefore can | I lack noth-ing.

         !! a verse needs exactly one * between its halves
    A 3  O praise the ^Lord.
    """
  stderr = """
    point: verses:1: first half: a placement names note 4, but the ending stops at note 3
    point: verses:1: second half: the ending needs 3 syllables, but this has only 2
    point: verses:2: first half: the syllables don't fit the notes around the placements
    point: verses:3: a verse needs exactly one * between its halves

    """
  expect run_point(verses) == CommandResult { exit_code: 1, stdout: expected + key, stderr }
}

test "a placement inside a syllable is flagged, as an unlisted word is" with scenarios {
  verses = """
    1 The Lord is my ^light and my sal^vation; * therefore can I lack ^nothing.
    2 The Lord is my sh<1>epherd; * therefore can I lack ^nothing.
    """
  expected = """
         !! not in the syllable list: light salvation
    A 1  The Lord is my ^light and my sal^vation; *
           c             | b c    ^a   g
           therefore can | I lack noth-ing.

         !! a placement is in the middle of the syllable "shep"
    B 2  The Lord is my sh<1>epherd; *
           c             | b c    ^a   g
           therefore can | I lack noth-ing.
    """
  stderr = """
    point: verses:1: first half: not in the syllable list: light salvation
    point: verses:2: first half: a placement is in the middle of the syllable "shep"

    """
  expect run_point(verses) == CommandResult { exit_code: 1, stdout: expected + key, stderr }
}

test "a mark at the end of a word is flagged, and doesn't jump to the next" with scenarios {
  verses = """
    1 The Lord^—is good * therefore can I lack ^nothing.
    2 O loving^-kindness * therefore can I lack ^nothing.
    3 The Lord<1>—is good * therefore can I lack ^nothing.
    """
  expected = """
         !! a mark has to come just before its syllable
    A 1  The Lord^—is good *
           c             | b c    ^a   g
           therefore can | I lack noth-ing.

         !! a mark has to come just before its syllable
    B 2  O loving^-kindness *
           c             | b c    ^a   g
           therefore can | I lack noth-ing.

         !! a mark has to come just before its syllable
    A 3  The Lord<1>—is good *
           c             | b c    ^a   g
           therefore can | I lack noth-ing.
    """
  stderr = """
    point: verses:1: first half: a mark has to come just before its syllable
    point: verses:2: first half: a mark has to come just before its syllable
    point: verses:3: first half: a mark has to come just before its syllable

    """
  expect run_point(verses) == CommandResult { exit_code: 1, stdout: expected + key, stderr }
}

test "a mark may open a word or come before its apostrophe, and a bar may end one" with scenarios {
  verses = """
    1 The Lord|—is good * therefore can I lack ^nothing.
    2 O loving-^kindness * therefore can I lack ^nothing.
    3 The Lord is ^"good" * therefore can I lack ^nothing.
    4 For my Name^'s sake * therefore can I lack ^nothing.
    """
  expected = """
         c        | ^d c
    A 1  The Lord—| is good *
           c             | b c    ^a   g
           therefore can | I lack noth-ing.

         c        | ^d   c
    B 2  O loving-| kind-ness *
           c             | b c    ^a   g
           therefore can | I lack noth-ing.

         c           | ^d~c
    A 3  The Lord is | "good" *
           c             | b c    ^a   g
           therefore can | I lack noth-ing.

         c      | ^d     c
    B 4  For my | Name's sake *
           c             | b c    ^a   g
           therefore can | I lack noth-ing.
    """
  expect run_point(verses) == CommandResult { stdout: expected + key }
}

test "a slash divides a word on the side of the apostrophe where it was typed" with scenarios {
  verses = """
    1 The Lord is my ^ev/'ry * therefore can I lack ^pow/’r.
    2 The Lord is my ^ev'/ry * therefore can I lack ^nothing.
    """
  expected = """
         c              | ^d c
    A 1  The Lord is my | ev-'ry *
           c             | b c    ^a  g
           therefore can | I lack pow-’r.

         c              | ^d  c
    B 2  The Lord is my | ev'-ry *
           c             | b c    ^a   g
           therefore can | I lack noth-ing.
    """
  expect run_point(verses) == CommandResult { stdout: expected + key }
}

test "a slash overrules the list, and a dash after a space opens the next word" with scenarios {
  verses = """
    1 Blessed are the /^blessed, * I will fear no evil —'tis my ^comfort.
    2 O ^blessed * Lord, the Holy of ^Zi/on.
    """
  expected = """
         c               | ^d~c
    A 1  Blessed are the | blessed, *
           c                   | b     c  ^a  g
           I will fear no evil | —'tis my com-fort.

         c | ^d    c
    B 2  O | bless-ed *
           c             | b  c  ^a g
           Lord, the Ho- | ly of Zi-on.
    """
  expect run_point(verses) == CommandResult { stdout: expected + key }
}

test "after a dash, the bar comes before what opens the next word" with scenarios {
  verses = """
    1 The Lord is—“^shepherd;” * I will fear no evil—'tis my ^comfort.
    2 The Lord is—[my ^shepherd]; * I will fear no evil—|’tis my ^comfort.
    3 The Lord is--("^shepherd"); * “I will fear no evil—”thou art ^with me.
    """
  expected = """
         c           | ^d    c
    A 1  The Lord is—| “shep-herd;” *
           c                   | b    c  ^a  g
           I will fear no evil—| 'tis my com-fort.

         c               | ^d   c
    B 2  The Lord is—[my | shep-herd]; *
           c                   | b    c  ^a  g
           I will fear no evil—| ’tis my com-fort.

         c            | ^d     c
    A 3  The Lord is--| ("shep-herd"); *
           c                     | b    c   ^a   g
           “I will fear no evil—”| thou art with me.
    """
  expect run_point(verses) == CommandResult { stdout: expected + key }
}

test "after a dash, a row breaks before what opens the next word" with scenarios {
  verse =
    "1 The Lord is my ^shepherd; * I will fear no evil—'tis thy rod and thy staff that ^comfort me."
  expected = """
         c
    A 1  The Lord is my
         | ^d   c
         | shep-herd; *
           c
           I will fear no evil—
           'tis thy rod and thy
           | b     c    ^a  (g)  g
           | staff that com-fort me.
    """
  expect run_point(verse, "--width 30") == CommandResult { stdout: expected + key }
}

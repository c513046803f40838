// Tests --only. pasted_text.tests has the characters that a verse may hide when it's left out.
import random
import server/scenarios { CommandResult }
import ../drawn { one_of }
import ../main { full_tone, key, refused, run_point }
import ../proofreader

const psalm_and_gloria = """
  # Psalm
  1 The ^Lord is my ^shepherd; * therefore can I lack ^nothing.
  2 O praise the Lord, all ye ^nations; * praise him, all ye ^people.
  3 My soul doth magnify the ^Lord, * and holy is his ^Name.
  4 He remembering his ^mercy † hath holpen his servant ^Israel; * as he promised for ^ever.
  5 O Lord, remember ^David, * remember all his ^trouble.
  6 For the Lord is ^good, * and his mercy is for ^ever.
  Glory be to the Father, and to the ^Son, * and to the Holy ^Ghost.
  """

test "--only keeps the file's order, with its heading and its Gloria" with scenarios {
  expected = """
    Psalm

         g   a    c     | ^d   c
    A 1  The Lord is my | shep-herd; *
           c             | b c    ^a   g
           therefore can | I lack noth-ing.

         c                         | ^d c
    B 2  O praise the Lord, all ye | na-tions; *
           c           | b   c  ^a  g
           praise him, | all ye peo-ple.

         c                | ^d c
    A 5  O Lord, remember | Da-vid, *
           c        | b   c   ^a   g
           remember | all his trou-ble.

         c               | ^d~c
    B 6  For the Lord is | good, *
           c             | b  c   ^a g
           and his mercy | is for ev-er.

         c                                  | ^d~c
    A    Glory be to the Father, and to the | Son, *
           c          | b  c  ^a~g
           and to the | Ho-ly Ghost.
    """
  expect run_point(psalm_and_gloria, "--only 5-9,1-2,2", pattern: full_tone)
    == CommandResult { stdout: expected + key }
}

test "the first verse that's kept is intoned" with scenarios {
  expected = """
    Psalm

         g  a    c                | ^d~c
    A 3  My soul doth magnify the | Lord, *
           c        | b  c   ^a~g
           and holy | is his Name.

         c                  | ^c  a
    B 4  He remembering his | mer-cy †
         c                       | ^d (c) c
         hath holpen his servant | Is-ra- el; *
           c           | b    c   ^a g
           as he prom- | ised for ev-er.

         c                                  | ^d~c
    A    Glory be to the Father, and to the | Son, *
           c          | b  c  ^a~g
           and to the | Ho-ly Ghost.
    """
  expect run_point(psalm_and_gloria, "--only 3-4", pattern: full_tone)
    == CommandResult { stdout: expected + key }
}

test "--only keeps a number in every psalm, and --canticle intones all that it keeps"
    with scenarios {
  verses = """
    # Psalm 23
    23:3 The ^Lord is my ^shepherd; * therefore can I lack ^nothing.
    23:4 O praise the Lord, all ye ^nations; * praise him, all ye ^people.
    23:5 O Lord, remember ^David, * remember all his ^trouble.
    23:6 For the Lord is ^good, * and his mercy is for ^ever.
    # Canticle
    4a My soul doth magnify the ^Lord, * and holy is his ^Name.
    4b He remembering his ^mercy † hath holpen his servant ^Israel; * as he promised for ^ever.
    5. O Lord, remember ^David, * remember all his ^trouble.
    """
  expected = """
    Psalm 23

            g   a    c     | ^d   c
    A 23:3  The Lord is my | shep-herd; *
              c             | b c    ^a   g
              therefore can | I lack noth-ing.

            g a      c                | ^d c
    B 23:4  O praise the Lord, all ye | na-tions; *
              c           | b   c  ^a  g
              praise him, | all ye peo-ple.

    Canticle

            g  a    c                | ^d~c
    A 4a    My soul doth magnify the | Lord, *
              c        | b  c   ^a~g
              and holy | is his Name.

            g  a  c             | ^c  a
    B 4b    He re-membering his | mer-cy †
            c                       | ^d (c) c
            hath holpen his servant | Is-ra- el; *
              c           | b    c   ^a g
              as he prom- | ised for ev-er.
    """
  expect run_point(verses, "--only 3-4 --canticle", pattern: full_tone)
    == CommandResult { stdout: expected + key }
}

test "a verse that's left out is never flagged, and doesn't widen the margin" with scenarios {
  verses = """
    7 The ^Lord is my ^shepherd; * therefore can I lack ^nothing.
    8 O praise the Lord, all ye ^nations; * praise him, all ye ^people.
    9 The Lord is my ^light * and my sal^vation.
    10 O praise the ^Lord.
    """
  expected = """
         c              | ^d   c
    A 7  The Lord is my | shep-herd; *
           c             | b c    ^a   g
           therefore can | I lack noth-ing.

         c                         | ^d c
    B 8  O praise the Lord, all ye | na-tions; *
           c           | b   c  ^a  g
           praise him, | all ye peo-ple.
    """
  expect run_point(verses, "--only 7,8") == CommandResult { stdout: expected + key }
}

test "a kept verse is flagged under the file's own line number" with scenarios {
  verses = """
    1 The ^Lord is my ^shepherd; * therefore can I lack ^nothing.
    2 O praise the Lord, all ye ^nations; * praise him, all ye ^people.
    3 O ^praise him, * and holy is his ^Name.
    4 For the Lord is ^good, * and his mercy is for ^ever.
    """
  expected = """
         !! there isn't room for both the intonation and the ending
    A 3  O ^praise him, *
           c        | b  c   ^a~g
           and holy | is his Name.

         c               | ^d~c
    B 4  For the Lord is | good, *
           c             | b  c   ^a g
           and his mercy | is for ev-er.
    """
  stderr = "point: verses:3: first half: there isn't room for both the intonation and the ending\n"
  expect run_point(verses, "--only 3-4", pattern: full_tone)
    == CommandResult { exit_code: 1, stdout: expected + key, stderr }
}

test "--unlisted doesn't read a verse that's left out" with scenarios {
  verses = """
    1 The Lord is my ^light * and my sal^vation.
    2 O praise the Lord^ * for ^ever.
    3 The Lord is my ^rock * and holy is his ^Name.
    4 For the Lord is ^good, * and his mercy is for ^ever.
    """
  expect run_point(verses, "--only 3-4 --unlisted") == CommandResult { stdout: "rock\n" }
}

// Returns the group and any number of each verse in a copy.
fn labels(printed: Str) -> Text {
  rows = printed.lines().filter(row => row.starts_with("A ") or row.starts_with("B "))
  rows.map(row => row.cut_text("  ").0).join(", ")
}

test "the first kept verse has its group from the full copy, and then the groups take turns"
    with scenarios {
  (typed, expected) = each(
    ("1,3", "A 1, B 3, A"),
    ("2-3", "B 2, A 3, B"),
    ("2,4,6", "B 2, A 4, B 6, A"),
    ("2,5-6", "B 2, A 5, B 6, A"),
  )
  expect labels(run_point(psalm_and_gloria, "--only {typed}", pattern: full_tone).stdout)
    == expected
}

test "a bad item of --only is quoted, and nothing is printed" with scenarios {
  bad_form = "isn't a number or a range: write the list like 1-6,9,13-18"
  (typed, message) = each(
    ("1-2,13-18", Text("\"13-18\" covers no verse of the file")),
    ("1-2,6-5", "\"6-5\" runs backward"),
    ("'1, 2'", "\" 2\" {bad_form}"),
    ("-x,1", "\"-x\" {bad_form}"),
    ("''", "\"\" {bad_form}"),
  )
  options = "--only {typed}{each("", " --unlisted")}"
  expect run_point(psalm_and_gloria, options, pattern: full_tone) == refused("--only: {message}")
}

const three_verses = """
  1 The Lord is my ^shepherd; * therefore can I lack ^nothing.
  2 He shall convert my ^soul, * for thou art ^with me.
  3 I will fear no ^evil; * thy rod and thy staff ^comfort me.
  """

test "every --only counts" with scenarios {
  expected = """
         c              | ^d   c
    A 1  The Lord is my | shep-herd; *
           c             | b c    ^a   g
           therefore can | I lack noth-ing.

         c                   | ^d~c
    B 2  He shall convert my | soul, *
           c   | b    c   ^a   g
           for | thou art with me.
    """
  expect run_point(three_verses, "--only 2 --only 1-2 --only 1")
    == CommandResult { stdout: expected + key }
  expect labels(run_point(three_verses, "--only 1 --only 3").stdout) == "A 1, B 3"
  expect run_point(three_verses, "--only junk --only 3")
    == refused("--only: \"junk\" isn't a number or a range: write the list like 1-6,9,13-18")
}

// Shares the items among any number of --only options, keeping their order.
fn only_options(edit rng: random.Rng, items: [Text]) -> Text {
  var options = ""
  for at, item in items {
    options.add(if at == 0 or rng.below(2) == 0 { " --only {item}" } else { ",{item}" })
  }

  options
}

test "several lists are kept or refused just as one is that joins them" (seed: u64) with scenarios {
  choices: List<Text> = ["1", "2", "3", "2-3", "3-9", "1", "2", "3", "7", "8-9", "3-2", "x", "''"]
  var rng = random.new(seed)
  items = List.filled_by(2 + rng.below(3), _ => one_of(edit rng, choices))
  mode = each("", "--unlisted")

  // This lacks words of verses 2 and 3, so the flags and --unlisted show which were kept.
  list = "the Lord is my shep-herd there-fore can I lack noth-ing he shall soul for"
  expect run_point(three_verses, mode + only_options(edit rng, items), list)
    == run_point(three_verses, "{mode} --only {items.join(",")}", list)
}

// Numbers a drawn psalm's verses from 1 to 12, in any order and style, and returns each entry's
// number.
fn renumber(edit rng: random.Rng, edit given: drawn.Psalm) -> List<Int?> {
  var numbers = List<Int?>()
  for edit entry in given.entries {
    if edit entry is :verse(verse) and not verse.number.is_empty() {
      number = 1 + rng.below(12)
      styles: List<Text> = ["{number}", "{number}.", "{number}b", "{1 + rng.below(12)}:{number}"]
      verse.number = one_of(edit rng, styles)
      numbers.push(number)
    } else {
      numbers.push(none)
    }
  }

  numbers
}

test "--only gives a true copy of a drawn psalm's kept verses, and reports only those" (seed: u64)
    with scenarios {
  var rng = random.new(seed), given = drawn.psalm_from(edit rng)
  numbers = renumber(edit rng, edit given)
  present = numbers.filter_map(number => number)
  if present.is_empty() { return }

  var items = List<Text>(), appointed = Set<Int>()
  for _ in 0..=rng.below(3) {
    number = one_of(edit rng, present)
    (first, last) = (number - rng.below(2), number + rng.below(3))
    items.push(if first == last { "{first}" } else { "{first}-{last}" })
    for covered in first..=last { appointed.add(covered) }
  }

  // In `blanked`, the verses that are left out are blank lines, so the others keep their places.
  var kept = drawn.Psalm { ..given, entries: [] }, blanked = "", groups = List<Text>(), turn = 0
  for at, line in given.verses_file().lines() {
    is_verse = given.entries[at] is :verse(_)
    if numbers[at].map(number => appointed.has(number)) else true {
      kept.entries.push(given.entries[at])
      blanked.add(line)
      if is_verse {
        groups.push(if turn % 2 == 0 { "A" } else { "B" })
      }
    }

    blanked.add("\n")
    if is_verse { turn += 1 }
  }

  width = 1 + rng.below(100)
  options = "--width {width}{given.options()}"
  only = only_options(edit rng, items)
  (verses, pattern) = (given.verses_file(), given.pattern_file())
  outcome = run_point(verses, options + only, drawn.list, pattern)
  flags = proofreader.proofread(outcome.stdout, kept, width, first_group: groups[0])
  expect outcome.exit_code == if flags > 0 { 1 } else { 0 }
  expect outcome.stderr == run_point(blanked, options, drawn.list, pattern).stderr
  expect run_point(verses, "{options}{only} --unlisted", drawn.list, pattern)
    == run_point(blanked, "{options} --unlisted", drawn.list, pattern)
}

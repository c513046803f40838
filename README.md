# point

Points psalms for a choir. It fits marked verses to a chant's pattern, and prints a copy that shows where the singers leave the reciting note and which note each remaining syllable takes. Groups A and B sing alternate verses.

Build it with `stet build`, and run:

    tmp/main examples/psalm-23.txt --syllables examples/syllables.txt --pattern examples/tone-8.txt

The copy needs a fixed-width font, and begins like this:

    Psalm 23

         c              | ^d   c
    A 1  The Lord is my | shep-herd; *
           c             | b c    ^a   g
           therefore can | I lack noth-ing.

- `--width N` wraps the verses at N columns, in place of 80.
- `--unlisted` prints just the words that the syllable list lacks, for you to hyphenate and add.

A half-line that can't fit is printed as you typed it, under `!!` and the reason. The exit code is then 1. It's 2 if a file or an option can't be used, and 3 if the copy couldn't be written.

## The three files
All are UTF-8 text.

**The verses** go one to a line, with or without a number. A line that begins with `#` is a heading.

    1 The ^Lord is my ^shepherd; * ^therefore can I lack ^nothing.

| Mark | Meaning |
|-|-|
| `*` | The first half ends here. |
| `con^vert` | This syllable is stressed. Only the stresses near an ending matter. |
| `bless/ed`, `/blessed` | Divide the word only here, whatever the list says. |
| `\| thy` | Leave the reciting note here: this syllable takes the ending's first note. |
| `<3>Lord` | This syllable takes the ending's third note. Every note after the pattern's `\|` counts, even a spare one. |
| `<1-2>Lord` | This syllable takes those notes, apart from any spare ones between them. |

The last three are the editor's placements. A placed syllable needs no stress to take an accented note, and two neighbors placed on one note share it. So placements can rescue a line that's too short or too long for the ending, such as `<1-2>my ^soul`.

**The syllable list** has every word of the verses, in any case, with any number on a line: `shep-herd Lord con-vert`. List the parts of a compound such as loving-kindness separately. In this file and the pattern, a line that begins with `#` is a comment.

**The pattern** gives each half's reciting note, a `|`, and its ending. Name the pitches however you like.

    first:  c | ^d (c) ~c
    second: c | b c ^a (g) ~g

| Note | It takes |
|-|-|
| `b` | One syllable. |
| `^a` | One stressed syllable. This is an accented note. |
| `(g)` | One spare syllable, or else it's left out. Write it twice to allow two. |
| `~g` | One syllable, or else it's slurred onto the syllable before. |

The program works backward from the last syllable. Among the notes that leave the rest singable, each syllable takes an accented note if it can, a spare note only if it must, and otherwise the latest.

## What's proved
For every melody, and every half-line once it has been divided into marked syllables:
- Each syllable is sung once and in order, and no plain or accented note is left out. Two syllables share a note of the ending only if both were placed there.
- A syllable on an accented note is marked as stressed, or was placed there.
- Every placed syllable is on the note that it was given.
- The search gives up only if no assignment of syllables to notes keeps those rules.

It's also proved that a flagged half-line keeps the text that it was given, that the verses keep their order with none lost, and that they're assigned to A and B in turn.

## What's only tested
- Which fit is chosen when there are several. It's compared with a model that tries them all.
- Reading the three files and their marks, dividing words, and the reasons given for flags.
- Printing the copy: that notes stand over their syllables, and that it has every word in order and no others.

# point

Points psalms for a choir. It fits marked verses to a chant's pattern, and prints a copy that shows where the singers leave the reciting note and which note each remaining syllable takes. Groups A and B sing alternate verses.

Build it with `stet build`, and run:

    tmp/main examples/psalm-23.txt --syllables examples/syllables.txt --pattern examples/tone-8.txt

The copy needs a fixed-width font, and begins like this:

    Psalm 23

         c              | ^d   c
    A 1  The Lord is my | shep-herd; *
           c             | b c    ^a   g
           therefore can | I lack noth-ing.

- `--width N` wraps the verses at N columns, in place of 80.
- `--only LIST` prints just some of the verses, as in `--only 1-6,13-18`. See [Part of a psalm](#part-of-a-psalm).
- `--canticle` sings the intonation in every verse. It exits with 2 if the pattern has none.
- `--unlisted` prints just the words that the syllable list lacks, for you to hyphenate and add. It passes over a half-line whose marks can't be read, says where and why on standard error, and then exits with 1. Otherwise it exits with 0, however many words it prints.

A half-line that can't fit is printed as you typed it, under `!!` and the reason. The exit code is then 1. It's 2 if a file or an option can't be used, and 3 if the copy couldn't be written.

## The three files
All are UTF-8 text, with ordinary line endings (LF or CR LF).

**The verses** go one to a line, with or without a number. A first word such as `1000` is taken for the verse's number, so spell out a number that's sung there. A line that begins with `#` is a heading.

    1 The ^Lord is my ^shepherd; * ^therefore can I lack ^nothing.

| Mark | Meaning |
|-|-|
| `*` | The first half ends here. |
| `†` | The flex ends here, if the pattern has one. |
| `con^vert` | This syllable is stressed. Only the stresses near an ending matter. |
| `bless/ed`, `/blessed` | Divide the word only here, whatever the list says. |
| `\| thy` | Leave the reciting note here: this syllable takes the ending's first note. |
| `<3>Lord` | This syllable takes the ending's third note. Every note after the pattern's `\|` counts, even a spare one. |
| `<1-2>Lord` | This syllable takes those notes, apart from any spare ones between them. |

The last three are the editor's placements. A placed syllable needs no stress to take an accented note, and two neighbors placed on one note share it. So placements can rescue a line that's too short or too long for the ending, such as `<1-2>my ^soul`.

A mark goes before its syllable, as in `loving-^kindness`. Any but a `|` flags its half-line if it comes straight after a word's last letter, as in `loving^-kindness`.

Punctuation after a space opens the next word. So do apostrophes of any kind and `" “ « ( [`, where only they stand between a hyphen or dash and the word's first letter, as in `evil—| 'tis`. The `|` and any break of the row come before them, and the syllable's notes begin over the first. Other punctuation stays with the word before, as in `evil—”| thou`, and so does an opening sign that's mixed with it, as in `evil—”“| thou`.

**The syllable list** has every word of the verses, in any case, with any number on a line: `shep-herd Lord con-vert`. List the parts of a compound such as loving-kindness separately. A word that's listed with a hyphen inside an Indic conjunct, such as `धर्-म`, isn't found, so list it as `ध-र्म`, or divide it with a slash in the verse. A list with a soft hyphen (U+00AD) in any word is refused, even with `--unlisted`, since the word may look divided when it isn't. In this file and the pattern, a line that begins with `#` is a comment.

**The pattern** gives each half's reciting note, a `|`, and its ending. Name the pitches however you like, but don't begin a name with `#`, or the pattern is refused. A sharp goes after its note, as in `f#`, and a comment needs a line of its own. Any other word after a melody is taken for a note.

    first:  c | ^d (c) ~c
    second: c | b c ^a (g) ~g

| Note | It takes |
|-|-|
| `b` | One syllable. |
| `^a` | One stressed syllable. This is an accented note. |
| `(g)` | One spare syllable, or else it's left out. Write it twice to allow two. |
| `~g` | One syllable, or else it's slurred onto the syllable before. |

Some keyboards give a look-alike in place of a sign. A pattern is refused if a melody or the intonation has any of `ˆ ˜ ∼ ＾ ～ （ ）` (U+02C6, U+02DC, U+223C, U+FF3E, U+FF5E, U+FF08, U+FF09), and you're told which sign to type. Only these are caught, so any other look-alike becomes part of a pitch's name. Comments may have them.

The program works backward from the last syllable. Among the notes that leave the rest singable, each syllable takes an accented note if it can, a spare note only if it must, and otherwise the latest.

## The intonation and the flex
A pattern may have either of two more lines, once each and in any order:

    intonation: g a
    flex:       c | ^c (a) ~a

With these verses:

    # Psalm 117
    1 O praise the ^Lord, all ye ^heathen; * ^praise him, all ye ^nations.
    2 For his merciful ^kindness † is ever more and more to^wards us; * and the truth of the Lord endureth for ^ever.

this command:

    tmp/main examples/psalm-117.txt --syllables examples/syllables.txt --pattern examples/tone-8-full.txt

prints this, and then the key:

    Psalm 117

         g a      c                | ^d  c
    A 1  O praise the Lord, all ye | hea-then; *
           c           | b   c  ^a g
           praise him, | all ye na-tions.

         c                | ^c   a
    B 2  For his merciful | kind-ness †
         c                         | ^d    c
         is ever more and more to- | wards us; *
           c                                | b   c   ^a g
           and the truth of the Lord endur- | eth for ev-er.

**The intonation** opens the file's first verse and the first after each heading, or every verse with `--canticle`. It has one or more steps, each a pitch or pitches joined by `~`, as in `f g~a`. Each step takes one of the verse's first syllables, stressed or not, and the rest of that half-line is fitted as usual.

A half-line that fits only without its intonation is flagged. To rescue it, place one of the syllables that the intonation would take, as in `O | ^praise him`, and the verse is sung with no intonation at all. Placements still count only the ending's notes.

**The flex** is written like the other melodies, and needs the first half's reciting note. A `†` in the first half splits it: the words before it take the flex's melody, and the rest take the first. Each stretch counts as a half-line, so it has its own placements and is flagged alone. A first half with several `†`, or a second half with any, is flagged whole. If the pattern has no flex, `†` is just punctuation.

## Part of a psalm
`--only` takes numbers, and ranges that include both ends, parted by commas with no spaces. They may overlap or come in any order. If you give `--only` more than once, its lists are joined, so `--only 1 --only 3` is `--only 1,3`. This command:

    tmp/main examples/psalm-23.txt --syllables examples/syllables.txt --pattern examples/tone-8-full.txt --only 2,5-6

prints this, and then the key:

    Psalm 23

         g  a     c                  | ^d  c
    B 2  He shall feed me in a green | pas-ture, *
           c                                | b    c  ^a  g
           and lead me forth beside the wa- | ters of com-fort.

         c                                                      | ^d   (c) c
    A 5  Thou shalt prepare a table before me against them that | trou-ble me; *
           c                                               | b     c  ^a~g
           thou hast anointed my head with oil, and my cup | shall be full.

         c
    B 6  But thy loving-kindness and mercy shall follow me all the days of my
         | ^d~c
         | life; *
           c                                    | b    c   ^a g
           and I will dwell in the house of the | Lord for ev-er.

- A numbered verse is kept if the list covers its number, in every psalm of the file. The last run of digits counts, so `4`, `4.`, `4b` and `23:4` are all verse 4. Headings are always kept, and so are verses with no number, such as the Gloria.
- The copy follows the file's order, and nothing marks a gap. Standard error still gives the file's own line numbers.
- The first verse that's kept is due the intonation, and so is the first that's kept after each heading. `--canticle` intones all that are kept.
- The first verse that's kept has the group that it has in the full copy, and the groups take turns from there. So after a gap, a verse may go to the other group, as in `--only 1,3`.
- A verse that's left out is never flagged, and `--unlisted` doesn't read it. It can still refuse the file, if it has an unusual line break, or a bad character that touches its number.

A list in any other form is refused, and so is a range that runs backward, or an item that covers no verse of the file. The item is quoted, nothing is printed, and the exit code is 2. A range may run past the last verse.

## What's proved
The proofs cover choosing the verses and giving each syllable its notes. Reading the files and the options, and printing the copy and its flags, are [only tested](#whats-only-tested). So "typed" here means a line as it was read, with its spacing tidied and its invisible characters dropped. The proofs don't rule out a crash, or a run that never ends.

**`--only`**
- It keeps the headings, the verses with no number, and the verses whose number you asked for. It keeps nothing else, and keeps each once, in the file's order. The rules below are about what's kept.
- A list that's written correctly is refused if one of its numbers or ranges covers no verse. Otherwise it's accepted, and keeps at least one verse.
- The group that's chosen to begin is the one that the first kept verse has in the full copy. Later verses may not keep theirs.

**Verses**
- The verses and headings keep their order, with none lost, and the verses are assigned to the two groups in turn.
- The text before a verse's `*` is pointed to the first melody, and the text after it to the second. A verse without exactly one `*` is flagged whole.
- If the pattern has a flex, the text before a `†` in the first half is pointed to it instead, and each stretch is a half-line of its own. A first half with several `†`, or a second with any, is then flagged whole.
- Only a first word made of the digits 0 to 9, dots and colons, and perhaps a final a, b or c, is taken for a verse's number. So a verse that begins with `4d`, `4)` or `⁴` has no number, and `--only` always keeps it.

**Words and marks**
- A pointed half-line's syllables add up to what was typed, less its marks and spare spaces.
- A word with slashes is divided just where they were typed between its letters, so `ev/'ry` becomes `ev-'ry`, and `ev'/ry` becomes `ev'-ry`. Slashes with no letter between them divide it once, at the first, and each of its syllables has a letter.
- Any other word is divided as the list says, and no syllable is empty. That a listed syllable has a letter is checked as the list is read.
- Where only apostrophes and `" “ « ( [` stand between a hyphen or dash and a word, they're all in that word's first syllable. That the copy then puts its `|`, its notes and the ends of its rows between syllables is only tested.
- Each stress and placement goes to the syllable that has the next letter after it, and no syllable gets one that wasn't typed.
- A `^`, `/` or `<…>` that's typed straight after a letter, or with only other marks between, never goes to another word. One that's typed after punctuation can, as in `sons'^—is`.

**The intonation**
- Only the first half-line of a verse that's due an intonation gets one. It gets every step, in order, one to a syllable from its first.
- The intonation is dropped, whole, if that half-line is flagged or you placed one of those syllables, and never otherwise.

**The fit,** of all the syllables that aren't intoned
- Each syllable is sung once and in order, and no plain or accented note is left out. Two syllables share a note of the ending only if both were placed there.
- A syllable that starts on an accented note is marked as stressed, or was placed there.
- Every placed syllable is on the notes that it was given.
- A syllable of the ending gets its own notes in order, and then any slurred notes that come before the next syllable's. A placement such as `<1-3>` skips the spare notes inside it. Only a spare note of the ending is ever left unsung.

**Flags**
- Apart from the rules for `*` and `†` above, a half-line is flagged only if:
  - its marks break a rule in NOTES.md, or a `<…>` doesn't name notes
  - it has no words, or a word with no slash isn't found in the list
  - or there's no way to fit it by the rules above, after any intonation that it has to sing.
- If its marks and words are in order, it's flagged for lack of room when it fits without its intonation but not with it, and never otherwise.
- A flagged half-line keeps the text that it was given.

**`--unlisted`**
- If it finds no word to print and no half-line to pass over, then every half-line's marks can be read, and each of its words has a slash or is found in the list.

## What's only tested
- Reading the three files, refusing a soft hyphen in the list, looking a word up in the list, and recognizing a heading or a verse's number. The proofs also take on trust where each character ends, with its accents, and which characters count as letters, apostrophes, dashes and opening signs.
- Reading and joining the lists of `--only`, finding a verse's last run of digits, and comparing two numbers. Also, that the copy is made from the lines that were kept, and begins with the group that was chosen. A test draws psalms and lists, and checks the copy, the flags and `--unlisted`.
- Which fit is chosen when there are several. It's compared with a model that tries them all.
- Printing the copy. A test draws psalms, melodies, intonations, flexes and widths at random, and proofreads the result. Every word, digit, hyphen, `†`, verse number, heading and group letter has to be there in order, with nothing else. Each syllable's notes have to begin in its column, and a row may be too wide only if it can't be split.
- The other reasons given for flags, the half-line that each is said to be in, which words and half-lines `--unlisted` prints, and the exit codes.

## What's checked as it runs
- That a melody has one reciting note, an ending that begins with a plain or accented note, and no pitch that begins with `#` or has one of the seven look-alikes. Likewise, that a flex has the first half's reciting note, and that an intonation has steps, made only of such pitches. A pattern that doesn't is refused.

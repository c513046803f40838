# point

`point` prints psalms for a choir to chant from.

In chant, most of a line is sung on one repeated note, which is called the *reciting note*. The last few syllables then move through a short melody, which is called the *ending*. Every line has different words, so someone has to mark where the singers leave the reciting note, and which note each remaining syllable takes. That job is called *pointing*, and this program does it. It also shares the verses between two groups, A and B, who sing in turn.

## A first example
You give the program three text files. The ones shown here are in the folder examples/.

**The verses** are in first-verses.txt. A `*` parts the two halves of each verse, and a `^` comes before a stressed syllable.

    # Psalm 23
    1 The Lord is my ^shepherd; * therefore can I lack ^nothing.
    2 He shall feed me in a green ^pasture, * and lead me forth beside the waters of ^comfort.

**The syllable list** is in first-syllables.txt. It has every word of the verses, with hyphens between the syllables.

    the Lord is my shep-herd there-fore can I lack noth-ing
    he shall feed me in a green pas-ture and lead forth be-side wa-ters of com-fort

**The pattern** is in tone-8.txt. It gives the chant for each half of a verse: the reciting note, then a `|`, and then the notes of the ending.

    # The eighth psalm tone, with its G ending, adapted for English
    first:  c | ^d (c) ~c
    second: c | b c ^a (g) ~g

Build the program, and then run it, from the folder that has this page:

    stet build
    tmp/main examples/first-verses.txt --syllables examples/first-syllables.txt --pattern examples/tone-8.txt

It prints the choir's copy, which needs a fixed-width font:

    Psalm 23

         c              | ^d   c
    A 1  The Lord is my | shep-herd; *
           c             | b c    ^a   g
           therefore can | I lack noth-ing.

         c                           | ^d  c
    B 2  He shall feed me in a green | pas-ture, *
           c                                | b    c  ^a  g
           and lead me forth beside the wa- | ters of com-fort.

    Key: | leave the reciting note, ^ accent, ( ) extra note, ~ same syllable

So group A sings "The Lord is my" on c, then "shep" on d and "herd" on c. For the whole psalm, run the same command on psalm-23.txt and syllables.txt.

## The options
- `--unlisted` prints just the words that the syllable list lacks, for you to hyphenate and add. It's a good first step with a new psalm.
- `--width N` wraps the verses at N columns, in place of 80.
- `--only LIST` prints just some of the verses, as in `--only 1-6,13-18`. See [Part of a psalm](#part-of-a-psalm).
- `--canticle` sings the [intonation](#the-intonation-and-the-flex) in every verse. It's refused if the pattern has none.

## When a line can't be pointed
Each half of a verse is pointed by itself, and is called a *half-line*. One that can't be pointed is *flagged*: it's printed as you typed it, under `!!` and the reason, and the rest of the psalm is still pointed. That happens if it has no words, if a word isn't in the list, if a mark is mistyped, or if its syllables can't fit the ending. The program never guesses at a word. A verse without exactly one `*` is flagged whole.

Each flag is repeated on standard error, with its line number, and with `flex`, `first half` or `second half` if the verse has two halves.

| Exit code | Meaning |
|-|-|
| 0 | Nothing was flagged. |
| 1 | Something was flagged. |
| 2 | A file or an option can't be used, and no copy was printed. |
| 3 | The copy couldn't be written. |

`--unlisted` passes over a half-line whose marks can't be read, says where and why on standard error, and then exits with 1. If it passes over none, it exits with 0, however many words it prints.

## Writing the three files
All three are UTF-8 text, with ordinary line endings (LF or CR LF). A line that begins with `#` is a heading in the verses, and a comment in the other two.

### The verses
Write one verse on each line, with or without a number such as `4`, `4.`, `4b` or `23:4`. You can use these marks:

| Mark | Meaning |
|-|-|
| `*` | The first half ends here. |
| `†` | The [flex](#the-intonation-and-the-flex) ends here, if the pattern has one. |
| `con^vert` | This syllable is stressed. Only the stresses near an ending matter. |
| `bless/ed`, `/blessed` | Divide the word only here, whatever the list says. |
| `\| thy` | Leave the reciting note here: this syllable takes the ending's first note. |
| `<3>Lord` | This syllable takes the ending's third note. Every note after the pattern's `\|` counts, even a spare one. |
| `<1-2>Lord` | This syllable takes those notes, apart from any spare ones between them. |

The last three are called *placements*, and they overrule the program's own choice. A placed syllable needs no stress to take an accented note, and two neighbors placed on one note share it. So placements can rescue a line that's too short or too long for the ending, such as `<1-2>my ^soul`.

A mark goes before its syllable, as in `loving-^kindness`. Any but a `|` flags its half-line if it comes straight after a word's last letter, as in `loving^-kindness`.

### The syllable list
The list needs every word that you haven't divided with a slash. Capitals don't matter, and a line may have any number of words. List the parts of a compound such as loving-kindness separately.

### The pattern
The pattern needs a `first:` line and a `second:` line. An ending is made of these notes, and has to begin with a plain or an accented one:

| Note | Kind | It takes |
|-|-|-|
| `b` | Plain | One syllable. |
| `^a` | Accented | One stressed syllable. |
| `(g)` | Spare | One extra syllable, or else it's left out. Write it twice to allow two. |
| `~g` | Slurred | One syllable, or else it's sung on the syllable before. |

Name the pitches however you like, but don't begin a name with `#`, or the pattern is refused. A sharp goes after its note, as in `f#`, and a comment needs a line of its own. Any other word after a melody is taken for a note.

The program works backward from the last syllable. Among the notes that leave the rest singable, each syllable takes an accented note if it can, a spare note only if it must, and otherwise the latest.

## The intonation and the flex
The *intonation* is a few notes that open a psalm and lead to the reciting note. The *flex* is a short extra ending, which gives a pause in a long first half. A pattern may have a line for each, once and in any order, as tone-8-full.txt does:

    intonation: g a
    flex:       c | ^c (a) ~a

With the verses in psalm-117.txt:

    # Psalm 117
    1 O praise the ^Lord, all ye ^heathen; * ^praise him, all ye ^nations.
    2 For his merciful ^kindness † is ever more and more to^wards us; * and the truth of the Lord endureth for ^ever.

this command:

    tmp/main examples/psalm-117.txt --syllables examples/syllables.txt --pattern examples/tone-8-full.txt

prints this, and then the key:

    Psalm 117

         g a      c                | ^d  c
    A 1  O praise the Lord, all ye | hea-then; *
           c           | b   c  ^a g
           praise him, | all ye na-tions.

         c                | ^c   a
    B 2  For his merciful | kind-ness †
         c                         | ^d    c
         is ever more and more to- | wards us; *
           c                                | b   c   ^a g
           and the truth of the Lord endur- | eth for ev-er.

**The intonation** opens the file's first verse and the first after each heading, or every verse with `--canticle`. It has one or more steps, each a pitch or pitches joined by `~`, as in `f g~a`. Each step takes one of the verse's first syllables, stressed or not, and the rest of that half-line is fitted as usual.

A half-line that fits only without its intonation is flagged. To rescue it, place one of the syllables that the intonation would take, as in `O | ^praise him`, and the verse is sung with no intonation at all. Placements still count only the ending's notes.

**The flex** is written like the other melodies, and needs the first half's reciting note. A `†` in the first half splits it: the words before it take the flex's melody, and the rest take the first. Each stretch counts as a half-line, so it has its own placements and is flagged alone. A first half with several `†`, or a second half with any, is flagged whole. If the pattern has no flex, `†` is just punctuation.

## Part of a psalm
`--only` takes numbers, and ranges that include both ends, parted by commas with no spaces. They may overlap or come in any order. If you give `--only` more than once, its lists are joined, so `--only 1 --only 3` is `--only 1,3`. This command:

    tmp/main examples/psalm-23.txt --syllables examples/syllables.txt --pattern examples/tone-8-full.txt --only 2,5-6

prints this, and then the key:

    Psalm 23

         g  a     c                  | ^d  c
    B 2  He shall feed me in a green | pas-ture, *
           c                                | b    c  ^a  g
           and lead me forth beside the wa- | ters of com-fort.

         c                                                      | ^d   (c) c
    A 5  Thou shalt prepare a table before me against them that | trou-ble me; *
           c                                               | b     c  ^a~g
           thou hast anointed my head with oil, and my cup | shall be full.

         c
    B 6  But thy loving-kindness and mercy shall follow me all the days of my
         | ^d~c
         | life; *
           c                                    | b    c   ^a g
           and I will dwell in the house of the | Lord for ev-er.

- A numbered verse is kept if the list covers its number, in every psalm of the file. The last run of digits counts, so `4`, `4.`, `4b` and `23:4` are all verse 4. Headings are always kept, and so are verses with no number, such as the Gloria.
- The copy follows the file's order, and nothing marks a gap. Standard error still gives the file's own line numbers.
- The first verse that's kept is due the intonation, and so is the first that's kept after each heading. `--canticle` intones all that are kept.
- The first verse that's kept has the group that it has in the full copy, and the groups take turns from there. So after a gap, a verse may go to the other group, as in `--only 1,3`.
- A verse that's left out is never flagged, and `--unlisted` doesn't read it. It can still refuse the file, if it has an unusual line break, or a bad character that touches its number.

A list in any other form is refused, and so is a range that runs backward, or an item that covers no verse of the file. The item is quoted, nothing is printed, and the exit code is 2. A range may run past the last verse.

## Rare cases
- **Verse numbers.** A verse's first word is its number, and isn't sung, if it's made of the digits 0 to 9, perhaps with dots, colons and a final a, b or c. So spell out a number such as `1000` if it's sung there. A verse that begins with `4d`, `4)` or `⁴` has no number, and `--only` always keeps it.
- **Punctuation between words.** Punctuation after a space opens the next word. So do apostrophes of any kind and `" “ « ( [`, where only they stand between a hyphen or dash and the word's first letter, as in `evil—| 'tis`. The `|` and any break of the row come before them, and the syllable's notes begin over the first. Other punctuation stays with the word before, as in `evil—”| thou`, and so does an opening sign that's mixed with it, as in `evil—”“| thou`.
- **A mark between two punctuation marks** goes to the next word, so `sons'^—is` stresses "is".
- **A slash beside an apostrophe** divides the word just where you typed it, so `ev/'ry` becomes `ev-'ry`, and `ev'/ry` becomes `ev'-ry`. Slashes with no letter between them divide it once, at the first.
- **Soft hyphens.** A list with a soft hyphen (U+00AD) in any word is refused, even with `--unlisted`, since the word may look divided when it isn't.
- **Look-alike signs.** Some keyboards give a look-alike in place of a sign. A pattern is refused if a melody or the intonation has any of `ˆ ˜ ∼ ＾ ～ （ ）` (U+02C6, U+02DC, U+223C, U+FF3E, U+FF5E, U+FF08, U+FF09), and you're told which sign to type. Only these are caught, so any other look-alike becomes part of a pitch's name. Comments may have them.
- **Indic conjuncts.** A word that's listed with a hyphen inside a conjunct, such as `धर्-म`, isn't found. List it as `ध-र्म`, or divide it with a slash in the verse.
- **The Turkish `İ`** doesn't match `i`, so `İsrail` isn't found under `is-ra-il`.

NOTES.md has the remaining small rules.

## How far you can trust it
A rule that's *proved* has been checked by the compiler for every possible input. One that's *tested* has been tried on examples, so a rare mistake could remain.

The proofs cover the middle of the job, which is choosing the verses and giving each syllable its notes. Reading your files and printing the copy are only tested, so "your text" below means a line as it was read, with its spacing tidied and its invisible characters dropped. The proofs also don't rule out a crash, or a run that never ends.

### What's proved
- **No verse is lost.** The verses and headings keep their order, and the groups take turns. Each half-line gets its own melody.
- **No word is lost or added.** A pointed half-line has just your text, less its marks and spare spaces. A flagged one keeps its text as it is.
- **Words are divided as you asked,** by your slashes or else by the list. A slash never leaves a syllable without a letter. The signs that [open a word after a dash](#rare-cases) stay in its first syllable.
- **Marks stay where you put them.** Each stress and placement goes to the syllable of the next letter. A `^`, `/` or `<…>` straight after a letter never goes to another word.
- **Every syllable is sung once, in order.** Only a spare note of the ending is ever left out, and two syllables share a note of it only if you placed both there.
- **Stresses and placements are obeyed.** A syllable starts on an accented note only if you stressed or placed it. A placed syllable gets the notes that you gave it, apart from spare ones inside a range.
- **A half-line is flagged only if it must be.** If its `*`, `†`, marks and words are in order, it's flagged only when these rules leave no way to sing it, with any intonation that's due.
- **An intonation is sung whole or not at all,** and only at the start of a verse that's due one. It's dropped only if that half-line is flagged, or you placed a syllable that it would take.
- **`--only` keeps just the verses that you asked for,** with the headings and any verses that have no number. A well-formed list is refused just when a number or range in it covers no verse. The group that's chosen to begin is the one that the first kept verse has in the full copy.
- **If `--unlisted` finds nothing to report,** the list has every word that those verses need.

### What's only tested
- Reading the files and the options is only tested. That includes recognizing headings, verse numbers, letters and punctuation, looking a word up in the list, and comparing the numbers of `--only`.
- So is the choice of the best fit, when there are several. A test compares it with a slow method that tries them all.
- So is printing the copy from the chosen verses and their notes. A test makes up psalms and chants at random, and proofreads every word, group letter and note of each copy.
- So are the reasons given for flags, the words that `--unlisted` prints, and the exit codes.

The rules for writing a pattern, and the rule that each syllable in the list has a letter, are checked on every run. A file that breaks one is refused.

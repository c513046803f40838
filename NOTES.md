# Notes

## Open questions about the spec
There are none.

## Rules that must always hold
They hold through the intonation and the flex. Where a `†` splits a first half, each stretch counts as a half-line in every rule on this page. With `--only`, they're about the verses that are kept.

1. Every syllable is sung once, and in order. The melody never runs backward, and loses no note that it needs.
2. An accented note gets a syllable that I marked as stressed, unless I placed another there myself.
3. A syllable that I placed is sung where I placed it, whatever the stress marks or the program would choose. A placement that can't be sung flags its half-line, and is never moved or ignored.
4. A half-line that can't fit is flagged, and one that can fit isn't.
5. The copy has all the words of every verse that's kept, in order, even where a line is flagged. It has no others, and none from a verse that I left out.
6. The two groups take turns, verse by verse. A flagged verse takes its turn too. Neither a heading nor a verse's number changes whose turn it is, so a file's second psalm may begin with B.
7. A mark that I typed at the end of one word never stresses, divides or places a syllable of another, unless it's a `|`.
8. If `--unlisted` prints nothing and exits with 0, the list has every word that the verses need.
9. An intonation is sung whole or not at all: one step to a syllable, in order, from the first syllable of a verse that's due one. It's never dropped unless I placed one of those syllables, or the half-line is flagged.
10. Every verse that any `--only` names is kept, or the command is refused.
11. A verse that I left out is never flagged, and isn't read by `--unlisted`. It never changes the exit code, with two exceptions: it still refuses the file if it has an unusual line break, or a bad character that touches its number.
12. A word is never parted from the apostrophe or quotation mark that opens it. Apostrophes and `" “ « ( [` open a word where only they stand between a hyphen or dash and its first letter.
13. A slash inside a word divides it where I typed it, and every syllable has a letter.

## Other rules
These are the ones that neither SPEC.md nor README.md gives.

### The files
- A file of no verses is refused. So is any file with a bad character, which is a control character, a text direction mark or bytes that aren't UTF-8, unless rule 11 excuses it.
- A file is refused if an unusual line break, which is any but LF or CR LF, has text on both sides of it in a line.
- Runs of spaces and tabs become one space. Zero-width spaces, word joiners and byte-order marks are dropped from every file, and soft hyphens from the verses and the pattern. So they neither divide a word nor part two.
- A soft hyphen at the edge of a word of the list counts as in it. One that's in a comment or stands by itself does no harm.
- In the list, accents count, but not the kind of apostrophe, or one at a word's edge. The kinds are ``' ’ ‘ ʼ ´ ` ′``. A word that's divided two ways makes the list unusable.
- Digits that aren't a verse's number, and `&`, are words that the list must have.

### Marks
- A half-line is flagged if a mark has no syllable after it, if `^`, `/` or `<2>` is followed by a space, if a syllable has two placements or one in its middle, or if a `|` comes after another placement.
- A `^` may stand anywhere in its syllable, before a letter. A mark may come after the punctuation between two words, as in `Lord—^is`, or before an apostrophe inside a word, as in `Name^'s`.
- A slash before a word's first letter, as in `'/tis`, divides nothing, but the word still isn't looked up in the list.
- A hyphen or dash is any character that Unicode counts as dash punctuation, so a minus sign (U+2212) isn't one.

### The chant
- A chant has no second pair of endings, for now.
- A short half-line may have no syllable on the reciting note.
- A stress may fall on a plain or spare note. So if the last note can't be slurred, a line that ends on a stress uses the stress before it.
- A flex's reciting note has to be spelled just as the first half's is.
- An intonation never runs past a `†` or a `*`, and a placement beyond one doesn't drop it. A flagged flex or verse doesn't pass it on.
- A half-line that fits neither with its intonation nor without it gets the reason that it would get with none.

### The options
- `--unlisted` doesn't excuse a bad `--only`, or `--canticle` with no intonation.
- For `--only`, a number may have any count of digits, and zeros at its start don't count. A line that's just a number, with no words after it, is a verse with no number, so it's always kept.
- The lists of `--only` are refused for the first item that's in the wrong form or runs backward, or else for the first that covers no verse. An empty item, as in `1,,2`, is in the wrong form.
- In a verse without exactly one `*`, `--unlisted` takes each stretch between them, or the whole verse, for a half-line. If the pattern has a flex, it does the same at each `†`, there and in a half that's flagged for its `†`. It reports the half-lines that it passes over in order. No other flag hides a word from it, or is reported by it.

### The copy
- A `|` gets no space after a typed hyphen or dash, even after an intoned syllable, as in `lov-ing-| kind-ness`. But a dash that comes after a space opens the next word, so the `|` goes before it, as in `evil | —'tis`.
- A syllable's notes begin over its first character, which may be punctuation that opens it. The reciting note is shown once, over a half-line's first recited syllable, even within a word.
- Headings, flags and the key aren't wrapped. A word or an ending is never split across rows, even if it's wider than `--width`. An intonation may be, between its words.

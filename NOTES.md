# Notes

## Open questions about the spec
- **Where does the `|` go in `evil —'tis`?** The rule for opening signs is given for a dash with no space. A dash that comes after a space already opens the next word, as in `evil | —tis`, so the copy has `evil | —'tis`, with the notes over the dash. Should it be `evil —| 'tis`?

## Rules that must always hold
They hold through the intonation and the flex. Where a `†` splits a first half, each stretch counts as a half-line in every rule on this page. With `--only`, they're about the verses that are kept.

1. Every syllable is sung once, and in order. The melody never runs backward, and loses no note that it needs.
2. An accented note gets a syllable that I marked as stressed, unless I placed another there myself.
3. A syllable that I placed is sung where I placed it.
4. A half-line that can't fit is flagged, and one that can fit isn't.
5. The copy has all my words, in order, and no others, even where a line is flagged.
6. The two groups take turns, verse by verse.
7. A mark that I typed at the end of one word never stresses, divides or places a syllable of another, unless it's a `|`.
8. If `--unlisted` prints nothing and exits with 0, the list has every word that the verses need.
9. An intonation is sung whole or not at all: one step to a syllable, in order, from the first syllable of a verse that's due one. It's never dropped unless I placed one of those syllables, or the half-line is flagged.
10. If a pattern has no `intonation:` or `flex:` line, no rule about those changes its copy.
11. The copy has all the words of every verse that's kept, in order, and none from a verse that I left out.
12. A verse that I left out is never flagged, and isn't read by `--unlisted`. It never changes the exit code, with two exceptions: it still refuses the file if it has an unusual line break, or a bad character that touches its number.
13. Without `--only`, no rule about it changes any answer.
14. Every verse that any `--only` names is kept, or the command is refused.
15. A word is never parted from the apostrophe or quotation mark that opens it. Apostrophes and `" “ « ( [` open a word where only they stand between a hyphen or dash and its first letter.
16. A slash inside a word divides it where I typed it, and every syllable has a letter.

## Other rules
- A placement overrules the stress marks and the program's own choice. One that can't be sung flags its half-line, and is never moved or ignored.
- A word that isn't in the list, and has no slash, flags its half-line. It's never guessed at.
- A chant has no second pair of endings, for now.
- A pattern may have one `intonation:` line and one `flex:` line, anywhere. The flex needs the first half's reciting note, spelled the same. The intonation needs at least one step, which is a pitch or pitches joined by `~`.
- If the pattern has a flex, a `†` splits the first half. A first half with several, or a second with any, is flagged whole. With no flex, `†` is punctuation.
- The first verse that's kept is due an intonation, and so is the first that's kept after each heading, or every verse with `--canticle`. A flagged verse doesn't pass it on. `--canticle` is refused if the pattern has no intonation, even with `--unlisted`.
- The intonation belongs to the verse's first half-line, which is the flex if there is one. It never runs past a `†` or a `*`, or moves there when the flex is flagged, and a placement beyond one doesn't drop it.
- A hyphen or dash is any character that Unicode counts as dash punctuation, so a minus sign (U+2212) isn't one.
- A `|` gets no space after a typed hyphen or dash, even after an intoned syllable, as in `lov-ing-| kind-ness`.
- A half-line that fits only without its intonation is flagged for lack of room. One that fits neither way gets the reason that it would get with no intonation.
- A pattern's ending has to begin with a plain or accented note.
- A short half-line may have no syllable on the reciting note.
- A stress may fall on a plain or spare note. So if the last note can't be slurred, a line that ends on a stress uses the stress before it.
- A verse without exactly one `*` is flagged whole. A flagged verse still takes its group's turn.
- Neither a heading nor a verse's number changes whose turn it is, so a file's second psalm may begin with B.
- A verse's first word is its number, and isn't sung, if it looks like 4, 4., 4b, 23:4 or 1000. Other digits, and `&`, are words that the list must have.
- Under `--only`, the first kept verse has its group from the full copy, and the rest take turns from there. So a later verse may not keep its group: `--only 1,3` gives A 1 and B 3.
- For `--only`, a number may have any count of digits, and zeros at its start don't count. A line that's just a number, with no words after it, is a verse with no number, so it's always kept.
- Several `--only` lists are taken together, in order. They're refused for the first item that's in the wrong form or runs backward, or else for the first that covers no verse, even with `--unlisted`. An empty item, as in `1,,2`, is in the wrong form.
- A half-line is flagged if a mark has no syllable after it, if `^`, `/` or `<2>` is followed by a space, if a syllable has two placements or one in its middle, or if a `|` comes after another placement.
- A half-line is flagged if `^`, `/` or `<2>` comes straight after the last letter of a word, with at most other marks between, whatever follows. A mark may come after the punctuation between two words, as in `Lord—^is`, or before an apostrophe inside a word, as in `Name^'s`.
- A mark between two punctuation marks, as in `Lord,^—is` or `sons'^—is`, goes to the next word.
- Slashes with no letter between them divide a word once, at the first. One that comes before a word's first letter, as in `'/tis`, divides nothing, but the word still isn't looked up in the list.
- A `^` may stand anywhere in its syllable, before a letter.
- In the list, accents count, but not the kind of apostrophe, or one at a word's edge. The kinds are ``' ’ ‘ ʼ ´ ` ′``. A word that's divided two ways makes the list unusable.
- A word that's listed with a hyphen inside an Indic conjunct isn't found.
- `--unlisted` passes over a half-line only if its marks can't be read, and reports each one in order. In a verse without exactly one `*`, it takes each stretch between them, or the whole verse, for a half-line. If the pattern has a flex, it does the same at each `†`, there and in a half that's flagged for its `†`. No other flag hides a word from it, or is reported by it.
- Each flag is repeated on standard error, with its line number, and with `flex`, `first half` or `second half` if the verse has two halves.
- A file of no verses is refused, and so is any file with a control character, a text direction mark or bytes that aren't UTF-8, unless they're in a verse that's left out, and don't touch its number.
- A line ends with LF or CR LF. A file is refused if any other kind of line break has text on both sides of it in a line. That holds even if the line begins with a verse that's left out, since the rest may be one that's kept. Runs of spaces and tabs become one space.
- Zero-width spaces, word joiners and byte-order marks are dropped from every file, and soft hyphens from the verses and the pattern. So they neither divide a word nor part two.
- A soft hyphen makes the list unusable if it's in a word or at its edge, but not if it's in a comment or stands by itself.
- A syllable's notes begin over its first character, which may be punctuation that opens it. The reciting note is shown once, over a half-line's first recited syllable, even within a word.
- Headings, flags and the key aren't wrapped. A word or an ending is never split across rows, even if it's wider than `--width`. An intonation may be, between its words.

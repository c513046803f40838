# Reviews
The bugs in the two reviews of 2027-01-09 have been mended, and the owner has settled their questions. README.md and NOTES.md say what holds today.

## 2027-01-09, after `--only` was added
One small bug was found. No half-line that keeps the documented forms lost a word, or had a syllable on a wrong note.

### What was tried
All of it went through the built program.
- `--only`: about 30 odd lists, and 14 odd ways to number a verse. 1,500 random psalms and lists were checked, with `--canticle`, `--unlisted` and `--width`. Each was rightly refused, or matched the same file cut by hand in its copy, flags and exit code, group letters aside.
- About 60 half-lines at the edges of the rules for marks, placements, punctuation, the intonation and the flex.
- 5,000 random verses of marks, accents, joiners and several scripts, at random widths. None crashed it. Pasting the answer of `--unlisted` into the list completed the list, except with a mark typed inside one character, such as a conjunct, or a stray sign that joins the character after it, such as U+0D4E. Those were flagged or refused.
- A file cut short, a link, a folder, a pipe, and the copy fed back in as verses.
- A whole psalter, a list of 300,000 words, a line of 30,000 verses, and 60,000 flags. Each took under half a second.

### Bugs
**1. A slash before an apostrophe divides the word in the wrong place.** With examples/syllables.txt and examples/tone-8.txt:

    1 The Lord is my ^ev/'ry * therefore can I lack ^nothing.

The ending should be `| ev-'ry`, as it is when the list has `ev-'ry` and there's no slash. README.md says that a slash divides "the word only here", and NOTES.md allows a mark before an apostrophe inside a word. The program prints `| ev'-ry`, and exits with 0. Likewise `pow/’r` gives `pow’-r`. The right notes are still sung, so the harm is a misdivided word on the copy.

### For the owner to decide
Each was seen, and may be what you want. The first four give no warning.

1. **Should `--only` move a verse to the other group?** The ticket says that a kept verse is "printed as in the full copy". `--only 1,3` gives verse 3 to B, where the full copy has A. It can happen with no gap in the list, too: with an unnumbered antiphon before verse 1, `--only 2-3` swaps both verses, and `--only 1-2` swaps all of a psalm that follows one of three verses. Singers who hold different copies would disagree. NOTES.md has this as its open question.
2. **Should a second `--only` be refused?** `--only 1-2 --only 5-6` prints just verses 5 and 6, and exits with 0. The first list isn't even read, so `--only junk --only 3` passes. That's usual for an option, but here it drops appointed verses.
3. **Should more forms count as a verse's number?** A verse that begins `⁴The Lord`, as Bible websites print it, has no number. So `--only 1` prints it, and exits with 0. `4d`, `4ab`, `4A`, `4b.`, `4)` and `[4]` aren't numbers either, but they're noticed: `--only 1` prints and flags such a verse, and exits with 1. The other way round, an unnumbered verse that begins with a sung `1000` is left out whole.
4. **Should `sons'^—is` be flagged, as `Lord^—is` is?** It stresses "is". NOTES.md says so, but its rule 7 says that a mark at the end of one word never stresses another, and this apostrophe is the end of "sons'".
5. **May a verse that's left out ever refuse the file?** The ticket says that it never changes the exit code. `--only 1` exits with 2 if verse 4 has an unusual line break (U+2028) inside it, which NOTES.md gives as an exception. It also does if an invisible direction mark (U+200E) or a Windows-1252 no-break space (byte A0) touches the `4`. A test shows that this is meant, but NOTES.md doesn't give it. The message names the line each time.

Two more named gaps were tried, and are as README.md says: a word listed as `धर्-म` isn't found, and a stray word after a melody becomes a note. Also, "in any case" doesn't reach Turkish: `İsrail` isn't found under `is-ra-il`, and is flagged.

## 2027-01-09, a second look
One small bug was found, in the printing of punctuation. No word was lost, and no syllable was on a note that README.md rules out. The code hasn't changed since the review above, so its bug and questions stand.

### What was tried
All of it went through the built program, and it's mostly what the review above left alone.
- 46,000 random half-lines, on 400 random chants with endings of up to eight notes, against a separate model written from README.md's rules. They had placements, intonations, flexes, wide letters, long pitch names and five widths. About 15,000 fitted, and each of their notes was the model's, over the right syllable. The rest were rightly flagged.
- Text as it's pasted from elsewhere: quotations, elisions, footnote letters, French spacing, look-alike signs, soft hyphens, and words in Greek, Korean, Thai, Tamil and Hindi.
- Files with CR LF and a byte-order mark, in UTF-16, or given in each other's place. The same psalm twice, and a file that was replaced again and again during 200 runs.
- Odd forms of the options and of file names, a full or closed standard output or error, and 10,000 flags into a slow pipe. None of those flags was lost.
- A psalter on endings with 60 spare notes, a word of 200,000 syllables, and a line of 100,000 placements. Each took about a tenth of a second or less.

### Bugs
**1. After a dash with no space, a word is parted from its opening apostrophe or quotation mark.** Add `'tis` to examples/syllables.txt, and use examples/tone-8.txt:

    1 The Lord is my ^shepherd; * I will fear no evil—'tis my ^comfort.

The second half should be `evil—| 'tis my com-fort.`, since the apostrophe is part of `'tis`, and stays with it if a space follows the dash. The program prints `evil—'| tis my com-fort.`, and exits with 0. It does so even if the editor types `evil—|'tis`. Likewise `evil—“thou art ^with me.”` gives `evil—“| thou art with me.”`.

A row can break there too, though NOTES.md says that a word is never split across rows. With `--width 30` and this second half, one row ends with `evil—'`, and the next begins with `tis`:

    I will fear no evil—'tis thy rod and thy staff that ^comfort me.

The right notes are still sung, so the harm is a misprinted word on the copy.

### For the owner to decide
Each was seen, and may be what you want. Each exits with 0, and gives no warning.

1. **Should a footnote letter be flagged?** Bible websites leave `[a]` or `(A)` in pasted text. Any list has the word "a", so it's sung: `^nothing.[a]` gives "noth" the `^a`, "ing" the spare `(g)`, and the footnote the last note. `[b]` is flagged as unlisted.
2. **Should a soft hyphen in the list divide its word, or be refused?** NOTES.md says that soft hyphens are dropped from every file. But a word processor can show one as a hyphen, so `shep-herd` typed with one looks divided, and is sung as one syllable, on `^d~c`.
3. **Should the list be able to say that a word has no syllable?** Every word takes a note, even an elided `th'`, or Polish `w`. So `I will praise th' Al^mighty` leaves the reciting note at `th'`, one syllable late. Placements can mend it in an ending, as in `| praise <2>th' <2>Al^mighty`, but have to be typed each time.
4. **Should a `#` before a numbered verse be noticed?** It starts a comment in the other two files, so a volunteer may use it to skip a verse. Here it makes a heading, as README.md says. So `#2 He shall feed me…` is printed with its marks, and verse 3 gets an intonation in the middle of the psalm.
5. **Should a pitch be allowed to begin with a look-alike of a sign?** Some keyboards give `ˆd` for `^d`, or `˜c` for `~c`. Each is read as a plain note with an odd name. So the stresses are ignored, though the copy seems to show an accent. This belongs with the named gap that any word after a melody is a note.

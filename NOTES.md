# Notes

## Open questions about the spec
- **What if an editor's placement can't be sung?** The spec says both that a placement always wins and that a line that can't fit is flagged. Here a placement overrules the stress marks and the program's own choice, and is never moved or ignored. If the other syllables can't be fitted around it, the half-line is flagged.
- **What about a word that isn't in the syllable list?** Its half-line is flagged. A guess could put the whole ending on the wrong syllables with no warning.
- **Does a chant have more than two endings?** The spec speaks only of half-lines and their closing melodies, so there's no opening intonation, no flex and no double chant.

## Rules that must always hold
1. Every syllable is sung once, and in order. The melody never runs backward, and loses no note that it needs.
2. An accented note gets a syllable that I marked as stressed, unless I placed another there myself.
3. A syllable that I placed is sung where I placed it.
4. A half-line that can't fit is flagged, and one that can fit isn't.
5. The copy has all my words, in order, and no others, even where a line is flagged.
6. The two groups take turns, verse by verse.

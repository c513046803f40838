# Psalm 23
1 The Lord is my ^shepherd; * therefore can I lack ^nothing.
2 He shall feed me in a green ^pasture, * and lead me forth beside the waters of ^comfort.

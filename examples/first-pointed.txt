Psalm 23

     c              | ^d   c
A 1  The Lord is my | shep-herd; *
       c             | b c    ^a   g
       therefore can | I lack noth-ing.

     c                           | ^d  c
B 2  He shall feed me in a green | pas-ture, *
       c                                | b    c  ^a  g
       and lead me forth beside the wa- | ters of com-fort.

Key: | leave the reciting note, ^ accent, ( ) extra note, ~ same syllable

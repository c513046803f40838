Psalm 117

     g a      c                | ^d  c
A 1  O praise the Lord, all ye | hea-then; *
       c           | b   c  ^a g
       praise him, | all ye na-tions.

     c                | ^c   a
B 2  For his merciful | kind-ness †
     c                         | ^d    c
     is ever more and more to- | wards us; *
       c                                | b   c   ^a g
       and the truth of the Lord endur- | eth for ev-er.

Key: | leave the reciting note, ^ accent, ( ) extra note, ~ same syllable

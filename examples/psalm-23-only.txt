Psalm 23

     g  a     c                  | ^d  c
B 2  He shall feed me in a green | pas-ture, *
       c                                | b    c  ^a  g
       and lead me forth beside the wa- | ters of com-fort.

     c                                                      | ^d   (c) c
A 5  Thou shalt prepare a table before me against them that | trou-ble me; *
       c                                               | b     c  ^a~g
       thou hast anointed my head with oil, and my cup | shall be full.

     c
B 6  But thy loving-kindness and mercy shall follow me all the days of my
     | ^d~c
     | life; *
       c                                    | b    c   ^a g
       and I will dwell in the house of the | Lord for ev-er.

Key: | leave the reciting note, ^ accent, ( ) extra note, ~ same syllable

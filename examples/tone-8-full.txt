# The eighth psalm tone, with its intonation and its flex
intonation: g a
flex:       c | ^c (a) ~a
first:      c | ^d (c) ~c
second:     c | b c ^a (g) ~g

# The eighth psalm tone, with its G ending, adapted for English
first:  c | ^d (c) ~c
second: c | b c ^a (g) ~g

#!/bin/sh
# Points ten times as many verses as the Psalter has, and then one very long verse.
set -eu

printf 'first: c | ^d (c) ~c\nsecond: c | b c ^a (g) ~g\n' > tone
printf 'the Lord is my shep-herd I shall not want\n' > list

seq 25000 | sed 's/$/ The ^Lord is my ^shepherd; * I ^shall not ^want./' > verses
"$PROGRAM" verses -s list -p tone > out
[ "$(grep -c '^A [0-9]*[13579]  *The Lord is my | shep-herd; \*$' out)" = 12500 ]
[ "$(grep -c '^B [0-9]*[02468]  *The Lord is my | shep-herd; \*$' out)" = 12500 ]

# --only names every odd verse, from the last to the first, and the groups still take turns.
"$PROGRAM" verses -s list -p tone --only "$(seq 1 2 25000 | sort -rn | paste -sd, -)" > out
seq 1 2 25000 | awk '{ print (NR % 2 ? "A" : "B"), $1 }' > expected
awk '/^[AB] / { print $1, $2 }' out | cmp - expected

# So they do if each has its own --only.
"$PROGRAM" verses -s list -p tone $(seq 1 2 25000 | sort -rn | sed 's/^/--only=/') | cmp - out

{
  seq 50000 | sed 's/.*/the ^Lord is my ^shepherd,/' | tr '\n' ' '
  echo '* I ^shall not ^want.'
} > verses
"$PROGRAM" verses -s list -p tone > out
[ "$(grep -o Lord out | wc -l)" -eq 50000 ]
grep -qF '| shep-herd, *' out

# --unlisted reports every half-line that it passes over, and lists the words of the rest.
seq 25000 | sed 's/.*/& The Lord^—is my ^shepherd; * I ^shall not ^want&./' > verses
code=0
"$PROGRAM" verses -s list -p tone --unlisted > out 2> err || code=$?
[ "$code" = 1 ]
seq 25000 | sed 's/^/want/' | cmp - out
seq 25000 | sed 's/.*/point: verses:&: first half: a mark has to come just before its syllable/' |
  cmp - err

# A canticle with a flex in every verse, and then a verse with very many †s.
printf 'intonation: g a\nflex: c | ^c (a) ~a\n' >> tone
seq 25000 | sed 's/$/ The Lord is my ^shepherd † my ^Lord; * I ^shall not ^want./' > verses
"$PROGRAM" verses -s list -p tone --canticle > out
[ "$(grep -c '^  *g   a    c     | ^c   a$' out)" = 25000 ]
[ "$(grep -c '  The Lord is my | shep-herd †$' out)" = 25000 ]

{
  seq 50000 | sed 's/.*/my ^want& †/' | tr '\n' ' '
  echo '* I ^shall not ^want.'
} > verses
"$PROGRAM" verses -s list -p tone --unlisted > out
seq 50000 | sed 's/^/want/' | cmp - out

# One verse of very many words joined by dashes, each with an opening sign and a slash.
{
  seq 50000 | sed "s|.*|“ev/'ry—|" | tr -d '\n'
  echo "'^ev/'ry * I ^shall not ^want."
} > verses
"$PROGRAM" verses -s list -p tone --width 1 > out
[ "$(grep -c "^ *“ev'ry—\$" out)" = 49999 ]
grep -qF "| 'ev-'ry *" out

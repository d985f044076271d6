#!/bin/sh
# Runs the built program, $PROGRAM, on systems of a million landings, whose answers are easy to work
# out by hand.
set -eu

expect_count() {
  count=$(grep -cxF -- "$2" out || true)
  [ "$count" = "$1" ] || { echo "expected $1 of '$2', but got $count"; exit 1; }
}

# One river, with reaches of 1 km, a campsite every 10 km and a single rapid.
awk 'BEGIN {
  for (i = 1; i <= 1000000; i++) {
    printf "L%d > L%d, 1 km%s\n", i, i - 1, i == 654321 ? ", rapid 5" : ""
    if (i % 10 == 0) printf "L%d, camp\n", i
  }
}' > line

"$PROGRAM" trip line L1000000 L0 --day 25km > out
expect_count 1 '  downstream  1000000 km'
expect_count 1 '  campsites   99999'
expect_count 1 '  day 50000   20 km to L0'

"$PROGRAM" paths line > out
[ "$(wc -l < out)" -eq 1 ]

# A large map is checked as a small one is, and one that comes through a pipe reads the same.
expect_refusal() {
  { cat line; printf "$1"; } > wrong
  "$PROGRAM" paths wrong > out 2>&1 || [ $? -eq 2 ]
  expect_count 1 "river: wrong: $2"
}

cat line | "$PROGRAM" paths /dev/stdin | cmp - out
expect_refusal 'L9 > L7, 1 km\nSea, camp\n' 'line 1100001: this reach closes a loop'
expect_refusal 'Lake > Sea, 1 km\n' 'no water joins "L1" to "Lake"'
expect_refusal '\nL9, lodge' 'line 1100002: expected UPPER > LOWER, LENGTH or LANDING, camp'

# These take about a second. Walking their reaches, or even their campsites, would take minutes.
awk 'BEGIN { for (i = 0; i < 300000; i++) printf "L%d, L%d, 300000 km\n", i, i + 700000 }' > trips
timeout 30 "$PROGRAM" trips line < trips > out
expect_count 300000 '  upstream    700000 km'
expect_count 300000 '  hardest     class V rapid between L654321 and L654320'

# Nor does a time need a walk.
awk 'BEGIN { for (i = 0; i < 300000; i++) printf "L%d, L%d\n", i, i + 700000 }' > trips
timeout 30 "$PROGRAM" trips line --pace 6/2.5/1 < trips > out
expect_count 300000 '  time        280000 h'

# Answers and complaints come in the order of their lines, whichever core worked on them.
awk 'BEGIN { for (i = 1; i <= 100000; i++) printf "L%d, %s\n", i, i % 997 ? "L0" : "Sea" }' > trips
"$PROGRAM" trips line < trips > out 2>&1 || [ $? -eq 2 ]
grep '^[Lr]' out > headings
awk '{
  if ($2 == "L0") print "L" NR " to L0"
  else print "river: line " NR ": the map has no landing named \"Sea\""
}' trips | cmp - headings

# These few lines ask for more text than is held at once.
awk 'BEGIN { for (i = 0; i < 9; i++) print "L1000000, L0, 10 km\nL1" }' > trips
"$PROGRAM" trips line < trips > out 2>&1 || [ $? -eq 2 ]
expect_count 9 '  day 100000  10 km to L0'
expect_count 1 'river: line 18: expected FROM, TO[, LIMIT[, first LIMIT]][, pace 6/2.5/1]'
[ "$(wc -l < out)" -eq 900108 ]

# A large map is read again if it's saved while trips is open, and no line is lost.
cp line saved
sed 's/rapid 5/rapid 6/' line > new
awk 'BEGIN { for (i = 0; i < 100000; i++) print "L0, L1000000" }' > trips
{ cat trips; mv new saved; cat trips; } | timeout 30 "$PROGRAM" trips saved > out
expect_count 200000 'L0 to L1000000'
[ "$(tail -n 1100000 out | grep -c 'class VI rapid')" -eq 100000 ]

# Even days past a million campsites take under a second, however many days there are.
awk 'BEGIN {
  for (i = 1; i <= 1000000; i++) printf "L%d > L%d, 1 km, portage 100 m\nL%d, camp\n", i, i - 1, i
}' > camps

timeout 10 "$PROGRAM" trip camps L1000000 L0 --day 15min --pace 6/2.5/1 > out
expect_count 1 '  day 1000000 1 km to L0, 15 min'

timeout 10 "$PROGRAM" trip camps L1000000 L0 --day 24h --pace 6/2.5/1 > out
expect_count 1 '  day 10417   64 km to L0, 16 h'

timeout 10 "$PROGRAM" trip camps L0 L1000000 --day 400000km --pace 29.9/0.1/29.3 > out
expect_count 1 '  day 2       333334 km to L666668, 3001143 h 40 min'
expect_count 1 '  day 3       333332 km to L1000000, 3001125 h 40 min'

timeout 10 "$PROGRAM" trip camps L1000000 L0 --day 14min --pace 6/2.5/1 > out || [ $? -eq 1 ]
[ "$(grep -c '^  too far     1 km from .*, 15 min$' out)" -eq 1000000 ]

# So do plans with a first limit, whether it's the shorter or the longer.
timeout 10 "$PROGRAM" trip camps L1000000 L0 --day 24h --first 1km --pace 6/2.5/1 > out
expect_count 1 '  day 1       1 km to L999999, 15 min'
expect_count 1 '  day 10418   63 km to L0, 15 h 45 min'

timeout 10 "$PROGRAM" trip camps L1000000 L0 --day 14min --first 24h --pace 6/2.5/1 > out ||
  [ $? -eq 1 ]
[ "$(grep -c '^  too far ' out)" -eq 1000000 ]

echo 'L1000000, L0, 1 km, first 400000 km' | timeout 10 "$PROGRAM" trips camps > out
expect_count 1 '  day 1       1 km to L999999'
expect_count 1 '  day 1000000 1 km to L0'

# A system that forks at every landing has the most paths on one trip. Each trip here goes from a
# source on one side, through the mouth, to a source on the other.
awk 'BEGIN {
  for (i = 2; i < 1048576; i++) printf "L%d > L%d, 1 km, portage 10 m\nL%d, camp\n", i, i / 2, i
}' > forks

awk 'BEGIN { for (i = 0; i < 100000; i++) printf "L%d, L%d, 10 km\n", 524288 + i, 1048575 - i }' > trips
timeout 30 "$PROGRAM" trips forks < trips > out
expect_count 100000 '  downstream  19 km'
expect_count 100000 '  upstream    19 km'
expect_count 100000 '  carried     0.38 km'
expect_count 100000 '  campsites   36'

"$PROGRAM" paths forks > out
[ "$(wc -l < out)" -eq 524288 ]

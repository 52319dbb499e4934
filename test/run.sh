#!/bin/sh
# Plays the built program, $PROGRAM, through a pipe.
set -e

expect_line() {
  grep -qxF -- "$1" out || { echo "expected the line '$1' in:"; tail -n 40 out; exit 1; }
}

# The first breakfast, with one action that's blocked and one that would spill.
"$PROGRAM" > out <<MOVES
ana take water
ana fill
ben left
ana put in
ana take kettle
ana boil
ben in
ben take oats
ana left
ana in
ben out
ben put right
ben take bag
ana stir
ana put right
ana take oats
ana eat
ana put left
ben put in
ben take oats
ben eat
MOVES
expect_line "Refused: the bag would be in the way."
expect_line "Refused: that would spill the kettle."
expect_line "Breakfast is over in 19 moves, and nothing was spilled. That's par."

# A long sitting, a huge line, and an undo of the whole of it.
{
  awk 'BEGIN { for (i = 0; i < 10000; i++) print "ben in\nben out" }'
  head -c 10000000 /dev/zero | tr '\0' x
  printf '\nhint\nundo 20000\n'
} | "$PROGRAM" | tail -n 40 > out
expect_line "I don't know that one. Type help to see the commands."
expect_line "Try: ana take water"
expect_line "Took back 20,000 moves."

# A long sitting in a breakfast that was lost on its sixth move.
{
  printf 'ana take kettle\nana put right\nben take mug\nana in\nana take bag\n'
  awk 'BEGIN { for (i = 0; i < 50000; i++) print "ben put left\nben take mug" }'
  printf 'undo 100000\nhint\n'
} | "$PROGRAM" 2 | tail -n 40 > out
expect_line "This breakfast can't be finished from here. Type undo 100000 or restart."
grep -q "^I know a way to finish from here" out

# A long sitting far from the shortest way. The number to undo has to be one that can be typed.
{
  printf 'ana take kettle\nana in\n'
  awk 'BEGIN { for (i = 0; i < 1000; i++) print "ana put out\nana take kettle" }'
  printf 'ben take mug\nhint\nundo 2002\nhint\n'
} | "$PROGRAM" 2 | tail -n 40 > out
expect_line "Shorter: undo 2002, and I know a way from there in 18 moves."
expect_line "I know a way to finish from here in 18 moves."

# A line of ten million commas, and then a hundred lines that each have the most actions.
{
  head -c 10000000 /dev/zero | tr '\0' ,
  awk 'BEGIN { for (i = 0; i < 1000; i++) printf "%sben in, ben out", i % 10 ? ", " : "\n" }'
  printf '\nundo\n'
} | "$PROGRAM" > out
expect_line "Nothing was played: a line takes 20 actions at most."
expect_line "First Light: 0 of 5 tasks done, in 1,999 moves (par 19)"

# Breakfast on the Cliff

This is a balance puzzle for the terminal. Ana and Ben wake on a platform that hangs from a cliff,
with the stove, water and oats in its corners. You shuffle them about and pass things between them
to make breakfast, and every weight that moves tilts the floor. Cooking needs the floor within 2° of
level, eating needs it within 5°, and nothing may spill. There are five breakfasts to make.

## Playing a breakfast
With `stet` installed, build the game and start it from this folder:

    stet build
    tmp/main

It shows the first breakfast, and waits for you to type a line. Here `>` marks what you type, and
isn't part of it. Ask for a hint, and then play three actions:

    > hint
    Try: ana take water
    I know a way to finish from here in 19 moves.

    > ana take water, ana fill, ben right
    Ana takes the water.
    Ana fills the kettle, and doesn't lose a drop.
    Ben shuffles right.

    First Light: 1 of 5 tasks done, in 3 moves (par 19)
    ######################### the wall (in) ##########################
    +------------+------------+------------+------------+------------+
    | oats 2     |            |            |            |            |
    |            |            |            |            |            |
    +------------+------------+------------+------------+------------+
    | bag 4      |            | BEN 8      | kettle~ 3  | ANA 6      |
    |            |            |            |            | +water 1   |
    +------------+------------+------------+------------+------------+
    | mug 1      |            |            |            | stove 2    |
    | >>>        |            |            |            |            |
    +------------+------------+------------+------------+------------+
    ......................... the drop (out) .........................
    Tilt:        left ............==|==....O....... right  7° right
                   in ............==|O=............ out    1° out
    Would slide: mug right
    Can spill:   kettle past 8°
    Next task:   Boil the kettle (type: ana boil, or ben boil)
                 Hold the kettle next to the stove, within 2° (too steep now).

The numbers are weights, and each unit tips the floor 1° for every square that it is from the
middle. A `+` marks what a climber holds, and a `~` marks what can spill. Arrows mark what will
slide after your next action unless you stop it. One more step would be too much for the kettle:

    > ben out
    Refused: that would spill the kettle.
    The tilt would be 7° right and 9° out.

These five lines take back Ben's shuffle, and then do the other four tasks:

    > undo
    > ana put in, ana take kettle, ana boil
    > ben in, ben take oats, ana left, ben out, ben put right, ben take bag, ana stir
    > ana put right, ana take oats, ana eat
    > ana put left, ben put in, ben take oats, ben eat

Each gets a reply with a new screen, and the last reply ends:

    Breakfast is over in 19 moves, and nothing was spilled. That's par.
    Type next for tomorrow's breakfast.

Par is the length of the route that comes with each breakfast, and it can be beaten in the last two.
To start with another breakfast, give its number, as in `tmp/main 3`.

## Commands
Either climber can do any action.

| Type | To |
|-|-|
| `ana left`, `right`, `in` or `out` | shuffle a square |
| `ana take kettle`, `ana put left`, `ana pass` | handle a thing on one of the four squares around her |
| `ana fill`, `boil`, `stir`, `brew`, `eat` or `drink` | do the next task |
| `hint`, `hint 3` | see the next move, or several, and the count of moves in a way to finish |
| `undo`, `undo 3`, `restart` | take back a move, several or all of them |
| `list`, `play 2`, `next` | choose a breakfast, at any time |
| `look`, `help`, `quit` | see the platform, see the rules, or stop |

Up to 20 actions can share a line, and each is one move. A line stops at a refused action, or before
any action but its first that would let something slide. The moves before that stand, and the reply
lists the rest after "Not played:", so that you can type them again.

A hint's way may be far from the shortest, so the hint also tells you when an undo would save a lot.
If a breakfast can no longer be finished, every screen and `hint` say so, and tell you how far to
undo.

Nothing is saved. `next`, `play` and `restart` drop the breakfast in progress without asking, and
`undo` doesn't bring it back.

## How the game finds a way
After each move, the game tries every sequence of up to four moves, in case one finishes or joins
par's route. Failing that, it searches the most promising positions first. If it runs out of them,
the breakfast is lost. It gives up after 100,000 positions, and then `hint` says that it can't tell.

## What's proved
`stet prove --thorough` proves these rules for every position:

- The tilt is the exact sum of weight times position, counting what's held and what's been eaten.
- An action is accepted exactly when it can be done and would spill nothing. It then has just its
  own effect, followed by any slides. A task can only be done in its turn, by the right climber,
  with its things at hand and the floor level enough.
- A refusal for a spill lists just what would spill. It blames slides only if something wouldn't
  spill without them.
- Nobody shares a square, holds two things or reaches more than one square. No weight appears or
  vanishes.
- A slide is predicted exactly when a thing is on the floor, the tilt is past its limit and the
  square downhill is free. It happens exactly when it was predicted before the action, and still is
  when its turn comes.
- An accepted action is one move. A refusal, a mistyped line, `look`, `hint`, `list` and `help`
  change nothing. `undo`, `restart`, `play` and `next` go just where they're asked to, or change
  nothing if there's no such place.
- A line's actions play as they would one to a line, and it stops only as described above.
- Every breakfast can be finished from its start.
- A way that the game knows finishes the breakfast with no refusal, and its first move leaves a
  shorter one.
- A breakfast that counts as lost can't be finished. You count as stuck exactly when a task is left
  and every action would be refused.
- When the game knows no way, it counts the fewest undos that reach one. When it knows a way, it has
  a shorter one to offer exactly when an undo would save 10 moves or more. That undo lands on the
  promised count, and no other does better.

The proofs cover what the game does and knows, from when a line has been read as a command until
the reply is put into words. They take the weights, each thing's limits and what each task needs
from the game's own tables. They don't rule out a crash or a slow reply.

## What's only tested or measured
`stet test --thorough --scripts` runs the tests, which cover the rest:

- The tables' numbers are compared with a separate, plain model of the rules, on random walks and on
  2,000 scattered layouts.
- Screens, spills, slides, hints, warnings and the replies to lines are read back from their text in
  random play, to see that you're told what really happened.
- The other replies, the reading of commands and the breakfast above are tested by example. The
  width of what's printed is tested on random input too.
- Hints are compared with par's route, and with a plain search of four moves.

Building the game plays each route, which checks that its start has no overlaps or spills, and that
there's enough to pour and swallow.

The game's speed, and how often it can't tell, are only measured, by `slow/random_play.py tmp/main`.
A search that always gave up would satisfy the proofs, but in about 200,000 random positions this
one never did. A move takes a millisecond or two on average, and the slowest take up to roughly a
tenth of a second, depending on the machine and its load. Each move has its own search, so the
slowest known line of 20 takes a second or two. One whose searches all gave up would take longer.

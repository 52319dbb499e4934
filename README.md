# Breakfast on the Cliff

A balance puzzle for the terminal. Ana and Ben wake on a platform that hangs from a cliff, with the
stove, water and oats in its corners. Shuffle them about and pass things between them to make
breakfast. The floor tilts both along the wall and out from it, and any weight that moves shifts
it. Cooking needs the floor within 2°, eating within 5°, and nothing may spill. There are five
breakfasts.

    stet build
    tmp/main        # or tmp/main 3, to start with the third breakfast

Type a command on each line. After `ana take water`, `ana fill` and `ben right`, you see:

    First Light: 1 of 5 tasks done, in 3 moves (par 19)
    ######################### the wall (in) ##########################
    +------------+------------+------------+------------+------------+
    | oats 2     |            |            |            |            |
    |            |            |            |            |            |
    +------------+------------+------------+------------+------------+
    | bag 4      |            | BEN 8      | kettle~ 3  | ANA 6      |
    |            |            |            |            | +water 1   |
    +------------+------------+------------+------------+------------+
    | mug 1      |            |            |            | stove 2    |
    | >>>        |            |            |            |            |
    +------------+------------+------------+------------+------------+
    ......................... the drop (out) .........................
    Tilt:        left ............==|==....O....... right  7° right
                   in ............==|O=............ out    1° out
    Would slide: mug right
    Can spill:   kettle past 8°
    Next task:   Boil the kettle (type: ana boil, or ben boil)
                 Hold the kettle next to the stove, within 2° (too steep now).

The numbers are weights, and each unit tips the floor 1° for every square that it is from the
middle. `~` marks what can spill, and arrows mark what will slide after your next action unless you
stop it. Now `ben out` would be too much for the kettle:

    Refused: that would spill the kettle.
    The tilt would be 7° right and 9° out.

A refusal only names slides if something would spill that wouldn't without them.

| Type | To |
|-|-|
| `ana left`, `right`, `in` or `out` | shuffle a square. Either climber can do any of these actions |
| `ana take kettle`, `ana put left`, `ana pass` | handle a thing on one of the four squares around her |
| `ana fill`, `boil`, `stir`, `brew`, `eat` or `drink` | do the next task |
| `ana take water, ana fill, ana put in` | play up to 20 actions in turn |
| `hint`, `hint 3` | see the next move, or several, of a way to finish from here |
| `undo`, `undo 3`, `restart` | get out of trouble |
| `list`, `play 2`, `next` | choose a breakfast |
| `look`, `help`, `quit` | see the platform, see the rules, or stop |

`next`, `play` and `restart` drop the breakfast in progress without asking, and `undo` doesn't bring
it back.

## Several actions on one line
Commas separate the actions, and each is one move, so `undo` takes back just the last. You're told
what each did, and then get one screen. If a line has more than 20 parts, or one that isn't an
action, nothing is played.

A line stops at a refused action, and the moves before it stand. Nothing slides unless a screen has
warned of it, so a line also stops before any action but its first that would let something slide.
Here's `ana take water, ana fill, ben right, ana put in, ana take kettle`:

    Ana takes the water.
    Ana fills the kettle, and doesn't lose a drop.
    Ben shuffles right.
    Stopped to warn you: the next action would slide the mug right.
    Not played: ana put in, ana take kettle

The screen follows, with its warning. To let the mug slide, type the rest again. What wasn't played
is always on one line, however long, so you can paste it back.

## Hints and warnings
After each move, the game looks for a way to finish, and `hint` shows the one that it found:

    Try: ana take water
    I know a way to finish from here in 19 moves.

It tries every sequence of up to four moves, in case one finishes or joins par's route. Failing
that, it searches the most promising positions first, so its way may be far from the shortest. If
`undo` can reach a position whose count is at least 10 less, the hint ends with the smallest such
count, and the fewest undos that reach it:

    Shorter: undo 2, and I know a way from there in 18 moves.

If the search runs out of positions, every screen says so:

    This breakfast can't be finished from here. Type undo 2 or restart.

**The search gives up once it has seen more than 100,000 positions.** The screen then adds nothing,
and `hint` says that it can't tell. Reaching that limit takes about 0.15 s. In 200,000 positions of
random play it was never reached, and a move took 1 ms on average and 27 ms at most. To measure that
again, run `slow/random_play.py tmp/main`.

The limit of one second is for each move on a line, since each has its own search, and for each
other reply. The slowest line of 20 that was found, by steering for the slowest moves, took about
0.9 s in all. One whose searches all reached their limit would take about 3 s.

## What's proved
- The tilt is the exact sum of weight times position, counting what's held and what's been eaten.
- Until breakfast is over, an action is accepted exactly when it can be done and would spill nothing.
  It can be done if nothing is in its way or out of reach, and the climbers' hands are full or free
  as it needs. It then has exactly its own effect, followed by any slides.
- A task also has to be the next one, done by the right climber with the right things at hand, and
  the floor has to be within 2° for cooking or 5° for eating and drinking.
- No accepted action tilts a thing past the point where it spills, either before the slides or after
  them. An action is refused as a spill exactly when it could be done but would spill something. The
  refusal lists all that would spill, and nothing else.
- If all of that would spill before any slide, the refusal is about the floor as it would be then,
  with nothing slid. Otherwise it's about the floor after the slides.
- No square has two occupants, and nobody holds two things. Only the climber who acts moves, by a
  square at most. No weight appears or vanishes.
- A thing is predicted to slide exactly when it's on the floor, the tilt is past its limit and the
  square downhill is free. Things slide one at a time. Each slides exactly when that same slide was
  predicted before the action, and still is when its turn comes. Otherwise a thing only moves if the
  climber who acts carries it, or handles it within arm's reach.
- A refused action, a mistyped line, `look`, `hint`, `list` and `help` change nothing. An accepted
  action is one more move. Every command but `quit` gets a reply.
- `undo` goes back exactly as many moves as it's asked to, or changes nothing if fewer were made.
  `restart` goes back to the start. `play` and `next` begin the breakfast that's asked for, or change
  nothing if there's no such one.
- A line's actions are played in order, and each leaves the same platform, hint and moves to undo as
  it would on a line of its own. Only its first action can let anything slide. It stops early only at
  an action that's refused, or at one after the first that would let something slide.
- You count as stuck exactly when there's a task left and every action would be refused.
- Every breakfast can be finished from its start. Each has a route, which is played through the
  real rules as the program is built.
- When the game knows a way, that way finishes the breakfast and none of its moves is refused.
  Making its first move leaves the game knowing a shorter one.
- When the game counts a breakfast as lost, no sequence of moves finishes it, however long.
- When the game knows no way, its count of moves to undo is the fewest that reach a position where it
  knows one.
- When it knows a way, it has a shorter one to offer exactly when an undo would cut the count by 10
  or more. The undo that it offers lands on the count that it promises. No undo reaches a smaller
  count, and fewer undos don't reach the same one.

The proofs begin once a line has been read as a command, and stop before anything is put into words
or drawn. So they cover what the game does and knows, but that you're told it is only tested. They
take the weights, each thing's limits and what each task is done with from the game's own tables.
They don't rule out a crash or a slow reply.

## What's only tested
- The numbers in those tables. Every action is compared with a separate, plain model that has its
  own, on walks from each route and on 2,000 scattered layouts.
- The screen. On those layouts it's read back from its text: the weights add up to the tilt, and
  the slide warnings, arrows, spill limits, gauges and next task are right.
- The words. A refusal for a spill is read back for every combination of things that can spill, and
  so is each report of a slide. The help's rule for slides is read back and held against the game.
  The other refusals and the rest of the help are tested by example.
- That in random sittings nothing changes unseen, and nothing slides unless the last screen warned
  of it.
- That a line's reply tells each move, why it stopped and every action that wasn't played. On random
  lines, it's compared with the replies to the same actions typed one to a line, and what follows
  "Not played:" is read back as a command.
- That the screen and `hint` print what the game knows: the way and its count, the warning, the
  number to undo, the "Shorter" line, and that you're stuck.
- That the game can nearly always tell. A search that always gave up would satisfy the proofs. How
  often it does, and how long a reply takes, are measured by the script above.
- That hints from a start play par's route, and that a count is no worse than any four moves give by
  finishing or by joining that route. It's compared with a plain search on random walks.
- That no line is wider than 80 columns, including those of `--help`, apart from "Not played".
- Reading commands and the command line, including turning down a line that has more than 20 parts,
  or a part that isn't an action.

## What's checked as it's built or run
- That a starting arrangement has no overlaps or spills is checked as the program is built.
- That there's enough to pour or swallow is checked at each task. Every way through a breakfast does
  the same tasks in the same order as its route, so a shortage would stop the build.

Par is the length of the known route. It can be beaten in the last two breakfasts.

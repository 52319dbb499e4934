# Breakfast on the Cliff

A balance puzzle for the terminal. Ana and Ben wake on a platform that hangs from a cliff, with the
stove, water and oats in its corners. Shuffle them about and pass things between them to make
breakfast. Every action shifts the tilt, both along the wall and out from it. Cooking needs the
floor within 2°, eating within 5°, and nothing may spill. There are five breakfasts.

    stet build
    tmp/main        # or tmp/main 3, to start with the third breakfast

Type one command to a line. After `ana take water`, `ana fill` and `ben right`, you see:

    First Light: 1 of 5 tasks done, in 3 moves (par 19)
    ######################### the wall (in) ##########################
    +------------+------------+------------+------------+------------+
    | oats 2     |            |            |            |            |
    |            |            |            |            |            |
    +------------+------------+------------+------------+------------+
    | bag 4      |            | BEN 8      | kettle~ 3  | ANA 6      |
    |            |            |            |            | +water 1   |
    +------------+------------+------------+------------+------------+
    | mug 1      |            |            |            | stove 2    |
    | >>>        |            |            |            |            |
    +------------+------------+------------+------------+------------+
    ......................... the drop (out) .........................
    Tilt:        left ............==|==....O....... right  7° right
                   in ............==|O=............ out    1° out
    Would slide: mug right
    Can spill:   kettle past 8°
    Next task:   Boil the kettle (type: ana boil, or ben boil)
                 Hold the kettle next to the stove, within 2° (too steep now).

The numbers are weights, and each unit tips the floor 1° for every square that it is from the
middle. `~` marks what can spill, and arrows mark what will slide after your next action unless you
stop it. Now `ben out` would be too much for the kettle:

    Refused: that would spill the kettle.
    The tilt would be 7° right and 9° out.

| Type | To |
|-|-|
| `ana left`, `right`, `in` or `out` | shuffle a square. Either climber can do any of these actions |
| `ana take kettle`, `ana put left`, `ana pass` | handle a thing on one of the four squares around her |
| `ana fill`, `boil`, `stir`, `brew`, `eat` or `drink` | do the next task |
| `undo`, `undo 3`, `restart`, `hint` | get out of trouble |
| `list`, `play 2`, `next` | choose a breakfast |
| `look`, `help`, `quit` | see the platform, see the rules in full, or stop |

## What's proved
- The tilt is the exact sum of weight times position, counting what's held and what's been eaten.
- No accepted action leaves a thing tilted past the point where it spills. A refusal for a spill
  lists exactly the things that would spill in the arrangement that it reports.
- No square has two occupants, and nobody holds two things. Only the climber who acts moves, by a
  square at most. No weight appears or vanishes.
- A thing only changes place if that climber handles it within arm's reach, or if it slides to the
  square that was predicted before the action.
- A task only counts if it's the next one, is done by the right climber with the right things at
  hand, and the floor is within 2° for cooking or 5° for eating and drinking.
- Every breakfast can be finished from its start. Each has a route, which is played through the
  real rules as the program is built.

## What's only tested
- That every fair action is accepted and has the right effect, and which things slide and where to.
  These are compared with a separate, plain model of the rules.
- Reading commands, the screen, the wording of refusals, undo and hints.

That a starting arrangement has no overlaps or spills is checked as the program is built. Par is
the length of the known route, which may not be the shortest.

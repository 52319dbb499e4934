# Notes

## Rules that must always hold
1. The tilt is exactly what the weights and their positions make it, counting what we're holding.
2. Nothing ever spills. An action that would spill something is refused, I'm told all that would
   have spilled once any slides were over, and nothing changes.
3. Nobody takes, puts, passes or pours beyond arm's reach, holds two things, or shares a square.
   No weight appears or vanishes.
4. A task only counts when it's the next one and the floor is level enough, and cooking needs a
   more level floor than eating.
5. Nothing slides unless I was warned first.
6. Every breakfast can be finished from its starting arrangement.
7. Once `hint` says that it knows a way, following its hints is never refused, and finishes within
   the count that it gave.
8. I'm never told that a breakfast can't be finished when it can.
9. An undo that the game advises always lands where the breakfast can be finished. If the breakfast
   is lost, or the game can't tell, it's the fewest undos that reach a way that `hint` knows.
10. The moves that a line makes leave the platform, the count of moves, the hint and `undo` just as
    if I'd typed those moves one to a line.
11. Every action on a line is either played, in its order, or listed after "Not played:". That list
    is in order, on one line however wide, and in a form that I can type back.
12. A hint that knows a way, with or without a number, ends with the "Shorter" line exactly when an
    undo would cut its count by 10 or more. The line gives the smallest count that `undo` can reach,
    and the fewest undos that reach it. After those undos, `hint` gives that count.
13. A refusal names slides only when something would spill that wouldn't have without them. It then
    names every slide, and gives the tilt after them. Otherwise it gives the tilt before any slide.

## Other rules that a player would notice

### The platform
- An action needn't shift both directions of tilt. A limit applies to each direction separately, and
  a tilt that equals it is allowed.
- A task's limit is on the tilt before the task. Filling the kettle counts as cooking, and drinking
  counts as eating.
- Only a thing with water, tea or porridge in it can spill, and it does so whether or not it's held.
- The stove has to be on the floor to be used. What's poured into may be in the partner's hands.
- A climber can take a thing from their partner's hands, which is the same as being passed it.
- A thing slides one square down the steeper tilt, or along the wall if the two are equal. The rim
  stops it, so nothing falls off. It doesn't slide yet if the action changed which way it would go.
- Things slide one at a time, in the order stove, water, kettle, oats, mug, bag, and each slide
  counts toward the tilt for the next. A slide is allowed, unless it would spill something.
- Once a breakfast is finished, actions are refused. None is refused for losing the breakfast, and
  losing it doesn't stop a line.

### Lines
- If a line with commas has more than 20 parts, or else one that isn't an action, nothing is played
  and I'm told why.
- A line's reply tells each move, then why it stopped and what's left, if it did stop. One screen
  follows if a move was made.
- A stop before a slide isn't a refusal, and the reply says what would slide.
- Capitals don't matter, `up` and `down` mean `in` and `out`, and an empty line is `look`.

### Hints and warnings
- From a breakfast's start, the hint's way is par's route. If four moves or fewer would finish, its
  count is the fewest. If four or fewer would reach par's route, it's at most those plus the rest of
  the route.
- If every action would be refused, the screen says that I'm stuck, in place of saying that the
  breakfast can't be finished.
- When the game can't tell whether there's a way, the screen adds nothing. That may happen in at
  most 1 in 10,000 positions of random play.

### Replies
- Every command but `quit` gets a reply, and the same lines always get the same replies. After
  `undo`, the hint is what it was at that move.
- Each move on a line takes a second at most, and so does each other reply, however long the game.
  Ordinary moves feel instant.
- Where a refusal or a line's warning lists three things or more, it uses commas, with "and" alone
  before the last.
- No line is wider than 80 columns. A longer sentence or list of warnings goes on to the next line.
  The exceptions are rule 11's list, and the complaint about an unknown option, which quotes it
  whole.

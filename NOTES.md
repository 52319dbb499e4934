# Notes

## Open questions about the spec
None.

## Rules that must always hold
1. The tilt is exactly what the weights and their positions make it, counting what we're holding.
2. Nothing ever spills. An action that would spill something is refused, I'm told what it would
   have spilled, and nothing changes.
3. Nobody takes, puts, passes or pours beyond arm's reach, holds two things, or shares a square.
   No weight appears or vanishes.
4. A task only counts when it's the next one and the floor is level enough, and cooking needs a
   more level floor than eating.
5. Nothing slides unless I was warned first.
6. Every breakfast can be finished from its starting arrangement.
7. Once `hint` says that it knows a way, following its hints is never refused, and finishes within
   the count that it gave.
8. I'm never told that a breakfast can't be finished when it can.
9. An undo that the game advises always lands where the breakfast can be finished.
10. The moves that a line makes leave the platform, the count of moves, the hint and `undo` just as
    if I'd typed those moves one to a line.
11. Every action on a line is either played, in its order, or I'm told that it wasn't. What follows
    "Not played:" on its line is every action that wasn't, in order, in a form that I can type back.
12. I get the "Shorter" line exactly when an undo would cut the hint's count by 10 or more. After
    the undo that it advises, `hint` gives the count that it promised.
13. A refusal names slides only when something would spill that wouldn't have without them.

## Other rules that a player would notice
- There are five breakfasts, each with its own starting arrangement and list of tasks.
- The tilt has two directions, and an action needn't shift both.
- "Would slide" is a warning, and the thing really slides after the next action unless that action
  stops it. A slide is allowed, unless the weight that it shifts would spill something.
- A limit applies to each direction of tilt separately, and a tilt that equals it is allowed.
- A task's limit is on the tilt before the task. Filling the kettle counts as cooking, and drinking
  counts as eating.
- Only a thing with water, tea or porridge in it can spill, and it does so whether or not it's held.
- The stove has to be on the floor to be used. What's poured into may be in the partner's hands.
- A climber can take a thing from their partner's hands, which is the same as being passed it.
- A thing slides one square down the steeper tilt, or along the wall if the two are equal. The rim,
  a climber or another thing stops it, so nothing falls off. It doesn't slide yet if the action
  changed which way it would go.
- Things slide one at a time, in the order stove, water, kettle, oats, mug, bag, and each slide
  counts toward the tilt for the next.
- A refused action isn't a move, and nothing slides after it.
- A refusal names all that would spill once the slides were over. If all of that would spill before
  any slide, it gives the tilt before them. Otherwise it gives the tilt after them, and names each.
- Commas separate up to 20 actions on a line, and each is one move. If there are more parts than
  that, or else one that isn't an action, nothing is played and I'm told why.
- A line stops at a refused action, but not for losing the breakfast. It also stops before any
  action but its first that would let something slide, since a screen's warning is only for the next
  action. That isn't a refusal: the reply says what would slide, and the action can be typed again.
- A line's reply tells each move, then why it stopped and what wasn't played, if it did stop. One
  screen follows if a move was made.
- Where a refusal or a line's warning lists three things or more, it uses commas, with "and" alone
  before the last.
- When `hint` knows a way, it names the first move, or the first few for `hint 3`, and counts the
  whole way. Making that move makes the count smaller. From a breakfast's start, it's par's route.
- The way needn't be the shortest. But if four moves or fewer would finish, the count is the fewest,
  and if four or fewer would reach par's route, it's at most those plus the rest of the route.
- The "Shorter" line ends a hint that knows a way, with or without a number. It gives the smallest
  count at any position that `undo` can reach, and the fewest undos that reach that count.
- When a breakfast can't be finished, every screen and `hint` say so, and advise the fewest undos
  that reach a position where `hint` knows a way. If every action would be refused, the screen says
  that I'm stuck instead. No action is refused for losing the breakfast.
- When the game can't tell, the screen adds nothing, and `hint` says so and advises the same undo.
  That may happen in at most 1 in 10,000 positions of random play.
- Each move on a line takes a second at most, and so does each other reply, however long the game.
  Ordinary moves feel instant.
- The same lines always get the same replies. A hint changes no later reply, and after `undo` the
  hint is what it was at that move.
- Once a breakfast is finished, actions are refused. Any breakfast can be chosen at any time, and
  nothing is saved. `next`, `play` and `restart` drop a breakfast without asking, and `undo` doesn't
  bring it back.
- No line is wider than 80 columns. A longer sentence or list of warnings goes on to the next line.
  The two exceptions are "Not played:" with its whole list, and the complaint about an unknown
  option, which quotes it whole.
- Capitals don't matter, `up` and `down` mean `in` and `out`, and an empty line is `look`.

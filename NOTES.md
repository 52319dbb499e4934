# Notes

## Open questions about the spec
- **What does "would slide" mean?** It's taken as a warning. The thing is shown as about to slide,
  and it slides after the next action unless that action stops it. A slide isn't a spill, so it's
  allowed, unless the weight that it shifts would spill something.
- **Does "each action shifts the balance in two directions" mean both at once?** It's taken to mean
  that the tilt has two directions. Weight goes a square at a time, so an action changes just one of
  them, apart from any slide that follows. Boiling, eating and drinking change neither.
- **Should the player be told as soon as a breakfast can't be finished?** They're only told once
  every action would be refused, and until then `hint` says that their way may work. Knowing sooner
  takes a search of up to hundreds of millions of positions.
- **How many breakfasts are there?** "Every breakfast" is taken to mean a few, each with its own
  starting arrangement and list of tasks.
- **Should par be the fewest moves possible?** It's the length of the route that `hint` knows. That's
  the fewest for the first three breakfasts, but the fourth can be done in 24 (par 26) and the fifth
  in 33 (par 34). With those routes, which are in game.tests, nobody could beat par.

## Rules that must always hold
1. The tilt is exactly what the weights and their positions make it, counting what we're holding.
2. Nothing ever spills. An action that would spill something is refused, I'm told what it would
   have spilled, and nothing changes.
3. Nobody takes, puts, passes or pours beyond arm's reach, holds two things, or shares a square.
   No weight appears or vanishes.
4. A task only counts when it's the next one and the floor is level enough, and cooking needs a
   more level floor than eating.
5. Nothing slides unless I was warned first.
6. Every breakfast can be finished from its starting arrangement.

## Other rules that a player would notice
- A limit applies to each direction of tilt separately, and a tilt that equals it is allowed.
- A task's limit is on the tilt before the task. Filling the kettle counts as cooking, and drinking
  counts as eating.
- Only a thing with water, tea or porridge in it can spill, and it does so whether or not it's held.
- The stove has to be on the floor to be used. What's poured into may be in the partner's hands.
- A climber can take a thing from their partner's hands, which is the same as being passed it.
- A thing slides one square down the steeper tilt, or along the wall if the two are equal. The rim,
  a climber or another thing stops it, so nothing falls off. It doesn't slide yet if the action
  changed which way it would go.
- Things slide one at a time, in the order stove, water, kettle, oats, mug, bag, and each slide
  counts toward the tilt for the next.
- A refused action isn't a move, and nothing slides after it.
- A player can get stuck, and `undo` or `restart` is the way out. When every action would be
  refused, the screen and `hint` say so. `hint` only knows one route, and says how many moves to undo
  to rejoin it.
- Once a breakfast is finished, actions are refused. Any breakfast can be chosen at any time, and
  nothing is saved.
- No line is wider than 80 columns. A longer sentence or list of warnings goes on to the next line.
  The one exception is the complaint about an unknown option, which quotes it whole.
- Capitals don't matter, `up` and `down` mean `in` and `out`, and an empty line is `look`.

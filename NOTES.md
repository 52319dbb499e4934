# Notes

## Open questions about the spec
- **What does "would slide" mean?** It's taken as a warning. The thing is shown as about to slide,
  and it slides after the next action unless that action stops it. A slide isn't a spill, so it's
  allowed, unless the weight that it shifts would spill something.
- **How many breakfasts are there?** "Every breakfast" is taken to mean a few, each with its own
  starting arrangement and list of tasks.

## Rules that must always hold
1. The tilt is exactly what the weights and their positions make it, counting what we're holding.
2. Nothing ever spills. An action that would spill something is refused, I'm told what it would
   have spilled, and nothing changes.
3. Nobody takes, puts, passes or pours beyond arm's reach, holds two things, or shares a square.
   No weight appears or vanishes.
4. A task only counts when it's the next one and the floor is level enough, and cooking needs a
   more level floor than eating.
5. Nothing slides unless I was warned first.
6. Every breakfast can be finished from its starting arrangement.

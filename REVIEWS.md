# Reviews

## 2027-01-07, at b0410bb
**No bug was found.**

### What was tried
- 10,500 random lines of 1 to 20 actions, making 54,000 moves over all five breakfasts. A separate
  model agreed on every position and tilt, on where each line stopped, and on what was lost or stuck.
  Replies, screens and hints matched the same moves typed one to a line, and fit in 80 columns.
- Following the hints to the end from 957 of those positions, and then undoing them. In each lost
  position, the advised undo was the fewest that reached a known way.
- Empty parts, commands as parts, a 20th and a 21st part, and an action after the finish.
- Tabs, CR LF, a byte-order mark, NUL, invalid UTF-8, no final newline, zero, negative and huge
  counts, bad arguments, a folder as input, and the program piped into itself.
- `slow/random_play.py`: the game could always tell, and no move took over 24 ms.
- A hunt for the search's limit of 100,000 positions, in the model: 2.5 million random positions,
  and then hill climbing. The largest search found was about 53,000. The hunt wasn't exhaustive.

### For the owner to decide
1. **A line can come close to the one-second rule.** The slowest found took 0.85 s, so a slightly
   slower machine would break the rule. A player is unlikely to meet it. In breakfast 5, type these
   one to a line:

       ana take stove, ana left, ana put left, ana in, ana take kettle, ana out, ana right,
       ana put right, ana take bag, ben take oats, ben right, ben put out, ben left, ana in,
       ana put out, ben out, ben left, ben take water, ben right, ben right, ana take mug, ana in,
       ana left, ana left, ana out

   The slow line is then `ben put in, ben take mug`, eight of `ana in, ana out`, and
   `ana left, ana out`. Should the second be for a whole line, or for each move?
2. **Should a line stop before a slide?** This is the open question in NOTES.md. It gets in the way
   of replaying an opening or following `hint 3`, which the ticket is for. Par's route stops once in
   breakfasts 2 and 3, twice in breakfast 5, and five times in the first seven moves of breakfast 4.
3. **A long "Not played" list can't be pasted back.** It wraps at 80 columns, as NOTES.md asks, even
   inside an action. Type the first 20 moves of breakfast 4's route on one line, and paste the three
   rows that weren't played. The first two get "Nothing was played", but the third plays `ana left`
   without the moves before it, and the stove and kettle slide. The player is told, and can undo it.
4. **`next`, `play` and `restart` drop a breakfast in progress without asking,** and `undo` can't
   bring it back. NOTES.md says that nothing is saved.

## 2027-01-07, at 4cf1e5e
**No bug was found.** This review looked where the one above didn't. Its four points still stand.

### What was tried
- Every reachable position, in a separate model: 1.0 to 1.4 billion for each breakfast, of which
  about 1% are lost. No lost position leads to more than 3,379 positions, far below the search's
  limit, so by the model a lost breakfast always gets its warning. The game warned of the largest
  such trap at each task of each breakfast.
- The model's shortest finishes, played in the game: 19, 19, 20, 24 and 33 moves. So par can be
  beaten in just the last two breakfasts, as README.md says, and each ending was right.
- All 42 actions from each of 20,000 positions. The exact words of 735,000 refusals, the slides in
  107,000 moves, and being stuck all agreed with what was worked out from the last screen alone.
  `undo` brought back that screen each time, and the whole hint was the same afterwards.
- A real terminal: replies arriving line by line, Ctrl-D on an empty line and partway through one,
  Ctrl-C, an arrow key, backspace and a hang-up. Also closed input, output to a full device, and a
  minute's silence before a line.
- Another hunt for slow searches, among the reachable positions, which again found none over 53,000.
  It wasn't exhaustive, and neither review has got the game to say that it can't tell.

### For the owner to decide
1. **Lines come close to the one-second rule in more than breakfast 5.** The slowest found in
   breakfasts 1, 2, 4 and 5 all take about 0.8 to 0.9 s. None of 305 timings was over a second, but
   one reached 0.98 s. For that, type these one to a line in breakfast 1, and then ten of
   `ana take kettle, ana put out` on one line:

       ben in, ben take oats, ben out, ana left, ana left, ana in, ben put out, ana take kettle,
       ben take bag, ben right, ben right, ana left, ben put right, ben take water, ana put out,
       ana left, ben left, ben fill, ben put right, ben out, ben take mug, ben in, ben put in,
       ben take water, ben out, ana right

2. **Should `hint` mention an undo that's far shorter than its way?** In breakfast 2, type
   `ana take kettle`, `ana in` and `ben take mug`, one to a line. The hint's way has 90 moves, and
   following it takes all 90. One `undo` would give a way of 19, but the player isn't told. NOTES.md
   allows this, since the way needn't be the shortest.
3. **A refusal can seem to blame a slide that isn't the cause.** In breakfast 5, a second `ben out`
   would spill the water: "The tilt would be 2° right and 19° out, once the kettle had slid." That's
   true, but the tilt would be 18° without the slide, and the water spills past 14°. In about 40% of
   the refusals that named a slide, the same things would have spilled without it.

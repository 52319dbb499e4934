# Reviews

## 2027-01-07, at b0410bb
**No bug was found.**

### What was tried
- 10,500 random lines of 1 to 20 actions, making 54,000 moves over all five breakfasts. A separate
  model agreed on every position and tilt, on where each line stopped, and on what was lost or stuck.
  Replies, screens and hints matched the same moves typed one to a line, and fit in 80 columns.
- Following the hints to the end from 957 of those positions, and then undoing them. In each lost
  position, the advised undo was the fewest that reached a known way.
- Empty parts, commands as parts, a 20th and a 21st part, and an action after the finish.
- Tabs, CR LF, a byte-order mark, NUL, invalid UTF-8, no final newline, zero, negative and huge
  counts, bad arguments, a folder as input, and the program piped into itself.
- `slow/random_play.py`: the game could always tell, and no move took over 24 ms.
- A hunt for the search's limit of 100,000 positions, in the model: 2.5 million random positions,
  and then hill climbing. The largest search found was about 53,000. The hunt wasn't exhaustive.

### For the owner to decide
1. **A line can come close to the one-second rule.** The slowest found took 0.85 s, so a slightly
   slower machine would break the rule. A player is unlikely to meet it. In breakfast 5, type these
   one to a line:

       ana take stove, ana left, ana put left, ana in, ana take kettle, ana out, ana right,
       ana put right, ana take bag, ben take oats, ben right, ben put out, ben left, ana in,
       ana put out, ben out, ben left, ben take water, ben right, ben right, ana take mug, ana in,
       ana left, ana left, ana out

   The slow line is then `ben put in, ben take mug`, eight of `ana in, ana out`, and
   `ana left, ana out`. Should the second be for a whole line, or for each move?
2. **Should a line stop before a slide?** This is the open question in NOTES.md. It gets in the way
   of replaying an opening or following `hint 3`, which the ticket is for. Par's route stops once in
   breakfasts 2 and 3, twice in breakfast 5, and five times in the first seven moves of breakfast 4.
3. **A long "Not played" list can't be pasted back.** It wraps at 80 columns, as NOTES.md asks, even
   inside an action. Type the first 20 moves of breakfast 4's route on one line, and paste the three
   rows that weren't played. The first two get "Nothing was played", but the third plays `ana left`
   without the moves before it, and the stove and kettle slide. The player is told, and can undo it.
4. **`next`, `play` and `restart` drop a breakfast in progress without asking,** and `undo` can't
   bring it back. NOTES.md says that nothing is saved.

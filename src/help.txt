Commands begin with a climber, ana or ben:
  ana left            shuffle one square: left, right, in or out
  ana take kettle     take something within reach
  ana put right       put it down on the next square that way
  ana pass            hand it to the other climber
  ana fill            do the next task: fill, boil, stir, brew, eat or drink
Climbers and directions can be cut to a letter, as in "a l" or "b put o".
Up to 20 actions can share a line, with commas between. Each is one move:
  ana take water, ana fill, ana put in
The line stops at a refusal, or before a slide that no screen has warned of.

Other commands:
  look                show the platform again
  undo, undo 3        take back a move, or several
  hint, hint 3        show the next move, or several, of a way to finish from
                      here, and how long it is. It may not be the shortest
  restart             start this breakfast again
  list, play 2, next  see the breakfasts, or go to another
  help, quit
If a breakfast can't be finished any more, the screen and hint say so, and how
many moves to undo. Very rarely the game can't tell, and then only hint says so.

How the platform works:
  The numbers are weights. Each unit tips the floor 1° for every square that
  it is from the middle: left or right, and also in or out. What a climber
  holds or has swallowed weighs on their square.
  An arm reaches the four squares around it, and a climber holds one thing.
  Cooking needs the floor within 2° both ways, and eating within 5°.
  A thing marked ~ can spill, and an action that would spill it is refused.
  A thing marked with arrows would slide. It goes a square downhill after your
  next action, unless by then it's held, it's blocked, the slope has turned, or
  the floor is within its limit. Things slide one at a time, in the order below,
  and each slide makes the floor steeper for the next.

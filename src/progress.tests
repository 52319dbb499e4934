import ./game { game_at }
import ./samples { every_action, scattered_mornings }
import ./typing { enter, follow_route, play_each }

test "an action is counted, and is followed by the platform" {
  var game = Game.new(1)
  reply = play_each(edit game, "ana take water; ana fill")
  expect reply.starts_with("Ana fills the kettle")
  expect reply.contains("First Light: 1 of 5 tasks done, in 2 moves (par 19)")
  expect reply.ends_with(enter(edit game, "look"))
}

test "each breakfast can be played to its end" {
  var game = Game.new(each(1..=breakfasts.all.size))
  ending = follow_route(edit game)
  expect ending.contains("nothing was spilled. That's par.") and not ending.contains("stuck")
  expect enter(edit game, "ana left") == "Refused: breakfast is over."
}

test "a longer way is told the par" {
  var game = Game.new(1)
  _ = play_each(edit game, "ana take water; ana put in")
  expect follow_route(edit game)
    .contains("over in 21 moves, and nothing was spilled. It can be done in 19.")
}

test "par can be beaten in the last two breakfasts, by two moves and by one" {
  var game = Game.new(4)
  expect play_each(edit game, """
    ana take mug; ana right; ben in; ana pass; ben left; ana take oats; ben left; ben put in;
    ana right; ben left; ben take water; ben right; ana out; ben fill; ben put left;
    ben take kettle; ben right; ana left; ben boil; ben stir; ben put out; ana eat; ana pass;
    ben eat
    """)
    .contains("over in 24 moves, and nothing was spilled. That beats par!")

  expect play_each(edit game, """
    next; ana left; ana left; ben out; ana take water; ben right; ana in; ben take bag; ben right;
    ana in; ben put right; ben left; ana put left; ana out; ana left; ben take kettle;
    ana take water; ana right; ana fill; ana put in; ana out; ben boil; ben brew; ana take mug;
    ana in; ana drink; ana put out; ana take water; ana fill; ben boil; ben stir; ben put out;
    ben take oats; ben eat
    """)
    .contains("over in 33 moves, and nothing was spilled. That beats par!")
}

test "only the last breakfast ends without offering the next" {
  var game = Game.new(each(1..=5))
  expect follow_route(edit game).contains("Type next") == (game.number < 5)
  expect enter(edit game, "hint") == "There's nothing left to do but the washing up."
}

test "a player with no action left is told so, and how far to undo" {
  var game = Game.new(1)
  reply = play_each(edit game, "ben right; ana take stove; ben in")
  expect every_action().all(action => game.now.morning.after(action) fails)
  expect enter(edit game, "hint")
    .starts_with("There's no way on from here.\nTry: undo 1, and then ")
  expect reply.ends_with("\n\nYou're stuck: every action would be refused. Type undo 1 or restart.")
  expect not reply.contains("can't be finished")
}

test "the screen says stuck just when every action is refused, and then hint knows no way" {
  var dead_ends = 0
  for morning in scattered_mornings() {
    var game = game_at(morning)
    is_dead_end = every_action().all(action => morning.after(action) fails)
    expect enter(edit game, "look").contains("You're stuck") == is_dead_end
    if is_dead_end {
      dead_ends += 1
      expect enter(edit game, "hint").starts_with("There's no way on from here.")
    }
  }

  expect dead_ends > 0
}

// Returns the reply to the last of the comma-separated lines.
fn Game.play(edit self, script: Str) -> Text {
  var reply = ""
  for line in script.split(',') { reply = @respond(line) else panic("the game ended") }
  reply
}

fn Game.follow_route(edit self) -> Text {
  @play(@breakfast().route.map(action => commands.spell(action)).join(","))
}

test "an action is counted, and is followed by the platform" {
  var game = Game.new(1)
  reply = game.play("ana take water, ana fill")
  expect reply.starts_with("Ana fills the kettle")
  expect reply.contains("First Light: 1 of 5 tasks done, in 2 moves (par 19)")
  expect reply.ends_with(game.play("look"))
}

test "a refusal, a mistake or help changes nothing" {
  var game = Game.new(1)
  _ = game.play(each("ana right", "ben left", "ana boil", "ben take", "dance", "help", "look"))
  expect game == Game.new(1)
}

test "each breakfast can be played to its end" {
  var game = Game.new(each(1..=breakfasts.all.size))
  expect game.follow_route().contains("nothing was spilled. That's par.")
  expect game.play("ana left") == "Refused: breakfast is over."
}

test "a longer way is told the par" {
  var game = Game.new(1)
  _ = game.play("ana take water, ana put in")
  expect game.follow_route()
    .contains("over in 21 moves, and nothing was spilled. It can be done in 19.")
}

test "undo takes back moves, with their slides and tasks" {
  var game = Game.new(each(1..=breakfasts.all.size))
  var earlier = List<Game>()
  for action in copy game.breakfast().route {
    earlier.push(game)
    _ = game.play(commands.spell(action))
  }

  expect game.play("undo").starts_with("Took back 1 move.") and game == earlier[earlier.size - 1]
  expect game.play("undo 3").starts_with("Took back 3 moves.") and game == earlier[earlier.size - 4]
  _ = game.play("undo {game.past.size}")
  expect game == earlier[0]
}

test "undo doesn't go back before the start" {
  var game = Game.new(1)
  expect game.play("undo") == "There's nothing to undo."
  expect game.play("ana take water, undo 2") == "You've only made 1 move."
  expect game.past.size == 1
}

test "restart, play and next each begin a breakfast afresh" {
  var game = Game.new(1)
  expect game.play("ana take water, restart").starts_with("Breakfast 1 of 5")
    and game == Game.new(1)
  expect game.play("ana take water, next").starts_with("Breakfast 2 of 5") and game == Game.new(2)
  expect game.play("list").contains("5. Summit Day (par 34)")
  expect game.play("play 5, next") == "This is the last breakfast."
  expect game.play(each("play 0", "play 6")) == Mistake.no_breakfast.advice
  expect game == Game.new(5)
}

test "a hint gives the next move, or the way back to the route" {
  var game = Game.new(1)
  expect game.play("hint") == "Try: ana take water"
  expect game.play("ana take water, ben in, ben out, hint") == "Try: ana fill"
  expect game.play("ben in, ben take oats, hint").ends_with("Try: undo 2, and then ana fill")
}

test "following the hints finishes a breakfast, whatever was done before" (
  number: Number,
  wandering: List<Action>,
) {
  var game = Game.new(number)
  for action in wandering { _ = game.play(commands.spell(action)) }
  for _ in 0..game.breakfast().route.size {
    (_, advice) = game.play("hint").cut_text("Try: ")
    if advice is some(lines) { _ = game.play(lines.replace("and then", "")) }
  }

  expect game.morning.is_finished()
}

test "everything fits in 80 columns" {
  var game = Game.new(each(1..=breakfasts.all.size))
  var text = "{game.welcome()}\n{help()}"
  for action in copy game.breakfast().route { text.add("\n{game.play(commands.spell(action))}") }
  expect text.lines().filter(line => line.char_count() > 80) == []
}

test "any line gets a reply, unless it's quit" (lines: List<Text>) {
  var game = Game.new(1)
  for line in lines {
    is_quit = (commands.parse(line) == :quit) catch _ { false }
    reply = game.respond(line)
    expect (reply is none) == is_quit and reply != ""
  }

  expect game.respond("quit") is none
}

import ./chores { Task, cooking_limit, eating_limit }
import ./commands { Mistake }
import ./help { help }
import ./introductions
import ./layout { Thing }
import ./picture
import ./progress
import ./reader { read_screen, too_wide }
import ./replies { respond }
import ./samples { action_in, every_action, scattered_mornings, two_moves_from_losing }
import ./screen
import ./typing { enter, play, play_each }

fn follow_route(edit game: Game) -> Text {
  route = game.breakfast().route.map(commands.spell).join("; ")
  play_each(edit game, route)
}

// A game whose one move has somehow led to this morning.
fn game_at(morning: Morning) -> Game {
  start = Game.new(1)
  Game { number: 1, now: start.now.advance(morning, start.breakfast()), past: [start.now] }
}

test "an action is counted, and is followed by the platform" {
  var game = Game.new(1)
  reply = play_each(edit game, "ana take water; ana fill")
  expect reply.starts_with("Ana fills the kettle")
  expect reply.contains("First Light: 1 of 5 tasks done, in 2 moves (par 19)")
  expect reply.ends_with(enter(edit game, "look"))
}

test "a refusal, a mistake or help changes nothing" {
  var game = Game.new(1)
  _ = enter(
    edit game,
    each("ana right", "ben left", "ana boil", "ben take", "dance", "help", "look"),
  )
  expect game == Game.new(1)
}

test "each breakfast can be played to its end" {
  var game = Game.new(each(1..=breakfasts.all.size))
  ending = follow_route(edit game)
  expect ending.contains("nothing was spilled. That's par.") and not ending.contains("stuck")
  expect enter(edit game, "ana left") == "Refused: breakfast is over."
}

test "a longer way is told the par" {
  var game = Game.new(1)
  _ = play_each(edit game, "ana take water; ana put in")
  expect follow_route(edit game)
    .contains("over in 21 moves, and nothing was spilled. It can be done in 19.")
}

test "a way that's a move shorter than the route beats par" {
  var game = Game.new(1)
  _ = follow_route(edit game)
  _ = game.past.pop()
  expect progress.view(game).contains("over in 18 moves, and nothing was spilled. That beats par!")
}

test "par can really be beaten in the last two breakfasts" {
  var game = Game.new(4)
  expect play_each(edit game, """
    ana take mug; ana right; ben in; ana pass; ben left; ana take oats; ben left; ben put in;
    ana right; ben left; ben take water; ben right; ana out; ben fill; ben put left;
    ben take kettle; ben right; ana left; ben boil; ben stir; ben put out; ana eat; ana pass;
    ben eat
    """)
    .contains("over in 24 moves, and nothing was spilled. That beats par!")

  expect play_each(edit game, """
    next; ana left; ana left; ben out; ana take water; ben right; ana in; ben take bag; ben right;
    ana in; ben put right; ben left; ana put left; ana out; ana left; ben take kettle;
    ana take water; ana right; ana fill; ana put in; ana out; ben boil; ben brew; ana take mug;
    ana in; ana drink; ana put out; ana take water; ana fill; ben boil; ben stir; ben put out;
    ben take oats; ben eat
    """)
    .contains("over in 33 moves, and nothing was spilled. That beats par!")
}

test "only the last breakfast ends without offering the next" {
  var game = Game.new(each(1..=5))
  expect follow_route(edit game).contains("Type next") == (game.number < 5)
  expect enter(edit game, "hint") == "There's nothing left to do but the washing up."
}

test "a breakfast begins with its tasks, in order" {
  expect introductions.introduction(Game.new(1)).contains("""
    ?
      1. Fill the kettle
      2. Boil the kettle
      3. Stir up the porridge
      4. Ana eats
      5. Ben eats
    """)
}

test "the help gives the real limits" {
  var game = Game.new(1)
  text = enter(edit game, "help")
  expect text.contains("within {cooking_limit}° both ways, and eating within {eating_limit}°.")
  expect text.lines().last_items(2) == [
    "  Slides past: stove 6°, water 9°, kettle 8°, oats 7°, mug 6°, bag 12°",
    "  Spills past: water 14°, kettle 8°, oats 11°, mug 6°, unless it's dry",
  ]
}

test "the help covers hints and lost breakfasts" {
  expect help().contains(each("hint, hint 3", "can't be finished", "can't tell"))
}

test "the help shows a line of several actions, with the real limit" {
  expect help().contains("\n  ana take water, ana fill, ana put in\n")
  expect help().contains("Up to {commands.max_actions} actions")
}

test "the help doesn't promise that any easing of the slope stops a slide" {
  var game = Game.new(1)
  expect play_each(edit game, "ana take kettle; ana left; ana left").contains("12° left")

  // This eases the floor to 8°. That's too steep for the stove, whose slide then starts the water.
  expect enter(edit game, "ben take bag").contains("The stove slid left!\nThe water slid left!")
  text = enter(edit game, "help").words().list().join(" ")
  expect text.contains("the floor is within its limit") and text.contains("one at a time")
}

test "undo takes back moves, with their slides and tasks" {
  var game = Game.new(each(1..=breakfasts.all.size))
  var earlier = List<Game>()
  for action in copy game.breakfast().route {
    earlier.push(game)
    _ = enter(edit game, commands.spell(action))
  }

  expect enter(edit game, "undo").starts_with("Took back 1 move.")
    and game == earlier[earlier.size - 1]
  expect enter(edit game, "undo 3").starts_with("Took back 3 moves.")
    and game == earlier[earlier.size - 4]
  _ = enter(edit game, "undo {game.past.size}")
  expect game == earlier[0]
}

test "undo doesn't go back before the start" {
  var game = Game.new(1)
  expect enter(edit game, "undo") == "There's nothing to undo."
  expect play_each(edit game, "ana take water; undo 2") == "You've only made 1 move."
  expect game.past.size == 1
}

test "restart, play and next each begin a breakfast afresh" {
  var game = Game.new(1)
  expect play_each(edit game, "ana take water; restart").starts_with("Breakfast 1 of 5")
    and game == Game.new(1)
  expect play_each(edit game, "ana take water; next").starts_with("Breakfast 2 of 5")
    and game == Game.new(2)
  expect enter(edit game, "list").contains("5. Summit Day (par 34)")
  expect play_each(edit game, "play 5; next") == "This is the last breakfast."
  expect enter(edit game, each("play 0", "play 6")) == Mistake.no_breakfast.advice
  expect game == Game.new(5)
}

test "the list has each breakfast's number, title and par" {
  var game = Game.new(1)
  expect enter(edit game, "list") == """
    Type play and a number:
      1. First Light (par 19)
      2. Tea for Two (par 19)
      3. A Windy Night (par 20)
      4. The Far Corners (par 26)
      5. Summit Day (par 34)
    """
}

test "each task of the last breakfast is told, and its ending can be undone" {
  var game = Game.new(5), task_replies = List<Text>()
  while not game.now.morning.is_finished() {
    tasks_left = game.now.morning.tasks_left.size
    hint = enter(edit game, "hint")
    reply = enter(edit game, hint.lines()[0].trim_prefix("Try: "))
    if game.now.morning.tasks_left.size < tasks_left { task_replies.push(reply) }
  }

  expect task_replies.map(reply => "{reply.lines()[0]}") == [
    "Ben fills the kettle, and doesn't lose a drop.",
    "Ben holds the kettle over the flame until it sings.",
    "Ben pours the kettle into the mug, and the steam smells of tea.",
    "Ana drinks, and can feel all ten fingers again.",
    "Ana fills the kettle, and doesn't lose a drop.",
    "Ben holds the kettle over the flame until it sings.",
    "Ben pours the kettle over the oats, and stirs with a tent peg.",
    "Ben eats, boots dangling over the clouds.",
  ]

  expect task_replies[7].ends_with(
    "\nAna and Ben fold the platform, and climb the last pitch into the sun."
  )
  expect enter(edit game, "next") == "This is the last breakfast."
  expect play_each(edit game, "undo; hint")
    == "Try: ben eat\nI know a way to finish from here in 1 move."
}

test "a mistake gets just its advice" {
  (line, advice) = each(
    ("fill", "Say who does it first: ana or ben."),
    ("ana dance", "A climber can go left, right, in or out, or take, put, pass or do a task."),
    ("ana take the water", "Say what to take: stove, water, kettle, oats, mug or bag."),
    ("ben put mug", "Say just where to put it: left, right, in or out."),
    ("ana pass ben", "That needs just two words, as in: ana pass, ana fill or ana left."),
    ("undo 0", "Type undo by itself, or with a number of moves, as in: undo 3."),
  )
  var game = Game.new(1)
  expect enter(edit game, line) == advice
}

test "a climber who is in the way is named" {
  var game = Game.new(1)
  _ = play_each(edit game, "ana take kettle; ana left; ana left")
  expect enter(edit game, "ana left") == "Refused: Ben would be in the way."
  expect enter(edit game, "ben right") == "Refused: Ana would be in the way."
}

test "play begins the breakfast that it names, from any other" {
  var game = Game.new(each(1..=5))
  number = each(1..=5)
  expect enter(edit game, "play {number}").starts_with("Breakfast {number} of 5")
  expect game == Game.new(number)
}

test "a hint gives the next move and counts the way, on the route or off it" {
  var game = Game.new(1)
  expect enter(edit game, "hint")
    == "Try: ana take water\nI know a way to finish from here in 19 moves."
  expect play_each(edit game, "ana take water; ben in; ben out; hint")
    == "Try: ana fill\nI know a way to finish from here in 18 moves."
  off_route = play_each(edit game, "ben in; ben take oats; hint")
  expect off_route.contains("I know a way") and not off_route.contains("undo")
}

test "a player with no action left is told so, and how far to undo" {
  var game = Game.new(1)
  reply = play_each(edit game, "ben right; ana take stove; ben in")
  expect every_action().all(action => game.now.morning.after(action) fails)
  expect enter(edit game, "hint")
    .starts_with("There's no way on from here.\nTry: undo 1, and then ")
  expect reply.ends_with("\n\nYou're stuck: every action would be refused. Type undo 1 or restart.")
  expect not reply.contains("can't be finished")
}

// Makes a move whose search gives up at once.
fn Game.play_unsure(edit self, line: Str) {
  next = @now.advance(@now.morning.after(action_in(line)), @breakfast(), limit: 0)
  @past.push(replace(edit @now, next))
}

test "where the game can't tell, only hint says so, and no undo is advised that lands there" {
  var game = Game.new(2)
  known = play_each(edit game, "{two_moves_from_losing}; hint")
  move = known.lines()[0].trim_prefix("Try: ")
  game.play_unsure("ana take bag")
  unsure = "I can't tell whether there's a way on from here.\nTry: undo 1, and then {move}"
  expect enter(edit game, "hint") == unsure and enter(edit game, "hint 3") == unsure
  expect enter(edit game, "look").ends_with(screen.draw(game.now.morning))

  expect enter(edit game, "ben put left").ends_with("from here. Type undo 2 or restart.")
  expect enter(edit game, "hint") == "There's no way on from here.\nTry: undo 2, and then {move}"
  expect play_each(edit game, "undo; hint") == unsure
}

test "the undo to a shorter way counts a move where the game couldn't tell" {
  var game = Game.new(2)
  _ = play_each(edit game, "ana take kettle; ana in")
  game.play_unsure("ben take mug")
  expect enter(edit game, "hint").starts_with("I can't tell")
    and not enter(edit game, "hint").contains("Shorter")
  expect play_each(edit game, "ben out; hint")
    .ends_with("\nShorter: undo 3, and I know a way from there in 18 moves.")
}

test "the screen says stuck just when every action is refused, and then hint knows no way" {
  var dead_ends = 0
  for morning in scattered_mornings() {
    var game = game_at(morning)
    is_dead_end = every_action().all(action => morning.after(action) fails)
    expect enter(edit game, "look").contains("You're stuck") == is_dead_end
    if is_dead_end {
      dead_ends += 1
      expect enter(edit game, "hint").starts_with("There's no way on from here.")
    }
  }

  expect dead_ends > 0
}

test "following the hints finishes a breakfast, whatever was done before" (
  number: Number,
  wandering: List<Action>,
) {
  var game = Game.new(number)
  for action in wandering { _ = enter(edit game, commands.spell(action)) }
  if enter(edit game, "hint").cut_text("Try: undo").1 is some(advice) {
    _ = play_each(edit game, "undo {advice.replace(", and then", ";")}")
  }

  :way(way) = copy game.now.outlook else panic("no way is known")
  for _ in 0..way.size {
    if enter(edit game, "hint").lines()[0].strip_prefix("Try: ") is some(line) {
      _ = enter(edit game, line)
    }
  }

  expect game.now.morning.is_finished()
}

test "each route fits in 80 columns, as do the welcome and the help" {
  var game = Game.new(each(1..=breakfasts.all.size))
  var text = "{introductions.welcome(game)}\n{help()}"
  for action in copy game.breakfast().route {
    text.add("\n{enter(edit game, commands.spell(action))}")
  }

  expect too_wide(text) == []
}

test "the reply to any action fits in 80 columns, wherever things are" {
  set_time_limit(180s)  // Each accepted action is followed by a search.
  for morning in scattered_mornings() {
    before = game_at(morning)
    for action in every_action() {
      var game = copy before
      expect too_wide(enter(edit game, commands.spell(action))) == []
    }
  }
}

test "a refusal names no slide if the same things would spill without it" {
  var game = Game.new(5)
  _ = play(edit game, "ben out")
  expect enter(edit game, "ben out")
    == "Refused: that would spill the water.\nThe tilt would be 2° right and 18° out."
  _ = play_each(edit game, "play 4; ana out")
  expect enter(edit game, "ana out")
    == "Refused: that would spill the water.\nThe tilt would be 1° left and 16° out."
}

test "a refusal names a slide that spills something, even if something else would spill anyway" {
  var game = Game.new(5)
  _ = play(edit game, "ben out")
  expect enter(edit game, "ana take bag") == """
    Refused: that would spill the water.
    The tilt would be 2° right and 15° out, once the kettle had slid.
    """

  _ = play_each(edit game, """
    play 3; ben take kettle; ben in; ben put out; ben take water; ana take bag; ana left; ben fill;
    ana put in; ana right
    """)

  expect enter(edit game, "ana right") == """
    Refused: that would spill the water and the kettle.
    The tilt would be 16° right and 4° in, once the oats had slid.
    """
}

test "a long refusal is wrapped, and loses no word" {
  var game = Game.new(5)
  _ = play_each(edit game, "ben left; ana left")
  expect enter(edit game, "ben out") == """
    Refused: that would spill the water.
    The tilt would be 17° left and 10° out, once the stove, the kettle and the oats
    had slid.
    """
}

test "the ending fits in 80 columns after ten thousand moves" {
  var game = Game.new(1)
  game.past = List.filled(10_000, game.now)
  ending = follow_route(edit game)
  expect ending.contains("over in 10,019 moves") and too_wide(ending) == []
}

test "the warnings fit in 80 columns when everything would slide" {
  layout = picture.parse("""
    stove . kettle  . ana
    bag   . water:2 . .
    mug   . oats    . ben
    """)

  var game = game_at(Morning.new(layout, [Task { chore: :fill }]))
  view = enter(edit game, "look")
  expect too_wide(view) == []
  expect read_screen(view)?.would_slide == Thing.all.map(thing => "{thing.name} right")
}

test "any line gets a reply, unless it's quit" (lines: List<Text>) {
  var game = Game.new(1)
  for line in lines {
    is_quit = (commands.parse(line) == :quit) catch _ { false }
    reply = respond(edit game, line)
    expect (reply is none) == is_quit and reply != ""
  }

  expect respond(edit game, "quit") is none
}

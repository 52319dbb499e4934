import ./chores { Task }
import ./commands { Mistake }
import ./help { help }
import ./introductions
import ./layout { Thing }
import ./picture
import ./reader { read_screen, too_wide }
import ./replies { respond }
import ./samples { action_in, every_action, scattered_mornings }
import ./typing { enter, play_each }

fn follow_route(edit game: Game) -> Text {
  route = game.breakfast().route.map(commands.spell).join("; ")
  play_each(edit game, route)
}

// A game whose one move has somehow led to this morning.
pub fn game_at(morning: Morning) -> Game {
  start = Game.new(1)
  Game { number: 1, now: start.now.advance(morning, start.breakfast()), past: [start.now] }
}

// Makes a move whose search gives up at once.
pub fn play_unsure(edit game: Game, line: Str) {
  next = game.now.advance(game.now.morning.after(action_in(line)), game.breakfast(), limit: 0)
  game.past.push(replace(edit game.now, next))
}

test "an action is counted, and is followed by the platform" {
  var game = Game.new(1)
  reply = play_each(edit game, "ana take water; ana fill")
  expect reply.starts_with("Ana fills the kettle")
  expect reply.contains("First Light: 1 of 5 tasks done, in 2 moves (par 19)")
  expect reply.ends_with(enter(edit game, "look"))
}

test "a refusal, a mistake or help changes nothing" {
  var game = Game.new(1)
  _ = enter(
    edit game,
    each("ana right", "ben left", "ana boil", "ben take", "dance", "help", "look"),
  )
  expect game == Game.new(1)
}

test "each breakfast can be played to its end" {
  var game = Game.new(each(1..=breakfasts.all.size))
  ending = follow_route(edit game)
  expect ending.contains("nothing was spilled. That's par.") and not ending.contains("stuck")
  expect enter(edit game, "ana left") == "Refused: breakfast is over."
}

test "a longer way is told the par" {
  var game = Game.new(1)
  _ = play_each(edit game, "ana take water; ana put in")
  expect follow_route(edit game)
    .contains("over in 21 moves, and nothing was spilled. It can be done in 19.")
}

test "par can be beaten in the last two breakfasts, by two moves and by one" {
  var game = Game.new(4)
  expect play_each(edit game, """
    ana take mug; ana right; ben in; ana pass; ben left; ana take oats; ben left; ben put in;
    ana right; ben left; ben take water; ben right; ana out; ben fill; ben put left;
    ben take kettle; ben right; ana left; ben boil; ben stir; ben put out; ana eat; ana pass;
    ben eat
    """)
    .contains("over in 24 moves, and nothing was spilled. That beats par!")

  expect play_each(edit game, """
    next; ana left; ana left; ben out; ana take water; ben right; ana in; ben take bag; ben right;
    ana in; ben put right; ben left; ana put left; ana out; ana left; ben take kettle;
    ana take water; ana right; ana fill; ana put in; ana out; ben boil; ben brew; ana take mug;
    ana in; ana drink; ana put out; ana take water; ana fill; ben boil; ben stir; ben put out;
    ben take oats; ben eat
    """)
    .contains("over in 33 moves, and nothing was spilled. That beats par!")
}

test "only the last breakfast ends without offering the next" {
  var game = Game.new(each(1..=5))
  expect follow_route(edit game).contains("Type next") == (game.number < 5)
  expect enter(edit game, "hint") == "There's nothing left to do but the washing up."
}

test "a breakfast begins with its tasks, in order" {
  expect introductions.introduction(Game.new(1)).contains("""
    ?
      1. Fill the kettle
      2. Boil the kettle
      3. Stir up the porridge
      4. Ana eats
      5. Ben eats
    """)
}

test "undo takes back moves, with their slides and tasks" {
  var game = Game.new(each(1..=breakfasts.all.size))
  var earlier = List<Game>()
  for action in copy game.breakfast().route {
    earlier.push(game)
    _ = enter(edit game, commands.spell(action))
  }

  expect enter(edit game, "undo").starts_with("Took back 1 move.")
    and game == earlier[earlier.size - 1]
  expect enter(edit game, "undo 3").starts_with("Took back 3 moves.")
    and game == earlier[earlier.size - 4]
  _ = enter(edit game, "undo {game.past.size}")
  expect game == earlier[0]
}

test "undo doesn't go back before the start" {
  var game = Game.new(1)
  expect enter(edit game, "undo") == "There's nothing to undo."
  expect play_each(edit game, "ana take water; undo 2") == "You've only made 1 move."
  expect game.past.size == 1
}

test "restart, play and next each begin a breakfast afresh" {
  var game = Game.new(1)
  expect play_each(edit game, "ana take water; restart").starts_with("Breakfast 1 of 5")
    and game == Game.new(1)
  expect play_each(edit game, "ana take water; next").starts_with("Breakfast 2 of 5")
    and game == Game.new(2)
  expect enter(edit game, "list").contains("5. Summit Day (par 34)")
  expect play_each(edit game, "play 5; next") == "This is the last breakfast."
  expect enter(edit game, each("play 0", "play 6")) == Mistake.no_breakfast.advice
  expect game == Game.new(5)
}

test "the list has each breakfast's number, title and par" {
  var game = Game.new(1)
  expect enter(edit game, "list") == """
    Type play and a number:
      1. First Light (par 19)
      2. Tea for Two (par 19)
      3. A Windy Night (par 20)
      4. The Far Corners (par 26)
      5. Summit Day (par 34)
    """
}

test "a mistake gets just its advice" {
  (line, advice) = each(
    ("fill", "Say who does it first: ana or ben."),
    ("ana dance", "A climber can go left, right, in or out, or take, put, pass or do a task."),
    ("ana take the water", "Say what to take: stove, water, kettle, oats, mug or bag."),
    ("ben put mug", "Say just where to put it: left, right, in or out."),
    ("ana pass ben", "That needs just two words, as in: ana pass, ana fill or ana left."),
    ("undo 0", "Type undo by itself, or with a number of moves, as in: undo 3."),
  )
  var game = Game.new(1)
  expect enter(edit game, line) == advice
}

test "play begins the breakfast that it names, from any other" {
  var game = Game.new(each(1..=5))
  number = each(1..=5)
  expect enter(edit game, "play {number}").starts_with("Breakfast {number} of 5")
  expect game == Game.new(number)
}

test "a player with no action left is told so, and how far to undo" {
  var game = Game.new(1)
  reply = play_each(edit game, "ben right; ana take stove; ben in")
  expect every_action().all(action => game.now.morning.after(action) fails)
  expect enter(edit game, "hint")
    .starts_with("There's no way on from here.\nTry: undo 1, and then ")
  expect reply.ends_with("\n\nYou're stuck: every action would be refused. Type undo 1 or restart.")
  expect not reply.contains("can't be finished")
}

test "the screen says stuck just when every action is refused, and then hint knows no way" {
  var dead_ends = 0
  for morning in scattered_mornings() {
    var game = game_at(morning)
    is_dead_end = every_action().all(action => morning.after(action) fails)
    expect enter(edit game, "look").contains("You're stuck") == is_dead_end
    if is_dead_end {
      dead_ends += 1
      expect enter(edit game, "hint").starts_with("There's no way on from here.")
    }
  }

  expect dead_ends > 0
}

test "each route fits in 80 columns, as do the welcome and the help" {
  var game = Game.new(each(1..=breakfasts.all.size))
  var text = "{introductions.welcome(game)}\n{help()}"
  for action in copy game.breakfast().route {
    text.add("\n{enter(edit game, commands.spell(action))}")
  }

  expect too_wide(text) == []
}

test "the reply to any action fits in 80 columns, wherever things are" {
  set_time_limit(180s)  // Each accepted action is followed by a search.
  for morning in scattered_mornings() {
    before = game_at(morning)
    for action in every_action() {
      var game = copy before
      expect too_wide(enter(edit game, commands.spell(action))) == []
    }
  }
}

test "the ending fits in 80 columns after ten thousand moves" {
  var game = Game.new(1)
  game.past = List.filled(10_000, game.now)
  ending = follow_route(edit game)
  expect ending.contains("over in 10,019 moves") and too_wide(ending) == []
}

test "the warnings fit in 80 columns when everything would slide" {
  layout = picture.parse("""
    stove . kettle  . ana
    bag   . water:2 . .
    mug   . oats    . ben
    """)

  var game = game_at(Morning.new(layout, [Task { chore: :fill }]))
  view = enter(edit game, "look")
  expect too_wide(view) == []
  expect read_screen(view)?.would_slide == Thing.all.map(thing => "{thing.name} right")
}

test "any line gets a reply, unless it's quit" (lines: List<Text>) {
  var game = Game.new(1)
  for line in lines {
    is_quit = (commands.parse(line) == :quit) catch _ { false }
    reply = respond(edit game, line)
    expect (reply is none) == is_quit and reply != ""
  }

  expect respond(edit game, "quit") is none
}

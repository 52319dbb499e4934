import ./chores { Task }
import ./commands
import ./help { help }
import ./introductions
import ./layout { Thing }
import ./picture
import ./reader { read_screen, too_wide }
import ./samples { action_in, every_action, scattered_mornings }
import ./typing { enter, follow_route, play_each }

// A game whose one move has somehow led to this morning.
pub fn game_at(morning: Morning) -> Game {
  start = Game.new(1)
  Game { number: 1, now: start.now.advance(morning, start.breakfast()), past: [start.now] }
}

// Makes a move whose search gives up at once.
pub fn play_unsure(edit game: Game, line: Str) {
  next = game.now.advance(game.now.morning.after(action_in(line)), game.breakfast(), limit: 0)
  game.past.push(replace(edit game.now, next))
}

test "undo takes back moves, with their slides and tasks" {
  var game = Game.new(each(1..=breakfasts.all.size))
  var earlier = List<Game>()
  for action in copy game.breakfast().route {
    earlier.push(game)
    _ = enter(edit game, commands.spell(action))
  }

  expect enter(edit game, "undo").starts_with("Took back 1 move.")
    and game == earlier[earlier.size - 1]
  expect enter(edit game, "undo 3").starts_with("Took back 3 moves.")
    and game == earlier[earlier.size - 4]
  _ = enter(edit game, "undo {game.past.size}")
  expect game == earlier[0]
}

test "undo doesn't go back before the start" {
  var game = Game.new(1)
  expect enter(edit game, "undo") == "There's nothing to undo."
  expect play_each(edit game, "ana take water; undo 2") == "You've only made 1 move."
  expect game.past.size == 1
}

test "each route fits in 80 columns, as do the welcome and the help" {
  var game = Game.new(each(1..=breakfasts.all.size))
  var text = "{introductions.welcome(game)}\n{help()}"
  for action in copy game.breakfast().route {
    text.add("\n{enter(edit game, commands.spell(action))}")
  }

  expect too_wide(text) == []
}

test "the reply to any action fits in 80 columns, wherever things are" {
  set_time_limit(180s)  // Each accepted action is followed by a search.
  for morning in scattered_mornings() {
    before = game_at(morning)
    for action in every_action() {
      var game = copy before
      expect too_wide(enter(edit game, commands.spell(action))) == []
    }
  }
}

test "the ending fits in 80 columns after ten thousand moves" {
  var game = Game.new(1)
  game.past = List.filled(10_000, game.now)
  ending = follow_route(edit game)
  expect ending.contains("over in 10,019 moves") and too_wide(ending) == []
}

test "the warnings fit in 80 columns when everything would slide" {
  layout = picture.parse("""
    stove . kettle  . ana
    bag   . water:2 . .
    mug   . oats    . ben
    """)

  var game = game_at(Morning.new(layout, [Task { chore: :fill }]))
  view = enter(edit game, "look")
  expect too_wide(view) == []
  expect read_screen(view)?.would_slide == Thing.all.map(thing => "{thing.name} right")
}

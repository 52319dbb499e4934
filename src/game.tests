// The helpers that make up a history for other tests are here, since only this module can write
// one.
import ./commands
import ./samples { action_in }
import ./typing { enter, play_each }

// A game whose one move has somehow led to this morning.
pub fn game_at(morning: Morning) -> Game {
  start = Game.new(1)
  Game { number: 1, now: start.now.advance(morning, start.breakfast()), past: [start.now] }
}

// A game whose moves have somehow all left it at the start of breakfast 1.
pub fn game_back_at_start(move_count: Size) -> Game {
  start = Game.new(1)
  Game { ..start, past: List.filled(move_count, start.now) }
}

// Makes a move whose search gives up at once.
pub fn play_unsure(edit game: Game, line: Str) {
  next = game.now.advance(game.now.morning.after(action_in(line)), game.breakfast(), limit: 0)
  game.past.push(replace(edit game.now, next))
}

test "undo takes back moves, with their slides and tasks" {
  var game = Game.new(each(1..=breakfasts.all.size))
  var earlier = List<Game>()
  for action in copy game.breakfast().route {
    earlier.push(game)
    _ = enter(edit game, commands.spell(action))
  }

  expect enter(edit game, "undo").starts_with("Took back 1 move.")
    and game == earlier[earlier.size - 1]
  expect enter(edit game, "undo 3").starts_with("Took back 3 moves.")
    and game == earlier[earlier.size - 4]
  _ = enter(edit game, "undo {game.past.size}")
  expect game == earlier[0]
}

test "undo doesn't go back before the start" {
  var game = Game.new(1)
  expect enter(edit game, "undo") == "There's nothing to undo."
  expect play_each(edit game, "ana take water; undo 2") == "You've only made 1 move."
  expect game.past.size == 1
}

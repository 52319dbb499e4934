// Takes each of the player's lines, carries it out, and returns what to print.
import ./breakfasts
import ./commands { Count, LineMistake, Mistake }
import ./game { Game, Number, is_played }
import ./help { help }
import ./hints
import ./introductions
import ./lines { is_played_in_turn }
import ./position
import ./progress { move_count_text }
import ./width { fit }

// Returns the reply, or none if the player has quit.
pub fn respond(edit game: Game, line: Str) -> Text? {
  claim if commands.parse(line) returns command {
    match command {
      :act(action) => is_played(old game, game, action)
      :act_in_turn(actions) => is_played_in_turn(old game, game, actions)
      :undo(count) => is_undone(old game, game, count)
      :restart => game == Game.new(old game.number)
      :play(number) => is_chosen(old game, game, number)
      :next => is_chosen(old game, game, old game.number + 1)
      :look | :hint(_) | :list | :help | :quit => game == old game
    }
  } else {
    game == old game
  }

  // The hinted move is accepted, and leaves a shorter way.
  claim if commands.parse(line) returns :act(action)
      and (old game.now).outlook is :way(way)
      and way.first() == action {
    game.past.size == old game.past.size + 1
      and game.now.outlook is :way(rest)
      and rest.size < way.size
  }

  claim (result is none) == (commands.parse(line) returns :quit)

  proof position.hinted_move_is_accepted(game.now)
  command = commands.parse(line) catch problem {
    return match problem {
      Mistake(mistake) => fit(mistake.advice)
      LineMistake(mistake) => fit(mistake.advice())
    }
  }

  reply = match command {
    :act(action) => lines.act(edit game, action)
    :act_in_turn(actions) => return lines.act_in_turn(edit game, actions)  // already wrapped
    :look => progress.view(game)
    :undo(count) => undo(edit game, count)
    :hint(count) => hints.hint(game, count)
    :restart => begin(edit game, game.number)
    :list => introductions.breakfast_list()
    :play(number) => begin_chosen(edit game, number)
    :next => begin_next(edit game)
    :help => help()
    :quit => return none
  }

  fit(reply)
}

fn undo(edit game: Game, count: Count) -> Text {
  if game.past.is_empty() { return "There's nothing to undo." }
  if count > game.past.size { return "You've only made {move_count_text(game.past.size)}." }
  game.undo(count)
  "Took back {move_count_text(count)}.\n\n{progress.view(game)}"
}

fn begin_chosen(edit game: Game, chosen: Int) -> Text {
  number = Number.of(chosen) else return "{Mistake.no_breakfast.advice}"
  begin(edit game, number)
}

fn begin_next(edit game: Game) -> Text {
  number = Number.of(game.number + 1) else return "This is the last breakfast."
  begin(edit game, number)
}

fn begin(edit game: Game, number: Number) -> Text {
  game = Game.new(number)
  introductions.introduction(game)
}

spec fn is_undone(before: Game, after: Game, count: Count) -> Bool {
  if count > before.past.size { return after == before }
  after.number == before.number
    and after.past + [after.now] == before.past[..before.past.size - count + 1]
}

spec fn is_chosen(before: Game, after: Game, number: Int) -> Bool {
  if 1 <= number <= breakfasts.all.size { after == Game.new(number) } else { after == before }
}

// Types at the game for the other tests. In all of them, a comma is only ever typed to the game, as
// part of one line. A script puts semicolons between lines that are typed separately.
import ./commands
import ./game { Game }
import ./replies { respond }

// Types one line, and returns the reply.
pub fn enter(edit game: Game, line: Str) -> Text {
  respond(edit game, line) else panic("the game ended")
}

// Types one line, which may not be refused.
pub fn play(edit game: Game, line: Str) -> Text {
  reply = enter(edit game, line)
  expect not reply.starts_with("Refused")
  reply
}

// Types each line of a script, none of which may be refused, and returns the last reply.
pub fn play_each(edit game: Game, script: Str) -> Text {
  expect not script.has(',')
  var reply = ""
  for line in script.split(';') { reply = play(edit game, line) }
  reply
}

// Plays par's route, one move to a line, and returns the last reply.
pub fn follow_route(edit game: Game) -> Text {
  route = game.breakfast().route.map(commands.spell).join("; ")
  play_each(edit game, route)
}

import ./breakfasts
import ./chores { Task }
import ./commands
import ./game { Game, game_at, game_back_at_start }
import ./help { help }
import ./introductions
import ./layout { Thing }
import ./morning { Morning }
import ./picture
import ./reader { read_screen, too_wide }
import ./samples { every_action, scattered_mornings }
import ./typing { enter, follow_route }

test "only a line of more than 80 columns is wrapped" {
  full = "{"°".repeat(77)}  a"
  expect fit("  indented\n\n{full}\n") == "  indented\n\n{full}\n"
  expect fit("{full}b") == "{"°".repeat(77)} ab"
  expect fit("{full}bc") == "{"°".repeat(77)}\nabc"
}

test "each route fits in 80 columns, as do the welcome and the help" {
  var game = Game.new(each(1..=breakfasts.all.size))
  var text = "{introductions.welcome(game)}\n{help()}"
  for action in copy game.breakfast().route {
    text.add("\n{enter(edit game, commands.spell(action))}")
  }

  expect too_wide(text) == []
}

test "the reply to any action fits in 80 columns, wherever things are" {
  set_time_limit(180s)  // Each accepted action is followed by a search.
  for morning in scattered_mornings() {
    before = game_at(morning)
    for action in every_action() {
      var game = copy before
      expect too_wide(enter(edit game, commands.spell(action))) == []
    }
  }
}

test "the ending fits in 80 columns after ten thousand moves" {
  var game = game_back_at_start(move_count: 10_000)
  ending = follow_route(edit game)
  expect ending.contains("over in 10,019 moves") and too_wide(ending) == []
}

test "the warnings fit in 80 columns when everything would slide" {
  layout = picture.parse("""
    stove . kettle  . ana
    bag   . water:2 . .
    mug   . oats    . ben
    """)

  var game = game_at(Morning.new(layout, [Task { chore: :fill }]))
  view = enter(edit game, "look")
  expect too_wide(view) == []
  expect read_screen(view)?.would_slide == Thing.all.map(thing => "{thing.name} right")
}

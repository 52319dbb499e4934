import ./game { Game }
import ./typing { enter, play }

const readme: Str = embed "../README.md"

// The text is in the README, indented, with an empty line on each side.
fn is_shown(text: Str) -> Bool {
  block = text.lines().map(line => if line == "" { "" } else { "    {line}" }).join("\n")
  readme.contains("\n\n{block}\n\n")
}

test "the README's breakfast plays as it's shown" {
  var game = Game.new(1), reply = ""
  typed = readme.lines().filter_map(line => line.strip_prefix("    > "))

  // The first three lines are shown with their whole replies, and the rest with just the ending.
  for line in typed[..3] { expect is_shown("> {line}\n{enter(edit game, line)}") }
  for line in typed[3..] { reply = play(edit game, line) }
  expect game.now.morning.is_finished() and is_shown(reply.lines().last_items(2).join("\n"))
}

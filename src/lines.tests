// Lines that have several actions.
import ./samples { two_moves_from_losing }
import ./typing { enter }

fn look(edit sitting: Game) -> Text { enter(edit sitting, "look") }

// Joins the moves that hint shows into one line.
fn hinted_line(edit sitting: Game, count: Int) -> Text {
  enter(edit sitting, "hint {count}").lines().filter_map(row => row.cut_text(": ").1).join(", ")
}

test "each action is told and is one move, and one screen follows" {
  var sitting = Game.new(1)
  line = each("ana take water, ana fill, ana put in", "A take water,a fill , a put up")
  reply = enter(edit sitting, line)
  view = look(edit sitting)
  expect reply == """
    Ana takes the water.
    Ana fills the kettle, and doesn't lose a drop.
    Ana puts down the water.

    {view}
    """

  expect view.starts_with("First Light: 1 of 5 tasks done, in 3 moves (par 19)\n")
  expect enter(edit sitting, "hint")
    == "Try: ana take kettle\nI know a way to finish from here in 16 moves."
  _ = enter(edit sitting, "undo")
  expect enter(edit sitting, "hint")
    == "Try: ana put in\nI know a way to finish from here in 17 moves."
}

test "a refusal stops a line, and the moves before it stand" {
  var sitting = Game.new(1)
  reply = enter(edit sitting, "ana take water, ana fill, ben right, b o, a boil")
  view = look(edit sitting)
  expect reply == """
    Ana takes the water.
    Ana fills the kettle, and doesn't lose a drop.
    Ben shuffles right.
    Refused: that would spill the kettle.
    The tilt would be 7° right and 9° out.
    Not played: ben out, ana boil

    {view}
    """

  expect view.contains("in 3 moves") and view.contains(" 7° right\n") and view.contains(" 1° out\n")
}

test "a line that makes no move has no screen" {
  var sitting = Game.new(1)
  expect enter(edit sitting, "ana fill, ana take water")
    == "Refused: Ana has to be holding the water.\nNot played: ana fill, ana take water"
  expect enter(edit sitting, "undo") == "There's nothing to undo."
}

test "nothing is played if a part isn't an action, and the first such part is named" {
  (line, number) = each(
    ("ana take water, fill", 2),
    ("ana take water, quit, dance", 2),
    ("ana take water,", 2),
    ("undo, ana take water", 1),
    (",", 1),
    ("ana fill, ben in, , ben out", 3),
  )
  var sitting = Game.new(1)
  expect enter(edit sitting, line) == "Nothing was played: part {number} isn't an action."
  expect sitting == Game.new(1)
}

test "a line can finish a breakfast, and takes 20 actions but not 21" {
  var sitting = Game.new(1)
  route = hinted_line(edit sitting, 19)
  reply = enter(edit sitting, route)
  view = look(edit sitting)
  accounts = reply.strip_suffix("\n\n{view}") else panic("no screen")
  expect accounts.lines().size == 19 and view.contains("That's par.")

  sitting = Game.new(1)
  expect enter(edit sitting, "{route}, ana left,{each(" ben left", "")}")
    == "Nothing was played: a line takes 20 actions at most."
  expect enter(edit sitting, "{route}, ana left")
    == "{accounts}\nRefused: breakfast is over.\nNot played: ana left\n\n{view}"
}

test "losing the breakfast doesn't stop a line, and nor does a slide that the screen warned of" {
  var sitting = Game.new(2)
  _ = enter(edit sitting, two_moves_from_losing.replace(";", ","))
  expect enter(edit sitting, "ana take bag").contains("Would slide: kettle in\n")
  reply = enter(edit sitting, "ben put left, ben take mug")
  view = look(edit sitting)
  expect reply == "Ben puts down the mug.\nThe kettle slid in!\nBen takes the mug.\n\n{view}"
  expect view.contains("in 7 moves")
  expect view.ends_with("This breakfast can't be finished from here. Type undo 2 or restart.")
}

test "a line stops before a slide that no screen has warned of, and the action can be typed again" {
  var sitting = Game.new(1)
  reply = enter(edit sitting, "ana take kettle, ana left, ana left, b take bag, b put l")
  view = look(edit sitting)
  expect reply == """
    Ana takes the kettle.
    Ana shuffles left.
    Ana shuffles left.
    Stopped to warn you: the next action would slide the stove left and the water
    left.
    Not played: ben take bag, ben put left

    {view}
    """

  expect view.contains("in 3 moves") and view.contains("Would slide: stove left, water left\n")
  expect enter(edit sitting, "ben take bag, ben put left")
    .starts_with("Ben takes the bag.\nThe stove slid left!\nThe water slid left!\n")
}

test "a warning of three slides puts a comma after the first" {
  var sitting = Game.new(4)
  expect enter(edit sitting, "ana out, ana right").cut_text("\n\n").0 == """
    Ana shuffles out.
    Stopped to warn you: the next action would slide the stove out, the kettle out
    and the mug out.
    Not played: ana right
    """
}

test "one warning doesn't cover a second slide of the same thing" {
  var sitting = Game.new(3)
  expect enter(edit sitting, "ben take kettle, ben in").cut_text("\n\n").0 == """
    Ben takes the kettle.
    The stove slid right!
    The mug slid right!
    Stopped to warn you: the next action would slide the stove right.
    Not played: ben in
    """
}

test "a line goes on if its next action stops the slide" {
  var sitting = Game.new(1), other = Game.new(1)
  opening = "ana take water, ana fill, ben right"
  expect enter(edit other, opening).contains("Would slide: mug right")
  expect enter(edit sitting, "{opening}, ben left, ana put in").contains("in 5 moves")
}

test "the longest list of what wasn't played is one line, and loses no action" {
  var sitting = Game.new(1)
  line = List.filled(20, "ben take kettle").join(", ")
  expect enter(edit sitting, line) == """
    Refused: Ben can't reach the kettle. Arms reach one square, not diagonally.
    Not played: {line}
    """
}

test "typing back what wasn't played goes on from where the line stopped" {
  last_17 = "ana take bag, ana put in, ana out, ana take water, ana in, ana right, ben out, "
    + "ana fill, ana put right, ana take kettle, ben right, ana left, ana boil, ana right, "
    + "ben left, ana stir, ana put left"
  last_19 = "ana left, ben in, {last_17}"
  var sitting = Game.new(4)
  route = hinted_line(edit sitting, 20)
  first = enter(edit sitting, route)
  expect first.contains("\nNot played: {last_19}\n\n") and first.contains("in 1 move ")

  second = enter(edit sitting, last_19)
  expect second.contains("would slide the mug left.\nNot played: {last_17}\n\n")
  expect second.contains("in 3 moves")
}

test "the undo to a shorter way can land in the middle of a line" {
  var sitting = Game.new(2)
  _ = enter(edit sitting, "ana take kettle, ana in")
  _ = enter(edit sitting, "ben take mug, ben out")
  expect enter(edit sitting, "hint") == """
    Try: ben put left
    I know a way to finish from here in 89 moves.
    Shorter: undo 3, and I know a way from there in 18 moves.
    """

  expect enter(edit sitting, "undo 3").contains("in 1 move ")
  expect enter(edit sitting, "hint")
    == "Try: ben right\nI know a way to finish from here in 18 moves."
}

test "typing the hints together finishes each breakfast at par, and is never refused" {
  var sitting = Game.new(each(1..=5))
  while not look(edit sitting).contains("Breakfast is over") {
    line = hinted_line(edit sitting, 20)
    expect not enter(edit sitting, line).contains("Refused")
  }

  expect look(edit sitting).contains("That's par.")
}

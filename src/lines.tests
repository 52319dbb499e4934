// Lines that have several actions.
import random
import ./breakfasts
import ./player { Player }
import ./reader { read_screen, too_wide }
import ./samples { every_action, stops_of, two_moves_from_losing }
import ./typing { enter }

fn look(edit game: Game) -> Text { enter(edit game, "look") }

// Joins the moves that hint shows into one line.
fn hinted_line(edit game: Game, count: Int) -> Text {
  enter(edit game, "hint {count}").lines().filter_map(row => row.cut_text(": ").1).join(", ")
}

test "each action is told and is one move, and one screen follows" {
  var game = Game.new(1)
  line = each("ana take water, ana fill, ana put in", "A take water,a fill , a put up")
  reply = enter(edit game, line)
  view = look(edit game)
  expect reply == """
    Ana takes the water.
    Ana fills the kettle, and doesn't lose a drop.
    Ana puts down the water.

    {view}
    """

  expect view.starts_with("First Light: 1 of 5 tasks done, in 3 moves (par 19)\n")
  expect enter(edit game, "hint")
    == "Try: ana take kettle\nI know a way to finish from here in 16 moves."
  _ = enter(edit game, "undo")
  expect enter(edit game, "hint")
    == "Try: ana put in\nI know a way to finish from here in 17 moves."
}

test "a refusal stops a line, and the moves before it stand" {
  var game = Game.new(1)
  reply = enter(edit game, "ana take water, ana fill, ben right, b o, a boil")
  view = look(edit game)
  expect reply == """
    Ana takes the water.
    Ana fills the kettle, and doesn't lose a drop.
    Ben shuffles right.
    Refused: that would spill the kettle.
    The tilt would be 7° right and 9° out.
    Not played: ben out, ana boil

    {view}
    """

  expect view.contains("in 3 moves") and view.contains(" 7° right\n") and view.contains(" 1° out\n")
}

test "a line that makes no move has no screen" {
  var game = Game.new(1)
  expect enter(edit game, "ana fill, ana take water")
    == "Refused: Ana has to be holding the water.\nNot played: ana fill, ana take water"
  expect enter(edit game, "undo") == "There's nothing to undo."
}

test "nothing is played if a part isn't an action, and the first such part is named" {
  (line, number) = each(
    ("ana take water, fill", 2),
    ("ana take water, quit, dance", 2),
    ("ana take water,", 2),
    ("undo, ana take water", 1),
    (",", 1),
    ("ana fill, ben in, , ben out", 3),
  )
  var game = Game.new(1)
  expect enter(edit game, line) == "Nothing was played: part {number} isn't an action."
  expect game == Game.new(1)
}

test "a line can finish a breakfast, and takes 20 actions but not 21" {
  var game = Game.new(1)
  route = hinted_line(edit game, 19)
  reply = enter(edit game, route)
  view = look(edit game)
  accounts = reply.strip_suffix("\n\n{view}") else panic("no screen")
  expect accounts.lines().size == 19 and view.contains("That's par.")

  game = Game.new(1)
  expect enter(edit game, "{route}, ana left,{each(" ben left", "")}")
    == "Nothing was played: a line takes 20 actions at most."
  expect enter(edit game, "{route}, ana left")
    == "{accounts}\nRefused: breakfast is over.\nNot played: ana left\n\n{view}"
}

test "losing the breakfast doesn't stop a line, and nor does a slide that the screen warned of" {
  var game = Game.new(2)
  _ = enter(edit game, two_moves_from_losing.replace(";", ","))
  expect enter(edit game, "ana take bag").contains("Would slide: kettle in\n")
  reply = enter(edit game, "ben put left, ben take mug")
  view = look(edit game)
  expect reply == "Ben puts down the mug.\nThe kettle slid in!\nBen takes the mug.\n\n{view}"
  expect view.contains("in 7 moves")
  expect view.ends_with("This breakfast can't be finished from here. Type undo 2 or restart.")
}

test "a line stops before a slide that no screen has warned of, and the action can be typed again" {
  var game = Game.new(1)
  reply = enter(edit game, "ana take kettle, ana left, ana left, b take bag, b put l")
  view = look(edit game)
  expect reply == """
    Ana takes the kettle.
    Ana shuffles left.
    Ana shuffles left.
    Stopped to warn you: the next action would slide the stove left and the water
    left.
    Not played: ben take bag, ben put left

    {view}
    """

  expect view.contains("in 3 moves") and view.contains("Would slide: stove left, water left\n")
  expect enter(edit game, "ben take bag, ben put left")
    .starts_with("Ben takes the bag.\nThe stove slid left!\nThe water slid left!\n")
}

test "a warning of three slides puts a comma after the first" {
  var game = Game.new(4)
  expect enter(edit game, "ana out, ana right").cut_text("\n\n").0 == """
    Ana shuffles out.
    Stopped to warn you: the next action would slide the stove out, the kettle out
    and the mug out.
    Not played: ana right
    """
}

test "one warning doesn't cover a second slide of the same thing" {
  var game = Game.new(3)
  expect enter(edit game, "ben take kettle, ben in").cut_text("\n\n").0 == """
    Ben takes the kettle.
    The stove slid right!
    The mug slid right!
    Stopped to warn you: the next action would slide the stove right.
    Not played: ben in
    """
}

test "a line goes on if its next action stops the slide" {
  var game = Game.new(1), other = Game.new(1)
  opening = "ana take water, ana fill, ben right"
  expect enter(edit other, opening).contains("Would slide: mug right")
  expect enter(edit game, "{opening}, ben left, ana put in").contains("in 5 moves")
}

test "the longest list of what wasn't played is one line, and loses no action" {
  var game = Game.new(1)
  line = List.filled(20, "ben take kettle").join(", ")
  expect enter(edit game, line) == """
    Refused: Ben can't reach the kettle. Arms reach one square, not diagonally.
    Not played: {line}
    """
}

test "typing back what wasn't played goes on from where the line stopped" {
  last_17 = "ana take bag, ana put in, ana out, ana take water, ana in, ana right, ben out, "
    + "ana fill, ana put right, ana take kettle, ben right, ana left, ana boil, ana right, "
    + "ben left, ana stir, ana put left"
  last_19 = "ana left, ben in, {last_17}"
  var game = Game.new(4)
  route = hinted_line(edit game, 20)
  first = enter(edit game, route)
  expect first.contains("\nNot played: {last_19}\n\n") and first.contains("in 1 move ")

  second = enter(edit game, last_19)
  expect second.contains("would slide the mug left.\nNot played: {last_17}\n\n")
  expect second.contains("in 3 moves")
}

test "the undo to a shorter way can land in the middle of a line" {
  var game = Game.new(2)
  _ = enter(edit game, "ana take kettle, ana in")
  _ = enter(edit game, "ben take mug, ben out")
  expect enter(edit game, "hint") == """
    Try: ben put left
    I know a way to finish from here in 89 moves.
    Shorter: undo 3, and I know a way from there in 18 moves.
    """

  expect enter(edit game, "undo 3").contains("in 1 move ")
  expect enter(edit game, "hint") == "Try: ben right\nI know a way to finish from here in 18 moves."
}

test "typing the hints together finishes each breakfast at par, and is never refused" {
  var game = Game.new(each(1..=5))
  while not look(edit game).contains("Breakfast is over") {
    line = hinted_line(edit game, 20)
    expect not enter(edit game, line).contains("Refused")
  }

  expect look(edit game).contains("That's par.")
}

// Types the actions one to a line, and returns the reply that they should get on a single line.
fn one_to_a_line(edit game: Game, actions: [Text]) -> Text {
  var told = List<Text>(), not_played = "", view = ""
  for index, action in actions {
    var tried = copy game
    reply = enter(edit tried, action)
    (account, screen) = reply.cut_text("\n\n")
    if screen is none {
      told.push(account)
    } else if index > 0 and account.contains(" slid ") {
      slides =
        account.lines()[1..].map(row => row.lower_ascii().replace(" slid", "").replace("!", ""))
      var warning = "Stopped to warn you: the next action would slide {slides[0]}"
      for at in 1..slides.size {
        warning.add(if at + 1 < slides.size { ", {slides[at]}" } else { " and {slides[at]}" })
      }

      told.push("{warning}.")
    } else {
      told.push(account)
      view = "{reply[account.size..]}"
      game = tried
      continue
    }

    not_played = "\nNot played: {actions[index..].join(", ")}"
    break
  }

  fit(told.join("\n")) + not_played + view
}

// The one row that gives what wasn't played reads back as every action after those that were told.
fn check_rest_can_be_typed(reply: Str, actions: [Text]) {
  rows = reply.cut_text("\n\n").0.lines()
  stop = rows.find_where(row => row.starts_with("Refused") or row.starts_with("Stopped"))
  made =
    rows[..stop else rows.size].count(row => row.starts_with("Ana ") or row.starts_with("Ben "))
  offered = rows.filter_map(row => commands.parse(try row.strip_prefix("Not played:")))
  if made == actions.size {
    expect offered == []
  } else {
    expect offered == [commands.parse(actions[made..].join(","))]
  }
}

// Returns the reply.
fn Player.enter_together(edit self, actions: [Text]) -> Text {
  var singly = copy @game
  reply = enter(edit @game, actions.join(","))
  check_rest_can_be_typed(reply, actions)
  expect reply == one_to_a_line(edit singly, actions) and @game == singly
  expect too_wide(reply).all(row => row.starts_with("Not played: "))

  // Each slide uses up one of the last screen's warnings.
  var warnings = copy @last_seen.would_slide
  for row in reply.lines().filter(row => row.starts_with("The ") and row.ends_with("!")) {
    slide = row.trim_prefix("The ").trim_suffix("!").replace(" slid", "")
    _ = warnings.remove(warnings.find(slide) else panic("a slide wasn't warned of"))
  }

  if read_screen(reply) is some(seen) { @last_seen = seen }
  expect read_screen(enter(edit @game, "look")) == @last_seen
  reply
}

// Returns 2 to 20 actions, most of which would be accepted if they were typed one to a line.
fn wander(start: Morning, edit rng: random.Rng) -> List<Text> {
  var morning = copy start, actions = List<Text>()
  for _ in 0..2 + rng.below(19) {
    accepted = morning.options().map(option => option.action)
    choices = if accepted.is_empty() or rng.below(10) == 0 { every_action() } else { accepted }
    action = choices[rng.below(choices.size)]
    actions.push(commands.spell(action))
    if morning.try_action(action) is some(next) { morning = next }
  }

  actions
}

test "random lines play as their moves do one to a line, and nothing slides without a warning" {
  set_time_limit(120s)
  number = each(1..=breakfasts.all.size)
  breakfast = breakfasts.all[number - 1]
  var on_route = Player.new(number), rng = random.new(1), replies = List<Text>()
  for done, stop in stops_of(breakfast) {
    for _ in 0..5 {
      var player = copy on_route
      replies.push(player.enter_together(wander(stop, edit rng)))
    }

    on_route.enter(commands.spell(breakfast.route[done]))
  }

  for outcome in ["Refused", "Stopped"] { expect replies.any(reply => reply.contains(outcome)) }
  expect replies.any(reply => not reply.contains("Not played"))
}

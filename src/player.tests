// Plays whole sittings as a player who can only see what's printed, and holds the game to its
// rules.
import random
import ./breakfasts
import ./commands
import ./game { Game }
import ./introductions { welcome }
import ./morning { Morning }
import ./reader { Reading, read_screen, too_wide }
import ./samples { every_action, stops_of }
import ./screen { fit }
import ./typing { enter }

data Player { game: Game, last_seen: Reading }

const other_lines = ["undo", "undo 3", "hint", "look", "list", "help", "dance", "ana take"]

fn Player.new(number: game.Number) -> Player {
  sitting = Game.new(number)
  Player { game: sitting, last_seen: read_screen(welcome(sitting)) else panic("no screen") }
}

fn Player.enter(edit self, line: Str) {
  reply = enter(edit @game, line)
  expect too_wide(reply) == []
  if read_screen(reply) is some(seen) {
    check_screen(seen)
    if line.starts_with("ana ") or line.starts_with("ben ") { check_step(@last_seen, seen) }
    @last_seen = seen
  }

  // Nothing changes unseen, so the last warnings that were shown are the ones that count.
  expect read_screen(enter(edit @game, "look")) == @last_seen
}

fn check_screen(seen: Reading) {
  expect seen.sum_of_weights() == seen.tilt
  expect seen.gauges.0.has('O') and seen.gauges.1.has('O')
  for warning in seen.can_spill {
    limit = (warning.cut_text(" past ").1 else "").trim_suffix("°").to_int() else panic("no limit")
    expect seen.tilt.0.abs() <= limit and seen.tilt.1.abs() <= limit
  }
}

// No weight comes or goes, and a thing only slides as the last screen warned.
fn check_step(before: Reading, after: Reading) {
  expect after.pieces.sum(piece => piece.weight) == before.pieces.sum(piece => piece.weight)
  for was in before.pieces {
    now = after.piece(was.name)
    if was.name is "ana" | "ben" or was.is_held or now.is_held { continue }
    way = match (now.right - was.right, now.out - was.out) {
      (0, 0) => continue
      (-1, 0) => "left"
      (1, 0) => "right"
      (0, -1) => "in"
      (0, 1) => "out"
      else => panic("a slide goes one square")
    }

    expect before.would_slide.has("{was.name} {way}") and before.arrows.has("{was.name} {way}")
  }
}

test "what's printed keeps the rules, on random sittings from each step of each route" {
  number = each(1..=breakfasts.all.size)
  actions = every_action().map(action => commands.spell(action))
  var on_route = Player.new(number), rng = random.new(1)
  for step in breakfasts.all[number - 1].route {
    var player = copy on_route
    for _ in 0..150 {
      if rng.below(10) == 0 {
        player.enter(other_lines[rng.below(other_lines.size)])
      } else {
        player.enter(actions[rng.below(actions.size)])
      }
    }

    player.enter(["restart", "next", "play 3"][rng.below(3)])
    on_route.enter(commands.spell(step))
  }

  expect on_route.last_seen.next_task is none
}

// Types the actions one to a line, and returns the reply that they should get on a single line.
fn one_to_a_line(edit sitting: Game, actions: [Text]) -> Text {
  var told = List<Text>(), not_played = "", view = ""
  for index, action in actions {
    var tried = copy sitting
    reply = enter(edit tried, action)
    (account, screen) = reply.cut_text("\n\n")
    if screen is none {
      told.push(account)
    } else if index > 0 and account.contains(" slid ") {
      slides =
        account.lines()[1..].map(row => row.lower_ascii().replace(" slid", "").replace("!", ""))
      var warning = "Stopped to warn you: the next action would slide {slides[0]}"
      for at in 1..slides.size {
        warning.add(if at + 1 < slides.size { ", {slides[at]}" } else { " and {slides[at]}" })
      }

      told.push("{warning}.")
    } else {
      told.push(account)
      view = "{reply[account.size..]}"
      sitting = tried
      continue
    }

    not_played = "\nNot played: {actions[index..].join(", ")}"
    break
  }

  fit(told.join("\n")) + not_played + view
}

// The one row that gives what wasn't played reads back as every action after those that were told.
fn check_rest_can_be_typed(reply: Str, actions: [Text]) {
  rows = reply.cut_text("\n\n").0.lines()
  stop = rows.find_where(row => row.starts_with("Refused") or row.starts_with("Stopped"))
  made =
    rows[..stop else rows.size].count(row => row.starts_with("Ana ") or row.starts_with("Ben "))
  offered = rows.filter_map(row => commands.parse(try row.strip_prefix("Not played:")))
  if made == actions.size {
    expect offered == []
  } else {
    expect offered == [commands.parse(actions[made..].join(","))]
  }
}

// Returns the reply.
fn Player.enter_together(edit self, actions: [Text]) -> Text {
  var singly = copy @game
  reply = enter(edit @game, actions.join(","))
  check_rest_can_be_typed(reply, actions)
  expect reply == one_to_a_line(edit singly, actions) and @game == singly
  expect too_wide(reply).all(row => row.starts_with("Not played: "))

  // Each slide uses up one of the last screen's warnings.
  var warnings = copy @last_seen.would_slide
  for row in reply.lines().filter(row => row.starts_with("The ") and row.ends_with("!")) {
    slide = row.trim_prefix("The ").trim_suffix("!").replace(" slid", "")
    _ = warnings.remove(warnings.find(slide) else panic("a slide wasn't warned of"))
  }

  if read_screen(reply) is some(seen) { @last_seen = seen }
  expect read_screen(enter(edit @game, "look")) == @last_seen
  reply
}

// Returns 2 to 20 actions, most of which would be accepted if they were typed one to a line.
fn wander(start: Morning, edit rng: random.Rng) -> List<Text> {
  var morning = copy start, actions = List<Text>()
  for _ in 0..2 + rng.below(19) {
    accepted = morning.options().map(option => option.action)
    choices = if accepted.is_empty() or rng.below(10) == 0 { every_action() } else { accepted }
    action = choices[rng.below(choices.size)]
    actions.push(commands.spell(action))
    if morning.try_action(action) is some(next) { morning = next }
  }

  actions
}

test "random lines play as their moves do one to a line, and nothing slides without a warning" {
  set_time_limit(120s)
  number = each(1..=breakfasts.all.size)
  breakfast = breakfasts.all[number - 1]
  var on_route = Player.new(number), rng = random.new(1), replies = List<Text>()
  for done, stop in stops_of(breakfast) {
    for _ in 0..5 {
      var player = copy on_route
      replies.push(player.enter_together(wander(stop, edit rng)))
    }

    on_route.enter(commands.spell(breakfast.route[done]))
  }

  for outcome in ["Refused", "Stopped"] { expect replies.any(reply => reply.contains(outcome)) }
  expect replies.any(reply => not reply.contains("Not played"))
}

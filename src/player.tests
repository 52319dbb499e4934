// Plays whole sittings as a player who can only see what's printed, and holds the game to its
// rules.
import random
import ./breakfasts
import ./commands
import ./game { Game, Number }
import ./introductions { welcome }
import ./reader { Reading, read_screen, too_wide }
import ./samples { every_action }
import ./typing { enter }

pub data Player { game: Game, last_seen: Reading }

const other_lines = ["undo", "undo 3", "hint", "look", "list", "help", "dance", "ana take"]

pub fn Player.new(number: Number) -> Player {
  game = Game.new(number)
  Player { game, last_seen: read_screen(welcome(game)) else panic("no screen") }
}

pub fn Player.enter(edit self, line: Str) {
  reply = enter(edit @game, line)
  expect too_wide(reply) == []
  if read_screen(reply) is some(seen) {
    check_screen(seen)
    if line.starts_with("ana ") or line.starts_with("ben ") { check_step(@last_seen, seen) }
    @last_seen = seen
  }

  // Nothing changes unseen, so the last warnings that were shown are the ones that count.
  expect read_screen(enter(edit @game, "look")) == @last_seen
}

fn check_screen(seen: Reading) {
  expect seen.sum_of_weights() == seen.tilt
  expect seen.gauges.0.has('O') and seen.gauges.1.has('O')
  for warning in seen.can_spill {
    limit = (warning.cut_text(" past ").1 else "").trim_suffix("°").to_int() else panic("no limit")
    expect seen.tilt.0.abs() <= limit and seen.tilt.1.abs() <= limit
  }
}

// No weight comes or goes, and a thing only slides as the last screen warned.
fn check_step(before: Reading, after: Reading) {
  expect after.pieces.sum(piece => piece.weight) == before.pieces.sum(piece => piece.weight)
  for was in before.pieces {
    now = after.piece(was.name)
    if was.name is "ana" | "ben" or was.is_held or now.is_held { continue }
    way = match (now.right - was.right, now.out - was.out) {
      (0, 0) => continue
      (-1, 0) => "left"
      (1, 0) => "right"
      (0, -1) => "in"
      (0, 1) => "out"
      else => panic("a slide goes one square")
    }

    expect before.would_slide.has("{was.name} {way}") and before.arrows.has("{was.name} {way}")
  }
}

test "what's printed keeps the rules, on random sittings from each step of each route" {
  number = each(1..=breakfasts.all.size)
  actions = every_action().map(action => commands.spell(action))
  var on_route = Player.new(number), rng = random.new(1)
  for step in breakfasts.all[number - 1].route {
    var player = copy on_route
    for _ in 0..150 {
      if rng.below(10) == 0 {
        player.enter(other_lines[rng.below(other_lines.size)])
      } else {
        player.enter(actions[rng.below(actions.size)])
      }
    }

    player.enter(["restart", "next", "play 3"][rng.below(3)])
    on_route.enter(commands.spell(step))
  }

  expect on_route.last_seen.next_task is none
}

// Holds hints to their rules, going by what's printed.
import random
import ./breakfasts
import ./game { Number, play_unsure }
import ./morning { Morning }
import ./samples {
  actions_in, after_all, least_count, one_move_from_losing, reachable_from, stops_of,
  two_moves_from_losing,
}
import ./screen
import ./typing { enter, play, play_each }

data Hint { move: Text, count: Int }

// Returns none unless the hint knows a way. Any "Shorter" line is left to `check_shorter`.
fn read_hint(reply: Str) -> Hint? {
  [first, last] = reply.cut_text("\nShorter: ").0.lines() else return none
  count = try last.strip_prefix("I know a way to finish from here in ")
  Hint { move: try first.strip_prefix("Try: "), count: try count.cut(' ').0.to_int() }
}

fn known_hint(edit game: Game) -> Hint {
  read_hint(play(edit game, "hint")) else panic("no way is known")
}

// Follows hints to the finish, and returns them.
fn follow_hints(edit game: Game) -> List<Hint> {
  var followed = List<Hint>()
  loop {
    hint = known_hint(edit game)
    expect hint.count >= 1 and followed.all(earlier => hint.count < earlier.count)
    followed.push(hint)
    if play(edit game, hint.move).contains("Breakfast is over") { return followed }
  }
}

test "a hint gives the next move and counts the way, on the route or off it" {
  var game = Game.new(1)
  expect enter(edit game, "hint")
    == "Try: ana take water\nI know a way to finish from here in 19 moves."
  expect play_each(edit game, "ana take water; ben in; ben out; hint")
    == "Try: ana fill\nI know a way to finish from here in 18 moves."
  off_route = play_each(edit game, "ben in; ben take oats; hint")
  expect off_route.contains("I know a way") and not off_route.contains("undo")
}

test "hints from the start play par's route, and count down by one" {
  (number, par) = each((1, 19), (2, 19), (3, 20), (4, 26), (5, 34))
  var game = Game.new(number)
  hints = follow_hints(edit game)
  expect hints.map(hint => hint.move) == breakfasts.all[number - 1].route.map(commands.spell)
  expect hints.map(hint => hint.count) == List.filled_by(par, done => par - done)
  expect play(edit game, "look").contains("That's par.")
}

test "hint with a number shows that many moves, or all that there are" {
  var game = Game.new(1)
  expect play(edit game, "hint 3") == """
    Try: ana take water
    Then: ana fill
    Then: ana put in
    I know a way to finish from here in 19 moves.
    """

  expect play(edit game, "hint 1") == play(edit game, "hint")
  expect play(edit game, "hint 9223372036854775807").lines().size == 20
}

test "anything else after hint gets the advice on how to type it" {
  var game = Game.new(1)
  expect play(edit game, each("hint 0", "hint oats", "hint 1 2"))
    == "Type hint by itself, or with a number of moves, as in: hint 3."
}

test "within four moves of a finish, the count is the fewest" {
  var game = Game.new(1)
  _ = play_each(edit game, """
    ben in; ben take oats; ana take water; ana left; ben right; ben out; ben put left; ana fill;
    ana put out; ana take kettle; ana boil; ben take kettle; ben stir; ben put in; ben take oats
    """)

  hint = known_hint(edit game)
  expect hint.move is "ana take oats" | "ben pass" and hint.count == 4
  _ = play_each(edit game, "ana take oats; ana eat; ben take oats")
  expect play(edit game, each("hint", "hint 5"))
    == "Try: ben eat\nI know a way to finish from here in 1 move."
}

test "a step off par's route costs no more than the step back" {
  var game = Game.new(5)
  _ = play(edit game, "ben take kettle")
  expect follow_hints(edit game)[0].count <= 35
}

fn shorter(undos: Int, count: Int) -> Text {
  "Shorter: undo {undos}, and I know a way from there in {count} moves."
}

test "a hint points to a much shorter way, which the undo then gives" {
  var game = Game.new(2)
  ending = """
    I know a way to finish from here in 90 moves.
    Shorter: undo 2, and I know a way from there in 18 moves.
    """

  expect play_each(edit game, "ana take kettle; ana in; ben take mug; hint")
    == "Try: ben out\n{ending}"
  expect play(edit game, "hint 2") == "Try: ben out\nThen: ben put left\n{ending}"
  expect play_each(edit game, "undo 2; hint")
    == "Try: ben right\nI know a way to finish from here in 18 moves."
}

test "of equally short ways, the one with the fewest undos is advised" {
  var game = Game.new(2), counts = List<Int>()
  for line in ["ana take kettle", "ana in", "ana out", "ana in", "ben take mug"] {
    _ = play(edit game, line)
    counts.push(known_hint(edit game).count)
  }

  expect counts == [18, 19, 18, 19, 90]
  expect play(edit game, "hint").ends_with(shorter(2, 18))
}

test "a way that's 10 moves shorter is pointed to, and one that's 9 shorter isn't" {
  var game = Game.new(1)
  expect play_each(edit game, "ana take water; ben right; ben take kettle; hint")
    .ends_with("from here in 28 moves.\n{shorter(2, 18)}")
  expect play_each(
    edit game,
    "{each("restart", "undo 3")}; ana take stove; ben right; ben out; hint",
  ).ends_with("from here in 28 moves.")
}

fn warning(undos: Int) -> Text {
  "\n\nThis breakfast can't be finished from here. Type undo {undos} or restart."
}

test "the move that loses a breakfast is warned of at once, and play goes on" {
  var game = Game.new(5)
  for line in ["ben take kettle", "ben left", "ben put out", "ana take bag"] {
    expect not play(edit game, line).contains("restart")
  }

  var follower = copy game
  _ = follow_hints(edit follower)
  expect play(edit game, "ana in").ends_with(warning(1))
  expect play(edit game, "look").ends_with(warning(1))
  expect play(edit game, "ana out").ends_with(warning(2))
  expect play(edit game, "undo").ends_with(warning(1))
}

test "the advised undo clears the warning, and brings back the same hint" {
  var game = Game.new(2)
  expect not play_each(edit game, one_move_from_losing).contains("restart")
  before = play(edit game, "hint")
  move = known_hint(edit game).move

  expect play(edit game, "ben put left").ends_with(warning(1))
  expect play(edit game, "ben take mug").ends_with(warning(2))
  expect play(edit game, each("hint", "hint 3"))
    == "There's no way on from here.\nTry: undo 2, and then {move}"
  expect not play(edit game, "undo 2").contains("restart")
  expect play(edit game, "hint") == before
}

test "where the game can't tell, only hint says so, and no undo is advised that lands there" {
  var game = Game.new(2)
  known = play_each(edit game, "{two_moves_from_losing}; hint")
  move = known.lines()[0].trim_prefix("Try: ")
  play_unsure(edit game, "ana take bag")
  unsure = "I can't tell whether there's a way on from here.\nTry: undo 1, and then {move}"
  expect enter(edit game, "hint") == unsure and enter(edit game, "hint 3") == unsure
  expect enter(edit game, "look").ends_with(screen.draw(game.now.morning))

  expect enter(edit game, "ben put left").ends_with("from here. Type undo 2 or restart.")
  expect enter(edit game, "hint") == "There's no way on from here.\nTry: undo 2, and then {move}"
  expect play_each(edit game, "undo; hint") == unsure
}

test "the undo to a shorter way counts a move where the game couldn't tell" {
  var game = Game.new(2)
  _ = play_each(edit game, "ana take kettle; ana in")
  play_unsure(edit game, "ben take mug")
  expect enter(edit game, "hint").starts_with("I can't tell")
    and not enter(edit game, "hint").contains("Shorter")
  expect play_each(edit game, "ben out; hint")
    .ends_with("\nShorter: undo 3, and I know a way from there in 18 moves.")
}

test "following the hints finishes a breakfast, whatever was done before" (
  number: Number,
  wandering: List<Action>,
) {
  var game = Game.new(number)
  for action in wandering { _ = enter(edit game, commands.spell(action)) }
  if enter(edit game, "hint").cut_text("Try: undo").1 is some(advice) {
    _ = play_each(edit game, "undo {advice.replace(", and then", ";")}")
  }

  :way(way) = copy game.now.outlook else panic("no way is known")
  for _ in 0..way.size {
    if enter(edit game, "hint").lines()[0].strip_prefix("Try: ") is some(line) {
      _ = enter(edit game, line)
    }
  }

  expect game.now.morning.is_finished()
}

// A moment of a sitting, as the test keeps track of it.
data Visit { morning: Morning, reply: Text }

// The last visit's hint has this count. It has to point to the latest of the smallest counts that
// were shown, just if that's 10 or more below it.
fn check_shorter(game: Game, visits: [Visit], count: Int) {
  advice = visits[visits.size - 1].reply.lines()[2..].join("\n")
  counts = visits.reversed().map(visit => read_hint(visit.reply)?.count)
  least = counts.filter_map(shown => shown).min() else panic("no way")
  if count - least < 10 {
    expect advice == ""
    return
  }

  undos = counts.find(least) else panic("no such count")
  expect advice == shorter(undos, least)
  var undoer = copy game
  expect play(edit undoer, "hint 3").ends_with(advice)
  _ = play(edit undoer, "undo {undos}")
  expect known_hint(edit undoer).count == least
}

// Checks the screen and the hint of the last visit.
fn check_visit(game: Game, visits: [Visit], stops: [Morning]) {
  here = visits[visits.size - 1]
  if here.morning.is_finished() {
    expect here.reply == "There's nothing left to do but the washing up."
    return
  }

  var follower = copy game
  view = play(edit follower, "look")
  if read_hint(here.reply) is some(hint) {
    expect not view.contains("restart")
    check_shorter(game, visits, hint.count)
    if least_count(here.morning, stops) is some(least) { expect hint.count <= least }
    if not play(edit follower, hint.move).contains("Breakfast is over") {
      expect 1 <= known_hint(edit follower).count < hint.count
    }

    return
  }

  expect not reachable_from(here.morning).any(reached => reached.is_finished())
  known = visits.find_last_where(visit => read_hint(visit.reply) is not none) else panic("no way")
  undos = visits.size - 1 - known
  move = visits[known].reply.lines()[0].trim_prefix("Try: ")
  expect here.reply == "There's no way on from here.\nTry: undo {undos}, and then {move}"
  expect view.ends_with(". Type undo {undos} or restart.")
}

test "hints and warnings keep their rules in random play, mixed with hinted moves and undos" {
  set_time_limit(120s)
  number = each(1..=breakfasts.all.size)
  stops = stops_of(breakfasts.all[number - 1])
  var game = Game.new(number), rng = random.new(each(1, 2))
  var visits: List<Visit> = [Visit { morning: stops[0], reply: play(edit game, "hint") }]
  for _ in 0..200 {
    here = visits[visits.size - 1]
    options = here.morning.options()
    hint = read_hint(here.reply)
    if options.is_empty() or (hint is none and rng.below(3) == 0) {
      undos = 1 + rng.below(min(4, visits.size - 1))
      visits.truncate(visits.size - undos)
      expect play_each(edit game, "undo {undos}; hint") == visits[visits.size - 1].reply
      continue
    }

    line = if hint is some(known) and rng.below(2) == 0 {
      known.move
    } else {
      commands.spell(options[rng.below(options.size)].action)
    }

    morning = after_all(here.morning, actions_in(line))
    visits.push(Visit { morning, reply: play_each(edit game, "{line}; hint") })
    check_visit(game, visits, stops)
  }
}

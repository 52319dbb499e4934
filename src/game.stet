// One sitting at the game: it takes the player's lines, and returns what to print.
import ./breakfasts { Breakfast }
import ./commands { Count, Mistake, Unplayable }
import ./help { help }
import ./hints
import ./introductions
import ./morning { Action, Morning }
import ./narration
import ./position { Position, counts_back_to_a_way, points_to_the_shortest }
import ./progress { move_count_text }
import ./screen
import ./slides { anything_slid }

// A breakfast's position in the list, from 1.
pub type Number = Int where 1 <= it <= breakfasts.all.size

// `past` has the position before each move so far, oldest first.
pub type Game {
  pub readonly number: Number,
  pub readonly now: Position,
  pub readonly past: List<Position> = [],
}
  claim counts_back_to_a_way(@now, @past, @past.size)
  claim every made, earlier in @past { counts_back_to_a_way(earlier, @past, made) }
  claim points_to_the_shortest(@now, @past, @past.size)
  claim every made, earlier in @past { points_to_the_shortest(earlier, @past, made) }

pub fn Game.new(number: Number) -> Game {
  // This is the start from which the breakfast is proved finishable.
  claim result.number == number and result.now.morning == breakfasts.all[number - 1].start
  claim result.past.is_empty()

  Game { number, now: Position.first(breakfasts.all[number - 1]) }
}

pub fn Game.breakfast(self) -> read Breakfast { breakfasts.all[@number - 1] }

// Returns the reply, or none if the player has quit.
pub fn Game.respond(edit self, line: Str) -> Text? {
  claim if commands.parse(line) returns command {
    match command {
      :act(action) => is_played(old self, self, action)
      :act_in_turn(actions) => is_played_in_turn(old self, self, actions)
      :undo(count) => is_undone(old self, self, count)
      :restart => self == Game.new(old @number)
      :play(number) => is_chosen(old self, self, number)
      :next => is_chosen(old self, self, old @number + 1)
      :look | :hint(_) | :list | :help | :quit => self == old self
    }
  } else {
    self == old self
  }

  // The hinted move is accepted, and leaves a shorter way.
  claim if commands.parse(line) returns :act(action)
      and (old @now).outlook is :way(way)
      and way.first() == action {
    @past.size == old @past.size + 1 and @now.outlook is :way(rest) and rest.size < way.size
  }

  claim (result is none) == (commands.parse(line) returns :quit)

  proof position.hinted_move_is_accepted(@now)
  screen.fit(try @reply_to(line))
}

fn Game.reply_to(edit self, line: Str) -> Text? {
  command = commands.parse(line) catch problem {
    return match problem {
      Mistake(mistake) => "{mistake.advice}"
      Unplayable(unplayable) => "Nothing was played: {unplayable.reason()}."
    }
  }

  match command {
    :act(action) => @act(action)
    :act_in_turn(actions) => @act_in_turn(actions)
    :look => progress.view(self)
    :undo(count) => @undo(count)
    :hint(count) => hints.hint(self, count)
    :restart => @begin(@number)
    :list => introductions.breakfast_list()
    :play(number) => @begin(Number.of(number) else return "{Mistake.no_breakfast.advice}")
    :next => @begin(Number.of(@number + 1) else return "This is the last breakfast.")
    :help => help()
    :quit => none
  }
}

// An action that the rules accept is one more move, and one that they refuse changes nothing.
spec fn is_played(before: Game, after: Game, action: Action) -> Bool {
  if before.now.morning.after(action) returns next {
    after.number == before.number
      and after.now.morning == next
      and is_move(before.now, after.now, action, before.number)
      and after.past == before.past + [before.now]
  } else {
    after == before
  }
}

// This fixes the whole of the next position, with its hint, whether or not the move shares a line.
spec fn is_move(before: Position, after: Position, action: Action, number: Number) -> Bool {
  before.morning.try_action(action) is some(next)
    and after == before.advance(next, breakfasts.all[number - 1])
}

// A line is played in order, up to the first action that's refused or would cause an unwarned
// slide.
spec fn is_played_in_turn(before: Game, after: Game, actions: [Action]) -> Bool {
  made = after.past.size - before.past.size
  has_made(before, after, actions, made)
    and (made == actions.size or must_stop(after.now.morning, actions[made], made == 0))
}

// The first `made` actions are one move each, and nothing slid in any but the first of them.
spec fn has_made(before: Game, after: Game, actions: [Action], made: Int) -> Bool {
  start = before.past.size
  0 <= made <= actions.size
    and after.number == before.number
    and after.past.size == start + made
    and after.past[..start] == before.past
    and position_at(after, start) == before.now
    and every index in 0..made {
      from = position_at(after, start + index)
      to = position_at(after, start + index + 1)
      is_move(from, to, actions[index], before.number)
        and (index == 0 or not anything_slid(from.morning.layout, to.morning.layout))
    }
}

spec fn position_at(game: Game, made: Int) -> Position { game.past.get(made) else game.now }

spec fn must_stop(morning: Morning, action: Action, is_on_screen: Bool) -> Bool {
  next = morning.try_action(action) else return true
  not is_on_screen and anything_slid(morning.layout, next.layout)
}

spec fn is_undone(before: Game, after: Game, count: Count) -> Bool {
  if count > before.past.size { return after == before }
  after.number == before.number
    and after.past + [after.now] == before.past[..before.past.size - count + 1]
}

spec fn is_chosen(before: Game, after: Game, number: Int) -> Bool {
  if 1 <= number <= breakfasts.all.size { after == Game.new(number) } else { after == before }
}

fn Game.act(edit self, action: Action) -> Text {
  account = @make_move(action, is_on_screen: true) catch unplayed { return unplayed.reason }
  "{account}\n\n{progress.view(self)}"
}

// Plays the actions until one can't be, and shows just the position that's reached.
fn Game.act_in_turn(edit self, actions: [Action]) -> Text {
  claim is_played_in_turn(old self, self, actions)

  var accounts = ""
  for made, action in actions {
    invariant has_made(old self, self, actions, made)

    account = @make_move(action, is_on_screen: made == 0) catch unplayed {
      rest = actions[made..].map(commands.spell).join(", ")
      stop = "{unplayed.reason}\n{screen.not_played}{rest}"
      return if made == 0 { stop } else { "{accounts}{stop}\n\n{progress.view(self)}" }
    }

    accounts.add("{account}\n")
  }

  "{accounts}\n{progress.view(self)}"
}

data Unplayed { reason: Text }

// Returns the move's account. Only a screen warns of slides, so nothing may slide from a position
// that the player hasn't been shown.
fn Game.make_move(edit self, action: Action, is_on_screen: Bool) -> Text {
  claim fails == must_stop((old @now).morning, action, is_on_screen)
  claim if fails { self == old self } else { is_played(old self, self, action) }

  told = narration.tell(@now.morning, action) catch refused {
    fail Unplayed { reason: "Refused: {refused.reason}." }
  }

  sliders = narration.slides_in(@now.morning.layout, told.morning.layout)
  if not is_on_screen and not sliders.is_empty() {
    fail Unplayed {
      reason: "Stopped to warn you: the next action would slide {narration.list_text(sliders)}.",
    }
  }

  next = @now.advance(told.morning, @breakfast())
  @past.push(replace(edit @now, next))
  told.text
}

fn Game.undo(edit self, count: Count) -> Text {
  if @past.is_empty() { return "There's nothing to undo." }
  if count > @past.size { return "You've only made {move_count_text(@past.size)}." }
  kept = @past.size - count
  @now = @past[kept]
  @past.truncate(kept)
  "Took back {move_count_text(count)}.\n\n{progress.view(self)}"
}

fn Game.begin(edit self, number: Number) -> Text {
  self = Game.new(number)
  introductions.introduction(self)
}

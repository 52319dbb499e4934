// Plays the actions of one line, and stops at the first that's refused or would slide unwarned.
import ./attempts { Accepted, Refusal, Slider, attempt }
import ./commands
import ./game { Game, is_move, is_played }
import ./morning { Action, Morning }
import ./narration
import ./position { Position }
import ./progress
import ./slides { anything_slid }
import ./width { fit }

// Why an action wasn't played.
type Stop = refused(Refusal) | unwarned(List<Slider>)

pub fn act(edit game: Game, action: Action) -> Text {
  accepted = make_move(edit game, action, is_on_screen: true) catch stop { return stop.explain() }
  "{narration.tell(accepted)}\n\n{progress.view(game)}"
}

// Plays the actions until one can't be, and shows just the position that's reached. The reply is
// already wrapped, apart from "Not played", which stays on one line so that it can be typed back.
pub fn act_in_turn(edit game: Game, actions: [Action]) -> Text {
  claim is_played_in_turn(old game, game, actions)

  var accounts = ""
  for made, action in actions {
    invariant has_made(old game, game, actions, made)

    accepted = make_move(edit game, action, is_on_screen: made == 0) catch stop {
      rest = actions[made..].map(commands.spell).join(", ")
      told = "{fit(accounts + stop.explain())}\nNot played: {rest}"
      return if made == 0 { told } else { "{told}\n\n{fit(progress.view(game))}" }
    }

    accounts.add("{narration.tell(accepted)}\n")
  }

  fit("{accounts}\n{progress.view(game)}")
}

// Only a screen warns of slides, so nothing may slide from a position that the player hasn't been
// shown.
fn make_move(edit game: Game, action: Action, is_on_screen: Bool) -> Accepted {
  claim fails == must_stop((old game.now).morning, action, is_on_screen)
  claim if fails { game == old game } else { is_played(old game, game, action) }

  accepted = attempt(game.now.morning, action) catch refusal { fail Stop.refused(refusal) }
  if not is_on_screen and not accepted.sliders.is_empty() { fail Stop.unwarned(accepted.sliders) }
  game.advance(action, accepted.next)
  accepted
}

fn Stop.explain(self) -> Text {
  match self {
    :refused(refusal) => narration.explain(refusal)
    :unwarned(sliders) => narration.warn_of(sliders)
  }
}

// A line is played in order, up to the first action that's refused or would cause an unwarned
// slide.
pub spec fn is_played_in_turn(before: Game, after: Game, actions: [Action]) -> Bool {
  made = after.past.size - before.past.size
  has_made(before, after, actions, made)
    and (made == actions.size or must_stop(after.now.morning, actions[made], made == 0))
}

// The first `made` actions are one move each, and nothing slid in any but the first of them.
spec fn has_made(before: Game, after: Game, actions: [Action], made: Int) -> Bool {
  start = before.past.size
  0 <= made <= actions.size
    and after.number == before.number
    and after.past.size == start + made
    and after.past[..start] == before.past
    and position_at(after, start) == before.now
    and every index in 0..made {
      from = position_at(after, start + index)
      to = position_at(after, start + index + 1)
      is_move(from, to, actions[index], before.number)
        and (index == 0 or not anything_slid(from.morning.layout, to.morning.layout))
    }
}

spec fn position_at(game: Game, made: Int) -> Position { game.past.get(made) else game.now }

spec fn must_stop(morning: Morning, action: Action, is_on_screen: Bool) -> Bool {
  next = morning.try_action(action) else return true
  not is_on_screen and anything_slid(morning.layout, next.layout)
}

// Says in words what an action did, or why it wasn't played.
import ./attempts { Accepted, Refusal, Slider }
import ./chores { Chore, Hindrance }
import ./layout { Climber, Layout, Occupant, Thing }
import ./morning { Action }
import ./moves { Obstacle }
import ./platform { Tilt }
import ./screen

pub fn tell(accepted: Accepted) -> Text {
  var text = "{accepted.action.climber.title} {describe(accepted.before, accepted.action)}."
  for slider in accepted.sliders {
    text.add("\nThe {slider.thing.name} slid {slider.direction.word}!")
  }

  text
}

fn describe(before: Layout, action: Action) -> Text {
  match action.deed {
    :move(:shuffle(direction)) => "shuffles {direction.word}"
    :move(:pick_up(thing)) => "takes the {thing.name}"
    :move(:put_down(_)) => "puts down the {held_name(before, action.climber)}"
    :move(:pass) => {
      "passes the {held_name(before, action.climber)} to {action.climber.partner().title}"
    }
    :chore(chore) => "{describe_chore(chore)}"
  }
}

fn held_name(layout: Layout, climber: Climber) -> Str {
  thing = layout.held_by(climber) else panic("only what's held can be put down or passed")
  thing.name
}

table describe_chore(chore: Chore) -> Str {
  :fill  => "fills the kettle, and doesn't lose a drop"
  :boil  => "holds the kettle over the flame until it sings"
  :stir  => "pours the kettle over the oats, and stirs with a tent peg"
  :brew  => "pours the kettle into the mug, and the steam smells of tea"
  :eat   => "eats, boots dangling over the clouds"
  :drink => "drinks, and can feel all ten fingers again"
}

pub fn warn_of(sliders: [Slider]) -> Text {
  phrases = sliders.map(slider => "the {slider.thing.name} {slider.direction.word}")
  "Stopped to warn you: the next action would slide {list_text(phrases)}."
}

pub fn explain(refusal: Refusal) -> Text {
  match refusal {
    :obstacle(climber, obstacle) => "Refused: {obstacle_text(climber, obstacle)}."
    :hindrance(climber, hindrance, tilt) => "Refused: {hindrance_text(climber, hindrance, tilt)}."
    :spill(things, tilt, sliders) => explain_spill(things, tilt, sliders)
    :out_of_turn(:finished) => "Refused: breakfast is over."
    :out_of_turn(:next_is(task)) => {
      "Refused: tasks go in order, and the next is: {screen.task_command(task)}."
    }
  }
}

fn obstacle_text(climber: Climber, obstacle: Obstacle) -> Text {
  match obstacle {
    :rim => "that's the edge of the platform"
    :in_the_way(occupant) => "{name_of(occupant)} would be in the way"
    :hands_full(holder, thing) => "{holder.title} is already holding the {thing.name}"
    :empty_handed => "{climber.title} isn't holding anything"
    :out_of_reach(occupant) => {
      "{climber.title} can't reach {name_of(occupant)}. Arms reach one square, not diagonally"
    }
  }
}

fn name_of(occupant: Occupant) -> Text {
  match occupant {
    :climber(climber) => "{climber.title}"
    :thing(thing) => "the {thing.name}"
  }
}

fn hindrance_text(climber: Climber, hindrance: Hindrance, tilt: Tilt) -> Text {
  match hindrance {
    :not_holding(thing) => "{climber.title} has to be holding the {thing.name}"
    :stove_is_held => "the stove has to be on the floor"
    :too_steep(chore) => {
      "that needs the floor within {chore.tilt_limit}° both ways, and it's {tilt_text(tilt)}"
    }
  }
}

fn explain_spill(things: [Thing], tilt: Tilt, sliders: [Slider]) -> Text {
  slid = sliders.map(slider => slider.thing)
  cause = if slid.is_empty() { "" } else { ", once {names_of(slid)} had slid" }
  "Refused: that would spill {names_of(things)}.\nThe tilt would be {tilt_text(tilt)}{cause}."
}

fn names_of(things: [Thing]) -> Text { list_text(things.map(thing => "the {thing.name}")) }

// Joins items as a sentence does, as in "the stove, the kettle and the mug".
fn list_text(items: [Text]) -> Text {
  if items.size < 3 { return items.join(" and ") }
  last = items.size - 1
  "{items[..last].join(", ")} and {items[last]}"
}

fn tilt_text(tilt: Tilt) -> Text {
  if tilt.out == 0 { return screen.lean_along(tilt) }
  if tilt.right == 0 { return screen.lean_across(tilt) }
  "{screen.lean_along(tilt)} and {screen.lean_across(tilt)}"
}

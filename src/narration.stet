// Says in words what an action did, or why it was refused.
import ./chores { Chore, Hindrance }
import ./layout { Climber, Layout, Occupant, Thing }
import ./morning { Action, Morning, OutOfTurn, Spill }
import ./moves { Obstacle }
import ./screen
import ./slides

pub data Told { morning: Morning, text: Text }
pub data Refused { reason: Text }

// Tries the action, and returns the next morning with an account of what happened.
pub fn tell(before: Morning, action: Action) -> Told {
  claim if before.after(action) returns next { succeeds and result.morning == next } else { fails }

  after = before.after(action) catch refusal {
    reason = match refusal {
      Obstacle(obstacle) => explain_obstacle(action.climber, obstacle)
      Hindrance(hindrance) => explain_hindrance(before.layout, action.climber, hindrance)
      Spill(spill) => explain_spill(before.layout, spill)
      OutOfTurn(:finished) => "breakfast is over"
      OutOfTurn(:next_is(task)) => {
        "tasks go in order, and the next is: {screen.task_command(task)}"
      }
    }

    fail Refused { reason }
  }

  var text = "{action.climber.title} {describe(before.layout, action)}."
  for thing in Thing.all {
    if slid(before.layout, after.layout, thing) is some(slide) {
      text.add("\nThe {thing.name} slid {slide.direction.word}!")
    }
  }

  Told { morning: after, text }
}

// Names each thing that slid in an action, with its direction, as in "the mug right".
pub fn slides_in(before: Layout, after: Layout) -> List<Text> {
  Thing.all.filter_map(
    thing => "the {thing.name} {(try slid(before, after, thing)).direction.word}"
  )
}

// No action takes a thing from one square of the floor to another, so one that's there has slid.
fn slid(before: Layout, after: Layout, thing: Thing) -> slides.Slide? {
  slide = try slides.threat(before, thing)
  if after.item(thing).place == :floor(slide.to) { slide } else { none }
}

fn describe(before: Layout, action: Action) -> Text {
  match action.deed {
    :move(:shuffle(direction)) => "shuffles {direction.word}"
    :move(:pick_up(thing)) => "takes the {thing.name}"
    :move(:put_down(_)) => "puts down the {held_name(before, action.climber)}"
    :move(:pass) => {
      "passes the {held_name(before, action.climber)} to {action.climber.partner().title}"
    }
    :chore(chore) => "{describe_chore(chore)}"
  }
}

fn held_name(layout: Layout, climber: Climber) -> Str {
  thing = layout.held_by(climber) else panic("only what's held can be put down or passed")
  thing.name
}

table describe_chore(chore: Chore) -> Str {
  :fill  => "fills the kettle, and doesn't lose a drop"
  :boil  => "holds the kettle over the flame until it sings"
  :stir  => "pours the kettle over the oats, and stirs with a tent peg"
  :brew  => "pours the kettle into the mug, and the steam smells of tea"
  :eat   => "eats, boots dangling over the clouds"
  :drink => "drinks, and can feel all ten fingers again"
}

fn explain_obstacle(climber: Climber, obstacle: Obstacle) -> Text {
  match obstacle {
    :rim => "that's the edge of the platform"
    :in_the_way(occupant) => "{name_of(occupant)} would be in the way"
    :hands_full(holder, thing) => "{holder.title} is already holding the {thing.name}"
    :empty_handed => "{climber.title} isn't holding anything"
    :out_of_reach(occupant) => {
      "{climber.title} can't reach {name_of(occupant)}. Arms reach one square, not diagonally"
    }
  }
}

fn name_of(occupant: Occupant) -> Text {
  match occupant {
    :climber(climber) => "{climber.title}"
    :thing(thing) => "the {thing.name}"
  }
}

fn explain_hindrance(layout: Layout, climber: Climber, hindrance: Hindrance) -> Text {
  match hindrance {
    :not_holding(thing) => "{climber.title} has to be holding the {thing.name}"
    :stove_is_held => "the stove has to be on the floor"
    :too_steep(chore) => {
      "that needs the floor within {chore.tilt_limit}° both ways, and it's {tilt_text(layout)}"
    }
  }
}

fn explain_spill(before: Layout, spill: Spill) -> Text {
  blamed = spill.blamed()
  sliders = Thing.all.filter(thing => slid(before, blamed, thing) is not none)
  cause = if sliders.is_empty() { "" } else { ", once {names_of(sliders)} had slid" }
  "that would spill {names_of(spill.things)}.\nThe tilt would be {tilt_text(blamed)}{cause}"
}

fn names_of(things: [Thing]) -> Text { list_text(things.map(thing => "the {thing.name}")) }

// Joins items as a sentence does, as in "the stove, the kettle and the mug".
pub fn list_text(items: [Text]) -> Text {
  if items.size < 3 { return items.join(" and ") }
  last = items.size - 1
  "{items[..last].join(", ")} and {items[last]}"
}

fn tilt_text(layout: Layout) -> Text {
  tilt = layout.tilt()
  if tilt.out == 0 { return screen.lean_along(tilt) }
  if tilt.right == 0 { return screen.lean_across(tilt) }
  "{screen.lean_along(tilt)} and {screen.lean_across(tilt)}"
}

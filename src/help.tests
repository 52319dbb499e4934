import ./chores { cooking_limit, eating_limit }
import ./commands
import ./game { Game }
import ./layout { Layout, Thing }
import ./moves
import ./samples { every_action, scattered_mornings }
import ./slides { Slide }
import ./typing { enter, play_each }

// What the help says stops a slide, and each thing's limit, in the order that it lists them.
data Promise { reasons: List<Text>, limits: List<(Thing, Int)> }

fn read_help() -> Promise {
  var game = Game.new(1)
  text = enter(edit game, "help").words().list().join(" ")
  reasons = between(text, "after your next action, unless ", ".").trim_prefix("by then ")
  Promise {
    reasons: reasons.split_text(", ").map(reason => "{reason.trim_prefix("or ")}"),
    limits: between(text, "Slides past: ", "° Spills past:").split_text("°, ").map(entry => {
      (name, degrees) = entry.cut(' ')
      thing = Thing.from_name(name) else panic("not a thing")
      (thing, (degrees else "").to_int() else panic("not a limit"))
    }),
  }
}

fn between(text: Str, start: Str, end: Str) -> Str {
  (text.cut_text(start).1 else panic("the help has changed")).cut_text(end).0
}

fn applies(reason: Str, now: Layout, thing: Thing, limit: Int, slide: Slide) -> Bool {
  match reason {
    "it's held" => now.item(thing).place is :held(_)
    "it's blocked" => now.occupant(slide.to) is not none
    "the slope has turned" => now.tilt().downhill() != slide.direction
    "the floor is within its limit" => now.tilt().steepness() <= limit
    else => panic("the help gives a reason that doesn't stop a slide")
  }
}

// Follows the help's own words about slides, and holds the game to what they lead a player to
// expect.
test "a thing with arrows slides just when the help says that it will" {
  promise = read_help()
  for morning in scattered_mornings() {
    for action in every_action() {
      :move(move) = action.deed else continue
      next = morning.after(action) catch _ { continue }
      var expected = moves.make(morning.layout, action.climber, move)
      for (thing, limit) in promise.limits {
        slide = slides.threat(morning.layout, thing) else continue
        if not promise.reasons.any(reason => applies(reason, expected, thing, limit, slide)) {
          expected.items[Int(thing)].place = :floor(slide.to)
        }
      }

      expect next.layout == expected
    }
  }
}

test "the help gives the real limits" {
  var game = Game.new(1)
  text = enter(edit game, "help")
  expect text.contains("within {cooking_limit}° both ways, and eating within {eating_limit}°.")
  expect text.lines().last_items(2) == [
    "  Slides past: stove 6°, water 9°, kettle 8°, oats 7°, mug 6°, bag 12°",
    "  Spills past: water 14°, kettle 8°, oats 11°, mug 6°, unless it's dry",
  ]
}

test "the help covers hints and lost breakfasts" {
  expect help().contains(each("hint, hint 3", "can't be finished", "can't tell"))
}

test "the help shows a line of several actions, with the real limit" {
  expect help().contains("\n  ana take water, ana fill, ana put in\n")
  expect help().contains("Up to {commands.max_actions} actions")
}

test "the help doesn't promise that any easing of the slope stops a slide" {
  var game = Game.new(1)
  expect play_each(edit game, "ana take kettle; ana left; ana left").contains("12° left")

  // This eases the floor to 8°. That's too steep for the stove, whose slide then starts the water.
  expect enter(edit game, "ben take bag").contains("The stove slid left!\nThe water slid left!")
  text = enter(edit game, "help").words().list().join(" ")
  expect text.contains("the floor is within its limit") and text.contains("one at a time")
}

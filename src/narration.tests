import ./attempts { attempt }
import ./chores { Task }
import ./game { Game }
import ./morning { Morning, Spill }
import ./picture
import ./reader { read_tilt }
import ./samples { actions_in, every_action, scattered_mornings }
import ./typing { enter, play, play_each }

// Plays the script, and returns what's said of its last action, or of the first refusal.
fn said(drawing: Str, chore: Chore, script: Str) -> Text {
  var morning = Morning.new(picture.parse(drawing), [Task { chore }]), text = ""
  for action in actions_in(script) {
    accepted = attempt(morning, action) catch refusal { return explain(refusal) }
    morning = accepted.next
    text = tell(accepted)
  }

  text
}

const crowded = """
  .     .    water:2  .     .
  mug:2 ana  bag      ben   .
  .     oats kettle:2 stove .
  """

test "an action is described" {
  expect said(crowded, :drink, "ben in") == "Ben shuffles in."
  expect said(crowded, :drink, "ana take mug") == "Ana takes the mug."
  expect said(crowded, :drink, "ana take mug; ana put in") == "Ana puts down the mug."
  expect said(crowded, :drink, "ben take bag; ana right; ben pass") == "Ben passes the bag to Ana."
  expect said(crowded, :drink, "ben take bag; ana right; ben pass; ana pass")
    == "Ana passes the bag to Ben."
  expect said(crowded, :drink, "ben in; ben out") == "Ben shuffles out."
}

test "a refusal names everything that would spill" {
  expect said(crowded, :drink, "ana take mug; ana left")
    == "Refused: that would spill the kettle and the mug.\nThe tilt would be 10° left and 4° out."
}

test "a slide is told, and so is one that causes a refusal" {
  drawing = """
    .     .   ana+kettle .       .
    stove .   bag        ben     .
    .     mug oats       water:3 .
    """

  expect said(drawing, :fill, "ben take water") == "Ben takes the water.\nThe stove slid right!"
  expect said(drawing.replace("kettle", "kettle:1"), :fill, "ben take water")
    == "Refused: that would spill the kettle.\nThe tilt would be 9° right and 5° in, once the stove had slid."
}

test "each other refusal says what's wrong" {
  expect said(crowded, :boil, "ben in; ben in") == "Refused: that's the edge of the platform."
  expect said(crowded, :boil, "ana left") == "Refused: the mug would be in the way."
  expect said(crowded, :boil, "ana pass") == "Refused: Ana isn't holding anything."
  expect said(crowded, :boil, "ana take mug; ana take bag")
    == "Refused: Ana is already holding the mug."
  expect said(crowded, :boil, "ben take bag; ana right; ana take kettle; ana pass")
    == "Refused: Ben is already holding the bag."
  expect said(crowded, :boil, "ana take mug; ana pass")
    == "Refused: Ana can't reach Ben. Arms reach one square, not diagonally."
  expect said(crowded, :boil, "ana boil") == "Refused: Ana has to be holding the kettle."
  expect said(crowded, :boil, "ana eat")
    == "Refused: tasks go in order, and the next is: ana boil, or ben boil."
  expect said(crowded, :drink, "ana take mug; ana drink; ana in") == "Refused: breakfast is over."
}

test "a floor that's too steep for a task is described" {
  drawing = """
    .   stove        .   .          .
    mug ana+kettle:2 bag ben+oats:2 .
    .   .            .   water:3    .
    """

  expect said(drawing, :boil, "ana boil")
    == "Refused: that needs the floor within 2° both ways, and it's 3° right and 2° out."
  expect said(drawing.replace("water:3", "water:6"), :eat, "ben eat")
    == "Refused: that needs the floor within 5° both ways, and it's 6° right and 5° out."
}

test "a task isn't done on a stove that's held" {
  drawing = """
    .   .   water        .         .
    mug bag ana+kettle:2 ben+stove .
    .   .   oats         .         .
    """

  expect said(drawing, :boil, "ana boil") == "Refused: the stove has to be on the floor."
}

test "a climber who is in the way is named" {
  var game = Game.new(1)
  _ = play_each(edit game, "ana take kettle; ana left; ana left")
  expect enter(edit game, "ana left") == "Refused: Ben would be in the way."
  expect enter(edit game, "ben right") == "Refused: Ana would be in the way."
}

test "a refusal names no slide if the same things would spill without it" {
  var game = Game.new(5)
  _ = play(edit game, "ben out")
  expect enter(edit game, "ben out")
    == "Refused: that would spill the water.\nThe tilt would be 2° right and 18° out."
  _ = play_each(edit game, "play 4; ana out")
  expect enter(edit game, "ana out")
    == "Refused: that would spill the water.\nThe tilt would be 1° left and 16° out."
}

test "a refusal names a slide that spills something, even if something else would spill anyway" {
  var game = Game.new(5)
  _ = play(edit game, "ben out")
  expect enter(edit game, "ana take bag") == """
    Refused: that would spill the water.
    The tilt would be 2° right and 15° out, once the kettle had slid.
    """

  _ = play_each(edit game, """
    play 3; ben take kettle; ben in; ben put out; ben take water; ana take bag; ana left; ben fill;
    ana put in; ana right
    """)

  expect enter(edit game, "ana right") == """
    Refused: that would spill the water and the kettle.
    The tilt would be 16° right and 4° in, once the oats had slid.
    """
}

test "a long refusal is wrapped, and loses no word" {
  var game = Game.new(5)
  _ = play_each(edit game, "ben left; ana left")
  expect enter(edit game, "ben out") == """
    Refused: that would spill the water.
    The tilt would be 17° left and 10° out, once the stove, the kettle and the oats
    had slid.
    """
}

test "each task of the last breakfast is told, and its ending can be undone" {
  var game = Game.new(5), task_replies = List<Text>()
  while not game.now.morning.is_finished() {
    tasks_left = game.now.morning.tasks_left.size
    hint = enter(edit game, "hint")
    reply = enter(edit game, hint.lines()[0].trim_prefix("Try: "))
    if game.now.morning.tasks_left.size < tasks_left { task_replies.push(reply) }
  }

  expect task_replies.map(reply => "{reply.lines()[0]}") == [
    "Ben fills the kettle, and doesn't lose a drop.",
    "Ben holds the kettle over the flame until it sings.",
    "Ben pours the kettle into the mug, and the steam smells of tea.",
    "Ana drinks, and can feel all ten fingers again.",
    "Ana fills the kettle, and doesn't lose a drop.",
    "Ben holds the kettle over the flame until it sings.",
    "Ben pours the kettle over the oats, and stirs with a tent peg.",
    "Ben eats, boots dangling over the clouds.",
  ]

  expect task_replies[7].ends_with(
    "\nAna and Ben fold the platform, and climb the last pitch into the sun."
  )
  expect enter(edit game, "next") == "This is the last breakfast."
  expect play_each(edit game, "undo; hint")
    == "Try: ben eat\nI know a way to finish from here in 1 move."
}

// Returns each thing that went from one square of the floor to another, and which way.
fn slides_between(before: Layout, after: Layout) -> List<(Thing, Text)> {
  Thing.all.filter_map(thing => {
    :floor(from) = before.item(thing).place else return none
    :floor(to) = after.item(thing).place else return none
    if to == from { return none }
    way = if to.right < from.right {
      "left"
    } else if to.right > from.right {
      "right"
    } else if to.out < from.out {
      "in"
    } else {
      "out"
    }

    (thing, way)
  })
}

// Reads a list such as "the water, the oats and the mug", and accepts no other punctuation.
fn read_things(text: Str) -> List<Thing> {
  parts: List<Str> = match text.cut_text(" and ") {
    (others, some(last)) => others.split_text(", ").list() + [last]
    (only, none) => [only]
  }

  parts.map(part => Thing.from_name(part.trim_prefix("the ")) else panic("not a thing"))
}

fn check_spill_is_told(before: Layout, spill: Spill, reason: Str) {
  sentences = reason.strip_prefix("Refused: that would spill ") else panic("not a spill")
  (things, rest) = sentences.cut_text(".\nThe tilt would be ")
  expect read_things(things) == spill.things
  second = (rest else "").strip_suffix(".") else panic("no full stop")
  (degrees, cause) = second.cut_text(", once ")
  tilt = spill.blamed().tilt()
  expect read_tilt(degrees) == (tilt.right, tilt.out)
  sliders = cause.map(text => read_things(text.trim_suffix(" had slid"))) else []
  expect sliders == slides_between(before, spill.blamed()).map(((thing, _)) => thing)
}

test "a refusal names just what would spill, at what tilt and after which slides" {
  var combinations = Set<List<Thing>>()
  for morning in scattered_mornings() {
    for action in every_action() {
      _ = morning.after(action) catch refusal {
        reason = tell(attempt(morning, action)) catch refused { explain(refused) }
        match refusal {
          Spill(spill) => {
            check_spill_is_told(morning.layout, spill, reason)
            combinations.add(spill.things)
          }
          else => expect not reason.contains("spill")
        }

        continue
      }
    }
  }

  // That's every combination of the four things that can spill.
  expect combinations.size == 15
}

test "every slide is told, with its direction, and no other is" {
  for morning in scattered_mornings() {
    for action in every_action() {
      accepted = attempt(morning, action) catch _ { continue }
      slid = slides_between(morning.layout, accepted.next.layout)
      expect tell(accepted).lines()[1..].map(line => "{line}")
        == slid.map(((thing, way)) => "The {thing.name} slid {way}!")
    }
  }
}

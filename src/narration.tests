import ./chores { Task }
import ./commands
import ./picture

// Plays the comma-separated actions, and returns what's said of the last, or of the first refusal.
fn said(drawing: Str, chore: Chore, script: Str) -> Text {
  var morning = Morning.new(picture.parse(drawing), [Task { chore }]), text = ""
  for line in script.split(',') {
    :act(action) = commands.parse(line) else panic("not an action")
    told = tell(morning, action) catch refused { return refused.reason }
    morning = told.morning
    text = told.text
  }

  text
}

const crowded = """
  .     .    water:2  .     .
  mug:2 ana  bag      ben   .
  .     oats kettle:2 stove .
  """

test "an action is described" {
  expect said(crowded, :drink, "ben in") == "Ben shuffles in."
  expect said(crowded, :drink, "ana take mug") == "Ana takes the mug."
  expect said(crowded, :drink, "ana take mug, ana put in") == "Ana puts down the mug."
  expect said(crowded, :drink, "ben take bag, ana right, ben pass") == "Ben passes the bag to Ana."
}

test "a refusal names everything that would spill" {
  expect said(crowded, :drink, "ana take mug, ana left")
    == "that would spill the kettle and the mug.\nThe tilt would be 10° left and 4° out"
}

test "a slide is told, and so is one that causes a refusal" {
  drawing = """
    .     .   ana+kettle .       .
    stove .   bag        ben     .
    .     mug oats       water:3 .
    """

  expect said(drawing, :fill, "ben take water") == "Ben takes the water.\nThe stove slid right!"
  expect said(drawing.replace("kettle", "kettle:1"), :fill, "ben take water")
    == "that would spill the kettle.\nThe tilt would be 9° right and 5° in, once the stove had slid"
}

test "each other refusal says what's wrong" {
  expect said(crowded, :boil, "ben in, ben in") == "that's the edge of the platform"
  expect said(crowded, :boil, "ana left") == "the mug would be in the way"
  expect said(crowded, :boil, "ana pass") == "Ana isn't holding anything"
  expect said(crowded, :boil, "ana take mug, ana take bag") == "Ana is already holding the mug"
  expect said(crowded, :boil, "ana take mug, ana pass")
    == "Ana can't reach Ben. Arms reach one square, not diagonally"
  expect said(crowded, :boil, "ana boil") == "Ana has to be holding the kettle"
  expect said(crowded, :boil, "ana eat")
    == "tasks go in order, and the next is: ana boil, or ben boil"
  expect said(crowded, :drink, "ana take mug, ana drink, ana in") == "breakfast is over"
}

test "a floor that's too steep for a task is described" {
  drawing = """
    .   stove        .   .          .
    mug ana+kettle:2 bag ben+oats:2 .
    .   .            .   water:3    .
    """

  expect said(drawing, :boil, "ana boil")
    == "that needs the floor within 2° both ways, and it's 3° right and 2° out"
}

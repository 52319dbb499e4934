import ./picture
import ./platform { Tilt }

fn morning(drawing: Str) -> Morning { Morning.new(picture.parse(drawing)) }

test "an action that would spill is refused, and names all that it would spill" {
  start = morning("""
    .     .   water:2  .    .
    mug:2 ana bag      ben  .
    .     oats kettle:2 stove .
    """)

  expect start.layout.tilt() == Tilt { right: -4, out: 4 }
  expect start.after(:ben, :shuffle(:inward)).layout.tilt() == Tilt { right: -4, out: -4 }
  expect start.after(:ana, :pick_up(:mug)).after(:ana, :shuffle(:left)) fails Spill {
    things: [:kettle, :mug],
    ..,
  }
}

// The floor tilts a degree to the left for each unit of water.
fn with_portions(water: Int, mug: Int) -> Morning {
  morning("""
    .     .             ana       .      .
    stove water:{water} ben+bag   kettle oats
    .     .             mug:{mug} .      .
    """)
}

test "a thing is safe at its limit, and spills a degree past it" {
  expect with_portions(water: 0, mug: 2).after(:ana, :shuffle(:left)).layout.tilt().right == -6
  expect with_portions(water: 1, mug: 2).after(:ana, :shuffle(:left)) fails Spill {
    things: [:mug],
    ..,
  }
}

test "an empty thing doesn't spill" {
  expect with_portions(water: 1, mug: 0).after(:ana, :shuffle(:left)).layout.tilt().right == -7
}

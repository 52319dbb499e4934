import ./picture
import ./platform { Tilt }

// The floor tilts 4 degrees to the right, and one more for each unit of water.
fn leaning(water: Int) -> Layout {
  picture.parse("""
    .     .   ana+kettle .             .
    stove .   bag        ben           .
    .     mug oats       water:{water} .
    """)
}

fn threatened(layout: Layout) -> List<Thing> {
  Thing.all.filter(thing => threat(layout, thing) is not none)
}

test "a thing would slide once the floor is steeper than its own limit" {
  expect leaning(water: 2).tilt() == Tilt { right: 6, out: -1 }
  expect threatened(leaning(water: 2)) == []
  expect threat(leaning(water: 3), :stove)
    == Slide { direction: :right, to: Square { right: -1, out: 0 } }
}

test "a thing that's held or wedged wouldn't slide" {
  expect leaning(water: 9).tilt().right == 13
  expect threatened(leaning(water: 9)) == [:stove, :water]
}

test "a thing slides one square, if the threat was there before the action and still is" {
  calm = leaning(water: 2)
  steep = leaning(water: 3)
  expect settle(calm, steep) == steep
  expect settle(steep, calm) == calm
  expect settle(steep, steep).square_of(:stove) == Square { right: -1, out: 0 }
}

import ./picture
import ./platform { Tilt }

test "filling the kettle moves the water's weight into it" {
  before = picture.parse("""
    mug .           stove .   .
    .   ana+water:2 bag   ben .
    .   kettle      .     .   oats
    """)

  after = perform(before, :ana, :fill)
  expect after.item(:water).contents == 0 and after.item(:kettle).contents == 2
  expect before.tilt() == Tilt { right: 0, out: 0 } and after.tilt() == Tilt { right: 0, out: 2 }
  expect perform(before, :ben, :fill) fails Hindrance.not_holding(:water)
}

// The floor tilts a degree to the right for each unit of water.
fn kitchen(water: Int) -> Layout {
  picture.parse("""
    .   stove        .   .             .
    mug ana+kettle:2 bag ben+oats:2    .
    .   .            .   water:{water} .
    """)
}

test "the kettle is boiled on the stove, and poured into what's within reach" {
  expect kitchen(water: 1).tilt() == Tilt { right: 1, out: 0 }
  expect perform(kitchen(water: 1), :ana, :boil) == kitchen(water: 1)
  expect perform(kitchen(water: 1), :ana, :brew).item(:mug).contents == 2
  expect perform(kitchen(water: 1), :ana, :stir) fails moves.Obstacle.out_of_reach(:thing(:oats))
}

test "eating moves the porridge's weight into the climber" {
  after = perform(kitchen(water: 0), :ben, :eat)
  expect after.item(:oats).contents == 1 and after.climber_weight(:ben) == 9
}

test "cooking takes up to 2 degrees, and eating up to 5" {
  degrees = each(0..=7)
  layout = kitchen(water: degrees)
  expect layout.tilt().right == degrees
  cooking = each(Chore.boil, Chore.brew)
  if degrees <= 2 {
    expect perform(layout, :ana, cooking) succeeds
  } else {
    expect perform(layout, :ana, cooking) fails Hindrance.too_steep(cooking)
  }

  if degrees <= 5 {
    expect perform(layout, :ben, :eat) succeeds
  } else {
    expect perform(layout, :ben, :eat) fails Hindrance.too_steep(:eat)
  }
}

test "the stove can't be used in someone's hands" {
  layout = picture.parse("""
    .   .   ben+stove    .     .
    mug bag ana+kettle:2 water oats
    .   .   .            .     .
    """)

  expect perform(layout, :ana, :boil) fails Hindrance.stove_is_held
}

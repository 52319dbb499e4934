import ./picture

test "each weight counts once for each square that it is from the middle" {
  layout = picture.parse("""
    water:4 .   mug .   stove
    .       ana .   ben .
    oats    .   bag .   kettle
    """)

  expect layout.tilt() == Tilt { right: -10 + 4 - 6 + 8 - 4 + 2, out: -5 - 1 - 2 + 2 + 4 + 1 }
}

test "what a climber holds or has eaten weighs on their square" {
  var layout = picture.parse("""
    .   .      mug .    ana+water:4
    bag kettle ben oats stove
    .   .      .   .    .
    """)

  expect layout.tilt() == Tilt { right: 22 - 8 - 1 + 2 + 4, out: -1 - 11 }
  layout.people[Int(Climber.ana)].eaten = 1
  expect layout.tilt() == Tilt { right: 21, out: -13 }
}

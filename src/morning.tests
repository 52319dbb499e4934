import ./picture
import ./platform { Tilt }

fn morning(drawing: Str, tasks: [Task] = [Task { chore: :fill }]) -> Morning {
  Morning.new(picture.parse(drawing), tasks)
}

fn Morning.moved(self, climber: Climber, move: Move) -> Morning {
  @after(Action { climber, deed: :move(move) })
}

fn Morning.worked(self, climber: Climber, chore: Chore) -> Morning {
  @after(Action { climber, deed: :chore(chore) })
}

test "an action that would spill is refused, and names all that it would spill" {
  start = morning("""
    .     .   water:2  .    .
    mug:2 ana bag      ben  .
    .     oats kettle:2 stove .
    """)

  expect start.layout.tilt() == Tilt { right: -4, out: 4 }
  expect start.moved(:ben, :shuffle(:inward)).layout.tilt() == Tilt { right: -4, out: -4 }
  expect start.moved(:ana, :pick_up(:mug)).moved(:ana, :shuffle(:left)) fails Spill {
    things: [:kettle, :mug],
    ..,
  }
}

// The floor tilts a degree to the left for each unit of water.
fn with_portions(water: Int, mug: Int) -> Morning {
  morning("""
    .     .             ana       .      .
    stove water:{water} ben+bag   kettle oats
    .     .             mug:{mug} .      .
    """)
}

test "a thing is safe at its limit, and spills a degree past it" {
  expect with_portions(water: 0, mug: 2).moved(:ana, :shuffle(:left)).layout.tilt().right == -6
  expect with_portions(water: 1, mug: 2).moved(:ana, :shuffle(:left)) fails Spill {
    things: [:mug],
    ..,
  }
}

test "an empty thing doesn't spill" {
  expect with_portions(water: 1, mug: 0).moved(:ana, :shuffle(:left)).layout.tilt().right == -7
}

test "tasks are done in order, each by the climber that it names" {
  ana_eats = Task { chore: :eat, climber: :ana }
  ben_drinks = Task { chore: :drink, climber: :ben }
  start = morning(
    """
      .      .          stove .         .
      kettle ana+oats:2 bag   ben+mug:2 .
      .      .          water .         .
      """,
    [ana_eats, ben_drinks],
  )

  expect start.worked(:ben, :drink) fails OutOfTurn.next_is(ana_eats)
  expect start.worked(:ben, :eat) fails OutOfTurn.next_is(ana_eats)

  halfway = start.worked(:ana, :eat)
  expect halfway.tasks_left == [ben_drinks] and not halfway.is_finished()

  end = halfway.worked(:ben, :drink)
  expect end.is_finished()
  expect end.moved(:ana, :put_down(:inward)) fails OutOfTurn.finished
}

test "a thing slides after the next action, unless that levels the floor" {
  start = morning("""
    .     .   ana+kettle .       .
    stove .   bag        ben     .
    .     mug oats       water:3 .
    """)

  expect start.moved(:ana, :shuffle(:left)).layout.square_of(:stove).right == -2
  expect start.moved(:ben, :pick_up(:water)).layout.square_of(:stove).right == -1
}

test "an action is refused if the slide that follows it would spill something" {
  start = morning("""
    .     .   ana+kettle:1 .       .
    stove .   bag          ben     .
    .     mug oats         water:3 .
    """)

  expect start.layout.tilt() == Tilt { right: 7, out: -1 }
  expect start.moved(:ben, :pick_up(:water)) fails Spill { things: [:kettle], .. }
}
